// The page's state: the herd book, which is saved in the browser, and all that follows from it.
import locale
import storage
import time { Date }
import extra/undo
import ../animal { Animal, Sex, Tag }
import ../births
import ../herd_book { HerdBook }
import ../herd_file
import ../kinship { Kinship }
import ../names
import ../pedigree { Pedigree }
import ../plan { doses_used }
import ../refusals { Change, Refusal }
import ../services { Progress, Service }

live example = herd_file.example()

pub var history = undo.History<HerdBook>.new(max_steps: 100)

// Undo forgets its steps when another tab saves, or it would erase that tab's work.
live store = storage.slot("herd-book", @example, on.outside_change: @history.clear())

pub fn today() -> Date { locale.local_date(Clock.now()) else time.date(Clock.now()) }

pub var shown_day = today()

// A timer for midnight would stand still while the computer slept.
task follow_the_day {
  loop {
    await sleep(1m)
    if today() != @shown_day { @shown_day = today() }
  }
}

pub live book = @store.value
pub live herd = @book.pedigree
pub live plan = @book.plan
pub live policy = @book.policy
pub live is_example = @herd == @example.pedigree
pub live is_unreadable = @store.is_unreadable
pub live kinship = Kinship.of(@herd)
pub live cows = active_by_name(@herd, :cow)
pub live bulls = active_by_name(@herd, :bull)

pub fn services_of(cow: Str) -> List<Service> { @book.services.filter(it => it.cow == cow) }

// Each cow's latest open service.
pub live open_services = services.latest_open(@book.services)

live pregnant_cows = Set.of(@book.services.filter(it => it.progress == :pregnant).map(it => it.cow))

// For a cow with an open service. Once two rows are joined, her mark may not be on the latest.
pub fn progress_of(cow: Str) -> Progress {
  if @pregnant_cows.has(cow) { :pregnant } else { :served }
}

pub fn records(tags: [Tag]) -> List<Animal> { tags.filter_map(tag => @herd.find(tag)) }

live namesakes = names.namesakes(@herd.animals)

// What to call an animal where its tag isn't beside it. It's "Nerone", unless another animal has
// that name too, and then it's "Nerone (IT1)".
pub fn distinct_name(tag: Str) -> Text {
  if @namesakes.has(tag) { @herd.name_with_tag(tag) } else { @herd.name_or_tag(tag) }
}

live too_young = births.too_young_to_mate(@herd, @shown_day)
pub live grown_cows = @cows.filter(cow => not @too_young.has(cow))

pub live proposed = @book.propose(@kinship, @grown_cows, @bulls)

// The proofs are about the arguments of `propose`. These tie what's shown to the saved book, after
// every event of every page test.
tested claim @kinship.pedigree.animals == @book.pedigree.animals

tested claim every cow, bull in @proposed {
  calf = @kinship.calf_of(cow, bull)
  not calf.is_held
    and not calf.is_over(@book.policy.limit)
    and (@book.policy.allows_uncertain or not calf.is_uncertain)
    and @book.pedigree.find(cow) is some(Animal { sex: :cow, is_active: true, .. })
    and @book.pedigree.find(bull) is some(Animal { sex: :bull, is_active: true, .. })
    and not @book.plan.matings.has(cow)
    and not services.has_open(@book.services, cow)
    and doses_used(@proposed, bull) <= @book.plan.doses_left(bull)
}

fn active_by_name(pedigree: Pedigree, sex: Sex) -> List<Tag> {
  var tags = pedigree.active(sex)
  locale.sort_by(edit tags, tag => pedigree.name_or_tag(tag))
  tags
}

// Takes in anything that another tab has saved, and that this one hasn't yet heard of.
pub fn read_again() { @store.read_again() }

// Every change to the book comes through here, from commands.stet.
pub fn change<R: Owned>(make: Change<R>) -> R fails Refusal {
  @store.read_again()
  before = copy @book
  outcome = @store.change(it => refusals.attempt(edit it, make))
  if @book != before { @history.record(before) }
  outcome
}

pub fn undo_change() {
  @store.read_again()
  var restored = copy @book
  if @history.undo(edit restored) { @store.set(restored) }
}

pub fn redo_change() {
  @store.read_again()
  var restored = copy @book
  if @history.redo(edit restored) { @store.set(restored) }
}
