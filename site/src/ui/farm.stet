// The page's state: the herd book, which is saved in the browser, and all that follows from it.
import locale
import storage
import time { Date }
import extra/undo
import widgets/toasts
import ../animal { Animal, Sex, Tag }
import ../births { ImpossibleDate }
import ../calvings { BadCalving, Calf }
import ../entries { BadEntry, Correction, Entry, Outcome }
import ../herd_book { HasCalf, HerdBook, NotActive }
import ../herd_file { Contents }
import ../kinship { Kinship }
import ../names
import ../pedigree { Flaw, Pedigree }
import ../plan { Doses, Matings, Shortage, doses_used }
import ../refusals { Refusal }
import ../renaming { Renamed }
import ../services { BadReopening, BadService, Progress, Service }
import ../shares { Percent }
import ../wording { first_few }

live example = herd_file.example()

pub var history = undo.History<HerdBook>.new(max_steps: 100)

// Undo forgets its steps when another tab saves, or it would erase that tab's work.
live store = storage.slot("herd-book", @example, on.outside_change: @history.clear())

pub var shown_day = today()

// A timer for midnight would stand still while the computer slept.
task follow_the_day {
  loop {
    await sleep(1m)
    if today() != @shown_day { @shown_day = today() }
  }
}

pub live book = @store.value
pub live herd = @book.pedigree
pub live plan = @book.plan
pub live policy = @book.policy
pub live is_example = @herd == @example.pedigree
pub live is_unreadable = @store.is_unreadable
pub live kinship = Kinship.of(@herd)
pub live cows = active_by_name(@herd, :cow)
pub live bulls = active_by_name(@herd, :bull)

// Each cow's latest open service.
pub live open_services = services.latest_open(@book.services)

live pregnant_cows = Set.of(@book.services.filter(it => it.progress == :pregnant).map(it => it.cow))

// For a cow with an open service. Once two rows are joined, her mark may not be on the latest.
pub fn progress_of(cow: Str) -> Progress {
  if @pregnant_cows.has(cow) { :pregnant } else { :served }
}

pub fn records(tags: [Tag]) -> List<Animal> { tags.filter_map(tag => @herd.find(tag)) }

live namesakes = names.namesakes(@herd.animals)

// What to call an animal where its tag isn't beside it. It's "Nerone", unless another animal has
// that name too, and then it's "Nerone (IT1)".
pub fn distinct_name(tag: Str) -> Text {
  if @namesakes.has(tag) { @herd.name_with_tag(tag) } else { @herd.name_or_tag(tag) }
}

live too_young = births.too_young_to_mate(@herd, @shown_day)
pub live grown_cows = @cows.filter(cow => not @too_young.has(cow))

pub live proposed = @book.propose(@kinship, @grown_cows, @bulls)

// The proofs are about the arguments of `propose`. These tie what's shown to the saved book, after
// every event of every page test.
tested claim @kinship.pedigree.animals == @book.pedigree.animals

tested claim every cow, bull in @proposed {
  calf = @kinship.calf_of(cow, bull)
  not calf.is_held
    and not calf.is_over(@book.policy.limit)
    and (@book.policy.allows_uncertain or not calf.is_uncertain)
    and @book.pedigree.find(cow) is some(Animal { sex: :cow, is_active: true, .. })
    and @book.pedigree.find(bull) is some(Animal { sex: :bull, is_active: true, .. })
    and not @book.plan.matings.has(cow)
    and not services.has_open(@book.services, cow)
    and doses_used(@proposed, bull) <= @book.plan.doses_left(bull)
}

fn active_by_name(pedigree: Pedigree, sex: Sex) -> List<Tag> {
  var tags = pedigree.active(sex)
  locale.sort_by(edit tags, tag => pedigree.name_or_tag(tag))
  tags
}

// Every change to the book comes through here.
fn change<R: Owned>(
  make: pure fn(
    edit HerdBook,
  ) -> R fails BadCalving | BadEntry | BadReopening | BadService | Flaw | HasCalf | ImpossibleDate | NotActive | Shortage,
) -> R fails Refusal {
  @store.read_again()
  before = copy @book
  outcome = @store.change(it => refusals.attempt(edit it, make))
  if @book != before { @history.record(before) }
  outcome
}

pub fn undo_change() {
  @store.read_again()
  var restored = copy @book
  if @history.undo(edit restored) { @store.set(restored) }
}

pub fn redo_change() {
  @store.read_again()
  var restored = copy @book
  if @history.redo(edit restored) { @store.set(restored) }
}

// For a control that has no place of its own to show a refusal.
fn warn(refusal: Refusal) { toasts.show(refusal.message, kind: :error) }

// Whether her answer about replacing this book still stands. If it doesn't, she's told why.
pub fn may_still_replace(asked_about: HerdBook) -> Bool {
  @store.read_again()
  if @herd == asked_about.pedigree
      and @plan == asked_about.plan
      and @book.services == asked_about.services {
    return true
  }

  toasts.show(
    "Another tab has changed your herd or its plan, so it wasn't replaced.",
    kind: :warning,
  )
  false
}

pub fn set_book(next: HerdBook) {
  change(it => it = next) catch refusal { warn(refusal) }
}

// A file's news is left up long enough to be read beside a whole new herd.
const file_news_time = 20s

pub fn open(file: Contents) {
  before = change(it => {
    was = copy it.policy
    it = file.book(was)
    was
  }) catch refusal {
    warn(refusal)
    return
  }

  // No list of words for an unknown parent is complete, so the breeder gets to see what was added.
  if not file.added.is_empty() {
    ancestors = file.added.size.with_noun("ancestor", "ancestors")
    toasts.show(
      "Added {ancestors} with no row in the file: {first_few(file.added)}.",
      duration: file_news_time,
    )
  }

  if not file.unread.is_empty() {
    columns = file.unread.size.with_noun("column", "columns")
    toasts.show(
      "Left out {columns} that the page doesn't know: {locale.list(file.unread)}.",
      kind: :warning,
      duration: file_news_time,
    )
  }

  if @policy.limit != before.limit {
    limits = "from {before.limit_text()}% to {@policy.limit_text()}%"
    toasts.show(
      "The file changed your inbreeding limit {limits}.",
      kind: :warning,
      duration: file_news_time,
    )
  }

  if @policy.allows_uncertain != before.allows_uncertain {
    state = if @policy.allows_uncertain { "on" } else { "off" }
    toasts.show(
      "The file turned uncertain pairings {state}.",
      kind: :warning,
      duration: file_news_time,
    )
  }
}

pub fn set_limit(limit: Percent) {
  change(it => it.policy.limit = limit) catch refusal { warn(refusal) }
}

pub fn allow_uncertain(is_allowed: Bool) {
  change(it => it.policy.allows_uncertain = is_allowed) catch refusal { warn(refusal) }
}

pub fn set_doses(bull: Str, doses: Doses) {
  change(it => it.set_doses(bull, doses)) catch refusal { warn(refusal) }
}

// The limit binds only proposals. The breeder may go over it herself, and is told when she does.
pub fn mate(typed_cow: Str, typed_bull: Str) fails Refusal {
  (cow, bull) = change(it => entries.mate(edit it, typed_cow, typed_bull))
  if @kinship.calf_of(cow, bull).is_over(@policy.limit) {
    pairing = "{distinct_name(cow)} × {distinct_name(bull)}"
    toasts.show("{pairing} is planned, but it's over your limit.", kind: :warning)
  }
}

pub fn accept_all_proposals() { accept(copy @proposed) }

pub fn accept_proposal(cow: Str, bull: Str) { accept(Map.of([cow], it => (it, bull))) }

// Another tab may have changed the limit or the plan since these were shown.
fn accept(take shown: Matings) {
  @store.read_again()
  if shown.keys().any(cow => @proposed.get(cow) != shown.get(cow)) {
    toasts.show(
      "Another tab has changed the proposals. Look them over, and accept again.",
      kind: :warning,
    )
    return
  }

  change(it => {
    for cow, bull in shown { it.mate(cow, bull) }
  }) catch refusal {
    warn(refusal)
  }
}

pub fn set_planned(cow: Str, bull: Str, is_planned: Bool) {
  if is_planned {
    mate(cow, bull) catch refusal { warn(refusal) }
  } else {
    change(it => it.cancel_mating(cow)) catch refusal { warn(refusal) }
  }
}

// Another tab may have changed the plan while she was being asked.
pub fn serve_planned(asked_about: Matings, date: Date) fails Refusal {
  @store.read_again()
  if @plan.matings != asked_about {
    toasts.show("Another tab has changed the plan. Look it over, and try again.", kind: :warning)
    return
  }

  day = today()
  change(it => it.serve_planned(date, day))
  toasts.show("Recorded {asked_about.size.with_noun("service", "services")}.", kind: :success)
  warn_of_inbreeding(asked_about)
}

pub fn serve(typed_cow: Str, typed_bull: Str, date: Date, takes_dose: Bool) fails Refusal {
  day = today()
  (cow, bull) = change(it => {
    (dam, sire) = entries.identify_pair(it.pedigree, typed_cow, typed_bull)
    it.serve(dam, sire, date, takes_dose, day)
    (dam, sire)
  })

  toasts.show("Recorded {distinct_name(cow)}'s service by {distinct_name(bull)}.", kind: :success)
  warn_of_inbreeding(Map.of([cow], it => (it, bull)))
}

fn warn_of_inbreeding(served: Matings) {
  var over = List<Text>()
  for cow, bull in served {
    calf = @kinship.calf_of(cow, bull)
    if calf.is_over(@policy.limit) {
      over.push("{distinct_name(cow)} × {distinct_name(bull)} at {calf.text()}")
    }
  }

  if not over.is_empty() {
    toasts.show("Recorded, but over your limit: {first_few(over)}.", kind: :warning, duration: 10s)
  }
}

pub fn mark_pregnant(cow: Str) {
  if not are_services_as_shown(cow) { return }
  change(it => it.mark_pregnant(cow)) catch refusal { warn(refusal) }
}

pub fn mark_empty(cow: Str) {
  if not are_services_as_shown(cow) { return }
  change(it => it.mark_empty(cow)) catch refusal { warn(refusal) }
}

// A mark would otherwise fall on a service that another tab has just recorded. If so, she's told.
fn are_services_as_shown(cow: Str) -> Bool {
  shown = @book.services.filter(it => it.cow == cow)
  @store.read_again()
  if @book.services.filter(it => it.cow == cow) == shown { return true }
  toasts.show(refusals.services_changed, kind: :warning)
  false
}

// `calf` is none if no calf is kept.
pub fn record_calving(cow: Str, date: Date, calf: Calf?) fails Refusal {
  day = today()
  kept = change(it => calvings.record(edit it, cow, date, calf, day)) else {
    toasts.show("Recorded {distinct_name(cow)}'s calving, with no calf kept.", kind: :success)
    return
  }

  mention(kept.outcome)
  added = "Added {distinct_name(kept.tag)}, a calf of {distinct_name(cow)}"
  if kept.sires is [sire] {
    toasts.show("{added} and {distinct_name(sire)}.", kind: :success)
    return
  }

  days = "{calvings.shortest_pregnancy_days} to {services.longest_pregnancy_days} days before"
  reason = if kept.sires.is_empty() {
    "She had no open service from {days}"
  } else {
    "{locale.list(kept.sires.map(it => distinct_name(it)))} each served her {days}"
  }

  toasts.show(
    "{added}, with its sire missing. {reason}. You can type him in under Herd.",
    kind: :warning,
    duration: 30s,
  )
}

pub fn reopen_service(shown: Service) {
  planned = change(it => {
    before = it.plan.matings.size
    it.reopen_service(shown)
    before
  }) catch refusal {
    warn(refusal)
    return
  }

  toasts.show(
    "Reopened {distinct_name(shown.cow)}'s service by {distinct_name(shown.bull)}.",
    kind: :success,
  )
  mention_lost_matings(planned)
}

pub fn delete_service(shown: Service) {
  change(it => it.delete_service(shown)) catch refusal {
    warn(refusal)
    return
  }

  refund = if shown.takes_dose { ", and gave {distinct_name(shown.bull)}'s dose back" } else { "" }
  toasts.show("Deleted {distinct_name(shown.cow)}'s service{refund}.")
}

pub fn today() -> Date { locale.local_date(Clock.now()) else time.date(Clock.now()) }

pub fn add(typed: Animal) fails Refusal {
  day = today()
  mention(change(it => entries.enter(edit it, [Entry { typed }], day)))
}

pub fn correct(corrections: [Correction]) -> Renamed fails Refusal {
  (day, planned) = (today(), @plan.matings.size)
  outcome = change(it => entries.correct(edit it, corrections, day))
  mention(outcome)
  mention_lost_matings(planned)
  outcome.renamed
}

fn mention(outcome: Outcome) {
  Outcome { added, joined, .. } = outcome
  if not joined.is_empty() {
    pairs = joined.map((was, now) => "{was} to {@herd.name_with_tag(now)}")
    toasts.show(
      "Joined {first_few(pairs)}, {if pairs.size > 1 { "each " } else { "" }}as one animal."
    )
  }

  if not added.is_empty() {
    toasts.show("Also added as an ancestor, with no parents on record: {locale.list(added)}.")
  }
}

pub fn remove(tags: [Tag]) fails Refusal {
  planned = @plan.matings.size
  change(it => it.remove(tags))
  mention_lost_matings(planned)
}

fn mention_lost_matings(planned_before: Int) {
  lost = planned_before - @plan.matings.size
  if lost > 0 {
    toasts.show(
      "That canceled {lost.with_noun("planned mating", "planned matings")}.",
      kind: :warning,
    )
  }
}
