// The page's state: the herd book, which is saved in the browser, and all that follows from it.
import locale
import storage
import time { Date }
import widgets/toasts
import ../animal { Sex, Tag }
import ../births { ImpossibleDate }
import ../entries { BadEntry, Entry }
import ../herd_book { HasCalf, HerdBook, NotActive }
import ../herd_file
import ../kinship { Kinship }
import ../pedigree { Flaw, Pedigree }
import ../plan { Shortage }
import ../refusals { Refusal }
import ../shares { Percent }

live store = storage.slot("herd-book", herd_file.example())

pub live book = @store.value
pub live herd = @book.pedigree
pub live plan = @book.plan
pub live policy = @book.policy
pub live kinship = Kinship.of(@herd)
pub live cows = active_by_name(@herd, :cow)
pub live bulls = active_by_name(@herd, :bull)

fn active_by_name(pedigree: Pedigree, sex: Sex) -> List<Tag> {
  var tags = pedigree.active(sex)
  locale.sort_by(edit tags, tag => pedigree.label(tag))
  tags
}

// Every change to the book comes through here.
fn change<R: Owned>(
  make: pure fn(
    edit HerdBook,
  ) -> R fails BadEntry | Flaw | HasCalf | ImpossibleDate | NotActive | Shortage,
) -> R fails Refusal {
  @store.change(it => refusals.attempt(edit it, make))
}

// For a control that has no place of its own to show a refusal.
fn warn(refusal: Refusal) { toasts.show(refusal.message, kind: :error) }

pub fn set_limit(limit: Percent) {
  change(it => it.policy.limit = limit) catch refusal { warn(refusal) }
}

pub fn today() -> Date { locale.local_date(Clock.now()) else time.date(Clock.now()) }

pub fn enter(typed: [Entry]) fails Refusal {
  (day, planned) = (today(), @plan.matings.size)
  added = change(it => entries.enter(edit it, typed, day))
  if not added.is_empty() {
    toasts.show("Also added as an ancestor, with no parents on record: {locale.list(added)}.")
  }

  mention_lost_matings(planned)
}

pub fn remove(tags: [Tag]) fails Refusal {
  planned = @plan.matings.size
  change(it => it.remove(tags))
  mention_lost_matings(planned)
}

fn mention_lost_matings(planned_before: Int) {
  lost = planned_before - @plan.matings.size
  if lost > 0 {
    toasts.show(
      "That canceled {lost.with_noun("planned mating", "planned matings")}.",
      kind: :warning,
    )
  }
}
