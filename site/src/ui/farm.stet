// The page's state: the herd book, which is saved in the browser, and all that follows from it.
import locale
import storage
import widgets/toasts
import ../animal { Sex, Tag }
import ../births { ImpossibleDate }
import ../entries { BadEntry }
import ../herd_book { HasCalf, HerdBook, NotActive }
import ../herd_file
import ../kinship { Kinship }
import ../pedigree { Flaw, Pedigree }
import ../plan { Shortage }
import ../refusals { Refusal }
import ../shares { Percent }

live store = storage.slot("herd-book", herd_file.example())

pub live book = @store.value
pub live herd = @book.pedigree
pub live plan = @book.plan
pub live policy = @book.policy
pub live kinship = Kinship.of(@herd)
pub live cows = active_by_name(@herd, :cow)
pub live bulls = active_by_name(@herd, :bull)

fn active_by_name(pedigree: Pedigree, sex: Sex) -> List<Tag> {
  var tags = pedigree.active(sex)
  locale.sort_by(edit tags, tag => pedigree.label(tag))
  tags
}

// Every change to the book comes through here.
fn change<R: Owned>(
  make: pure fn(
    edit HerdBook,
  ) -> R fails BadEntry | Flaw | HasCalf | ImpossibleDate | NotActive | Shortage,
) -> R fails Refusal {
  @store.change(it => refusals.attempt(edit it, make))
}

// For a control that has no place of its own to show a refusal.
fn warn(refusal: Refusal) { toasts.show(refusal.message, kind: :error) }

pub fn set_limit(limit: Percent) {
  change(it => it.policy.limit = limit) catch refusal { warn(refusal) }
}
