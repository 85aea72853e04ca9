// Another tab may save between her seeing something and her acting on it. A command that rests on
// what she saw asks here first.
import widgets/toasts
import ../animal { Tag }
import ../herd_book { HerdBook }
import ../plan { Matings }
import ../refusals
import ../services { Service }
import ./farm

// What she was shown, or was asked about.
pub type Shown =
  | book(HerdBook)
  | proposals(Matings)
  | plan(Matings)
  | services(cow: Tag, hers: List<Service>)

// Whether it's still so in the newest saved book. If it isn't, she's told.
pub fn still_stands(shown: Shown) -> Bool {
  farm.read_again()
  if is_current(shown) { return true }
  toasts.show(warning(shown), kind: :warning)
  false
}

fn is_current(shown: Shown) -> Bool {
  match shown {
    // A changed setting doesn't count.
    :book(book) =>
      farm.herd == book.pedigree and farm.plan == book.plan and farm.book.services == book.services
    :proposals(matings) => matings.all((cow, bull) => farm.proposed.get(cow) == bull)
    :plan(matings) => farm.plan.matings == matings
    :services(cow, hers) => farm.services_of(cow) == hers
  }
}

table warning(shown: Shown) -> Str {
  :book(_)        => "Another tab has changed your herd or its plan, so it wasn't replaced."
  :proposals(_)   => "Another tab has changed the proposals. Look them over, and accept again."
  :plan(_)        => "Another tab has changed the plan. Look it over, and try again."
  :services(_, _) => refusals.services_changed
}
