// The stock of semen, and the matings that are planned against it. Each mating takes one dose.
import unicode
import ./animal { Tag }

pub type Doses = Int where 0 <= it <= 99_999, "must be a whole number from 0 to 99,999"

pub const doses_form = "a whole number from 0 to 99,999"

// For doses that are typed on the page.
pub fn read_doses(text: Str) -> Doses? {
  // No mark is skipped, so doses never become a number other than the one that was typed.
  claim if result is some(doses) {
    digits = unicode.trim(text).bytes
    doses == value_of_digits(digits, 10) and every byte in digits { byte.is_digit() }
  }

  claim {
    digits = unicode.trim(text).bytes
    is_plain = not digits.is_empty() and every byte in digits { byte.is_digit() }
    if is_plain and value_of_digits(digits, 10) <= 99_999 { result is not none }
  }

  Doses.of(try unicode.trim(text).bytes.parse_digits(10))
}

// Each cow's bull.
pub type Matings = Map<Tag, Tag>

pub type Shortage =
  | no_doses_left(Tag)
  | already_planned(bull: Tag, doses: Int)
  | too_many_doses(Tag)

pub type Plan { pub readonly stock: Map<Tag, Doses> = Map(), pub readonly matings: Matings = Map() }
  // No bull is ever planned for more cows than he has doses.
  claim every bull: Tag { doses_used(@matings, bull) <= (@stock.get(bull) else 0) }

pub fn doses_used(matings: Matings, bull: Str) -> Int {
  // Every rule about doses counts them by this, so it's tied to the cows.
  claim result == matings.entry_list().count(mating => mating.value == bull)

  matings.values().count(it => it == bull)
}

pub fn Plan.empty() -> Plan { Plan {} }

pub fn Plan.doses(self, bull: Str) -> Doses { @stock.get(bull) else 0 }

pub fn Plan.doses_left(self, bull: Str) -> Int {
  claim result >= 0 and result + doses_used(@matings, bull) == @doses(bull)

  @doses(bull) - doses_used(@matings, bull)
}

pub fn Plan.set_doses(edit self, bull: Str, doses: Doses) fails Shortage {
  claim fails == (doses < doses_used(old @matings, bull))
  claim if fails { identical(self, old self) } else { @doses(bull) == doses }
  claim if succeeds { @stock.get(bull) == doses }
  claim every other: Tag {
    other == bull or @stock.get(other) == (old @stock).get(other)
  }

  claim identical(@matings, old @matings)

  planned = doses_used(@matings, bull)
  if doses < planned { fail Shortage.already_planned(bull, planned) }
  @stock[bull] = doses
}

// If the cow had another bull, his dose goes back into stock.
pub fn Plan.mate(edit self, cow: Str, bull: Str) fails Shortage {
  claim succeeds == (old @doses_left(bull) > 0 or (old @matings).get(cow) == bull)
  claim if fails { identical(self, old self) } else { @matings.get(cow) == bull }
  claim every other: Tag {
    other == cow or @matings.get(other) == (old @matings).get(other)
  }

  claim identical(@stock, old @stock)

  // It takes one dose at most, and only of this bull's.
  claim every tag: Tag {
    doses_used(@matings, tag) <= doses_used(old @matings, tag) + if tag == bull { 1 } else { 0 }
  }

  if @matings.get(cow) == bull { return }
  if @doses_left(bull) <= 0 { fail Shortage.no_doses_left(bull) }
  @matings[cow] = bull
}

pub fn Plan.cancel(edit self, cow: Str) {
  claim not @matings.has(cow)
  claim every other: Tag {
    other == cow or @matings.get(other) == (old @matings).get(other)
  }

  claim identical(@stock, old @stock)

  // Her bull gets his dose back, and no other bull gains or loses one.
  claim every bull: Tag {
    @doses_left(bull) == old @doses_left(bull) + if (old @matings).get(cow) == bull { 1 } else { 0 }
  }

  @matings.swap_remove(cow)
}

// Ends the cow's planned mating, and takes one of this bull's doses if the service needs it.
// Returns false, and changes nothing, if he has none beyond those that are planned for other cows.
pub fn Plan.serve(edit self, cow: Str, bull: Str, takes_dose: Bool) -> Bool {
  claim result == (not takes_dose or (old self).has_dose_for(cow, bull))
  claim if result {
    @follows_service(old self, cow, bull, takes_dose)
  } else {
    identical(self, old self)
  }

  claim every tag: Tag { @stock.has(tag) == (old @stock).has(tag) }

  if takes_dose and @doses_left(bull) <= 0 and @matings.get(cow) != bull { return false }
  @cancel(cow)
  if takes_dose { @stock[bull] = @doses(bull) - 1 }
  true
}

pub spec fn Plan.has_dose_for(self, cow: Str, bull: Str) -> Bool {
  @doses(bull) > @matings.entry_list().count(it => it.value == bull and it.key != cow)
}

// Only her mating is gone, and only his stock is lower.
pub spec fn Plan.follows_service(
  self,
  before: Plan,
  cow: Str,
  bull: Str,
  takes_dose: Bool,
) -> Bool {
  every tag: Tag {
    @matings.get(tag) == (if tag == cow { none } else { before.matings.get(tag) })
      and @doses(tag) == before.doses(tag) - if takes_dose and tag == bull { 1 } else { 0 }
  }
}

pub fn Plan.return_dose(edit self, bull: Str) fails Shortage {
  @set_doses(bull, Doses.of(@doses(bull) + 1) else fail Shortage.too_many_doses(bull))
}

// Takes the doses of the planned matings out of stock, and leaves nothing planned.
pub fn Plan.take_planned_doses(edit self) {
  claim @matings.is_empty()
  claim every bull: Tag { @doses(bull) == old @doses_left(bull) }
  claim every bull: Tag { @stock.has(bull) == (old @stock).has(bull) }

  var stock = Map<Tag, Doses>()
  for bull, _ in @stock { stock[bull] = @doses_left(bull) }
  self = Plan { stock }
}

test "a bull's last dose goes to one cow, until she's given another bull or none" {
  var plan = Plan.empty()
  for bull in ["X", "Y"] { plan.set_doses(bull, 1) }
  plan.mate("A", "X")
  plan.mate("A", "X")
  expect plan.mate("B", "X") fails :no_doses_left("X")
  expect plan.set_doses("X", 0) fails :already_planned("X", 1)
  plan.mate("A", "Y")
  plan.mate("B", "X")
  plan.cancel("A")
  expect (plan.doses_left("X"), plan.doses_left("Y")) == (0, 1)
}
