import ./herds { born, bull, cow }

fn planned() -> HerdBook {
  var book = HerdBook.empty()
  book.set_animals([bull("B"), born(cow("C", "B"), "2020-02-29")])
  book.set_doses("B", 2)
  book.mate("C", "B")
  book.policy.limit = 3.5
  book
}

test "the plan follows new tags" {
  var book = planned()
  book.set_animals([bull("B2"), cow("C2")], renamed: Map.of(["B", "C"], tag => (tag, "{tag}2")))
  expect book.plan.matings.get("C2") == "B2" and book.plan.doses_left("B2") == 1
}

test "a bull who's no longer active keeps his doses, but not his matings" {
  var book = planned()
  book.set_animals([Animal { ..bull("B"), is_active: false }, cow("C")])
  expect book.plan.matings.is_empty() and book.plan.doses("B") == 2
  expect book.mate("C", "B") fails NotActive { tag: "B", .. }
}

test "a parent can be removed only along with its calves" {
  var book = planned()
  expect book.remove(["B"]) fails HasCalf { parent: "B", calf: "C" }
  book.remove(["B", "C"])
  expect book.pedigree.animals.is_empty() and book.plan == Plan.empty()
}

test "a saved book reads back, unless it has been changed to break a rule" {
  text = json.encode(planned())
  expect json.try_decode<HerdBook>(text) == planned()
  expect json.try_decode<HerdBook>(text.replace(`"B":2`, `"B":0`)) is none
  expect json.try_decode<HerdBook>(text.replace(`"sire":"B"`, `"dam":"C"`)) is none
}

test "a book that an earlier version saved reads back" {
  bull_row = `{"tag":"B","name":"","sex":"bull","is_founder":false,"is_active":true}`
  cow_start = `{"tag":"C","name":"","sex":"cow","born":"2020-02-29","sire":"B",`
  cow_end = `"is_founder":false,"is_active":true}`
  rest = `],"stock":{"B":2},"matings":{"C":"B"},"policy":{"limit":3.50,"allows_uncertain":true}}`
  text = [`{"animals":[`, bull_row, ",", cow_start, cow_end, rest].join("")
  expect json.try_decode<HerdBook>(text) == planned()
}

test "only a bull has doses, and one who turns out to be a cow loses them" {
  var book = planned()
  expect book.set_doses("C", 1) fails NotActive { tag: "C", sex: :bull }
  expect book.set_doses("NOBODY", 1) fails NotActive { tag: "NOBODY", sex: :bull }
  book.set_animals([cow("B"), cow("C")])
  expect book.plan == Plan.empty()
}
