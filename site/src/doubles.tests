import ./entries { Entry }
import ./herd_book { HerdBook }
import ./herds { born, bull, cow, date }
import ./plan { Shortage }

const today = date("2027-01-08")

// The row that was made when A's sire was typed, and the bull himself.
const row = Animal { ..bull("NERONE"), is_active: false }
const nerone = Animal { ..bull("IT2"), name: "Nerone" }
const daughter = born(cow("A", "NERONE"), "2020-01-01")

fn book_of(animals: [Animal]) -> HerdBook {
  var book = HerdBook.empty()
  _ = entries.enter_as_listed(edit book, animals, today)
  book
}

fn add(edit book: HerdBook, typed: Animal) {
  _ = entries.enter(edit book, [Entry { typed }], today)
}

fn paste(edit book: HerdBook, animals: [Animal]) {
  _ = entries.enter(edit book, animals.map(typed => Entry { typed, was: typed.tag }), today)
}

fn after_adding(named: Animal, nameless: Animal) -> Animal? {
  var book = book_of([nameless, daughter])
  add(edit book, named)
  book.pedigree.find(try book.pedigree.find("A")?.sire)
}

test "the named animal's blanks are filled from the other row" {
  expect after_adding(
    Animal { ..nerone, sire: "S" },
    born(Animal { ..row, dam: "D" }, "2010-01-01"),
  ) == born(Animal { ..nerone, sire: "S", dam: "D" }, "2010-01-01")
  retired = born(Animal { ..nerone, dam: "D", is_active: false }, "2010-01-01")
  expect after_adding(
    Animal { ..retired, dam: " d" },
    born(Animal { ..row, sire: "S", dam: "D" }, "2010-01-01"),
  ) == Animal { ..retired, sire: "S" }
}

test "it's a founder if either row was, unless it has a parent" {
  (founder, founder_row) =
    (Animal { ..nerone, is_founder: true }, Animal { ..row, is_founder: true })
  expect after_adding(founder, row) == founder and after_adding(nerone, founder_row) == founder
  expect after_adding(founder, Animal { ..row, sire: "S" }) == Animal { ..nerone, sire: "S" }
  expect after_adding(Animal { ..nerone, dam: "D" }, founder_row) == Animal { ..nerone, dam: "D" }
}

test "a bull whose tag is his name is joined too" {
  expect after_adding(Animal { ..nerone, tag: "nerone" }, born(row, "2010-01-01"))
    == born(Animal { ..nerone, tag: "NERONE" }, "2010-01-01")
}

test "a row of the other sex, or with a name, is another animal" {
  expect after_adding(Animal { ..nerone, sex: :cow }, row) == row
  expect after_adding(nerone, Animal { ..row, name: "Primo" }) == Animal { ..row, name: "Primo" }
}

fn clash(named: Animal, nameless: Animal) -> Clash? {
  _ = after_adding(named, nameless) catch BadEntry(problem) {
    :cant_join(Animal { tag: "IT2", .. }, "NERONE", reason) = problem else return none
    return reason
  }

  none
}

test "rows that can't be one animal are refused" {
  expect clash(nerone, bull("NERONE")) == :active
  expect clash(born(nerone, "2010-01-02"), born(row, "2010-01-01")) == :birth_dates
  expect clash(Animal { ..nerone, sire: "S" }, Animal { ..row, sire: "T" }) == :parents
  expect clash(Animal { ..nerone, dam: "D" }, Animal { ..row, dam: "E" }) == :parents
  expect clash(Animal { ..nerone, sire: "Nerone" }, row) == :ancestry_loop
  expect clash(Animal { ..nerone, dam: "A" }, row) == :ancestry_loop
  expect clash(born(nerone, "2019-06-01"), row) == :impossible_date
}

test "he has both rows' calves and doses, and keeps his matings" {
  var book = book_of([row, daughter, bull("IT2"), cow("B", "IT2")])
  book.set_doses("IT2", 2)
  book.mate("B", "IT2")
  book.set_doses("NERONE", 99_998)
  expect paste(edit book, [nerone]) fails Shortage.too_many_doses("IT2")
  book.set_doses("NERONE", 3)
  paste(edit book, [nerone])
  expect book.pedigree.animals.filter(it => it.sire == "IT2").map(it => it.tag) == ["A", "B"]
  expect book.plan.stock.keys() == ["IT2"] and book.plan.doses("IT2") == 5
  expect book.plan.matings.get("B") == "IT2"
}

test "a cow keeps her own mating when a planned row is made inactive and joined to her" {
  var book = book_of([cow("BRUNA"), cow("IT5"), bull("X"), bull("Y")])
  for tag in ["X", "Y"] { book.set_doses(tag, 1) }
  matings: List<(Tag, Tag)> = [("IT5", "X"), ("BRUNA", "Y")]
  for (dam, sire) in each(matings, matings.reversed()) { book.mate(dam, sire) }
  paste(edit book, [
    Animal { ..cow("BRUNA"), is_active: false },
    Animal { ..cow("IT5"), name: "Bruna" },
  ])
  expect book.plan.matings == Map.of_pairs(matings[..1])
}

test "correcting a misspelled row's tag joins it, with its doses" {
  var book = book_of([nerone, cow("A", "Neron")])
  book.set_doses("NERON", 3)
  _ = entries.enter(edit book, [Entry { typed: row, was: "NERON" }], today)
  expect book.pedigree.animals == [nerone, cow("A", "IT2")] and book.plan.doses("IT2") == 3
}

test "clearing a name that only repeated the tag joins the row" {
  var book = book_of([Animal { ..row, name: "NERONE" }, daughter, nerone])
  paste(edit book, [row])
  expect book.pedigree.animals == [nerone, Animal { ..daughter, sire: "IT2" }]
}

test "a join doesn't hide a repeated tag" {
  var book = book_of([Animal { ..row, name: "Primo" }, daughter, nerone])
  expect add(edit book, row) fails Flaw.repeated_tag("NERONE")
}

test "one paste can name a bull and his dam, and its refusal names the pair at fault" {
  var book = book_of([
    Animal { ..row, dam: "Bruna" },
    daughter,
    bull("IT2", dam: "IT5"),
    cow("B", "Ciro"),
    bull("IT3", dam: "B"),
  ])
  names = [Animal { ..nerone, dam: "IT5" }, Animal { ..cow("IT5"), name: "Bruna" }]
  ciro = Animal { ..bull("IT3", dam: "B"), name: "Ciro" }
  expect paste(edit book, names + [ciro]) fails BadEntry.cant_join(ciro, "CIRO", :ancestry_loop)
  expect paste(edit book, [names[0], Animal { ..ciro, name: "Nerone" }]) fails BadEntry.cant_join(
    _,
    "NERONE",
    :shared_name,
  )
  paste(edit book, names)
  expect book.pedigree.find("A")?.sire == "IT2" and book.pedigree.find("IT2") == names[0]
  expect book.pedigree.find("BRUNA") is none
}

test "a double that the herd already had can be edited, and is joined by typing the name again" {
  var book = book_of([row, daughter, nerone])
  dated = born(nerone, "2010-01-01")
  paste(edit book, [dated, Animal { ..row, is_founder: true }])
  expect find(book.pedigree.animals).size == 1
  for name in ["", "Nerone"] { paste(edit book, [Animal { ..dated, name }]) }
  expect book.pedigree.animals
    == [Animal { ..dated, is_founder: true }, Animal { ..daughter, sire: "IT2" }]
}
