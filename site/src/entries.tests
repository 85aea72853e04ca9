import ./herds { born, bull, cow, date, founder }
import ./pedigree

const today = date("2027-01-08")

fn add(edit book: HerdBook, animals: [Animal]) -> List<Tag> {
  enter(edit book, animals.map(typed => Entry { typed }), today)
}

fn book_of(animals: [Animal]) -> HerdBook {
  var book = HerdBook.empty()
  _ = add(edit book, animals)
  book
}

test "a parent is found by tag or by name, however it's spaced or cased" {
  book = book_of([Animal { ..bull(" it 01"), name: "Nerone " }, cow("A", each("It0 1", " nerone"))])
  expect book.pedigree.animals == [Animal { ..bull("IT01"), name: "Nerone" }, cow("A", "IT01")]
}

test "a name that two animals have isn't guessed at" {
  twins = [Animal { ..bull("A"), name: "Ciro" }, Animal { ..bull("B"), name: "Ciro" }]
  expect book_of(twins + [cow("C", "ciro")]) fails BadEntry.shared_name("Ciro")
}

test "an unlisted parent is added once, and can be filled in later" {
  var book = HerdBook.empty()
  expect add(edit book, [cow("A", "s"), cow("B", "S")]) == ["S"]
  expect book.pedigree.active(:bull).is_empty()
  _ = add(edit book, [born(bull("S"), "2001-01-01")])
  expect book.pedigree.animals.size == 3 and book.pedigree.active(:bull) == ["S"]
  expect add(edit book, [bull("s")]) fails pedigree.Flaw.repeated_tag("S")
}

test "a sire who was typed by name before he was added keeps his daughter" {
  var book = book_of([cow("A", "Nerone")])
  nerone = Animal { ..bull("IT01"), name: "Nerone" }
  _ = add(edit book, [nerone])
  expect book.pedigree.animals == [nerone, cow("A", "IT01")]
}

test "a word for an unknown parent doesn't become an animal" {
  expect book_of([cow("A", each("?", " ", "0", "ignoto"))]).pedigree.animals == [cow("A")]
}

test "calves follow a corrected tag, but not a paste over several" {
  var book = book_of([bull("S"), cow("A", "S")])
  _ = enter(edit book, [Entry { typed: bull("T"), was: "S" }], today)
  expect book.pedigree.animals == [bull("T"), cow("A", "T")]
  pasted = [Entry { typed: bull("X"), was: "T" }, Entry { typed: cow("Y"), was: "A" }]
  expect enter(edit book, pasted, today) fails BadEntry.several_new_tags
}

test "a founder who's given a sire lacks a dam" {
  var book = book_of([founder("A", :cow)])
  _ = enter(
    edit book,
    [Entry { typed: Animal { ..founder("A", :cow), sire: "S" }, was: "A" }],
    today,
  )
  expect book.pedigree.find("A") == cow("A", "S")
}

test "one bad row keeps the others out too" {
  var book = HerdBook.empty()
  expect add(edit book, [cow("A"), cow(" ")]) fails BadEntry.no_tag
  expect add(edit book, [
    cow("A"), born(cow("B"), "2027-01-09"),
  ]) fails births.ImpossibleDate.in_the_future("B")
  expect book == HerdBook.empty()
}
