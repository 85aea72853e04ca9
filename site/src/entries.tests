import ./herds { born, bull, cow, date, founder }
import ./pedigree

const today = date("2027-01-08")

fn add(edit book: HerdBook, animals: [Animal]) -> List<Tag> {
  enter(edit book, animals.map(typed => Entry { typed }), today).added
}

fn book_of(animals: [Animal]) -> HerdBook {
  var book = HerdBook.empty()
  _ = add(edit book, animals)
  book
}

test "a parent is found by tag or by name, however it's spaced or cased" {
  book = book_of([Animal { ..bull(" it 01"), name: "Nerone " }, cow("A", each("It0 1", " nerone"))])
  expect book.pedigree.animals == [Animal { ..bull("IT01"), name: "Nerone" }, cow("A", "IT01")]
}

test "a name that two animals have isn't guessed at" {
  twins = [Animal { ..bull("A"), name: "Ciro" }, Animal { ..bull("B"), name: "Ciro" }]
  expect book_of(twins + [cow("C", "ciro")]) fails BadEntry.shared_name("Ciro")
}

test "an unlisted parent is added once, and can be filled in later" {
  var book = HerdBook.empty()
  expect add(edit book, [cow("A", "s"), cow("B", "S")]) == ["S"]
  expect book.pedigree.active(:bull).is_empty()
  _ = add(edit book, [born(bull("S"), "2001-01-01")])
  expect book.pedigree.animals.size == 3 and book.pedigree.active(:bull) == ["S"]
  expect add(edit book, [bull("s")]) fails pedigree.Flaw.repeated_tag("S")
}

test "a sire who was typed by name before he was added keeps his daughter" {
  var book = book_of([cow("A", "Nerone")])
  nerone = Animal { ..bull("IT01"), name: "Nerone" }
  _ = add(edit book, [nerone])
  expect book.pedigree.animals == [nerone, cow("A", "IT01")]
}

test "a word for an unknown parent doesn't become an animal" {
  expect book_of([cow("A", each("?", " ", "0", "ignoto"))]).pedigree.animals == [cow("A")]
}

test "calves follow a corrected tag, but not a paste over several" {
  var book = book_of([bull("S"), cow("A", "S")])
  _ = enter(edit book, [Entry { typed: bull("T"), was: "S" }], today)
  expect book.pedigree.animals == [bull("T"), cow("A", "T")]
  pasted = [Entry { typed: bull("X"), was: "T" }, Entry { typed: cow("Y"), was: "A" }]
  expect enter(edit book, pasted, today) fails BadEntry.several_new_tags
}

test "a founder who's given a sire lacks a dam" {
  var book = book_of([founder("A", :cow)])
  _ = enter(
    edit book,
    [Entry { typed: Animal { ..founder("A", :cow), sire: "S" }, was: "A" }],
    today,
  )
  expect book.pedigree.find("A") == cow("A", "S")
}

test "one bad row keeps the others out too" {
  var book = HerdBook.empty()
  expect add(edit book, [cow("A"), cow(" ")]) fails BadEntry.no_tag
  expect add(edit book, [
    cow("A"), born(cow("B"), "2027-01-09"),
  ]) fails births.ImpossibleDate.in_the_future("B")
  expect book == HerdBook.empty()
}

table Spelling | written: Str {
  plain        | "Don Ciro"
  lower        | " don ciro"
  one_word     | "DONCIRO"
  wide         | "Don  Ciro"
}

// What a breeder may do about one parent, whose tag is IT1, and about the row for its name.
type Step =
  | add_calf(Spelling)
  | add_parent(Spelling?, is_sex_wrong: Bool)
  | name_parent(Spelling)
  | correct_sex
  | add_row_for_name
  | make_row_a_founder
  | give_row_a_date
  | give_row_a_dam
  | make_row_active

fn entry_for(step: Step, book: HerdBook, sex: Sex, calf: Tag) -> Entry? {
  (parent, row) = (book.pedigree.find("IT1"), book.pedigree.find("DONCIRO"))
  match step {
    :add_calf(name) => Entry {
      typed: if sex == :bull { cow(calf, name.written) } else { cow(calf, dam: name.written) },
    }
    :add_parent(name, is_sex_wrong) => {
      if parent is not none { return none }
      typed_sex = Sex.all[(Int(sex) + if is_sex_wrong { 1 } else { 0 }) % 2]
      Entry { typed: Animal { tag: "IT1", name: name?.written else "", sex: typed_sex } }
    }
    :name_parent(name) => retyped(Animal { ..try parent, name: name.written })
    :correct_sex => retyped(Animal { ..try parent, sex })
    :add_row_for_name => Entry { typed: Animal { tag: "Don Ciro", sex, is_active: false } }
    :make_row_a_founder => retyped(Animal { ..try row, is_founder: true })
    :give_row_a_date => retyped(born(try row, "2010-01-01"))
    :give_row_a_dam => retyped(Animal { ..try row, dam: "M" })
    :make_row_active => retyped(Animal { ..try row, is_active: true })
  }
}

fn retyped(typed: Animal) -> Entry { Entry { typed, was: typed.tag } }

test "a parent who was typed by name has all of its calves, in any order" (
  sex: Sex,
  steps: List<Step>,
) {
  var book = HerdBook.empty(), calves = List<Tag>()
  for i, step in steps {
    entry = entry_for(step, book, sex, "C{i}") else continue
    before = copy book
    _ = enter(edit book, [entry], today) catch _ {
      expect book == before

      // Calves and names are refused only if the parent's sex is wrong or the row is active.
      if step is :add_calf(_) | :add_parent(_, _) | :name_parent(_) {
        expect book.pedigree.find("DONCIRO")?.is_active == true
          or book.pedigree.find("IT1") is some(parent) and parent.sex != sex
      }

      continue
    }

    if step is :add_calf(_) { calves.push("C{i}") }
    if book.pedigree.find("IT1") is some(parent) and parent.sex == sex and parent.name != "" {
      expect calves.all(calf => book.pedigree.find(calf)?.parent(sex) == "IT1")
    }
  }
}

test "spaces in a name count only to tell two animals apart" {
  bulls = [Animal { ..bull("A"), name: "Don Ciro" }, Animal { ..bull("B"), name: "Donciro" }]
  expect identify(bulls[..1], each("donciro", "Don  Ciro")) == "A"
  expect identify(bulls, "don ciro") == "A" and identify(bulls, "DONCIRO") == "B"
}

const ways_to_say_unknown: List<Text> = [
  "", "0", "000000", "nd", "nn", "na", "nonnoto", "nonnota", "unknown", "missing", "ignoto",
  "ignota", "sconosciuto", "sconosciuta",
]

const marks: List<Text> = ["", " ", "\u{a0}", "\t", ".", "/", "-", "–", "—", "?"]

// Puts a drawn mark before each letter and at the end, and draws each letter's case.
fn dressed(word: Str, draws: [u8]) -> Text {
  var text = ""
  for i in 0..=word.size {
    draw = draws.get(i) else 0
    letter = word[i..min(i + 1, word.size)]
    text.add(
      marks[draw / 2 % marks.size] + if draw % 2 == 0 { copy letter } else { letter.upper_ascii() }
    )
  }

  text
}

test "a word for an unknown parent is missing however it's written" (word: u8, draws: List<u8>) {
  unknown = dressed(ways_to_say_unknown[word % ways_to_say_unknown.size], draws)
  var typed = book_of([cow("A", unknown, unknown), founder("B", :cow)])
  _ = enter(edit typed, [retyped(Animal { ..founder("B", :cow), sire: unknown })], today)
  expect typed.pedigree.animals == [cow("A"), founder("B", :cow)]
  var listed = HerdBook.empty()
  expect enter_as_listed(edit listed, [cow("A", unknown, unknown)], today).is_empty()
  expect listed.pedigree.animals == [cow("A")]
}

test "a parent with anything more to it is an animal" (word: u8, draws: List<u8>) {
  extra = each("1", "x")
  parent = dressed(ways_to_say_unknown[word % ways_to_say_unknown.size] + extra, draws)
  expect book_of([cow("A", parent)]).pedigree.animals.size == 2
}

test "an animal whose tag is a word for unknown is found by that tag alone" {
  var book = book_of([cow("A", " nd"), cow("B", "N/D"), Animal { ..bull("ND"), name: "NN" }])
  _ = add(edit book, [cow("C", "Nd"), cow("D", "nn")])
  expect ["A", "B", "C", "D"].map(tag => book.pedigree.find(tag)?.sire else "")
    == ["ND", "", "ND", ""]
  _ = enter(edit book, [Entry { typed: bull("S"), was: "ND" }, retyped(cow("B", "nd"))], today)
  expect book.pedigree.animals.filter(it => it.sire == "S").size == 3
  expect book.pedigree.find("ND") is none
}

test "a saved herd with two calves that can't be born yet is corrected a row at a time" {
  var book = HerdBook.empty()
  dams = ["M", "N"].map(tag => born(cow(tag), "2026-06-01"))
  book.set_animals(dams + [cow("A", dam: "M"), cow("B", dam: "N")])
  for dam in dams {
    _ = enter(edit book, [retyped(born(dam, "2016-06-01"))], today)
  }

  expect enter(edit book, [retyped(dams[0])], today) fails births.ImpossibleDate.not_born_yet(
    "A",
    "M",
    _,
  )
}
