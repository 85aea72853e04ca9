import ./herds { born, bull, cow, date }

const today = date("2027-01-08")

fn refusal(rows: Str) -> Text {
  _ = parse("tag,sex,born,sire,dam,doses,planned bull\n{rows}", today) catch it {
    return it.message
  }

  "accepted"
}

test "the example reads back with its stock and its plan" {
  book = example()
  expect book.pedigree.animals.size == 47 and book.plan.matings.size == 3
  expect parse(write(book), today) == book
}

test "tags and names that a spreadsheet would change read back too" {
  var book = HerdBook.empty()
  book.set_animals([Animal { ..bull("007"), name: `=Ciro, "o' re"` }, cow("1E5", "007")])
  expect parse(write(book), today) == book
}

test "an Italian spreadsheet is read, day first" {
  book =
    parse("Matricola;Sesso;Nascita;Padre;Madre\r\na;F;3/4/2020;b;\r\n;;;;\r\nb;M;;;\r\n", today)
  expect book.pedigree.animals == [bull("B"), born(cow("A", "B"), "2020-04-03")]
}

test "a bad file is refused with the reason" {
  expect refusal("") == "There are no animals in that file."
  expect refusal("A,goat,,,,,") == "On line 2, “sex” has to be cow or bull."
  expect refusal("A,cow,30/02/2020,,,,") == "On line 2, “born” has to be a date such as 31/12/2020."
  expect refusal("A,bull,,,,-1,") == "On line 2, “doses” has to be a whole number."
  expect refusal("A,cow,2030-01-01,,,,") == "A can't be born in the future."
  expect refusal("A,cow,,,A,,") == "That would make A its own ancestor: A, calf of A."
  expect refusal("A,cow,,,,,B\nB,bull,,,,0,") == "B has no doses left."
  expect parse("A,cow\n", today) fails Refusal {
    message: "The first row has to name the columns, and has no “tag”.",
  }
}
