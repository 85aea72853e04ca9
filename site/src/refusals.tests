import ./animal { Animal }
import ./entries { Entry }
import ./herds { born, bull, cow, date, founder }

const today = date("2027-01-09")

// Nerone, born in 2010, has a daughter, and two cows are called Bianca.
fn farm() -> HerdBook {
  var book = HerdBook.empty()
  book.set_animals([
    Animal { ..born(bull("N"), "2010-01-01"), name: "Nerone" },
    Animal { ..cow("A", "N"), name: "Bianca" },
    Animal { ..cow("B"), name: "Bianca" },
    Animal { ..bull("UGO"), is_active: false },
  ])
  book.set_doses("N", 1)
  book.set_doses("UGO", 99_999)
  book
}

fn refusal(typed: [Entry]) -> Text {
  var book = farm()
  _ = attempt(edit book, it => entries.enter(edit it, typed, today)) catch it { return it.message }
  "accepted"
}

fn on_adding(typed: Animal) -> Text { refusal([Entry { typed }]) }

test "a refused row says which rule it breaks, and for which animals" {
  expect on_adding(cow(" ")) == "Every animal needs a tag."
  expect on_adding(cow("N")) == "Two animals can't both have the tag N."
  expect on_adding(cow("C", dam: "bianca"))
    == "More than one animal is called Bianca. Type the tag instead."
  expect on_adding(cow("C", dam: "N")) == "Nerone (N) has to be a cow to be the dam of C."
  expect on_adding(Animal { ..founder("C", :cow), sire: "N" })
    == "C has a parent on record, and so can't be a founder."
}

test "a date is refused from the first day that's impossible" {
  expect on_adding(born(cow("C"), each("1900-01-01", "2027-01-09"))) == "accepted"
  expect on_adding(born(cow("C"), "1899-12-31")) == "C can't be born before 1900."
  expect on_adding(born(cow("C"), "2027-01-10")) == "C can't be born in the future."

  // Bianca has no date, and so this is twice 540 days after Nerone.
  expect on_adding(born(cow("C", dam: "A"), "2012-12-16")) == "accepted"
  expect on_adding(born(cow("C", dam: "A"), "2012-12-15"))
    == "C, born 15 Dec 2012, can't descend from Nerone (N), born 1 Jan 2010. Each generation takes at least 18 months."
}

test "a sire can't be given a date that leaves no time for his undated daughter to be born" {
  nerone = Animal { ..bull("N"), name: "Nerone" }

  // These are 540 and 539 days ago.
  expect refusal([Entry { typed: born(nerone, "2025-07-18"), was: "N" }]) == "accepted"
  expect refusal([Entry { typed: born(nerone, "2025-07-19"), was: "N" }])
    == "Bianca (A) can't descend from Nerone (N), born 19 Jul 2025, and be born already. Each generation takes at least 18 months."
}

test "a refused edit says why" {
  expect refusal([Entry { typed: cow("X"), was: "A" }, Entry { typed: cow("Y"), was: "B" }])
    == "Change one tag at a time, so that each animal keeps its own calves."
  expect refusal([Entry { typed: Animal { ..bull("N"), name: "Ugo" }, was: "N" }])
    == "Nerone (N) would have more doses than a stock can hold."
}

test "a correction doesn't bring back a row that's gone" {
  var book = farm()
  corrections = [entries.Correction { seen: cow("X"), typed: cow("X", "N") }]
  expect attempt(edit book, it => entries.correct(edit it, corrections, today)) fails Refusal {
    message: "Another tab has just removed X, or changed its tag.",
  }
}

// No entry gets this far, since a parent who isn't listed is added.
test "records with an unlisted parent are refused by name" {
  var book = farm()
  expect attempt(edit book, it => it.set_animals([cow("A", "N")])) fails Refusal {
    message: "N, a parent of Bianca (A), isn't in the herd.",
  }
}
