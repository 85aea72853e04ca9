import ./herd_file
import ./herds { date, two_cows }
import ./kinship { Kinship }
import ./proposals { Policy }
import ./refusals

const today = date("2027-03-01")
const heifer = Calf { tag: "c", sex: :cow }

// B is served on 1 April 2026 by S, and then three weeks later.
fn served_twice(second: Str = "T", is_empty_between: Bool = false, more: Str = "") -> HerdBook {
  var book = herd_file.parse(two_cows + more, today).book(Policy {})
  book.serve("B", "S", date("2026-04-01"), true, today)
  if is_empty_between { book.mark_empty("B") }
  book.serve("B", second, date("2026-04-22"), true, today)
  book
}

fn after_calving(take book: HerdBook, day: Str, calf: Calf? = heifer) -> HerdBook {
  _ = record(edit book, "B", date(day), calf, today)
  book
}

fn sire(book: HerdBook, day: Str) -> Text {
  after_calving(book, day).pedigree.find("C")?.sire else "missing"
}

fn refusal(before: HerdBook, day: Str, calf: Calf? = heifer, cow: Str = "B") -> Text {
  var book = copy before
  _ = refusals.attempt(edit book, it => record(edit it, cow, date(day), calf, today)) catch it {
    return if book == before { it.message } else { "changed" }
  }

  "accepted"
}

test "the sire is the one bull whose open services were 290 to 330 days before" {
  days = ["2027-01-15", "2027-01-16", "2027-02-05", "2027-02-06", "2027-02-25", "2027-02-26"]
  expect days.map(day => sire(served_twice(), day))
    == ["missing", "S", "S", "missing", "missing", "T"]
  expect sire(served_twice(is_empty_between: true), "2027-02-06") == "T"
  expect sire(served_twice(second: "S"), "2027-02-06") == "S"
}

test "a calf with no sire is uncertain with both bulls" {
  kinship = Kinship.of(after_calving(served_twice(), each("2027-02-06", "2027-02-25")).pedigree)
  expect kinship.calf_of("C", each("S", "T")).text() == "?"
}

test "a calving closes only the services that were before it" {
  book = after_calving(served_twice(), "2026-04-22", calf: none)
  expect book.services.map(it => it.progress) == [:calved(date("2026-04-22")), :served]
  expect book.pedigree.animals.size == 5
}

test "her next service has to be after the calving, whether or not the calf was kept" {
  var book = after_calving(served_twice(), "2027-02-05", calf: each(some(heifer), none))
  expect refusals.attempt(
    edit book,
    it => it.serve("B", "S", date("2027-02-05"), true, today),
  ) fails refusals.Refusal {
    message: "B can't be served on 5 Feb 2027. It has to be after her last calving, on 5 Feb 2027.",
  }

  book.serve("B", "S", date("2027-02-06"), true, today)
}

test "a calf that's typed under Herd closes nothing, and deleting a service changes no calf" {
  var book = served_twice()
  typed = Animal { tag: "X", sex: :cow, born: date("2027-02-05"), dam: "B" }
  _ = entries.enter(edit book, [Entry { typed }], today)
  expect book.services == served_twice().services
  book = after_calving(book, "2027-02-05")
  herd = copy book.pedigree
  for service in copy book.services { book.delete_service(service) }
  expect book.pedigree == herd and book.plan.doses("S") == 2
}

test "a refused calving says why, and changes nothing" {
  book = served_twice()
  expect refusal(book, "2027-02-05", cow: "A") == "A has no open service."
  expect refusal(book, "2027-03-02") == "B can't calve in the future."
  expect refusal(book, "2026-04-01") == "B's calving has to be after her service on 1 Apr 2026."
  expect refusal(book, each("2026-04-02", "2027-03-01")) == "accepted"
  expect refusal(book, "2027-02-05", Calf { ..heifer, tag: " " }) == "Every animal needs a tag."
  expect refusal(book, "2027-02-05", Calf { ..heifer, tag: "a" })
    == "Two animals can't both have the tag A."
}

test "a heifer can't calve before she's 540 days old" {
  var book = herd_file.parse(two_cows.replace("2023-01-01", "2026-01-01"), today).book(Policy {})
  book.serve("B", "S", date("2026-04-01"), true, today)
  expect refusal(book, "2027-02-05").ends_with("Each generation takes at least 18 months.")
}

test "a calf doesn't get a sire by being joined to another row" {
  book = served_twice(more: "\nROSA,cow,,T,,no,no,")
  expect refusal(book, "2027-02-06", Calf { ..heifer, name: "Rosa" })
    == "C would be joined to another row. Record it with another tag or name, and correct that under Herd."
  expect refusal(book, "2027-02-26", Calf { ..heifer, name: "Rosa" }) == "accepted"
}
