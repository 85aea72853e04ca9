import json
import ./entries { Entry }
import ./herd_book { HerdBook }
import ./herd_file
import ./herds { born, date, two_cows }
import ./kinship { Kinship }
import ./proposals { Policy }
import ./refusals

const today = date("2027-03-01")

fn farm(csv: Str = two_cows) -> HerdBook { herd_file.parse(csv, today).book(Policy {}) }

// Each of these returns the refusal, or "" if there's none.
fn serve(edit book: HerdBook, cow: Str, bull: Str, day: Str, takes_dose: Bool = true) -> Text {
  refusals.attempt(edit book, it => it.serve(cow, bull, date(day), takes_dose, today)) catch it {
    return it.message
  }

  ""
}

fn retype(edit book: HerdBook, tag: Str, change: fn(Animal) -> Animal) -> Text {
  typed = change(book.pedigree.find(tag) else panic("the test's herd has this tag"))
  _ = refusals.attempt(
    edit book,
    it => entries.enter(edit it, [Entry { typed, was: tag }], today),
  ) catch it {
    return it.message
  }

  ""
}

fn stock(book: HerdBook) -> (Int, Int) { (book.plan.doses("S"), book.plan.doses("T")) }

test "a service takes a dose that isn't another cow's, and ends her mating with whichever bull" {
  var book = farm()
  book.mate("A", "T")
  expect serve(edit book, "B", "T", "2027-03-01").starts_with("T has no dose for B,")
  expect serve(edit book, "B", "T", "2027-03-01", takes_dose: false) == ""
  expect stock(book) == (2, 1) and book.plan.matings.get("A") == "T"
  expect serve(edit book, "A", "S", "2027-03-01") == ""
  expect stock(book) == (1, 1) and book.plan.matings.is_empty()
  expect book.mate("A", "T") fails :still_open("A")
  expect json.try_decode<HerdBook>(json.encode(book)) == book
}

test "a service is refused from the first day that's impossible, or for an inactive animal" {
  var book = farm(two_cows.replace("T,bull,2015", "T,bull,2024"))
  expect serve(edit book, "M", "S", "2026-04-04") == "M isn't one of your active cows."
  expect serve(edit book, "B", "S", "2022-12-31")
    == "B can't be served on 31 Dec 2022, before B was born."
  expect serve(edit book, "B", "T", "2023-12-31")
    == "B can't be served on 31 Dec 2023, before T was born."
  expect serve(edit book, "B", "S", "2027-03-02") == "B can't be served in the future."
  expect serve(edit book, "B", "S", "2023-01-01") == ""
  expect serve(edit book, "B", "S", each("2023-01-01", "2022-12-31")) != ""
  expect serve(edit book, "B", "T", "2026-04-04") == ""
  expect serve(edit book, "B", "S", "2026-04-03")
    == "B can't be served on 3 Apr 2026. It has to be after her last service, on 4 Apr 2026."
  expect stock(book) == (1, 0) and book.services.size == 2
}

test "an animal with a service keeps its row, its sex and a birth date that isn't after it" {
  var book = farm()
  _ = serve(edit book, "B", "T", "2024-04-20")
  expect book.remove([each("B", "T")]) fails :keeps_in_herd(_)
  expect retype(edit book, "T", it => Animal { ..it, sex: :cow })
    == "T has a service as a bull, and so has to be one."
  expect retype(edit book, "B", it => Animal { ..it, sex: :bull })
    == "B has a service as a cow, and so has to be one."
  expect retype(edit book, "B", it => born(it, "2024-04-21"))
    == "B has a service on 20 Apr 2024, and so can't be born after that."
  expect retype(edit book, "B", it => Animal { ..born(it, "2024-04-20"), tag: "B2" }) == ""
  expect retype(edit book, "T", it => Animal { ..it, tag: "T2", is_active: false }) == ""
  expect book.services == [Service { cow: "B2", bull: "T2", date: date("2024-04-20") }]
}

test "a cow who's joined to a row with an open service loses her planned mating" {
  var book = farm("Tag,Sex,Sire,Dam,Doses\nS,bull,,,3\nROSA,cow,,,\nIT1,cow,,,")
  _ = serve(edit book, "ROSA", "S", "2027-01-01")
  book.mate("IT1", "S")
  expect retype(edit book, "ROSA", it => Animal { ..it, is_active: false }) == ""
  expect retype(edit book, "IT1", it => Animal { ..it, name: "Rosa" }) == ""
  expect book.services.map(it => it.cow) == ["IT1"]
  expect book.plan.matings.is_empty() and book.plan.doses("S") == 2
}

fn proposed(book: HerdBook) -> Text {
  book.propose(Kinship.of(book.pedigree), ["A", "B"], ["S", "T"]).map((a, b) => "{a}:{b}").join(" ")
}

test "a served cow isn't proposed until she's marked Empty, and only deleting gives her dose back" {
  var book = farm()
  _ = serve(edit book, "A", "T", "2027-03-01")
  expect proposed(book) == "B:S" and book.services[0].due() == date("2028-01-05")
  seen = copy book.services[0]
  book.mark_empty("A")
  expect proposed(book) == "B:S" and stock(book) == (2, 0)
  expect book.delete_service(seen) fails :has_changed
  book.delete_service(Service { ..seen, progress: :empty })
  expect proposed(book) == "A:T B:S" and stock(book) == (2, 1)
}

test "a Pregnant cow can't be served, even once her latest service is deleted" {
  var book = farm()
  for day in ["2026-04-01", "2026-04-22"] { _ = serve(edit book, "B", "S", day, takes_dose: false) }
  book.mark_pregnant("B")
  book.delete_service(copy book.services[1])
  expect stock(book) == (2, 1)
  expect serve(edit book, "B", "S", "2026-06-01") == "B is marked Pregnant, and so can't be served."
  book.mark_empty("B")
  expect serve(edit book, "B", "S", "2026-04-01") != ""
  expect serve(edit book, "B", "S", "2026-04-02") == ""
  book.mark_pregnant("B")
  expect book.services.map(it => it.progress) == [:empty, :pregnant]
}

fn reopen(edit book: HerdBook, place: Size) -> Text {
  shown = copy book.services[place]
  refusals.attempt(edit book, it => it.reopen_service(shown)) catch it { return it.message }
  ""
}

// Each row is a service's cow, bull, date and result, and the date of any calving.
fn farm_with(rows: [Str]) -> HerdBook {
  lines = two_cows.lines()
  var csv = "{lines[0]},Service cow,Service bull,Service date,Service result,Calving date"
  for line in lines[1..] { csv.add("\n{line},,,,,") }
  for row in rows { csv.add("\n,,,,,,,,{row}") }
  farm(csv)
}

test "reopening needs no dose, and cancels just her own planned mating" {
  var book = farm_with(["B,T,2026-04-20,empty,"])
  book.mate("A", "T")
  book.mate("B", "S")
  expect reopen(edit book, 0) == ""
  expect book.services == [Service { cow: "B", bull: "T", date: date("2026-04-20") }]
  expect stock(book) == (2, 1) and book.plan.matings.keys() == ["A"]
  expect reopen(edit book, 0) == "B's service can be reopened only if its result is Empty."
}

test "only her own calving on a later day stops a reopening, and the first of them is named" {
  var book = farm_with([
    "A,T,2025-04-01,calved,2026-02-05",
    "A,T,2024-01-01,calved,2024-11-06",
    "A,T,2023-06-01,empty,",
    "A,T,2026-02-04,empty,",
    "A,T,2026-02-05,empty,",
    "B,T,2025-06-01,empty,",
  ])
  expect reopen(edit book, 2)
    == "A's service of 1 Jun 2023 can't be reopened, since she calved after it, on 6 Nov 2024."
  expect reopen(edit book, 3).ends_with("on 5 Feb 2026.")
  expect reopen(edit book, 4) == "" and reopen(edit book, 5) == ""
}

test "of two services that are alike, one is reopened, and a Pregnant one stays so" {
  var book =
    farm_with(["B,S,2026-04-01,empty,", "B,S,2026-04-01,empty,", "B,T,2026-05-01,pregnant,"])
  expect reopen(edit book, 0) == ""
  expect book.services.map(it => it.progress) == [:served, :empty, :pregnant]
}

test "a dose isn't given back to a stock that's full" {
  var book = farm()
  _ = serve(edit book, "B", "S", "2026-04-01")
  book.set_doses("S", 99_999)
  expect book.delete_service(copy book.services[0]) fails :too_many_doses("S")
}

test "a cow is overdue once more than 330 days have passed" {
  service = Service { cow: "B", bull: "S", date: date("2026-04-04") }
  expect service.is_overdue(today) and not service.is_overdue(date("2027-02-28"))
}
