import json
import ./herds { Birth, born, bull, cow, date }
import ./proposals { Policy }

const today = date("2027-01-08")

fn open(text: Str, on_page: Policy = Policy {}) -> HerdBook { parse(text, today).book(on_page) }

fn refusal(rows: Str) -> Text {
  _ = parse("tag,sex,born,sire,dam,doses,planned bull\n{rows}", today) catch it {
    return it.message
  }

  "accepted"
}

test "the example reads back with its stock and its plan" {
  book = example()
  expect book.pedigree.animals.size == 47 and book.plan.matings.size == 3
  expect open(write(book)) == book
}

test "tags and names that a spreadsheet would change read back too" {
  var book = HerdBook.empty()
  book.set_animals([Animal { ..bull("007"), name: `=Ciro, "o' re"` }, cow("1E5", "007")])
  expect open(write(book)) == book
}

test "names with tabs and line breaks aren't taken for another kind of table" {
  var book = HerdBook.empty()
  book.set_animals(List.filled_by(5, i => Animal { ..cow("A{i}"), name: "a\t\n\ta" }))
  expect open(write(book)) == book
}

test "an Italian spreadsheet is read, day first" {
  book = open("Matricola;Sesso;Nascita;Padre;Madre\r\na;F;3/4/2020;b;\r\n;;;;\r\nb;M;;;\r\n")
  expect book.pedigree.animals == [bull("B"), born(cow("A", "B"), "2020-04-03")]
}

test "an Italian spreadsheet's names and doses are read" {
  book = open("Matricola;Nome;Sesso;Data di nascita;Padre;Madre;Dosi\nb;Ciro;toro;1/2/2020;;;7")
  expect book.pedigree.animals == [Animal { ..born(bull("B"), "2020-02-01"), name: "Ciro" }]
  expect book.plan.doses("B") == 7
}

test "a file in capitals, or with no-break spaces round its cells, is read" {
  book = open("TAG;SEX\u{a0};SIRE;DAM;BORN;FOUNDER\nA;F\u{a0};;;\u{a0};SÌ\n\u{a0};;;;;")
  expect book.pedigree.animals == [herds.founder("A", :cow)]
}

test "a bad file is refused with the reason" {
  expect refusal(",cow,,,,,") == "On line 2, “tag” has to be filled in."
  expect refusal("A,cow,1/2/20,,,,") == "On line 2, “born” has to be a date such as 31/12/2020."
  expect refusal("A,cow,,,,3,") == "A isn't one of your active bulls."
  expect refusal("") == "There are no animals in that file."
  expect refusal("A,goat,,,,,") == "On line 2, “sex” has to be cow or bull."
  expect refusal("A,cow,30/02/2020,,,,") == "On line 2, “born” has to be a date such as 31/12/2020."
  expect refusal("A,bull,,,,-1,") == "On line 2, “doses” has to be a whole number."
  expect refusal("A,cow,2030-01-01,,,,") == "A can't be born in the future."
  expect refusal("A,cow,,,A,,") == "That would make A its own ancestor: A, calf of A."
  expect refusal("A,cow,,,,,B\nB,bull,,,,0,") == "B has no doses left."
  expect parse("A,cow\n", today) fails Refusal {
    message: "The first row has to name the columns, and has no “tag”.",
  }
}

test "a file that isn't a proper table is refused with what's wrong" {
  expect refusal("A,cow,,\"B,,,") == "Line 2 can't be read: a quote isn't closed."
  expect refusal("A,cow,,B")
    == "Line 2 can't be read: a row has a different number of cells than the header."
  expect parse("Matricola;Nome;Sesso;Padre;Nome;Madre\nA;Ada;F;B;Ciro;C", today) fails Refusal {
    message: "Line 1 can't be read: two columns have the same name.",
  }
}

const strict = Policy { limit: 2, allows_uncertain: false }

// Each argument is one row's limit and switch.
fn policy_from(first: Str, second: Str) -> Policy {
  header = "Tag;Sex;Sire;Dam;Inbreeding limit;Uncertain pairings"
  open("{header}\nA;cow;;;{first}\nB;bull;;;{second}", on_page: strict).policy
}

test "a setting may be in any of the rows, and one that's in none stays as it is" {
  expect policy_from(";", ";") == strict
  expect policy_from(";", "3,5;") == Policy { ..strict, limit: 3.5 }
  expect policy_from(";Sì", ";") == Policy { ..strict, allows_uncertain: true }
  expect policy_from("0;yes", "0.00;TRUE") == Policy { limit: 0, allows_uncertain: true }
}

const spaces: List<Text> = ["", " ", "  ", "\u{a0}", "\u{202f}"]

test "any limit is read, with a point or a comma, a percent sign and spaces" (
  limit: Percent,
  has_comma: Bool,
  has_sign: Bool,
  gaps: [u8; 3],
) {
  number =
    each("{limit}", Policy { limit }.limit_text()).replace(".", if has_comma { "," } else { "." })
  (before, between, after) = (spaces[gaps[0] % 5], spaces[gaps[1] % 5], spaces[gaps[2] % 5])
  typed = "{before}{number}{between}{if has_sign { "%" } else { "" }}{after}"
  expect policy_from("{typed};", ";").limit == limit
}

test "a setting that the page wouldn't take, or that has two values, is refused" {
  expect policy_from(
    "{each("100.01", "-1", "2.555", "two", "%", "%2", "2%%", "1 0", "1,000", "1e1", "1.2,5", ",")};",
    ";",
  ) fails Refusal {
    message: "On line 2, “inbreeding limit” has to be a number from 0 to 100, with at most two decimals.",
  }

  expect policy_from(";", ";maybe") fails Refusal {
    message: "On line 3, “uncertain pairings” has to be yes or no.",
  }

  expect policy_from("2;no", "3;no") fails Refusal {
    message: "On line 3, “inbreeding limit” has to be the same as in the rows above, or blank.",
  }

  expect policy_from("2;no", "2;yes") fails Refusal {
    message: "On line 3, “uncertain pairings” has to be the same as in the rows above, or blank.",
  }
}

test "a download is one table, and one from before it had settings still opens" {
  header = "\u{feff}Tag,Name,Sex,Born,Sire,Dam,Founder,Active,Doses,Planned bull"
  rows = [
    "NERONE,,bull,2010-01-01,,,yes,no,,", "IT2,Nerone,bull,2012-01-01,,,no,yes,2,",
    "A,,cow,,NERONE,,no,yes,,IT2",
  ]
  book = open("{header}\r\n{rows.join("\r\n")}\r\n", on_page: strict)
  expect write(book)
    == "{header},Inbreeding limit,Uncertain pairings\r\n{rows.join(",2,no\r\n")},2,no\r\n"
}

// These are awkward in a cell, or as a parent, or when one is a tag and also a name.
const odd_words: List<Text> = [
  "Nerone", "ND", "000", "--", "007", "'x", "=1;2", "a,\"b\"\nc", "Niccolò",
]

data Details {
  odd_tag: u8?,
  odd_name: u8?,
  name: Text,
  age_days: u16?,
  is_active: Bool,
  doses: Doses?,
}

data DrawnService { cow: u8, bull: u8, days_ago: u16, takes_dose: Bool, progress: Progress }

fn drawn_book(
  drawn: [(Birth, Details)],
  served: [DrawnService],
  matings: [(u8, u8)],
  policy: Policy,
) -> HerdBook {
  var book = HerdBook.empty()
  book.policy = policy
  if drawn.is_empty() { return book }
  book.set_animals(herds.bred(drawn.map(it => it.0)))
  rows = copy book.pedigree.animals
  for i, row in rows {
    details = drawn[i % drawn.size].1
    if details.doses is some(doses) and row.sex == :bull { book.set_doses(row.tag, doses) }
    typed = Animal {
      ..book.pedigree.find(row.tag) else continue,
      tag: if details.odd_tag is some(n) { odd_words[n % odd_words.size] } else { row.tag },
      name: if details.odd_name is some(n) { odd_words[n % odd_words.size] } else { details.name },
      born: today.plus_days(-Int(details.age_days else 0)),
      is_active: details.is_active,
    }

    // Whatever the page would refuse is left out.
    for tried in [typed, Animal { ..typed, born: none }] {
      _ = entries.enter(edit book, [entries.Entry { typed: tried, was: row.tag }], today) catch _ {
        continue
      }

      break
    }
  }

  (cows, bulls) = (of_sex(book, :cow), of_sex(book, :bull))
  for it in served {
    day = today.plus_days(-1 - Int(it.days_ago % 400)) else continue
    service = Service {
      cow: cows[it.cow % cows.size],
      bull: bulls[it.bull % bulls.size],
      date: day,
      takes_dose: it.takes_dose,
      progress: if it.progress is :calved(_) { :calved(today) } else { it.progress },
    }

    book.restore_services(book.services + [service]) catch _ { continue }
  }

  tags = book.pedigree.animals.map(animal => animal.tag)
  for (dam, sire) in matings {
    book.mate(tags[dam % tags.size], tags[sire % tags.size]) catch _ { continue }
  }

  book
}

fn of_sex(book: HerdBook, sex: Sex) -> List<Tag> {
  book.pedigree.animals.filter(it => it.sex == sex).map(it => it.tag)
}

test "every part of any book comes back from its download, and from its JSON" (
  drawn: List<(Birth, Details)>,
  served: List<DrawnService>,
  matings: List<(u8, u8)>,
  policy: Policy,
  on_page: Policy,
) {
  book = drawn_book(drawn, served, matings, policy)
  expect open(write(book), on_page) == book
  expect json.try_decode<HerdBook>(json.encode(book)) == book
}

test "a damaged file is refused, or opens as a book that comes back from its own download" (
  at: u16,
  removed: u8,
  inserted: Text,
) {
  bytes = write(
    if each(false, true) { with_services("B,T,1/4/2026,yes,calved,5/1/2027") } else { example() }
  ).into_bytes()
  from = at % bytes.size
  text = concat([bytes[..from], inserted, bytes[min(from + removed, bytes.size)..]]).utf8_lossy()
  book = open(text) catch refused {
    expect not refused.message.is_empty()
    return
  }

  expect open(write(book)) == book
}

// B is a cow, S and T are bulls, and A is planned with S.
fn with_services(cells: Str) -> HerdBook {
  open("""
    Tag,Sex,Born,Sire,Dam,Doses,Planned bull,{service_columns.join(",")}
    ,,,,,,,{cells}
    S,bull,,,,1,,,,,,,
    T,bull,2020-01-01,,,1,,,,,,,
    A,cow,,,,,S,,,,,,
    B,cow,,,,,,,,,,,
    """)
}

test "a file's services take no doses" {
  book = with_services("b,t,1/4/2026,,,")
  expect book.services == [Service { cow: "B", bull: "T", date: date("2026-04-01") }]
  expect book.plan.doses("T") == 1
  expect write(book).lines().last() == ",,,,,,,,,,6.25,yes,B,T,2026-04-01,yes,served,"
}

test "a service that the page couldn't have saved gets its file refused" {
  for (cells, message) in [
    (",T,1/4/2026,,,", "On line 2, “service cow” has to be filled in."),
    ("B,T,,,,", "On line 2, “service date” has to be a date such as 31/12/2020."),
    ("B,T,9/1/2027,,,", "On line 2, “service date” has to be today or earlier."),
    ("B,T,1/4/2026,2,,", "On line 2, “service dose” has to be yes or no."),
    (
      "B,T,1/4/2026,,lost,",
      "On line 2, “service result” has to be served, pregnant, empty or calved.",
    ),
    (
      "B,T,1/4/2026,,,1/1/2027",
      "On line 2, “service result” has to be calved, if there's a calving date.",
    ),
    (
      "B,T,1/4/2026,,calved,1/4/2026",
      "On line 2, “calving date” has to be a date after the service.",
    ),
    ("B,T,1/4/2026,,calved,9/1/2027", "On line 2, “calving date” has to be today or earlier."),
    ("B,X,1/4/2026,,,", "X has a service, but isn't in the herd."),
    ("S,T,1/4/2026,,,", "S has a service as a cow, and so has to be one."),
    ("B,T,31/12/2019,,,", "T has a service on 31 Dec 2019, and so can't be born after that."),
    (
      "A,T,1/4/2026,,,",
      "A has an open service, and so can't be planned until she calves or is marked Empty.",
    ),
  ] {
    expect with_services(cells) fails Refusal { message: said } and said == message
  }
}

test "an older sheet's own column of calving dates is left out, as it was" {
  file = parse("Tag,Sex,Sire,Dam,Calving date\nA,cow,,,1/1/2020", today)
  expect file.unread == ["“Calving date”"] and file.book(Policy {}).services.is_empty()
}
