// The herd, its stock and its planned matings as a CSV file, for a spreadsheet or a backup.
import csv
import time { Date }
import ./animal { Animal, Sex, Tag }
import ./entries
import ./herd_book { HerdBook }
import ./plan { Doses }
import ./refusals { Refusal }

const columns: List<Text> = [
  "Tag", "Name", "Sex", "Born", "Sire", "Dam", "Founder", "Active", "Doses", "Planned bull",
]

// Without this at the start, Excel gets accents wrong.
const byte_order_mark = "\u{feff}"

pub fn write(book: HerdBook) -> Text {
  var out = csv.Writer.for_people(',', columns.map(column => if column == "Born" {
    csv.ColumnFormat.general
  } else {
    :words
  }))

  out.write_row(columns)
  for animal in book.pedigree.animals {
    out.write_row([
      animal.tag,
      animal.name,
      animal.sex.name,
      animal.born?.text() else "",
      animal.sire else "",
      animal.dam else "",
      if animal.is_founder { "yes" } else { "no" },
      if animal.is_active { "yes" } else { "no" },
      if book.plan.stock.get(animal.tag) is some(doses) { "{doses}" } else { "" },
      book.plan.matings.get(animal.tag) else "",
    ])
  }

  "{byte_order_mark}{out.take_text()}"
}

type Row { animal: Animal, doses: Doses?, planned_bull: Text }

// A file has to pass every check that a typed row does.
pub fn parse(text: Str, today: Date) -> HerdBook fails Refusal {
  rows = read_rows(text) catch csv.ParseError(problem) {
    fail Refusal { message: "Line {problem.line} isn't a row of a CSV table." }
  }

  if rows.is_empty() {
    fail Refusal { message: "There are no animals in that file." }
  }

  var book = HerdBook.empty()
  refusals.attempt(edit book, it => enter_rows(edit it, rows, today))
  book
}

fn enter_rows(edit book: HerdBook, rows: [Row], today: Date) {
  _ = entries.enter_as_listed(edit book, rows.map(row => row.animal), today)
  for row in rows {
    book.set_doses(entries.tidy_tag(row.animal.tag), row.doses else continue)
  }

  for row in rows {
    if not row.planned_bull.is_empty() { entries.mate(edit book, row.animal.tag, row.planned_bull) }
  }
}

fn read_rows(text: Str) -> List<Row> {
  separator = csv.guess_separator(text)
  repaired = csv.repair(text, separator)
  var reader = csv.named_reader(repaired, separator), rows = List<Row>()
  reader.rename_columns(name => in_english(name.trim().lower_ascii()))
  for needed in ["tag", "sex", "sire", "dam"] {
    if not reader.names.has(needed) {
      fail Refusal { message: "The first row has to name the columns, and has no “{needed}”." }
    }
  }

  while reader.next() {
    if not reader.row.all(cell => cell.is_blank()) { rows.push(read_row(reader)) }
  }

  rows
}

fn in_english(column: Str) -> Text {
  match column {
    "matricola" => "tag"
    "nome" => "name"
    "sesso" => "sex"
    "nascita" | "data di nascita" => "born"
    "padre" => "sire"
    "madre" => "dam"
    "dosi" => "doses"
    else => column
  }
}

fn read_row(reader: csv.Reader) -> Row {
  animal = Animal {
    tag: cell(reader, "tag"),
    name: cell(reader, "name"),
    sex: read_sex(cell(reader, "sex").lower_ascii())
      else fail bad_cell(reader, "sex", "cow or bull"),
    born: optional(reader, "born", "a date such as 31/12/2020", read_date),
    sire: cell(reader, "sire"),
    dam: cell(reader, "dam"),
    is_founder: optional(reader, "founder", "yes or no", read_yes_or_no) else false,
    is_active: optional(reader, "active", "yes or no", read_yes_or_no) else true,
  }

  if animal.tag.is_empty() { fail bad_cell(reader, "tag", "filled in") }
  doses = optional(reader, "doses", "a whole number", text => Doses.of(try text.to_int()))
  Row { animal, doses, planned_bull: cell(reader, "planned bull") }
}

fn cell(reader: csv.Reader, column: Str) -> Text {
  csv.unescape_formula((reader.get(column) else "").trim())
}

fn optional<T: Owned>(reader: csv.Reader, column: Str, wanted: Str, convert: fn(Str) -> T?) -> T? {
  text = cell(reader, column).lower_ascii()
  if text.is_empty() { return none }
  some(convert(text) else fail bad_cell(reader, column, wanted))
}

fn bad_cell(reader: csv.Reader, column: Str, wanted: Str) -> Refusal {
  Refusal { message: "On line {reader.line}, “{column}” has to be {wanted}." }
}

table read_sex(text: Str) -> Sex? {
  "cow" or "f" or "female" or "femmina" or "bufala" => :cow
  "bull" or "m" or "male" or "maschio" or "toro" => :bull
  else => none
}

table read_yes_or_no(text: Str) -> Bool? {
  "yes" or "true" or "si" or "sì" or "1" => true
  "no" or "false" or "0"                 => false
  else                                   => none
}

// Reads 2020-12-31, or 31/12/2020 as it's written in Italy.
pub fn read_date(text: Str) -> Date? {
  [day, month, year] = text.split('/').list() else return Date.parse(text)
  if year.size != 4 { return none }
  Date.of(try year.to_int(), try month.to_int(), try day.to_int())
}

const example_text: Str = embed "example.csv"

// A made-up farm, for a first visit.
pub fn example() -> HerdBook {
  parse(example_text, Date { year: 2026, month: 1, day: 1 }) catch _ {
    panic("the example is valid")
  }
}
