// The herd, its stock, its plan and its settings as a CSV file, for a spreadsheet or a backup.
import csv
import time { Date }
import unicode
import ./animal { Animal, Sex, Tag }
import ./entries
import ./herd_book { HerdBook }
import ./plan { Doses }
import ./proposals { Policy }
import ./refusals { Refusal }
import ./shares { Percent }

const animal_columns: List<Text> = [
  "Tag", "Name", "Sex", "Born", "Sire", "Dam", "Founder", "Active", "Doses", "Planned bull",
]

const setting_columns: List<Text> = ["Inbreeding limit", "Uncertain pairings"]

// Without this at the start, Excel gets accents wrong.
const byte_order_mark = "\u{feff}"

pub fn write(book: HerdBook) -> Text {
  formats = animal_columns.map(it => if it == "Born" { csv.ColumnFormat.general } else { :words })
  var out = csv.Writer.for_people(',', formats)
  out.write_row(animal_columns + setting_columns)

  // Every row has the settings, so that they outlast sorting or deleting rows in a spreadsheet.
  (limit, uncertain) = (book.policy.limit_text(), yes_or_no(book.policy.allows_uncertain))
  if book.pedigree.animals.is_empty() {
    out.write_row(animal_columns.map(_ => "") + [limit, uncertain])
  }

  for animal in book.pedigree.animals {
    out.write_row([
      animal.tag,
      animal.name,
      animal.sex.name,
      animal.born?.text() else "",
      animal.sire else "",
      animal.dam else "",
      yes_or_no(animal.is_founder),
      yes_or_no(animal.is_active),
      if book.plan.stock.get(animal.tag) is some(doses) { "{doses}" } else { "" },
      book.plan.matings.get(animal.tag) else "",
      limit,
      uncertain,
    ])
  }

  "{byte_order_mark}{out.take_text()}"
}

fn yes_or_no(is_so: Bool) -> Text {
  if is_so { "yes" } else { "no" }
}

type Row { animal: Animal, doses: Doses?, planned_bull: Text }

// Each is none if the file doesn't give it.
type Settings { limit: Percent? = none, allows_uncertain: Bool? = none }

type Sheet { rows: List<Row>, settings: Settings, unread: List<Text> }

// What a file holds. It becomes a book only when it's given the settings to fall back on.
pub type Contents {
  entered: HerdBook,
  settings: Settings,
  // The parents that have no row of their own, and so were added as ancestors.
  pub readonly added: List<Tag>,
  // The columns that have something in them and weren't read, each by its heading or its number.
  pub readonly unread: List<Text>,
}

pub fn Contents.book(self, on_page: Policy) -> HerdBook {
  var book = copy @entered
  book.policy = Policy {
    limit: @settings.limit else on_page.limit,
    allows_uncertain: @settings.allows_uncertain else on_page.allows_uncertain,
  }

  book
}

// A file has to pass every check that a typed row does, except that it may list a double.
pub fn parse(text: Str, today: Date) -> Contents fails Refusal {
  Sheet { rows, settings, unread } = read_sheet(text) catch csv.ParseError(problem) {
    fail Refusal { message: "Line {problem.line} can't be read: {problem.kind.message()}." }
  }

  if rows.is_empty() and settings.limit is none and settings.allows_uncertain is none {
    fail Refusal { message: "There are no animals in that file." }
  }

  var book = HerdBook.empty()
  added = refusals.attempt(edit book, it => enter_rows(edit it, rows, today))
  Contents { entered: book, settings, added, unread }
}

fn enter_rows(edit book: HerdBook, rows: [Row], today: Date) -> List<Tag> {
  added = entries.enter_as_listed(edit book, rows.map(row => row.animal), today)
  for row in rows {
    book.set_doses(entries.tidy_tag(row.animal.tag), row.doses else continue)
  }

  for row in rows {
    if not row.planned_bull.is_empty() { entries.mate(edit book, row.animal.tag, row.planned_bull) }
  }

  added
}

fn read_sheet(text: Str) -> Sheet {
  // A download needs no guess, which odd names could mislead.
  separator = if unicode.trim(text).starts_with("Tag,") { ',' } else { csv.guess_separator(text) }
  repaired = csv.repair(text, separator)
  var reader = csv.named_reader(repaired, separator), rows = List<Row>()
  headings = copy reader.names
  reader.rename_columns(name => in_english(unicode.lower(unicode.trim(name))))
  for needed in ["tag", "sex", "sire", "dam"] {
    if not reader.names.has(needed) {
      fail Refusal { message: "The first row has to name the columns, and has no “{needed}”." }
    }
  }

  var settings = Settings {}, filled = Set<Size>()
  while reader.next() {
    for at, written in reader.row {
      if not is_blank(written) { filled.add(at) }
    }

    read_setting(
      edit settings.limit,
      reader,
      "inbreeding limit",
      shares.percent_form,
      shares.read_percent,
    )
    read_setting(
      edit settings.allows_uncertain,
      reader,
      "uncertain pairings",
      "yes or no",
      read_yes_or_no,
    )
    if has_animal(reader) { rows.push(read_row(reader)) }
  }

  var unread = List<Text>()
  for at, heading in headings {
    if not filled.has(at) or is_known(reader.names[at]) { continue }
    unread.push(if is_blank(heading) { "number {at + 1}" } else { "“{unicode.trim(heading)}”" })
  }

  Sheet { rows, settings, unread }
}

fn is_known(column: Str) -> Bool {
  (animal_columns + setting_columns).any(known => known.lower_ascii() == column)
}

fn has_animal(reader: csv.Reader) -> Bool {
  filled = reader.row.count(text => not is_blank(text))
  filled > setting_columns.count(column => not cell(reader, column.lower_ascii()).is_empty())
}

// Any number of rows may give a setting, so long as they agree.
fn read_setting<T: Owned + Equal>(
  edit setting: T?,
  reader: csv.Reader,
  column: Str,
  wanted: Str,
  convert: fn(Str) -> T?,
) {
  given = optional(reader, column, wanted, convert) else return
  if setting is some(above) and above != given {
    fail bad_cell(reader, column, "the same as in the rows above, or blank")
  }

  setting = given
}

fn in_english(column: Str) -> Text {
  match column {
    "matricola" => "tag"
    "nome" => "name"
    "sesso" => "sex"
    "nascita" | "data di nascita" => "born"
    "padre" => "sire"
    "madre" => "dam"
    "dosi" => "doses"
    else => column
  }
}

fn read_row(reader: csv.Reader) -> Row {
  animal = Animal {
    tag: cell(reader, "tag"),
    name: cell(reader, "name"),
    sex: read_sex(unicode.lower(cell(reader, "sex")))
      else fail bad_cell(reader, "sex", "cow or bull"),
    born: optional(reader, "born", "a date such as 31/12/2020", read_date),
    sire: cell(reader, "sire"),
    dam: cell(reader, "dam"),
    is_founder: optional(reader, "founder", "yes or no", read_yes_or_no) else false,
    is_active: optional(reader, "active", "yes or no", read_yes_or_no) else true,
  }

  if animal.tag.is_empty() { fail bad_cell(reader, "tag", "filled in") }
  doses = optional(reader, "doses", "a whole number", plan.read_doses)
  Row { animal, doses, planned_bull: cell(reader, "planned bull") }
}

fn cell(reader: csv.Reader, column: Str) -> Text {
  csv.unescape_formula(unicode.trim(reader.get(column) else ""))
}

fn is_blank(text: Str) -> Bool { unicode.trim(text).is_empty() }

fn optional<T: Owned>(reader: csv.Reader, column: Str, wanted: Str, convert: fn(Str) -> T?) -> T? {
  text = unicode.lower(cell(reader, column))
  if text.is_empty() { return none }
  some(convert(text) else fail bad_cell(reader, column, wanted))
}

fn bad_cell(reader: csv.Reader, column: Str, wanted: Str) -> Refusal {
  Refusal { message: "On line {reader.line}, “{column}” has to be {wanted}." }
}

table read_sex(text: Str) -> Sex? {
  "cow" or "f" or "female" or "femmina" or "bufala" => :cow
  "bull" or "m" or "male" or "maschio" or "toro" => :bull
  else => none
}

table read_yes_or_no(text: Str) -> Bool? {
  "yes" or "true" or "si" or "sì" or "1" => true
  "no" or "false" or "0"                 => false
  else                                   => none
}

// Reads 2020-12-31, or 31/12/2020 as it's written in Italy.
pub fn read_date(text: Str) -> Date? {
  [day, month, year] = text.split('/').list() else return Date.parse(text)
  if year.size != 4 { return none }
  Date.of(try year.to_int(), try month.to_int(), try day.to_int())
}

const example_text: Str = embed "example.csv"

// A made-up farm, for a first visit.
pub fn example() -> HerdBook {
  parse(example_text, Date { year: 2026, month: 1, day: 1 }).book(Policy {}) catch _ {
    panic("the example is valid")
  }
}
