// The herd, its stock, plan, services and settings as a CSV file, for a spreadsheet or a backup.
import csv
import time { Date }
import unicode
import ./animal { Animal, Sex, Tag }
import ./entries
import ./herd_book { HerdBook }
import ./plan { Doses }
import ./proposals { Policy }
import ./refusals { Refusal }
import ./services { Progress, Service }
import ./shares { Percent }

const animal_columns: List<Text> = [
  "Tag", "Name", "Sex", "Born", "Sire", "Dam", "Founder", "Active", "Doses", "Planned bull",
]

const setting_columns: List<Text> = ["Inbreeding limit", "Uncertain pairings"]

// Each service has a row of its own, after the animals.
const service_columns: List<Text> = [
  "Service cow", "Service bull", "Service date", "Service dose", "Service result", "Calving date",
]

// A spreadsheet may read these as dates or numbers, and has to leave the others as they are.
const figure_columns: List<Text> = ["Born", "Inbreeding limit", "Service date", "Calving date"]

const date_form = "a date such as 31/12/2020"

// Without this at the start, Excel gets accents wrong.
const byte_order_mark = "\u{feff}"

pub fn write(book: HerdBook) -> Text {
  for_services = if book.services.is_empty() { [] } else { service_columns }
  columns = animal_columns + setting_columns + for_services
  formats =
    columns.map(it => if figure_columns.has(it) { csv.ColumnFormat.general } else { :words })
  var out = csv.Writer.for_people(',', formats)
  out.write_row(columns)

  // Every row has the settings, so that they outlast sorting or deleting rows in a spreadsheet.
  (limit, uncertain) = (book.policy.limit_text(), yes_or_no(book.policy.allows_uncertain))
  no_animal: List<Text> = animal_columns.map(_ => "") + [limit, uncertain]
  if book.pedigree.animals.is_empty() { out.write_row(no_animal) }

  for animal in book.pedigree.animals {
    cells: List<Text> = [
      animal.tag,
      animal.name,
      animal.sex.name,
      animal.born?.text() else "",
      animal.sire else "",
      animal.dam else "",
      yes_or_no(animal.is_founder),
      yes_or_no(animal.is_active),
      if book.plan.stock.get(animal.tag) is some(doses) { "{doses}" } else { "" },
      book.plan.matings.get(animal.tag) else "",
      limit,
      uncertain,
    ]
    out.write_row(cells + for_services.map(_ => ""))
  }

  for service in book.services { out.write_row((copy no_animal) + service_cells(service)) }

  "{byte_order_mark}{out.take_text()}"
}

fn service_cells(service: Service) -> List<Text> {
  Service { cow, bull, date, takes_dose, progress } = service
  calving = if progress is :calved(day) { day.text() } else { "" }
  [cow, bull, date.text(), yes_or_no(takes_dose), progress.label().lower_ascii(), calving]
}

fn yes_or_no(is_so: Bool) -> Text {
  if is_so { "yes" } else { "no" }
}

type Row { animal: Animal, doses: Doses?, planned_bull: Text }

// Each is none if the file doesn't give it.
type Settings { limit: Percent? = none, allows_uncertain: Bool? = none }

type Sheet { rows: List<Row>, served: List<Service>, settings: Settings, unread: List<Text> }

// What a file holds. It becomes a book only when it's given the settings to fall back on.
pub type Contents {
  entered: HerdBook,
  settings: Settings,
  // The parents that have no row of their own, and so were added as ancestors.
  pub readonly added: List<Tag>,
  // The columns that have something in them and weren't read, each by its heading or its number.
  pub readonly unread: List<Text>,
}

pub fn Contents.book(self, on_page: Policy) -> HerdBook {
  var book = copy @entered
  book.policy = Policy {
    limit: @settings.limit else on_page.limit,
    allows_uncertain: @settings.allows_uncertain else on_page.allows_uncertain,
  }

  book
}

// A file has to pass every check that a typed row does, except that it may list a double.
pub fn parse(text: Str, today: Date) -> Contents fails Refusal {
  Sheet { rows, served, settings, unread } = read_sheet(text, today) catch csv.ParseError(problem) {
    fail Refusal { message: "Line {problem.line} can't be read: {problem.kind.message()}." }
  }

  if rows.is_empty() and settings.limit is none and settings.allows_uncertain is none {
    fail Refusal { message: "There are no animals in that file." }
  }

  var book = HerdBook.empty()
  added = refusals.attempt(edit book, it => enter_rows(edit it, rows, today))
  refusals.attempt(edit book, it => it.restore_services(served))
  Contents { entered: book, settings, added, unread }
}

fn enter_rows(edit book: HerdBook, rows: [Row], today: Date) -> List<Tag> {
  added = entries.enter_as_listed(edit book, rows.map(row => row.animal), today)
  for row in rows {
    book.set_doses(entries.tidy_tag(row.animal.tag), row.doses else continue)
  }

  for row in rows {
    if not row.planned_bull.is_empty() { entries.mate(edit book, row.animal.tag, row.planned_bull) }
  }

  added
}

fn read_sheet(text: Str, today: Date) -> Sheet {
  // A download needs no guess, which odd names could mislead.
  separator = if unicode.trim(text).starts_with("Tag,") { ',' } else { csv.guess_separator(text) }
  repaired = csv.repair(text, separator)
  var reader = csv.named_reader(repaired, separator), rows = List<Row>()
  headings = copy reader.names
  reader.rename_columns(name => in_english(unicode.lower(unicode.trim(name))))
  for needed in ["tag", "sex", "sire", "dam"] {
    if not reader.names.has(needed) {
      fail Refusal { message: "The first row has to name the columns, and has no “{needed}”." }
    }
  }

  // A breeder's own sheet may well have a "Calving date" that means something else.
  for_services = if reader.names.has("service cow") { service_columns } else { [] }
  other_columns = setting_columns + for_services
  var settings = Settings {}, served = List<Service>(), filled = Set<Size>()
  while reader.next() {
    for at, written in reader.row {
      if not is_blank(written) { filled.add(at) }
    }

    read_setting(
      edit settings.limit,
      reader,
      "inbreeding limit",
      shares.percent_form,
      shares.read_percent,
    )
    read_setting(
      edit settings.allows_uncertain,
      reader,
      "uncertain pairings",
      "yes or no",
      read_yes_or_no,
    )
    if has_more_than(reader, other_columns) { rows.push(read_row(reader)) }
    if count_filled(reader, for_services) > 0 { served.push(read_service(reader, today)) }
  }

  known = (animal_columns + other_columns).map(it => it.lower_ascii())
  var unread = List<Text>()
  for at, heading in headings {
    if not filled.has(at) or known.has(reader.names[at]) { continue }
    unread.push(if is_blank(heading) { "number {at + 1}" } else { "“{unicode.trim(heading)}”" })
  }

  Sheet { rows, served, settings, unread }
}

fn has_more_than(reader: csv.Reader, columns: [Text]) -> Bool {
  reader.row.count(text => not is_blank(text)) > count_filled(reader, columns)
}

fn count_filled(reader: csv.Reader, columns: [Text]) -> Int {
  columns.count(column => not cell(reader, column.lower_ascii()).is_empty())
}

// Any number of rows may give a setting, so long as they agree.
fn read_setting<T: Owned + Equal>(
  edit setting: T?,
  reader: csv.Reader,
  column: Str,
  wanted: Str,
  convert: fn(Str) -> T?,
) {
  given = optional(reader, column, wanted, convert) else return
  if setting is some(above) and above != given {
    fail bad_cell(reader, column, "the same as in the rows above, or blank")
  }

  setting = given
}

fn in_english(column: Str) -> Text {
  match column {
    "matricola" => "tag"
    "nome" => "name"
    "sesso" => "sex"
    "nascita" | "data di nascita" => "born"
    "padre" => "sire"
    "madre" => "dam"
    "dosi" => "doses"
    else => column
  }
}

fn read_row(reader: csv.Reader) -> Row {
  animal = Animal {
    tag: cell(reader, "tag"),
    name: cell(reader, "name"),
    sex: read_sex(unicode.lower(cell(reader, "sex")))
      else fail bad_cell(reader, "sex", "cow or bull"),
    born: optional(reader, "born", date_form, read_date),
    sire: cell(reader, "sire"),
    dam: cell(reader, "dam"),
    is_founder: optional(reader, "founder", "yes or no", read_yes_or_no) else false,
    is_active: optional(reader, "active", "yes or no", read_yes_or_no) else true,
  }

  if animal.tag.is_empty() { fail bad_cell(reader, "tag", "filled in") }
  doses = optional(reader, "doses", "a whole number", text => Doses.of(try text.to_int()))
  Row { animal, doses, planned_bull: cell(reader, "planned bull") }
}

fn read_service(reader: csv.Reader, today: Date) -> Service {
  date =
    past_date(reader, "service date", today) else fail bad_cell(reader, "service date", date_form)
  calving = past_date(reader, "calving date", today)
  progress: Progress = match (unicode.lower(cell(reader, "service result")), calving) {
    ("served" | "", none) => :served
    ("pregnant", none) => :pregnant
    ("empty", none) => :empty
    ("calved", some(day)) if day > date => :calved(day)
    ("calved", _) => fail bad_cell(reader, "calving date", "a date after the service")
    (_, some(_)) => fail bad_cell(reader, "service result", "calved, if there's a calving date")
    else => fail bad_cell(reader, "service result", "served, pregnant, empty or calved")
  }

  Service {
    cow: tag_in(reader, "service cow"),
    bull: tag_in(reader, "service bull"),
    date,
    takes_dose: optional(reader, "service dose", "yes or no", read_yes_or_no) else true,
    progress,
  }
}

fn past_date(reader: csv.Reader, column: Str, today: Date) -> Date? {
  date = try optional(reader, column, date_form, read_date)
  if date > today { fail bad_cell(reader, column, "today or earlier") }
  date
}

fn tag_in(reader: csv.Reader, column: Str) -> Tag {
  tag = entries.tidy_tag(cell(reader, column))
  if tag.is_empty() { fail bad_cell(reader, column, "filled in") }
  tag
}

fn cell(reader: csv.Reader, column: Str) -> Text {
  csv.unescape_formula(unicode.trim(reader.get(column) else ""))
}

fn is_blank(text: Str) -> Bool { unicode.trim(text).is_empty() }

fn optional<T: Owned>(reader: csv.Reader, column: Str, wanted: Str, convert: fn(Str) -> T?) -> T? {
  text = unicode.lower(cell(reader, column))
  if text.is_empty() { return none }
  some(convert(text) else fail bad_cell(reader, column, wanted))
}

fn bad_cell(reader: csv.Reader, column: Str, wanted: Str) -> Refusal {
  Refusal { message: "On line {reader.line}, “{column}” has to be {wanted}." }
}

table read_sex(text: Str) -> Sex? {
  "cow" or "f" or "female" or "femmina" or "bufala" => :cow
  "bull" or "m" or "male" or "maschio" or "toro" => :bull
  else => none
}

table read_yes_or_no(text: Str) -> Bool? {
  "yes" or "true" or "si" or "sì" or "1" => true
  "no" or "false" or "0"                 => false
  else                                   => none
}

// Reads 2020-12-31, or 31/12/2020 as it's written in Italy.
pub fn read_date(text: Str) -> Date? {
  [day, month, year] = text.split('/').list() else return Date.parse(text)
  if year.size != 4 { return none }
  Date.of(try year.to_int(), try month.to_int(), try day.to_int())
}

const example_text: Str = embed "example.csv"

// A made-up farm, for a first visit.
pub fn example() -> HerdBook {
  parse(example_text, Date { year: 2026, month: 1, day: 1 }).book(Policy {}) catch _ {
    panic("the example is valid")
  }
}
