// Runs generated sessions at the herd book beside a plain model, which is one table of rows.
import json
import ./animal { Animal, Sex, Tag }
import ./entries { Entry }
import ./herd_book { HerdBook }
import ./herd_file
import ./herds { date }
import ./proposals { Policy }

const today = date("2027-01-09")

// So few tags make repeats, loops and parents of the wrong sex common.
type Pick = Int where 0 <= it <= 7
type Few = Int where 0 <= it <= 3

fn tag(pick: Int) -> Tag { "T{pick}" }

type Step =
  | add(Pick, sex: Sex, sire: Pick?, dam: Pick?)
  | retag(Pick, to: Pick)
  | set_sire(Pick, to: Pick?)
  | set_dam(Pick, to: Pick?)
  | switch_sex(Pick)
  | switch_active(Pick)
  | remove(Pick)
  | set_doses(Pick, doses: Few)
  | mate(cow: Pick, bull: Pick)
  | cancel(Pick)
  | finish_season

data Row { animal: Animal, doses: Int = 0, bull: Tag? = none }

type Rows = Map<Tag, Row>

// The row that a step types, and the tag of the row that it's typed over.
fn entry_for(rows: Rows, step: Step) -> Entry? {
  if step is :add(it, sex, sire, dam) {
    return Entry {
      typed: Animal { tag: tag(it), sex, sire: sire.map(n => tag(n)), dam: dam.map(n => tag(n)) },
    }
  }

  (:retag(it, _) | :set_sire(it, _) | :set_dam(it, _) | :switch_sex(it) | :switch_active(it)) =
    step else return none
  var typed = copy (try rows.get(tag(it))).animal
  match step {
    :retag(_, to) => typed.tag = tag(to)
    :set_sire(_, to) => typed.sire = to.map(n => tag(n))
    :set_dam(_, to) => typed.dam = to.map(n => tag(n))
    :switch_sex(_) => typed.sex = if typed.sex == :cow { :bull } else { :cow }
    else => typed.is_active = not typed.is_active
  }

  Entry { typed, was: tag(it) }
}

fn take_step(edit book: HerdBook, step: Step) {
  if entry_for(rows_of(book), step) is some(entry) { _ = entries.enter(edit book, [entry], today) }
  match step {
    :remove(it) => book.remove([tag(it)])
    :set_doses(it, doses) => book.set_doses(tag(it), doses)
    :mate(cow, bull) => entries.mate(edit book, tag(cow), tag(bull))
    :cancel(it) => book.cancel_mating(tag(it))
    :finish_season => book.finish_season()
    else => {}
  }
}

fn rows_of(book: HerdBook) -> Rows {
  Map.of(
    book.pedigree.animals,
    it => (
      it.tag,
      Row { animal: it, doses: book.plan.doses(it.tag), bull: book.plan.matings.get(it.tag) },
    ),
  )
}

// The model makes the change first, and gives none if that breaks a rule.
fn after(before: Rows, step: Step) -> Rows? {
  var rows = copy before
  if entry_for(rows, step) is some(entry) { rows = try after_entry(rows, entry) }
  match step {
    :remove(it) => rows.swap_remove(tag(it))
    :set_doses(it, doses) => {
      if rows.get(tag(it))?.animal.sex != :bull { return none }
      rows[tag(it)].doses = doses
    }
    :mate(cow, bull) => {
      if not is_active(rows, tag(cow), :cow) or not is_active(rows, tag(bull), :bull) {
        return none
      }

      rows[tag(cow)].bull = tag(bull)
    }
    :cancel(it) => if rows.has(tag(it)) { rows[tag(it)].bull = none }
    :finish_season => for name, edit row in rows {
      (row.doses, row.bull) = (row.doses - cows_of(before, name), none)
    }
    else => {}
  }

  for name in rows.keys() {
    if rows[name].animal.sex == :cow { rows[name].doses = 0 }
    if not is_active(rows, name, :cow) or not is_active(rows, rows[name].bull else "", :bull) {
      rows[name].bull = none
    }
  }

  if rows.keys().all(name => is_valid(rows, name)) { rows } else { none }
}

fn after_entry(before: Rows, entry: Entry) -> Rows? {
  var rows = copy before
  (typed, was) = (entry.typed, entry.was else entry.typed.tag)

  // A new row may fill in a parent of whom nothing is known but the tag.
  if entry.was != typed.tag and rows.get(typed.tag) is some(taken) {
    is_bare = taken.animal == Animal { tag: typed.tag, sex: typed.sex, is_active: false }
    if entry.was is not none or not is_bare { return none }
  }

  kept = rows.swap_remove(was) else Row { animal: typed }
  rows[typed.tag] = Row { ..kept, animal: typed }
  for _, edit row in rows {
    if row.animal.sire == was { row.animal.sire = typed.tag }
    if row.animal.dam == was { row.animal.dam = typed.tag }
    if row.bull == was { row.bull = typed.tag }
  }

  for sex in [Sex.bull, Sex.cow] {
    parent = typed.parent(sex) else continue
    if not rows.has(parent) {
      rows[parent] = Row { animal: Animal { tag: parent, sex, is_active: false } }
    }
  }

  rows
}

fn is_active(rows: Rows, name: Str, sex: Sex) -> Bool {
  rows.get(name) is some(row) and row.animal.is_active and row.animal.sex == sex
}

fn cows_of(rows: Rows, bull: Str) -> Int { rows.values().count(row => row.bull == bull) }

fn is_valid(rows: Rows, name: Str) -> Bool {
  animal = rows[name].animal
  Sex.all.all(
    sex => animal.parent(sex) is none or rows.get(animal.parent(sex) else "")?.animal.sex == sex
  )
    and not ancestors(rows, name).has(name)
    and cows_of(rows, name) <= rows[name].doses
}

fn ancestors(rows: Rows, name: Str) -> Set<Tag> {
  var found = Set<Tag>()
  for _ in 0..rows.size {
    for other, row in rows {
      if other != name and not found.has(other) { continue }
      for parent in [row.animal.sire, row.animal.dam] { found.add(parent else continue) }
    }
  }

  found
}

// Three bulls and three cows, with some of the doses planned.
const opening: List<Step> = [
  :add(0, :bull, none, none),
  :add(1, :cow, none, none),
  :add(2, :bull, none, none),
  :add(3, :cow, 0, 1),
  :add(4, :bull, 0, 1),
  :add(5, :cow, 2, none),
  :set_doses(0, 1),
  :set_doses(2, 2),
  :set_doses(4, 3),
  :mate(3, 2),
  :mate(5, 4),
]

test "any session ends as the model's does, and can be saved or downloaded" (steps: List<Step>) {
  var book = HerdBook.empty(), rows = Rows()
  for step in opening + steps {
    expected = after(rows, step)
    expect (take_step(edit book, step) succeeds) == (expected is not none)
    rows = expected else rows
    expect rows_of(book) == rows
  }

  expect json.try_decode<HerdBook>(json.encode(book)) == book
  expect herd_file.parse(herd_file.write(book), today).book(Policy {}) == book
}
