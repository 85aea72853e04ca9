// Runs generated sessions at the herd book beside a plain model, which is one table of rows.
import json
import time { Date }
import ./animal { Animal, Sex, Tag }
import ./calvings
import ./entries { Entry }
import ./herd_book { HerdBook }
import ./herd_file
import ./herds { date }
import ./proposals { Policy }
import ./services { Progress }

const today = date("2027-01-09")

// So few tags make repeats, loops and parents of the wrong sex common.
type Pick = Int where 0 <= it <= 7
type Few = Int where 0 <= it <= 3

// The last of these days is tomorrow.
type Day = Int where 0 <= it <= 5

fn day(number: Day) -> Date { today.plus_days(number - 4) else panic("it's a real date") }

fn tag(pick: Int) -> Tag { "T{pick}" }

type Step =
  | add(Pick, sex: Sex, sire: Pick?, dam: Pick?)
  | retag(Pick, to: Pick)
  | set_sire(Pick, to: Pick?)
  | set_dam(Pick, to: Pick?)
  | switch_sex(Pick)
  | switch_active(Pick)
  | remove(Pick)
  | set_doses(Pick, doses: Few)
  | mate(cow: Pick, bull: Pick)
  | cancel(Pick)
  | serve(cow: Pick, bull: Pick, on: Day, takes_dose: Bool)
  | serve_planned(on: Day)
  | mark_pregnant(Pick)
  | mark_empty(Pick)
  | calve(Pick, on: Day)
  | reopen(Pick, which: Few)
  | delete_service(Pick, which: Few)

data Served { bull: Tag, on: Date, took_dose: Bool, progress: Progress = :served }

data Row { animal: Animal, doses: Int = 0, bull: Tag? = none, served: List<Served> = [] }

type Rows = Map<Tag, Row>

// The row that a step types, and the tag of the row that it's typed over.
fn entry_for(rows: Rows, step: Step) -> Entry? {
  if step is :add(it, sex, sire, dam) {
    return Entry {
      typed: Animal { tag: tag(it), sex, sire: sire.map(n => tag(n)), dam: dam.map(n => tag(n)) },
    }
  }

  (:retag(it, _) | :set_sire(it, _) | :set_dam(it, _) | :switch_sex(it) | :switch_active(it)) =
    step else return none
  var typed = copy (try rows.get(tag(it))).animal
  match step {
    :retag(_, to) => typed.tag = tag(to)
    :set_sire(_, to) => typed.sire = to.map(n => tag(n))
    :set_dam(_, to) => typed.dam = to.map(n => tag(n))
    :switch_sex(_) => typed.sex = if typed.sex == :cow { :bull } else { :cow }
    else => typed.is_active = not typed.is_active
  }

  Entry { typed, was: tag(it) }
}

fn take_step(edit book: HerdBook, step: Step) {
  if entry_for(rows_of(book), step) is some(entry) { _ = entries.enter(edit book, [entry], today) }
  match step {
    :remove(it) => book.remove([tag(it)])
    :set_doses(it, doses) => book.set_doses(tag(it), doses)
    :mate(cow, bull) => entries.mate(edit book, tag(cow), tag(bull))
    :cancel(it) => book.cancel_mating(tag(it))
    :serve(cow, bull, on, takes_dose) => book.serve(tag(cow), tag(bull), day(on), takes_dose, today)
    :serve_planned(on) => book.serve_planned(day(on), today)
    :mark_pregnant(it) => book.mark_pregnant(tag(it))
    :mark_empty(it) => book.mark_empty(tag(it))
    :calve(it, on) => _ = calvings.record(edit book, tag(it), day(on), none, today)
    :reopen(cow, which) => {
      hers = book.services.filter(it => it.cow == tag(cow))
      if hers.get(which) is some(service) { book.reopen_service(service) }
    }
    :delete_service(cow, which) => {
      hers = book.services.filter(it => it.cow == tag(cow))
      if hers.get(which) is some(service) { book.delete_service(service) }
    }
    else => {}
  }
}

fn rows_of(book: HerdBook) -> Rows {
  Map.of(
    book.pedigree.animals,
    it => (
      it.tag,
      Row {
        animal: it,
        doses: book.plan.doses(it.tag),
        bull: book.plan.matings.get(it.tag),
        served: served_of(book, it.tag),
      },
    ),
  )
}

fn served_of(book: HerdBook, cow: Str) -> List<Served> {
  hers = book.services.filter(it => it.cow == cow)
  hers.map(it => Served {
    bull: it.bull,
    on: it.date,
    took_dose: it.takes_dose,
    progress: it.progress,
  })
}

// The model makes the change first, and gives none if that breaks a rule.
fn after(before: Rows, step: Step) -> Rows? {
  var rows = copy before
  if entry_for(rows, step) is some(entry) { rows = try after_entry(rows, entry) }
  match step {
    :remove(it) => if rows.swap_remove(tag(it)) is some(row) and not row.served.is_empty() {
      return none
    }
    :set_doses(it, doses) => {
      if rows.get(tag(it))?.animal.sex != :bull { return none }
      rows[tag(it)].doses = doses
    }
    :mate(cow, bull) => {
      if not is_active(rows, tag(cow), :cow) or not is_active(rows, tag(bull), :bull) {
        return none
      }

      rows[tag(cow)].bull = tag(bull)
    }
    :cancel(it) => if rows.has(tag(it)) { rows[tag(it)].bull = none }
    :serve(cow, bull, on, takes_dose) => rows = try after_service(rows, tag(cow), Served {
      bull: tag(bull),
      on: day(on),
      took_dose: takes_dose,
    })
    :serve_planned(on) => for cow, row in before {
      rows = try after_service(rows, cow, Served {
        bull: row.bull else continue,
        on: day(on),
        took_dose: true,
      })
    }
    :mark_pregnant(cow) => _ = close(edit rows, tag(cow), :pregnant, day(5))
    :mark_empty(cow) => _ = close(edit rows, tag(cow), :empty, day(5))
    :calve(cow, on) => if day(on) > today
        or close(edit rows, tag(cow), :calved(day(on)), day(on)) == 0 {
      return none
    }
    :reopen(cow, which) => if before.get(tag(cow))?.served.get(which) is some(closed) {
      if closed.progress != :empty { return none }
      for it in before[tag(cow)].served {
        if it.progress is :calved(calving) and calving > closed.on { return none }
      }

      rows[tag(cow)].served[which].progress = :served
      rows[tag(cow)].bull = none
    }
    :delete_service(cow, which) => if before.get(tag(cow))?.served.get(which) is some(gone) {
      rows[tag(cow)].served.remove(which)
      if gone.took_dose { rows[gone.bull].doses += 1 }
    }
    else => {}
  }

  for name in rows.keys() {
    if rows[name].animal.sex == :cow { rows[name].doses = 0 }
    if not is_active(rows, name, :cow) or not is_active(rows, rows[name].bull else "", :bull) {
      rows[name].bull = none
    }
  }

  if rows.keys().all(name => is_valid(rows, name)) { rows } else { none }
}

fn after_service(before: Rows, cow: Str, new: Served) -> Rows? {
  if not is_active(before, cow, :cow) or not is_active(before, new.bull, :bull) { return none }
  if new.on > today { return none }
  for it in before[cow].served {
    if it.progress == :pregnant or it.on >= new.on { return none }
    if it.progress is :calved(calving) and calving >= new.on { return none }
  }

  var rows = copy before
  rows[cow].served.push(new)
  rows[cow].bull = none
  if new.took_dose { rows[new.bull].doses -= 1 }
  rows
}

fn is_open(it: Served) -> Bool { it.progress == :served or it.progress == :pregnant }

// Returns how many of her open services were before that day, and so got the result.
fn close(edit rows: Rows, cow: Str, result: Progress, until: Date) -> Int {
  var closed = 0
  if not rows.has(cow) { return 0 }
  for edit it in rows[cow].served {
    if is_open(it) and it.on < until { (it.progress, closed) = (result, closed + 1) }
  }

  closed
}

fn after_entry(before: Rows, entry: Entry) -> Rows? {
  var rows = copy before
  (typed, was) = (entry.typed, entry.was else entry.typed.tag)

  // A new row may fill in a parent of whom nothing is known but the tag.
  if entry.was != typed.tag and rows.get(typed.tag) is some(taken) {
    is_bare = taken.animal == Animal { tag: typed.tag, sex: typed.sex, is_active: false }
    if entry.was is not none or not is_bare { return none }
  }

  kept = rows.swap_remove(was) else Row { animal: typed }
  rows[typed.tag] = Row { ..kept, animal: typed }
  for _, edit row in rows {
    if row.animal.sire == was { row.animal.sire = typed.tag }
    if row.animal.dam == was { row.animal.dam = typed.tag }
    if row.bull == was { row.bull = typed.tag }
    for edit it in row.served {
      if it.bull == was { it.bull = typed.tag }
    }
  }

  for sex in [Sex.bull, Sex.cow] {
    parent = typed.parent(sex) else continue
    if not rows.has(parent) {
      rows[parent] = Row { animal: Animal { tag: parent, sex, is_active: false } }
    }
  }

  rows
}

fn is_active(rows: Rows, name: Str, sex: Sex) -> Bool {
  rows.get(name) is some(row) and row.animal.is_active and row.animal.sex == sex
}

fn cows_of(rows: Rows, bull: Str) -> Int { rows.values().count(row => row.bull == bull) }

fn is_valid(rows: Rows, name: Str) -> Bool {
  animal = rows[name].animal
  Sex.all.all(
    sex => animal.parent(sex) is none or rows.get(animal.parent(sex) else "")?.animal.sex == sex
  )
    and not ancestors(rows, name).has(name)
    and cows_of(rows, name) <= rows[name].doses
    and rows[name].served.all(it => animal.sex == :cow and rows.get(it.bull)?.animal.sex == :bull)
    and (rows[name].bull is none or not rows[name].served.any(it => is_open(it)))
}

fn ancestors(rows: Rows, name: Str) -> Set<Tag> {
  var found = Set<Tag>()
  for _ in 0..rows.size {
    for other, row in rows {
      if other != name and not found.has(other) { continue }
      for parent in [row.animal.sire, row.animal.dam] { found.add(parent else continue) }
    }
  }

  found
}

// Three bulls and three cows, with some of the doses planned, and one cow served twice.
const opening: List<Step> = [
  :add(0, :bull, none, none),
  :add(1, :cow, none, none),
  :add(2, :bull, none, none),
  :add(3, :cow, 0, 1),
  :add(4, :bull, 0, 1),
  :add(5, :cow, 2, none),
  :set_doses(0, 1),
  :set_doses(2, 2),
  :set_doses(4, 3),
  :mate(3, 2),
  :mate(5, 4),
  :serve(1, 4, 0, true),
  :serve(1, 2, 2, false),
]

fn check_session(steps: [Step]) {
  var book = HerdBook.empty(), rows = Rows()
  for step in opening + steps {
    expected = after(rows, step)
    expect (take_step(edit book, step) succeeds) == (expected is not none)
    rows = expected else rows
    expect rows_of(book) == rows
  }

  expect json.try_decode<HerdBook>(json.encode(book)) == book
  expect herd_file.parse(herd_file.write(book), today).book(Policy {}) == book
}

test "any session ends as the model's does, and can be saved or downloaded" (steps: List<Step>) {
  check_session(steps)
}

// Steps that are drawn from all of the above would seldom come upon an Empty service.
type Sequel = serve(Day) | pregnant | empty | calve(Day) | reopen(Few) | delete(Few) | plan | switch

test "so does any session with one cow who was marked Empty" (sequels: List<Sequel>) {
  steps = sequels.map(it => match it {
    :serve(on) => Step.serve(1, 4, on, true)
    :pregnant => :mark_pregnant(1)
    :empty => :mark_empty(1)
    :calve(on) => :calve(1, on)
    :reopen(which) => :reopen(1, which)
    :delete(which) => :delete_service(1, which)
    :plan => :mate(1, 0)
    :switch => :switch_active(1)
  })

  check_session([Step.mark_empty(1)] + steps)
}
