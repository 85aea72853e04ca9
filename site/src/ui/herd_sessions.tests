// Long sessions of typing under Herd, beside a model that knows which animal she chose. The model
// asks the herd book's own rules what an edit does, since the question here is who gets it.
import random { Rng }
import test_tabs { BrowserTab, css, role }
import ../animal { Animal, Tag }
import ../entries { Correction }
import ../herd_book { HerdBook }
import ../herds { date }
import ./page_steps { Column, cell, open_three_cows, saved_book, search, type_keys }

with test_tabs

// Many of these get refused, and Nero is a name and a sire, so that rows get joined.
table texts_for(column: Column) -> List<Text> {
  :tag     => ["A2", "A3", "B", "Z"]
  :name    => ["Bea", "Nero", "S"]
  :sex     => ["b", "c"]
  :born    => ["2019-06-01", "2023-02-01", "2032-01-02"]
  :sire    => ["M", "T", "A2", "Nero"]
  :dam     => ["M", "S", "B"]
  :founder => ["y", "n"]
  :active  => ["y", "n"]
}

// Clicks favor the columns whose edits move rows or get refused.
const clicked: List<Column> = Column.all + [:tag, :tag, :born, :born, :sire, :sire, :dam]

fn edited(animal: Animal, column: Column, text: Str) -> Animal {
  match column {
    :tag => Animal { ..animal, tag: text }
    :name => Animal { ..animal, name: text }
    :sex => Animal { ..animal, sex: if text == "b" { :bull } else { :cow } }
    :born => Animal { ..animal, born: date(text) }
    :sire => Animal { ..animal, sire: text }
    :dam => Animal { ..animal, dam: text }
    :founder => Animal { ..animal, is_founder: text == "y" }
    :active => Animal { ..animal, is_active: text == "y" }
  }
}

// `animal` and `column` are the cell that she chose.
type Session { tab: BrowserTab, rng: Rng, book: HerdBook, animal: Tag = "", column: Column = :tag }

fn Session.pick(edit self, choices: [Text]) -> Text { choices[@rng.below(choices.size)] }

fn Session.rows(self) -> List<Tag> { @tab.texts(css("tbody tr[aria-rowindex] > :nth-child(2)")) }

fn Session.click_a_cell(edit self) {
  if @rows().is_empty() { search(@tab, "") }
  target = @choose_a_cell(@rows(), clicked)
  @tab.click(target)
}

fn Session.choose_a_cell(edit self, rows: [Tag], columns: [Column]) -> Text {
  line = @rng.below(rows.size)
  column = columns[@rng.below(columns.size)]
  (@animal, @column) = (rows[line], column)
  cell(line + 1, column)
}

// Returns none if the edit is refused, and otherwise the tags that it changed.
fn Session.enter(edit self, animal: Str, column: Column, text: Str) -> Map<Tag, Tag>? {
  seen = copy (@book.pedigree.find(animal) else panic("she chose a listed animal"))
  typed = edited(seen, column, text)
  outcome = entries.correct(edit @book, [Correction { seen, typed }], date("2027-03-01")) catch _ {
    return none
  }

  var new_tags = copy outcome.joined
  new_tags[seen.tag] = outcome.joined.get(typed.tag) else typed.tag
  new_tags
}

// Types in her cell, and leaves it by a key. Returns whether that was refused.
fn Session.type_and_press(edit self, rows: [Tag]) -> Bool {
  text = @pick(texts_for(@column))
  key = @pick(["enter", "shift+enter", if @column == :active { "shift+tab" } else { "tab" }])
  type_keys(@tab, text, then: [key])
  new_tags = @enter(copy @animal, @column, text) else return true
  line = rows.find(@animal) else panic("her row was shown")
  match key {
    "enter" => @animal = rows[min(line + 1, rows.size - 1)]
    "shift+enter" => @animal = rows[max(line - 1, 0)]
    "tab" => @column = Column.all[Int(@column) + 1]
    else => @column = Column.all[Int(@column) - 1]
  }

  @animal = new_tags.get(@animal) else @animal
  false
}

// Types in her cell, and leaves it by a click or a double click on another.
fn Session.type_and_click(edit self, rows: [Tag]) {
  (animal, column) = (copy @animal, @column)
  text = @pick(texts_for(column))
  type_keys(@tab, text)
  target = @choose_a_cell(rows, clicked.filter(it => it != column))
  is_double = @rng.below(3) > 0
  if is_double { @tab.double_click(target) } else { @tab.click(target) }
  if @enter(animal, column, text) is some(new_tags) {
    @animal = new_tags.get(@animal) else @animal
  } else {
    expect @tab.count(css(".problem")) == 1
  }

  is_open = @tab.count(css("td.is-edited")) == 1
  if is_open { @tab.press("escape") }
  expect is_open == (is_double and @rows().has(@animal))
}

fn Session.step(edit self) {
  rows = @rows()
  var is_refused = false
  if @rng.below(2) == 0 { @type_and_click(rows) } else { is_refused = @type_and_press(rows) }
  while is_refused {
    expect saved_book(@tab) == @book and @tab.count(css(".problem")) == 1
    if @rng.below(3) == 0 {
      @tab.press("escape")
      break
    }

    is_refused = @type_and_press(rows)
  }

  expect saved_book(@tab) == @book
  line = @rows().find(@animal) else {
    @type_unseen()
    return
  }

  expect @tab.attribute(cell(line + 1, @column), "aria-selected") == "true"
  if @rng.below(4) == 0 {
    @rearrange()
    @type_unseen()
  } else if @rng.below(4) == 0 {
    @click_a_cell()
  }
}

fn Session.rearrange(edit self) {
  if @rng.below(2) == 0 {
    header = @pick(["Tag", "Name", "Born", "Sire"])
    @tab.click(role(:button, header))
  } else {
    words = @pick(["", "A2", "20", "202", "cow"])
    search(@tab, words)
  }

  @tab.focus(css("[role=grid]"))
}

// She may not have seen that her row was hidden or moved, so this goes to her or to no animal.
fn Session.type_unseen(edit self) {
  text = @pick(texts_for(@column))
  type_keys(@tab, text, then: ["enter", "escape"])
  if saved_book(@tab) != @book { _ = @enter(copy @animal, @column, text) }
  expect saved_book(@tab) == @book
  @click_a_cell()
}

test "what she types under Herd changes only the animal whose cell she chose" {
  set_time_limit(240s)
  tab = open_three_cows("Herd")
  var session = Session { tab, rng: random.new(each(1..=3)), book: saved_book(tab) }
  tab.click(role(:button, "Tag"))
  session.click_a_cell()
  for _ in 0..25 { session.step() }
}
