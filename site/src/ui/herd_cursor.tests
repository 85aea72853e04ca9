// What's typed under Herd changes only the animal whose cell she chose.
import test_tabs { BrowserTab, css, open_tab }
import ../animal { Animal }
import ../herd_file
import ../herds { date, three_cows }
import ../proposals { Policy }
import ./small_farm { cell, open_three_cows, saved_book, type_keys }

with test_tabs

const tag = 1
const born = 4
const sire = 5

const editor = "td.is-edited :is(input, select)"

fn line(it: Animal) -> Text {
  born_on = it.born.map(day => "{day}") else ""
  "{it.tag},{it.name},{it.sex.name},{born_on},{it.sire else ""},{it.dam else ""},{it.is_founder},{it.is_active}"
}

// The saved records that aren't as they were when the herd was opened.
fn changed(tab: BrowserTab) -> List<Text> {
  before = herd_file.parse(three_cows, date("2027-03-01")).book(Policy {}).pedigree.animals
  saved_book(tab).pedigree.animals.filter(it => not before.has(it)).map(line).sorted()
}

fn problems(tab: BrowserTab) -> List<Text> { tab.texts(css(".problem")) }

test "a sire that's retyped after a refusal goes to the same cow" {
  tab = open_three_cows("Herd")
  tab.click(cell(1, sire))
  type_keys(tab, "M", then: ["enter"])
  expect problems(tab) == ["M has to be a bull to be the sire of A1."]
  type_keys(tab, "T", then: ["enter"])
  expect changed(tab) == ["A1,,cow,2022-01-01,T,M,false,true"] and problems(tab).is_empty()
  tab.click("Mating grid")
  expect tab.texts("A1 × S") + tab.texts("A2 × S") == ["0%", "25%"]
}

test "a date that's retyped after a refusal goes to the same cow" {
  tab = open_three_cows("Herd")
  tab.click(cell(1, born))
  type_keys(tab, "1/2/2032", then: ["enter"])
  type_keys(tab, "2023-02-01", then: ["enter"])
  expect changed(tab) == ["A1,,cow,2023-02-01,,M,false,true"]
}

test "Tab doesn't leave a refused tag" {
  tab = open_three_cows("Herd")
  tab.click(cell(1, tag))
  type_keys(tab, "A2", then: ["tab"])
  expect problems(tab) == ["Two animals can't both have the tag A2."]
  type_keys(tab, "A3", then: ["enter"])
  expect changed(tab) == ["A3,,cow,2022-01-01,,M,false,true"]
}

test "a refused date isn't left until she gives up" {
  tab = open_three_cows("Herd")
  tab.click(cell(1, born))
  type_keys(tab, "1/2/2032", then: ["tab"])
  type_keys(tab, "T", then: ["enter"])
  expect tab.is_visible("Born: This isn't in the right format.") and tab.value(css(editor)) == "T"
  tab.press("escape")
  expect changed(tab).is_empty() and tab.count(css(editor)) == 0
}

test "a refused cell and its reason are both in a low window, as on a phone held sideways" {
  tab = open_tab("/")
  tab.resize(800, 360)
  tab.click("Herd")
  tab.click(cell(1, born))
  for key in ["ctrl+down", each("ctrl+up", "up")] { tab.press(key) }
  type_keys(tab, "1/2/2032", then: ["enter"])
  (reason, field) = (tab.bounding_box(css(".problem")), tab.bounding_box(css(editor)))
  expect 0.0 <= reason.y and reason.y + reason.height <= field.y and field.y + field.height <= 361.0
}
