// What's typed under Herd changes only the animal whose cell she chose.
import test_tabs { BrowserTab, css, open_tab, role }
import ../animal { Animal }
import ../herd_file
import ../herds { date, three_cows }
import ../proposals { Policy }
import ./page_steps {
  cell, click_each, open_herd, open_three_cows, retype, saved_book, search, type_keys,
}

with test_tabs

const editor = "td.is-edited :is(input, select)"

fn line(it: Animal) -> Text {
  born_on = it.born.map(day => "{day}") else ""
  "{it.tag},{it.name},{it.sex.name},{born_on},{it.sire else ""},{it.dam else ""},{it.is_founder},{it.is_active}"
}

// The saved records that aren't as they were when the herd was opened.
fn changed(tab: BrowserTab) -> List<Text> {
  before = herd_file.parse(three_cows, date("2027-03-01")).book(Policy {}).pedigree.animals
  saved_book(tab).pedigree.animals.filter(it => not before.has(it)).map(line).sorted()
}

fn problems(tab: BrowserTab) -> List<Text> { tab.texts(css(".problem")) }

test "a sire that's retyped after a refusal goes to the same cow" {
  tab = open_three_cows("Herd")
  tab.click(cell(1, :sire))
  type_keys(tab, "M", then: ["enter"])
  expect problems(tab) == ["M has to be a bull to be the sire of A1."]
  type_keys(tab, "T", then: ["enter"])
  expect changed(tab) == ["A1,,cow,2022-01-01,T,M,false,true"] and problems(tab).is_empty()
  tab.click("Mating grid")
  expect tab.texts("A1 × S") + tab.texts("A2 × S") == ["0%", "25%"]
}

test "a date that's retyped after a refusal goes to the same cow" {
  tab = open_three_cows("Herd")
  tab.click(cell(1, :born))
  type_keys(tab, "1/2/2032", then: ["enter"])
  type_keys(tab, "2023-02-01", then: ["enter"])
  expect changed(tab) == ["A1,,cow,2023-02-01,,M,false,true"]
}

test "Tab doesn't leave a refused tag" {
  tab = open_three_cows("Herd")
  tab.click(cell(1, :tag))
  type_keys(tab, "A2", then: ["tab"])
  expect problems(tab) == ["Two animals can't both have the tag A2."]
  type_keys(tab, "A3", then: ["enter"])
  expect changed(tab) == ["A3,,cow,2022-01-01,,M,false,true"]
}

test "a refused date isn't left until she gives up" {
  tab = open_three_cows("Herd")
  tab.click(cell(1, :born))
  type_keys(tab, "1/2/2032", then: ["tab"])
  type_keys(tab, "T", then: ["enter"])
  expect tab.is_visible("Born: This isn't in the right format.") and tab.value(css(editor)) == "T"
  tab.press("escape")
  expect changed(tab).is_empty() and tab.count(css(editor)) == 0
}

test "an earlier refusal stays on the screen, but doesn't hold her in a cell that she hasn't changed" {
  tab = open_three_cows("Herd")
  tab.click(cell(1, :sire))
  for _ in 0..2 { type_keys(tab, "M", then: ["enter"]) }
  expect tab.value(css(editor)) == "M"
  type_keys(tab, "", then: ["escape", "enter", "enter"])
  expect problems(tab) == ["M has to be a bull to be the sire of A1."]
  expect tab.count(css(editor)) == 0 and tab.texts(css("td[aria-selected=true]")) == ["S"]
}

test "a refused cell and its reason are both in a low window, as on a phone held sideways" {
  tab = open_tab("/")
  tab.resize(800, 360)
  tab.click("Herd")
  tab.click(cell(1, :born))
  for key in ["ctrl+down", each("ctrl+up", "up")] { tab.press(key) }
  type_keys(tab, "1/2/2032", then: ["enter"])
  (reason, field) = (tab.bounding_box(css(".problem")), tab.bounding_box(css(editor)))
  expect 0.0 <= reason.y and reason.y + reason.height <= field.y and field.y + field.height <= 361.0
}

test "Tab goes along the row of a cow whose new tag has moved her" {
  tab = open_three_cows("Herd")
  tab.click(role(:button, "Tag"))
  tab.click(cell(1, :tag))
  type_keys(tab, "A3", then: ["tab", "right", "right", "right"])
  type_keys(tab, "T", then: ["enter"])
  expect changed(tab) == ["A3,,cow,2022-01-01,T,M,false,true"]
}

test "once a new tag hides her from the search, typing goes to nobody until a cell is chosen" {
  tab = open_three_cows("Herd")
  retype(tab, cell(1, :tag), "IT221")
  retype(tab, cell(2, :tag), "IT222")
  search(tab, "IT22")
  tab.click(cell(1, :tag))
  type_keys(tab, "IT991", then: ["tab"])
  type_keys(tab, "Neve bianca", then: ["enter", "right", "right", "delete"])
  tab.paste(css(":focus"), "2021-01-01")
  it991 = "IT991,,cow,2022-01-01,,M,false,true"
  expect changed(tab) == ["IT222,,cow,2020-01-01,S,M,false,true", it991]
  expect not tab.is_checked("Select IT222")
  expect tab.texts(css(".left-behind")) == [
    "The cursor is no longer on IT991. To type here, click a cell, or press the up or down key.",
  ]
  tab.press("down")
  type_keys(tab, "2021-01-01", then: ["enter"])
  expect changed(tab) == ["IT222,,cow,2021-01-01,S,M,false,true", it991]
  expect tab.count(css(".left-behind")) == 0
  search(tab, "")
  expect tab.texts(cell(1, :tag)) == ["IT991"]
}

test "typing goes to nobody after a filter has hidden her" {
  tab = open_three_cows("Herd")
  tab.click(css("button:not(th *)", text: "Active"))
  tab.click(css("label:has(input[type=checkbox])", showing: "Yes"))
  tab.press("escape")
  tab.click(cell(1, :active))
  type_keys(tab, "n", then: ["shift+tab", "left", "left"])
  type_keys(tab, "T", then: ["enter"])
  expect changed(tab) == ["A1,,cow,2022-01-01,,M,false,false"]
}

test "Tab follows a row into the one that it's joined to" {
  tab = open_herd("Tag,Name,Sex,Sire,Dam,Active\nA,,bull,,,no\nB,,cow,,,yes\nIT2,Nerone,bull,,,yes")
  tab.click(cell(1, :tag))
  type_keys(tab, "Nerone", then: ["tab", "right", "right"])
  type_keys(tab, "2020-01-01", then: ["enter"])
  expect changed(tab) == ["B,,cow,,,,false,true", "IT2,Nerone,bull,2020-01-01,,,false,true"]
}

test "typing goes to nobody after Undo has taken back the tag that moved her" {
  tab = open_three_cows("Herd")
  tab.click(role(:button, "Tag"))
  retype(tab, cell(1, :tag), "A3")
  tab.click(cell(2, :name))
  tab.press("ctrl+z")
  type_keys(tab, "Bea", then: ["enter"])
  expect changed(tab).is_empty()
}

test "typing goes to nobody after another tab has removed her in the middle of a word" {
  tab = open_three_cows("Herd")
  tab.click(cell(1, :name))
  type_keys(tab, "Be")
  other = open_tab("/")
  click_each(other, ["Herd", "Select A1", "Remove 1 animal"])
  type_keys(tab, "a", then: ["enter"])
  expect changed(tab).is_empty() and tab.has_text(css(".left-behind"), "no longer on A1")
}

test "the keys alone edit a cow who was searched for" {
  tab = open_three_cows("Herd")
  search(tab, "A2")
  tab.press_in(css("[role=grid]"), "right")
  type_keys(tab, "Bea", then: ["enter"])
  expect changed(tab) == ["A2,Bea,cow,2020-01-01,S,M,false,true"]
}

test "a double click opens the cell that it began on, as a refusal pushes the table down" {
  tab = open_three_cows("Herd")
  tab.double_click(cell(1, :sire))
  type_keys(tab, "M")

  // From A1's row the second press lands on the refusal, and from A2's on the headers.
  row = each(1..=3)
  tab.double_click(cell(row, :name))
  expect problems(tab) == ["M has to be a bull to be the sire of A1."]
  type_keys(tab, "Bea", then: ["enter"])
  named = [
    "A1,Bea,cow,2022-01-01,,M,false,true", "A2,Bea,cow,2020-01-01,S,M,false,true",
    "B,Bea,cow,2019-03-04,,,true,true",
  ]
  expect changed(tab) == [named[row - 1]] and tab.texts(cell(row, :name)) == ["Bea"]
}

test "a double click opens the cell that it began on, as a refusal goes away" {
  tab = open_three_cows("Herd")
  tab.click(cell(1, :sire))
  type_keys(tab, "M", then: ["enter"])
  type_keys(tab, "T")
  tab.double_click(cell(2, :name))
  type_keys(tab, "Bea", then: ["enter"])
  expect changed(tab)
    == ["A1,,cow,2022-01-01,T,M,false,true", "A2,Bea,cow,2020-01-01,S,M,false,true"]
}

test "a double click opens the cell that it began on, as the rows change places" {
  tab = open_three_cows("Herd")
  tab.click(cell(1, :born))
  type_keys(tab, "2019-06-01")
  tab.double_click(cell(2, :name))
  type_keys(tab, "Bea", then: ["enter"])
  expect changed(tab)
    == ["A1,,cow,2019-06-01,,M,false,true", "A2,Bea,cow,2020-01-01,S,M,false,true"]
}

test "a double click follows a cow whose tag it has just changed" {
  tab = open_three_cows("Herd")
  tab.click(role(:button, "Tag"))
  tab.click(cell(1, :tag))
  type_keys(tab, "Z")
  tab.double_click(cell(1, :name))
  type_keys(tab, "Bea", then: ["enter"])
  expect changed(tab) == ["Z,Bea,cow,2022-01-01,,M,false,true"]
}

test "a press isn't taken for a drag when it's the table that moves" {
  tab = open_three_cows("Herd")
  tab.click(cell(1, :sire))
  type_keys(tab, "M")
  tab.hover(cell(3, :name))
  tab.pointer_down()

  // A1's row is now where B's was.
  tab.point_at(cell(1, :name), 20.0, 20.0)
  tab.pointer_up()
  type_keys(tab, "Bea", then: ["enter"])
  expect changed(tab) == ["B,Bea,cow,2019-03-04,,,true,true"]
}

test "a drag that keeps an edit still selects a block, if the table stays where it was" {
  tab = open_three_cows("Herd")
  tab.click(cell(1, :name))
  type_keys(tab, "Bea")
  tab.drag(cell(2, :tag), cell(3, :name))
  expect tab.texts(css("td[aria-selected=true]")) == ["A2", "", "B", ""]
}
