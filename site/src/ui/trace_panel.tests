import test_tabs { css, open_tab }
import ./page_steps { open_farm, open_file }

with test_tabs

test "selecting a cell lists the shared ancestors, with their parts and routes" {
  tab = open_farm()
  tab.click("Clara × Rocco")
  expect tab.texts(css("#trace > header")) == ["Clara × Rocco 12.5%"]
  expect tab.texts(css(".summary")) == ["Over your limit of 6.25%."]
  expect tab.texts(css(".ancestors header")) == ["Ada A 6.25%", "Nero N 6.25%"]
  expect tab.texts(css(".route")) == ["Clara ← Bella ← Ada → Rocco", "Clara ← Bella ← Nero → Rocco"]
  expect tab.texts(css(".node .name"))
    == ["Clara", "Ugo", "Bella", "Nero", "Ada", "Rocco", "Nero", "Ada"]
  expect tab.texts(css(".shared .name")) == ["Nero", "Ada", "Nero", "Ada"]
  expect tab.count(css(".gaps")) == 0
}

test "a pairing with a gap says what's missing, and only one without is called unrelated" {
  tab = open_farm()
  tab.click("Bella × Ugo")
  expect tab.has_text(css("#trace"), "Unrelated")
  tab.click("Dora × Zeno")
  expect tab.texts(css(".total")) == ["?"]
  expect tab.texts(css(".summary")) == ["Uncertain. They may be related through missing ancestors."]
  expect tab.texts(css(".gaps")) == ["Not on record: the dam of Dora and the parents of Zeno."]
  expect tab.texts(css(".missing")) == ["dam?", "sire?", "dam?"]
}

test "of many gaps, the first four are named" {
  tab = open_tab("/")
  open_file(tab, """
    Tag,Sex,Sire,Dam,Active
    A,cow,P,Q,yes
    S,bull,R,T,yes
    P,bull,P1,P2,no
    Q,cow,Q1,Q2,no
    """)
  expect tab.is_visible("Added 6 ancestors with no row in the file: R, T, P1, P2, Q1 and 1 more.")
  tab.click("Mating grid")
  expect tab.texts(css("#trace > header")) == ["A × S ?"]
  expect tab.texts(css(".gaps")) == [
    "Not on record: the parents of T, the parents of R, the parents of Q2, the parents of Q1 and parents of 2 more.",
  ]
}

test "the arrow keys move through the rows as they're shown, and stop at the edges" {
  tab = open_farm()
  tab.click("Cow")
  tab.click("Cow")
  tab.click("Dora × Nero")
  for key in ["up", "left", "down", "right"] { tab.press(key) }
  expect tab.texts(css("#trace h2")) == ["Clara × Rocco"] and tab.is_focused("Clara × Rocco")
}

test "a deep trace lists the largest parts first, and the rest on request" {
  var csv = "tag,sex,sire,dam,active\nB0,bull,,,no\nC0,cow,,,no"
  for n in 1..=4 {
    rest = "B{n - 1},C{n - 1},{n == 4}"
    csv.add("\nB{n},bull,{rest}\nC{n},cow,{rest}")
  }

  tab = open_farm(csv)
  expect tab.texts(css(".total")) == ["≥59.375%?"] and tab.is_visible("8 shared ancestors")
  expect tab.texts(css(".node small")).join("") == "›".repeat(16)
  parts = css(".ancestors .number")
  expect tab.texts(parts) == ["17.1875%", "17.1875%", "7.8125%", "7.8125%", "3.125%", "3.125%"]
  tab.click("Show all 8")
  expect tab.texts(parts)[6..] == ["1.5625%", "1.5625%"]
  expect tab.count(css(".route", text: "and by other routes")) == 4
}
