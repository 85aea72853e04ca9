// A parent who was typed by name gets a row, which is joined to the animal that's later given that
// name, in the form or in the table.
import test_tabs { BrowserTab, css }
import ./page_steps { cell, herd_rows, open_herd, retype, rows, saved_book }

with test_tabs

// The rows are A, M and then NERONE, who was added when A's sire was typed.
fn open_with_sire_by_name() -> BrowserTab {
  open_herd(
    "Tag,Sex,Born,Sire,Dam,Founder,Active\nM,cow,2011-01-01,,,yes,no\nA,cow,2020-01-01,Nerone,M,no,yes"
  )
}

fn add_bull(tab: BrowserTab, tag: Str, name: Str = "", born: Str = "") {
  tab.type("Ear tag", tag)
  tab.type("Name, if any", name)
  tab.type("Cow or bull", "bull")
  tab.type("Birth date", born)
  tab.click("Add animal")
}

fn give_two_doses(tab: BrowserTab, bull: Str) {
  tab.click("Plan")
  tab.type("Doses of {bull}", "2")
  tab.press("enter")
}

test "a bull who's added after his name was made a founder isn't proposed for his daughter" {
  tab = open_with_sire_by_name()
  retype(tab, cell(3, :founder), "Yes")
  retype(tab, cell(3, :born), "2010-01-01")
  add_bull(tab, "IT2", name: "Nerone")
  expect herd_rows(tab) == [
    "A Cow 1 Jan 2020 Nerone IT2 M No Yes Complete",
    "M Cow 1 Jan 2011 — — Yes No Complete",
    "IT2 Nerone Bull 1 Jan 2010 — — Yes Yes Complete",
  ]
  expect tab.is_visible("Joined NERONE to Nerone (IT2), as one animal.")
  give_two_doses(tab, "Nerone")
  expect rows(tab) == ["A No bull Every bull is over the limit"]
  tab.click("Mating grid")
  expect tab.texts("A × Nerone") == ["25%"]
}

test "a bull who's named later gets his daughter and keeps his doses, until one Undo" {
  tab = open_with_sire_by_name()
  tab.click("It's a founder")
  add_bull(tab, "IT1")
  give_two_doses(tab, "IT1")
  tab.click("Herd")
  before = herd_rows(tab)
  expect tab.texts(cell(4, :tag)) == ["IT1"]
  retype(tab, cell(4, :name), "nerone")
  expect herd_rows(tab).size == 3
  tab.click("Plan")
  expect tab.value("Doses of nerone") == "2"
  tab.click("Mating grid")
  expect tab.texts("A × nerone") == ["25%"]
  for target in ["Undo", "Herd"] { tab.click(target) }
  expect herd_rows(tab) == before and tab.texts(cell(1, :sire)) == ["NERONE"]
}

test "one paste joins both of a cow's parents, and one Undo parts them" {
  tab = open_herd(
    "Tag,Sex,Born,Sire,Dam\nA,cow,2020-01-01,Nerone,Bruna\nIT1,bull,2012-01-01,,\nIT2,cow,2011-01-01,,"
  )
  before = herd_rows(tab)
  tab.click(cell(2, :name))
  tab.paste(css(":focus"), "Nerone\nBruna")
  expect tab.is_visible(
    "Joined NERONE to Nerone (IT1) and BRUNA to Bruna (IT2), each as one animal."
  )
  expect herd_rows(tab).size == 3
  expect tab.texts(cell(1, :sire)) + tab.texts(cell(1, :dam)) == ["Nerone IT1", "Bruna IT2"]
  tab.click("Undo")
  expect herd_rows(tab) == before
  expect saved_book(tab).pedigree.animals.map(it => it.name) == ["", "", "", "", ""]
}

test "a bull isn't joined to a row with another birth date" {
  tab = open_with_sire_by_name()
  retype(tab, cell(3, :born), "2010-01-01")
  before = herd_rows(tab)
  add_bull(tab, "IT2", name: "Nerone", born: "2012-01-01")
  expect tab.texts(css(".problem")) == [
    "Nerone (IT2) and NERONE look like one animal, but their birth dates differ. If they're two, give NERONE a name first.",
  ]
  expect herd_rows(tab) == before
}

test "a bull can't take the name that was typed for his own grandsire" {
  tab = open_with_sire_by_name()
  tab.type("Its dam", "A")
  add_bull(tab, "IT3", born: "2023-01-01")
  before = herd_rows(tab)
  retype(tab, cell(1, :name), "Nerone")
  expect tab.texts(css(".problem")) == [
    "Nerone (IT3) and NERONE look like one animal, but it would be its own ancestor. If they're two, give NERONE a name first.",
  ]
  tab.press("escape")
  expect herd_rows(tab) == before
}

test "a saved herd that has two rows for a bull opens with both, and says how to join them" {
  tab = open_herd(
    "Tag,Name,Sex,Born,Sire,Dam,Active\nNERONE,,bull,,,,no\nA,,cow,2020-01-01,NERONE,,yes\nIT2,Nerone,bull,,,,yes"
  )
  expect herd_rows(tab).size == 3 and tab.has_text(css(".doubles"), "NERONE may be Nerone (IT2).")
  for name in ["", "Nerone"] { retype(tab, cell(3, :name), name) }
  expect tab.texts(cell(1, :sire)) == ["Nerone IT2"] and tab.count(css(".doubles")) == 0
}
