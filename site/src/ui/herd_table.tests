import test_tabs { BrowserTab, css, open_tab }
import ./page_steps {
  begin_edit, cell, herd_rows, open_farm, open_herd, retype, rows, save_text, saved_text,
}

with test_tabs

test "a typed animal is listed, is kept, and joins the grid" {
  tab = open_herd()
  tab.type("Ear tag", "it 9")
  tab.type("Birth date", "2020-05-04")
  tab.type("Its sire", "rocco")
  tab.click("Mating grid")
  tab.click("Herd")
  tab.type("Its dam", "x1")
  tab.press("enter")
  expect tab.is_visible("Also added as an ancestor, with no parents on record: X1.")
  expect tab.value("Ear tag") == "" and tab.is_focused("Ear tag")
  expect herd_rows(tab)[..3] == [
    "IT9 Cow 4 May 2020 Rocco R X1 No Yes A gap further back",
    "D Dora Cow 1 Jun 2016 Nero N Missing No Yes No dam on record",
    "C Clara Cow 1 Jan 2016 Ugo U Bella B No Yes Complete",
  ]
  expect tab.texts(css(".census")) == ["5 active cows, 4 active bulls and 1 ancestor"]
  tab.reload()
  expect tab.texts("IT9 × Nero") == ["≥12.5%?"]
}

test "a refused animal stays in the form to be corrected" {
  tab = open_herd()
  tab.click("Add animal")
  expect tab.texts(css(".problem")) == ["Every animal needs a tag."]
  tab.type("Ear tag", "b")
  tab.click("Add animal")
  expect tab.texts(css(".problem")) == ["Two animals can't both have the tag B."]
  tab.type("Ear tag", "E")
  tab.type("Birth date", "2099-01-01")
  tab.click("Add animal")
  expect tab.texts(css(".problem")) == ["E can't be born in the future."]
  tab.type("Birth date", "2019-01-01")
  tab.click("Add animal")
  expect tab.count(css(".problem")) == 0 and tab.is_visible("Added E.")
}

test "an edit that makes a loop or an impossible date changes nothing" {
  tab = open_herd()
  before = herd_rows(tab)
  retype(tab, cell(5, 6), "Clara")
  expect tab.texts(css(".problem"))
    == ["That would make Ada (A) its own ancestor: Ada, calf of Clara, calf of Bella, calf of Ada."]
  retype(tab, cell(4, 4), "2015-06-01")
  expect tab.texts(css(".problem")) == [
    "Clara (C), born 1 Jan 2016, can't descend from Bella (B), born 1 Jun 2015. Each generation takes at least 18 months.",
  ]
  retype(tab, cell(1, 6), "Ugo")
  expect tab.texts(css(".problem")) == ["Ugo (U) has to be a cow to be the dam of Dora (D)."]
  tab.press("escape")
  expect herd_rows(tab) == before
}

test "an edit that's refused as she leaves for another screen is reported there" {
  tab = open_herd()
  begin_edit(tab, cell(1, 6), "Ugo")
  tab.click("Mating grid")
  expect tab.is_visible("An edit wasn't kept. Ugo (U) has to be a cow to be the dam of Dora (D).")
}

test "an edit that's left open for another screen is either kept, or reported as not kept" {
  set_time_limit(120s)
  edits: List<(Int, Text, Bool)> = [
    (1, "B", false), (1, "D2", true), (4, "31/02/2020", false), (4, "1/1/2099", false),
    (4, "2016-07-01", true), (5, "Ada", false), (6, "Ada", true), (7, "Yes", false),
  ]
  tab = open_farm()
  for (column, text, is_kept) in edits {
    before = saved_text(tab)
    tab.click("Herd")
    begin_edit(tab, cell(1, column), text)
    tab.click("Plan")
    expect (saved_text(tab) != before) == is_kept
    expect tab.screen().contains("An edit wasn't kept.") == not is_kept
    tab.reload()
  }
}

test "filling in a parent settles the grid, and points out a doubtful date" {
  tab = open_herd()
  retype(tab, cell(1, 6), "Bella")
  expect tab.name_of(css(".doubt"))
    .starts_with("The same dam had Clara less than a pregnancy before.")
  tab.click("Mating grid")
  expect tab.texts("Dora × Nero") == ["37.5%"] and tab.texts("Dora × Ugo") == ["0%"]
}

test "the keys alone can show why a date is in doubt" {
  tab = open_herd()
  retype(tab, cell(1, 6), "Bella")
  reason = "Dora: The same dam had Clara less than a pregnancy before. Check the date, unless it was an embryo transfer."
  tab.press("ctrl+home")
  expect tab.is_visible(reason)
  tab.press("down")
  expect not tab.is_visible(reason)
}

test "a founder who's unticked makes pairings uncertain, and an ancestor leaves the grid" {
  tab = open_herd()
  retype(tab, cell(6, 7), "No")
  retype(tab, cell(7, 8), "No")
  tab.click("Mating grid")
  expect tab.texts(css(".pairing"))[..6] == ["25%", "?", "?", "25%", "?", "?"]
}

test "in Italy, a date is typed day first" {
  tab = open_herd(language: "it-IT")
  retype(tab, cell(1, 4), "3/4/2017")
  expect tab.texts(cell(1, 4)) == ["3 Apr 2017"]
}

test "a parent is removed only along with her calves" {
  tab = open_herd()
  tab.click("Select B")
  tab.click("Remove 1 animal")
  expect tab.has_text(css(".problem"), "Bella (B) is a parent of Clara (C)")
  tab.click("Select C")
  tab.click("Remove 2 animals")
  expect tab.texts(css(".census")) == ["2 active cows, 4 active bulls and 0 ancestors"]
}

test "a paste is kept whole or not at all" {
  tab = open_herd()
  tab.click(cell(1, 5))
  tab.paste(css(":focus"), "Ugo\nClara")
  expect tab.has_text(css(".problem"), "its own ancestor") and tab.texts(cell(1, 5)) == ["Nero N"]
  expect not tab.is_visible("Changed 2 cells")
  tab.paste(css(":focus"), "Ugo\nZeno")
  expect tab.texts(cell(1, 5)) + tab.texts(cell(2, 5)) == ["Ugo U", "Zeno Z"]
  expect tab.is_visible("Changed 2 cells")
}

test "a paste that the table itself refuses says why, even after another refusal" {
  tab = open_herd()
  retype(tab, cell(1, 6), "Ugo")
  tab.click(cell(8, 2))
  tab.paste(css(":focus"), "Ciro\nPippo")
  expect tab.is_visible("Nothing was pasted, since it doesn't fit here.")
}

test "a corrected tag keeps its calves and its plan, and Escape abandons an edit" {
  tab = open_farm()
  for target in ["Plan this mating", "Herd"] { tab.click(target) }
  retype(tab, cell(7, 1), "it 7")
  tab.double_click(cell(1, 5))
  tab.press("x")
  tab.press("escape")
  expect tab.texts(cell(1, 5)) == ["Nero IT7"]
  tab.click("Mating grid")
  expect tab.name_of(css(".pairing.planned")) == "Ada × Nero"
}

test "a name that's being typed doesn't erase the dam that another tab has filled in" {
  tab = open_herd()
  begin_edit(tab, cell(1, 2), "Dorina")
  other = open_tab("/")
  other.click("Herd")
  retype(other, cell(1, 6), "Ada")
  tab.press("enter")
  expect herd_rows(tab)[0] == "D Dorina Cow 1 Jun 2016 Nero N Ada A No Yes Complete"
}

// Something new for each column of K's row.
const corrections: List<Text> = ["K2", "Kira", "bull", "2021-01-01", "N", "A", "Yes", "No"]

test "an edit that's open while another tab saves ends as if it had been begun afterward" {
  set_time_limit(120s)
  tab = open_herd("Tag,Sex,Born,Sire,Dam\nK,cow,2020-01-01,,\nN,bull,,,\nA,cow,,,")
  (at_first, mine) = (saved_text(tab), each(1..=8))

  // A change to the tag closes the open cell.
  for theirs in 2..=8 {
    retype(tab, cell(1, theirs), corrections[theirs - 1])
    from_other_tab = saved_text(tab)
    expect from_other_tab != at_first
    retype(tab, cell(1, mine), corrections[mine - 1])
    in_turn = saved_text(tab)

    save_text(tab, at_first)
    begin_edit(tab, cell(1, mine), corrections[mine - 1])
    save_text(tab, from_other_tab)
    tab.press("enter")
    expect saved_text(tab) == in_turn
    save_text(tab, at_first)
  }
}

// The rows are A, M and then NERONE, who was added when A's sire was typed.
fn open_with_sire_by_name() -> BrowserTab {
  open_herd(
    "Tag,Sex,Born,Sire,Dam,Founder,Active\nM,cow,2011-01-01,,,yes,no\nA,cow,2020-01-01,Nerone,M,no,yes"
  )
}

fn add_bull(tab: BrowserTab, tag: Str, name: Str = "", born: Str = "") {
  tab.type("Ear tag", tag)
  tab.type("Name, if any", name)
  tab.type("Cow or bull", "bull")
  tab.type("Birth date", born)
  tab.click("Add animal")
}

fn give_two_doses(tab: BrowserTab, bull: Str) {
  tab.click("Plan")
  tab.type("Doses of {bull}", "2")
  tab.press("enter")
}

test "a bull who's added after his name was made a founder isn't proposed for his daughter" {
  tab = open_with_sire_by_name()
  retype(tab, cell(3, 7), "Yes")
  retype(tab, cell(3, 4), "2010-01-01")
  add_bull(tab, "IT2", name: "Nerone")
  expect herd_rows(tab) == [
    "A Cow 1 Jan 2020 Nerone IT2 M No Yes Complete",
    "M Cow 1 Jan 2011 — — Yes No Complete",
    "IT2 Nerone Bull 1 Jan 2010 — — Yes Yes Complete",
  ]
  expect tab.is_visible("Joined NERONE to Nerone (IT2), as one animal.")
  give_two_doses(tab, "Nerone")
  expect rows(tab) == ["A No bull Every bull is over the limit"]
  tab.click("Mating grid")
  expect tab.texts("A × Nerone") == ["25%"]
}

test "a bull who's named later gets his daughter and keeps his doses, until one Undo" {
  tab = open_with_sire_by_name()
  tab.click("It's a founder")
  add_bull(tab, "IT1")
  give_two_doses(tab, "IT1")
  tab.click("Herd")
  before = herd_rows(tab)
  expect tab.texts(cell(4, 1)) == ["IT1"]
  retype(tab, cell(4, 2), "nerone")
  expect herd_rows(tab).size == 3
  tab.click("Plan")
  expect tab.value("Doses of nerone") == "2"
  tab.click("Mating grid")
  expect tab.texts("A × nerone") == ["25%"]
  for target in ["Undo", "Herd"] { tab.click(target) }
  expect herd_rows(tab) == before and tab.texts(cell(1, 5)) == ["NERONE"]
}

test "a bull isn't joined to a row with another birth date" {
  tab = open_with_sire_by_name()
  retype(tab, cell(3, 4), "2010-01-01")
  before = herd_rows(tab)
  add_bull(tab, "IT2", name: "Nerone", born: "2012-01-01")
  expect tab.texts(css(".problem")) == [
    "Nerone (IT2) and NERONE look like one animal, but their birth dates differ. If they're two, give NERONE a name first.",
  ]
  expect herd_rows(tab) == before
}

test "a bull can't take the name that was typed for his own grandsire" {
  tab = open_with_sire_by_name()
  tab.type("Its dam", "A")
  add_bull(tab, "IT3", born: "2023-01-01")
  before = herd_rows(tab)
  retype(tab, cell(1, 2), "Nerone")
  expect tab.texts(css(".problem")) == [
    "Nerone (IT3) and NERONE look like one animal, but it would be its own ancestor. If they're two, give NERONE a name first.",
  ]
  tab.press("escape")
  expect herd_rows(tab) == before
}

test "a saved herd that has two rows for a bull opens with both, and says how to join them" {
  tab = open_herd(
    "Tag,Name,Sex,Born,Sire,Dam,Active\nNERONE,,bull,,,,no\nA,,cow,2020-01-01,NERONE,,yes\nIT2,Nerone,bull,,,,yes"
  )
  expect herd_rows(tab).size == 3 and tab.has_text(css(".doubles"), "NERONE may be Nerone (IT2).")
  for name in ["", "Nerone"] { retype(tab, cell(3, 2), name) }
  expect tab.texts(cell(1, 5)) == ["Nerone IT2"] and tab.count(css(".doubles")) == 0
}

test "at 1280 pixels every header is whole, and the table fits" {
  tab = open_herd()
  tab.resize(1280, 900)
  expect tab.texts(css("thead th button > :first-child"))
    == ["Tag", "Name", "Sex", "Born", "Sire", "Dam", "Founder", "Active"]
  expect not tab.overflows_horizontally(css("thead th button > :first-child"))
  expect not tab.overflows_horizontally(css("thead th, .herd"))
}
