import test_tabs { css, open_tab, wait }
import ../herds { aged_dam }
import ./page_steps {
  Column, Press, begin_edit, cell, herd_rows, open_farm, open_herd, press, retype, save_text,
  saved_text,
}

with test_tabs

test "an edit that makes a loop or an impossible date changes nothing" {
  tab = open_herd()
  before = herd_rows(tab)
  retype(tab, cell(5, :dam), "Clara")
  expect tab.texts(css(".problem"))
    == ["That would make Ada (A) its own ancestor: Ada, calf of Clara, calf of Bella, calf of Ada."]
  retype(tab, cell(4, :born), "2015-06-01")
  expect tab.texts(css(".problem")) == [
    "Clara (C), born 1 Jan 2016, can't descend from Bella (B), born 1 Jun 2015. Each generation takes at least 18 months.",
  ]
  retype(tab, cell(1, :dam), "Ugo")
  expect tab.texts(css(".problem")) == ["Ugo (U) has to be a cow to be the dam of Dora (D)."]
  tab.press("escape")
  expect herd_rows(tab) == before
}

test "an edit that's refused as she leaves for another screen is reported there" {
  tab = open_herd()
  begin_edit(tab, cell(1, :dam), "Ugo")
  tab.click("Mating grid")
  expect tab.is_visible("An edit wasn't kept. Ugo (U) has to be a cow to be the dam of Dora (D).")
}

test "a refusal that's still showing is reported once as she leaves, and is gone when she's back" {
  tab = open_herd()
  retype(tab, cell(1, :dam), "Ugo")
  tab.press("escape")
  press(tab, "Plan", each(Press.click, :bare_click))
  expect tab.is_visible("An edit wasn't kept. Ugo (U) has to be a cow to be the dam of Dora (D).")
  wait(10s)
  tab.click("Herd")
  expect tab.count(css(".problem")) == 0
  tab.click("Plan")
  expect not tab.screen().contains("An edit wasn't kept.")
}

test "an edit that's left open for another screen is either kept, or reported as not kept" {
  set_time_limit(120s)
  edits: List<(Column, Text, Bool)> = [
    (:tag, "B", false), (:tag, "D2", true), (:born, "31/02/2020", false),
    (:born, "1/1/2099", false), (:born, "2016-07-01", true), (:sire, "Ada", false),
    (:dam, "Ada", true), (:founder, "Yes", false),
  ]
  tab = open_farm()
  for (column, text, is_kept) in edits {
    before = saved_text(tab)
    tab.click("Herd")
    begin_edit(tab, cell(1, column), text)
    tab.click("Plan")
    expect (saved_text(tab) != before) == is_kept
    expect tab.screen().contains("An edit wasn't kept.") == not is_kept
    tab.reload()
  }
}

test "filling in a parent settles the grid, and points out a doubtful date" {
  tab = open_herd()
  retype(tab, cell(1, :dam), "Bella")
  expect tab.name_of(css(".doubt"))
    .starts_with("The same dam had Clara less than a pregnancy before.")
  tab.click("Mating grid")
  expect tab.texts("Dora × Nero") == ["37.5%"] and tab.texts("Dora × Ugo") == ["0%"]
}

test "the keys alone can show why a date is in doubt" {
  tab = open_herd()
  retype(tab, cell(1, :dam), "Bella")
  reason = "Dora: The same dam had Clara less than a pregnancy before. Check the date, unless it was an embryo transfer."
  tab.press("ctrl+home")
  expect tab.is_visible(reason)
  tab.press("down")
  expect not tab.is_visible(reason)
}

test "a calf of a dam of 30 is in doubt, until she's born a day earlier" {
  tab = open_herd(aged_dam)
  tab.click(cell(1, :name))
  expect tab.texts(css("p.warning"))
    == ["A: The dam was at least 30 years old. Check the date, unless it was an embryo transfer."]
  retype(tab, cell(1, :born), "2019-12-31")
  tab.click(cell(1, :name))
  expect tab.texts(cell(1, :born)) == ["31 Dec 2019"] and tab.count(css("p.warning, .doubt")) == 0
}

test "a founder who's unticked makes pairings uncertain, and an ancestor leaves the grid" {
  tab = open_herd()
  retype(tab, cell(6, :founder), "No")
  retype(tab, cell(7, :active), "No")
  tab.click("Mating grid")
  expect tab.texts(css(".pairing"))[..6] == ["25%", "?", "?", "25%", "?", "?"]
}

test "in Italy, a date is typed day first" {
  tab = open_herd(language: "it-IT")
  retype(tab, cell(1, :born), "3/4/2017")
  expect tab.texts(cell(1, :born)) == ["3 Apr 2017"]
}

test "a parent is removed only along with her calves" {
  tab = open_herd()
  tab.click("Select B")
  tab.click("Remove 1 animal")
  expect tab.has_text(css(".problem"), "Bella (B) is a parent of Clara (C)")
  tab.click("Select C")
  tab.click("Remove 2 animals")
  expect tab.texts(css(".census")) == ["2 active cows, 4 active bulls and 0 ancestors"]
}

test "a paste is kept whole or not at all" {
  tab = open_herd()
  tab.click(cell(1, :sire))
  tab.paste(css(":focus"), "Ugo\nClara")
  expect tab.has_text(css(".problem"), "its own ancestor")
    and tab.texts(cell(1, :sire)) == ["Nero N"]
  expect not tab.is_visible("Changed 2 cells")
  tab.paste(css(":focus"), "Ugo\nZeno")
  expect tab.texts(cell(1, :sire)) + tab.texts(cell(2, :sire)) == ["Ugo U", "Zeno Z"]
  expect tab.is_visible("Changed 2 cells")
}

test "a paste that the table itself refuses says why, even after another refusal" {
  tab = open_herd()
  retype(tab, cell(1, :dam), "Ugo")
  tab.click(cell(8, :name))
  tab.paste(css(":focus"), "Ciro\nPippo")
  expect tab.is_visible("Nothing was pasted, since it doesn't fit here.")
}

test "a corrected tag keeps its calves and its plan, and Escape abandons an edit" {
  tab = open_farm()
  for target in ["Plan this mating", "Herd"] { tab.click(target) }
  retype(tab, cell(7, :tag), "it 7")
  tab.double_click(cell(1, :sire))
  tab.press("x")
  tab.press("escape")
  expect tab.texts(cell(1, :sire)) == ["Nero IT7"]
  tab.click("Mating grid")
  expect tab.name_of(css(".pairing.planned")) == "Ada × Nero"
}

test "a name that's being typed doesn't erase the dam that another tab has filled in" {
  tab = open_herd()
  begin_edit(tab, cell(1, :name), "Dorina")
  other = open_tab("/")
  other.click("Herd")
  retype(other, cell(1, :dam), "Ada")
  tab.press("enter")
  expect herd_rows(tab)[0] == "D Dorina Cow 1 Jun 2016 Nero N Ada A No Yes Complete"
}

// Something new for each column of K's row.
table correction(column: Column) -> Str {
  :tag     => "K2"
  :name    => "Kira"
  :sex     => "bull"
  :born    => "2021-01-01"
  :sire    => "N"
  :dam     => "A"
  :founder => "Yes"
  :active  => "No"
}

test "an edit that's open while another tab saves ends as if it had been begun afterward" {
  set_time_limit(120s)
  tab = open_herd("Tag,Sex,Born,Sire,Dam\nK,cow,2020-01-01,,\nN,bull,,,\nA,cow,,,")
  (at_first, mine) = (saved_text(tab), Column.all[each(0..Column.all.size)])

  // A change to the tag closes the open cell.
  for theirs in Column.all[1..] {
    retype(tab, cell(1, theirs), correction(theirs))
    from_other_tab = saved_text(tab)
    expect from_other_tab != at_first
    retype(tab, cell(1, mine), correction(mine))
    in_turn = saved_text(tab)

    save_text(tab, at_first)
    begin_edit(tab, cell(1, mine), correction(mine))
    save_text(tab, from_other_tab)
    tab.press("enter")
    expect saved_text(tab) == in_turn
    save_text(tab, at_first)
  }
}

test "at 1280 pixels every header is whole, and the table fits" {
  tab = open_herd()
  tab.resize(1280, 900)
  expect tab.texts(css("thead th button > :first-child"))
    == ["Tag", "Name", "Sex", "Born", "Sire", "Dam", "Founder", "Active"]
  expect not tab.overflows_horizontally(css("thead th button > :first-child"))
  expect not tab.overflows_horizontally(css("thead th, .herd"))
}
