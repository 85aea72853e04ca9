// A test's clock starts on 1 March 2027.
import test_tabs { BrowserTab, css }
import ../herds { two_cows }
import ./page_steps {
  begin_calving, cell, click_each, herd_row, keep_calf, open_farm, restore_from_a_download, retype,
  rows, saved_text, serve,
}

with test_tabs

fn open_pregnant(bull: Str) -> BrowserTab {
  tab = open_farm(two_cows)
  serve(tab, "B", bull, "2026-04-20")
  click_each(tab, ["Plan", "Update B", "Mark Pregnant"])
  tab
}

test "a Pregnant cow isn't served again, and her heifer joins the herd with both parents" {
  set_time_limit(120s)
  tab = open_pregnant("S")
  serve(tab, "B", "T")
  expect tab.texts(css(".problem")) == ["B is marked Pregnant, and so can't be served."]
  tab.click("Plan")
  begin_calving(tab, "2027-02-24")
  keep_calf(tab, "A")
  expect tab.texts(css(".problem")) == ["Two animals can't both have the tag A."]
  expect rows(tab)[1] == "B S Pregnant due 24 Feb 2027 0% Unrelated Update"
  keep_calf(tab, "C")
  expect tab.is_visible("Added C, a calf of B and S.")
  expect rows(tab)[1..]
    == ["B S Proposed 0% Unrelated Accept", "C Too young She's under 18 months old"]
  expect herd_row(tab, "C") == "C Cow 24 Feb 2027 S B No Yes Complete"
  tab.click("Mating grid")
  expect tab.texts("C × S") + tab.texts("C × T") == ["25%", "0%"]
  tab.click("Services")
  expect rows(tab) == ["B S 20 Apr 2026 0% Unrelated Calved 24 Feb 2027 Delete"]
}

test "a calving with no calf kept frees the cow, and adds no animal" {
  tab = open_pregnant("S")
  begin_calving(tab, "")
  click_each(tab, ["No calf is kept", "Record calving"])
  expect tab.texts(css(".problem")) == ["Give the date of the calving."]
  tab.type("Calving date", "2027-02-24")
  tab.click("Record calving")
  expect rows(tab)[1..] == ["B S Proposed 0% Unrelated Accept"]
  tab.click("Herd")
  expect tab.texts(css(".census")) == ["2 active cows, 2 active bulls and 1 ancestor"]
}

test "the page says why a sire is missing, and he can be typed in later" {
  set_time_limit(120s)
  (day, reason) = each(
    ("2027-02-06", "S and T each served her 290 to 330 days before"),
    ("2027-01-15", "She had no open service from 290 to 330 days before"),
  )
  tab = open_farm(two_cows)
  serve(tab, "B", "S", "2026-04-01")
  serve(tab, "B", "T", "2026-04-22")
  begin_calving(tab, day)
  keep_calf(tab, "C")
  expect tab.is_visible(
    "Added C, a calf of B, with its sire missing. {reason}. You can type him in under Herd."
  )
  tab.click("Mating grid")
  expect tab.texts("C × S") + tab.texts("C × T") == ["?", "?"]
  tab.click("Herd")
  retype(tab, cell(1, :sire), "T")
  tab.click("Mating grid")
  expect tab.texts("C × S") + tab.texts("C × T") == ["0%", "25%"]
}

test "a pregnancy outlasts a corrected tag, an inactive bull and a download, and ends in his calf" {
  set_time_limit(120s)
  tab = open_pregnant("T")
  tab.click("Herd")
  retype(tab, cell(5, :tag), "T2")
  retype(tab, cell(5, :active), "No")
  click_each(tab, ["Select T2", "Remove 1 animal"])
  expect tab.has_text(css(".problem"), "T2 has a service, and so can't be removed.")
  retype(tab, cell(5, :sex), "Cow")
  expect tab.texts(css(".problem")) == ["T2 has a service as a bull, and so has to be one."]
  restore_from_a_download(tab)
  expect saved_text(tab).contains(`"stock":{"S":2,"T2":0}`)
  tab.click("Plan")
  pregnant = "B T2 Pregnant due 24 Feb 2027 0% Unrelated Update"
  expect rows(tab)[1] == pregnant
  begin_calving(tab, "2027-02-24")
  tab.type("Heifer or bull", "Bull")
  keep_calf(tab, "D")
  expect herd_row(tab, "D") == "D Bull 24 Feb 2027 T2 B No No Complete"
  tab.click("Undo")
  expect herd_row(tab, "D") is none
  tab.click("Plan")
  expect rows(tab)[1] == pregnant
}
