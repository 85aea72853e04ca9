// Taking back a wrong Empty. A test's clock starts on 1 March 2027.
import test_tabs { BrowserTab, css, role }
import ../herds { two_cows }
import ./page_steps {
  begin_calving, cell, change_unheard, click_each, herd_row, keep_calf, open_farm,
  restore_from_a_download, retype, rows, saved_text, serve,
}

with test_tabs

// B is served by each bull on his day, and then marked Empty.
fn open_empty(served: [(Str, Str)]) -> BrowserTab {
  tab = open_farm(two_cows)
  for (bull, day) in served { serve(tab, "B", bull, day) }
  mark_empty(tab)
  tab
}

fn mark_empty(tab: BrowserTab) { click_each(tab, ["Update B", "Mark Empty"]) }

fn reopen(tab: BrowserTab, day: Str) {
  click_each(tab, ["Services", "Reopen B's service of {day}"])
}

fn results(tab: BrowserTab) -> List<Text> { tab.texts(css("tbody td:nth-child(5)")) }

fn plan_row(tab: BrowserTab) -> Text {
  tab.click("Plan")
  rows(tab)[1]
}

test "a reopened service takes no second dose, is saved, and names the sire of her calf" {
  set_time_limit(120s)
  tab = open_farm(two_cows)
  serve(tab, "B", "S", "2026-04-20")
  served = "B S 20 Apr 2026 0% Unrelated Served 24 Feb 2027 Update Delete"
  expect rows(tab) == [served]
  mark_empty(tab)
  expect rows(tab) == ["B S 20 Apr 2026 0% Unrelated Empty Reopen Delete"]
  reopen(tab, "20 Apr 2026")
  expect rows(tab) == [served] and tab.is_visible("Reopened B's service by S.")
  tab.reload()
  expect plan_row(tab) == "B S Served due 24 Feb 2027 0% Unrelated Update"
  expect tab.value("Doses of S") == "1"
  begin_calving(tab, "2027-02-24")
  keep_calf(tab, "C")
  expect herd_row(tab, "C") == "C Cow 24 Feb 2027 S B No Yes Complete"
  tab.click("Services")
  expect rows(tab) == ["B S 20 Apr 2026 0% Unrelated Calved 24 Feb 2027 Delete"]
}

test "services are reopened one at a time, and each then counts as a possible sire" {
  set_time_limit(120s)
  tab = open_empty([("S", "2026-04-01"), ("T", "2026-04-22")])
  reopen(tab, "1 Apr 2026")
  expect results(tab) == ["Empty", "Served"]
  expect plan_row(tab) == "B S Served due 5 Feb 2027 Overdue 0% Unrelated Update"
  reopen(tab, "22 Apr 2026")
  expect plan_row(tab) == "B T Served due 26 Feb 2027 0% Unrelated Update"
  begin_calving(tab, "2027-02-06")
  keep_calf(tab, "C")
  expect tab.is_visible(
    "Added C, a calf of B, with its sire missing. S and T each served her 290 to 330 days before. You can type him in under Herd."
  )
}

test "an inactive bull's service is reopened, undone and downloaded, and still holds its dose" {
  set_time_limit(120s)
  tab = open_empty([("T", "2026-04-20")])
  tab.click("Herd")
  retype(tab, cell(5, :active), "No")
  reopen(tab, "20 Apr 2026")
  expect results(tab) == ["Served"]
  tab.click("Undo")
  expect results(tab) == ["Empty"]
  tab.click("Redo")
  expect results(tab) == ["Served"]
  restore_from_a_download(tab)
  expect plan_row(tab) == "B T Served due 24 Feb 2027 0% Unrelated Update"
  expect herd_row(tab, "T") == "T Bull 1 Jan 2015 — — Yes No Complete"
  retype(tab, cell(5, :active), "Yes")
  tab.click("Plan")
  expect tab.value("Doses of T") == "0"
  click_each(tab, ["Services", "Delete B's service of 20 Apr 2026", "Plan"])
  expect tab.value("Doses of T") == "1"
}

test "a service from before her calving stays Empty, and one from after it is reopened" {
  tab = open_empty([("S", "2026-01-10")])
  serve(tab, "B", "T", "2026-04-20")
  begin_calving(tab, "2027-02-24")
  click_each(tab, ["No calf is kept", "Record calving"])
  reopen(tab, "10 Jan 2026")
  expect tab.is_visible(
    "B's service of 10 Jan 2026 can't be reopened, since she calved after it, on 24 Feb 2027."
  )
  expect results(tab) == ["Calved 24 Feb 2027", "Empty"]
  serve(tab, "B", "S", "2027-02-28")
  mark_empty(tab)
  reopen(tab, "28 Feb 2027")
  expect plan_row(tab) == "B S Served due 4 Jan 2028 0% Unrelated Update"
}

test "reopening cancels her planned mating and says so, and one Undo brings it back" {
  tab = open_empty([("S", "2026-04-20")])
  click_each(tab, ["Plan", "Accept 2 proposals"])
  reopen(tab, "20 Apr 2026")
  expect tab.is_visible("That canceled 1 planned mating.")
  expect plan_row(tab) == "B S Served due 24 Feb 2027 0% Unrelated Update"
  expect tab.value("Doses of S") == "1"
  expect tab.texts(css(".tally .badge")) == ["Served: 1", "Planned: 1"]
  tab.click("Undo")
  expect tab.texts(css(".tally .badge")) == ["Planned: 2"]
}

test "a Pregnant cow stays so when an earlier service is reopened" {
  tab = open_empty([("S", "2026-04-01")])
  serve(tab, "B", "T", "2026-04-22")
  click_each(tab, ["Update B", "Mark Pregnant"])
  reopen(tab, "1 Apr 2026")
  expect results(tab) == ["Pregnant", "Served"]
  expect plan_row(tab) == "B T Pregnant due 26 Feb 2027 0% Unrelated Update"
}

test "a double click reopens one service, though another moves into its row" {
  tab = open_empty([("S", "2026-04-01"), ("T", "2026-04-22")])
  tab.click(role(:button, "Result"))
  tab.double_click("Reopen B's service of 22 Apr 2026")
  expect results(tab) == ["Empty", "Served"]
}

test "a service isn't reopened if another tab has just changed it, or recorded her calving" {
  tab = open_empty([("S", "2026-01-10"), ("T", "2026-04-20")])
  reopen(tab, "20 Apr 2026")
  (from, to, reason) = each(
    (
      `"empty"`,
      `"pregnant"`,
      "Another tab has changed her services. Look them over, and try again.",
    ),
    (
      `"served"`,
      `{"calved":"2027-02-24"}`,
      "B's service of 10 Jan 2026 can't be reopened, since she calved after it, on 24 Feb 2027.",
    ),
  )
  change_unheard(tab, from, to)
  saved = saved_text(tab)
  tab.click("Reopen B's service of 10 Jan 2026")
  expect tab.is_visible(reason) and saved_text(tab) == saved
}
