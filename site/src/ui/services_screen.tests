// A test's clock starts on 1 March 2027.
import test_tabs { BrowserTab, css, open_tab, role, wait }
import ../herds { aged_dam, two_cows }
import ./page_steps { change_unheard, click_each, open_farm, rows, saved_book, serve }

with test_tabs

fn dates(tab: BrowserTab) -> List<Text> { tab.texts(css("tbody td:nth-child(3)")) }

test "services are listed newest first, can be sorted by due date, and are found by their cow" {
  tab = open_farm()
  tab.click("Services")
  expect tab.is_visible("No services yet. Record the first one above.")
  serve(tab, "dora", "rocco", "2026-05-01")
  click_each(tab, ["Update Dora", "Mark Empty"])
  serve(tab, "Ada", "Nero")
  tab.click("No dose")
  serve(tab, "Bella", "Zeno", "2026-04-04")
  click_each(tab, ["Update Bella", "Mark Pregnant"])
  tab.reload()
  tab.click("Services")
  expect rows(tab) == [
    "Ada A Nero N 1 Mar 2027 0% Unrelated Served 5 Jan 2028 Update Delete",
    "Dora D Rocco R 1 May 2026 ≥12.5%? Uncertain, and over the limit Empty Reopen Delete",
    "Bella B Zeno Z (no dose) 4 Apr 2026 ? Uncertain Pregnant 8 Feb 2027 Overdue Update Delete",
  ]
  tab.click(role(:button, "Due"))
  expect dates(tab) == ["4 Apr 2026", "1 Mar 2027", "1 May 2026"]

  // Nero and Rocco have these letters too.
  tab.type("Find a cow", "r")
  wait(1s)
  expect dates(tab) == ["1 May 2026"]
}

test "a service that's refused says why, and one over the limit is recorded with a warning" {
  tab = open_farm(two_cows)
  serve(tab, "A", "")
  expect tab.texts(css(".problem")) == ["Type both a cow and a bull."]
  serve(tab, "A", "S", "")
  expect tab.texts(css(".problem")) == ["Give the date of the service."]
  serve(tab, "A", "S", "2027-03-02")
  expect tab.texts(css(".problem")) == ["A can't be served in the future."]
  serve(tab, "A", "S", "2027-02-01")
  expect tab.is_visible("Recorded, but over your limit: A × S at 25%.")
  expect tab.count(css(".problem")) == 0 and tab.value("Service date") == "2027-03-01"
}

test "in a tab that's left open overnight, the date is still today, and a cow becomes overdue" {
  tab = open_farm(two_cows)
  serve(tab, "A", "T", "2026-04-05")
  expect not tab.is_visible("Overdue")
  wait(24h)
  expect tab.value("Service date") == "2027-03-02" and tab.is_visible("Overdue")
  tab.type("Service date", "2027-02-01")
  wait(24h)
  expect tab.value("Service date") == "2027-02-01"
}

test "a repeat service ends her being overdue, and a double click deletes just one service" {
  tab = open_farm(two_cows)
  for day in ["2026-01-01", "2026-06-01"] { serve(tab, "B", "S", day) }
  expect not tab.is_visible("Overdue")
  tab.double_click("Delete B's service of 1 Jun 2026")
  expect dates(tab) == ["1 Jan 2026"] and tab.is_visible("Overdue")
  expect tab.is_visible("Deleted B's service, and gave S's dose back.")
  tab.click("Undo")
  expect dates(tab).size == 2
}

test "deleting a service that took no dose gives none back, and the keys undo and redo it" {
  tab = open_farm(aged_dam)
  click_each(tab, ["Services", "No dose"])
  serve(tab, "B", "S", "2027-02-01")
  tab.click("Delete B's service of 1 Feb 2027")
  expect tab.is_visible("Deleted B's service.") and saved_book(tab).services.is_empty()
  tab.press("ctrl+z")
  expect rows(tab) == ["B S (no dose) 1 Feb 2027 0% Unrelated Served 8 Dec 2027 Update Delete"]
  tab.press("ctrl+shift+z")
  expect saved_book(tab).services.is_empty()
  tab.click("Plan")
  expect tab.value("Doses of S") == "2"
}

test "a cow isn't marked Empty, nor her service deleted, if another tab has just marked her Pregnant" {
  tab = open_farm(two_cows)
  serve(tab, "B", "S")
  change_unheard(tab, "served", "pregnant")
  if each(true, false) {
    click_each(tab, ["Update B", "Mark Empty"])
  } else {
    tab.click("Delete B's service of 1 Mar 2027")
  }

  expect tab.is_visible("Another tab has changed her services. Look them over, and try again.")
  expect rows(tab) == ["B S 1 Mar 2027 0% Unrelated Pregnant 5 Jan 2028 Update Delete"]
}

test "two tabs can't both take a bull's last dose" {
  tab = open_farm(two_cows)
  other = open_tab("/")
  other.click("Services")
  other.type("Cow served", "B")
  other.type("Served by", "T")
  serve(tab, "A", "T")
  other.press("enter")
  expect other.has_text(css(".problem"), "T has no dose for B") and rows(other).size == 1
}
