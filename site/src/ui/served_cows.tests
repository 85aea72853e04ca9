// A cow's way through the plan, from her service on. A test's clock starts on 1 March 2027.
import test_tabs { BrowserTab, css }
import ../herds { aged_dam, two_cows }
import ./page_steps { cell, click_each, open_farm, open_plan, plan_mating, retype, rows, serve }

with test_tabs

fn stock(tab: BrowserTab) -> (Text, Text) { (tab.value("Doses of S"), tab.value("Doses of T")) }

test "a planned cow is served from her row, and is proposed again once that service is gone" {
  tab = open_plan(two_cows)
  click_each(tab, ["Accept 2 proposals", "Record A's service", "Record service"])
  expect rows(tab)[0] == "A T Served due 5 Jan 2028 0% Unrelated Update"
  expect stock(tab) == ("2", "0") and tab.texts(css(".use"))[0] == "1 planned, 0 proposed, 1 spare"
  plan_mating(tab, "A", "S")
  expect tab.texts(css(".problem"))
    == ["A has an open service, and so can't be planned until she calves or is marked Empty."]
  click_each(tab, ["Update A", "Mark Empty"])
  expect rows(tab)[0] == "A No bull The bulls that suit her have no doses left"
  expect stock(tab) == ("2", "0")
  click_each(tab, ["Services", "Delete A's service of 1 Mar 2027", "Plan"])
  expect rows(tab)[0] == "A T Proposed 0% Unrelated Accept" and stock(tab) == ("2", "1")
}

test "a dose that's planned for another cow isn't taken, and a service ends her own mating" {
  tab = open_plan(two_cows)
  plan_mating(tab, "A", "T")
  serve(tab, "B", "T")
  expect tab.has_text(css(".problem"), "T has no dose for B, beyond any that are planned")
  click_each(tab, ["No dose", "Record service", "Plan"])
  expect stock(tab) == ("2", "1") and tab.texts(css(".use"))[1] == "1 planned, 0 proposed, 0 spare"
  serve(tab, "A", "S")
  expect tab.is_visible("Recorded, but over your limit: A × S at 25%.")
  tab.click("Plan")
  expect stock(tab) == ("1", "1") and tab.texts(css(".tally .badge")) == ["Served: 2"]
}

test "all planned cows are served on one date, or none is, and one Undo takes it back" {
  tab = open_plan(two_cows)
  click_each(tab, ["Accept 2 proposals", "Serve all planned cows…"])
  tab.type("Service date", "2022-12-31")
  tab.click("Serve them")
  expect tab.texts(css(".problem")) == ["B can't be served on 31 Dec 2022, before B was born."]
  expect tab.texts(css(".tally .badge")) == ["Planned: 2"]
  tab.type("Service date", "2027-02-01")
  tab.click("Serve them")
  expect rows(tab) == [
    "A T Served due 8 Dec 2027 0% Unrelated Update",
    "B S Served due 8 Dec 2027 0% Unrelated Update",
  ]
  expect stock(tab) == ("1", "0") and tab.is_disabled("Nothing to accept")
  tab.click("Undo")
  expect stock(tab) == ("2", "1") and tab.texts(css(".tally .badge")) == ["Planned: 2"]
}

test "the planned cows aren't served without a date" {
  tab = open_plan(aged_dam)
  click_each(tab, ["Accept 1 proposal", "Serve all planned cows…"])
  tab.type("Service date", "")
  tab.click("Serve them")
  expect tab.texts(css(".problem")) == ["Give the date of the services."]
  expect rows(tab)[1] == "B S Planned 0% Unrelated Serve… Cancel"
  expect tab.value("Doses of S") == "2"
}

test "serving all planned cows warns of those that are over the limit" {
  tab = open_plan(two_cows)
  plan_mating(tab, "A", "S")
  click_each(tab, ["Serve all planned cows…", "Serve them"])
  expect tab.is_visible("Recorded, but over your limit: A × S at 25%.")
}

test "a cow is overdue after 330 days, and is served again only on a later day that has come" {
  tab = open_plan(two_cows)
  serve(tab, "B", "S", "2026-04-04")
  serve(tab, "A", "T", "2026-04-05")
  tab.click("Plan")
  expect rows(tab) == [
    "A T Served due 9 Feb 2027 0% Unrelated Update",
    "B S Served due 8 Feb 2027 Overdue 0% Unrelated Update",
  ]
  click_each(tab, ["Update B", "Serve again…"])
  for (day, reason) in [
    ("2026-04-04", "on 4 Apr 2026. It has to be after her last service, on 4 Apr 2026."),
    ("2026-04-03", "on 3 Apr 2026. It has to be after her last service, on 4 Apr 2026."),
    ("2027-03-02", "in the future."),
  ] {
    tab.type("Service date", day)
    tab.click("Record service")
    expect tab.texts(css(".problem")) == ["B can't be served {reason}"]
  }

  tab.click(css("dialog button", text: "Close"))
  expect stock(tab) == ("1", "0")
}

test "the plan shows a served cow even if she's young, and no bull is active" {
  services = "Service cow,Service bull,Service date"
  tab = open_plan(
    "Tag,Sex,Born,Sire,Dam,Active,{services}\nS,bull,,,,no,,,\nA,cow,2026-01-01,,,,A,S,2027-03-01"
  )
  expect rows(tab) == ["A S Served due 5 Jan 2028 ? Uncertain Update"]
}

test "a cow who's joined to a row that's marked Pregnant is Pregnant, with the latest bull" {
  tab = open_farm("""
    Tag,Sex,Sire,Dam,Active,Service cow,Service bull,Service date,Service result
    IT1,cow,,,yes,IT1,T,2027-03-01,served
    ROSA,cow,,,no,ROSA,S,2027-01-01,pregnant
    S,bull,,,yes,,,,
    T,bull,,,yes,,,,
    """)
  tab.click("Herd")
  retype(tab, cell(1, :name), "Rosa")
  tab.click("Plan")
  expect rows(tab) == ["Rosa IT1 T Pregnant due 5 Jan 2028 ? Uncertain Update"]
  tab.click("Mating grid")
  expect tab.texts(css("td .badge")) == ["Pregnant"]
}

test "an inactive cow leaves the plan and the next calves, but her calving can be recorded" {
  tab = open_plan(two_cows)
  serve(tab, "B", "T", "2026-05-01")
  tab.click("Herd")
  retype(tab, cell(1, :active), "No")
  tab.click("Plan")
  expect rows(tab) == ["A No bull The bulls that suit her have no doses left"]
  tab.click("Bloodlines")
  expect rows(tab) == ["M 50% —", "S 50% —"]
  click_each(tab, ["Services", "Update B", "Record a calving…"])
  tab.type("Calf's tag", "C")
  tab.type("Name, if any", "Cleo")
  tab.click("Record calving")
  expect tab.is_visible("Added Cleo, a calf of B and T.")
}
