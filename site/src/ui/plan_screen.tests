import test_tabs { BrowserTab, css, in_row, open_tab, role, wait }
import time
import ./page_steps { change_unheard, open_farm, open_plan, plan_mating, rows }

with test_tabs

fn planned(tab: BrowserTab) -> List<Text> { rows(tab).filter(row => row.contains("Planned")) }

test "a typed mating takes a dose, and no more can be typed than there are" {
  tab = open_plan()
  for _ in 0..2 { plan_mating(tab, "bella", "u") }
  expect tab.count(css(".problem")) == 0
  plan_mating(tab, "Ada", "Ugo")
  expect tab.texts(css(".problem")) == ["Ugo has no doses left."]
  expect planned(tab) == ["Bella B Ugo U Planned 0% Unrelated Serve… Cancel"]
  tab.click("Cancel Bella's mating")
  tab.click("Plan mating")
  expect planned(tab) == ["Ada A Ugo U Planned 0% Unrelated Serve… Cancel"]
}

test "a mating needs an active cow and an active bull" {
  tab = open_plan()
  plan_mating(tab, "Ada", "")
  expect tab.texts(css(".problem")) == ["Type both a cow and a bull."]
  plan_mating(tab, "Ugo", "Ada")
  expect tab.texts(css(".problem")) == ["Ugo (U) isn't one of your active cows."]
  plan_mating(tab, "Ada", "Pippo")
  expect tab.texts(css(".problem")) == ["Pippo isn't one of your active bulls."]
}

test "the stock can't go below what's planned" {
  tab = open_plan()
  plan_mating(tab, "Ada", "Ugo")
  tab.type("Doses of Ugo", "0")
  tab.press("enter")
  expect tab.is_visible("Ugo is planned for 1 cow. Cancel a mating before you lower his stock.")
  expect tab.value("Doses of Ugo") == "1"
}

test "a mating that's over the limit is planned with a warning, and can be traced and replaced" {
  tab = open_plan()
  plan_mating(tab, "Dora", "Rocco")
  expect tab.is_visible("Dora × Rocco is planned, but it's over your limit.")
  expect planned(tab)
    == ["Dora D Rocco R Planned ≥12.5%? Uncertain, and over the limit Serve… Cancel"]
  tab.click("≥12.5%?")
  expect tab.texts(css("#trace h2")) == ["Dora × Rocco"] and tab.is_visible("Cancel this mating")
  tab.click("Dora × Zeno")
  expect tab.is_disabled("Plan this mating")
  tab.click("Dora × Ugo")
  expect tab.is_visible("He would replace Rocco.")
  tab.click("Plan this mating")
  expect tab.texts(css("th.bull"))[1..3] == ["Rocco 2 doses left", "Ugo 0 doses left"]
}

test "removing a cow cancels her mating, and says so" {
  tab = open_plan()
  plan_mating(tab, "Dora", "Ugo")
  for target in ["Herd", "Select D", "Remove 1 animal", "Plan"] { tab.click(target) }
  expect tab.is_visible("That canceled 1 planned mating.") and planned(tab).is_empty()
}

test "proposals follow the doses, the limit and the switch, and say why a cow is left out" {
  tab = open_plan()
  plan_mating(tab, "Bella", "Ugo")
  expect rows(tab) == [
    "Ada A Nero N Proposed 0% Unrelated Accept",
    "Bella B Ugo U Planned 0% Unrelated Serve… Cancel",
    "Clara C No bull The bulls that suit her have no doses left",
    "Dora D No bull The bulls that suit her have no doses left",
  ]
  tab.type("Doses of Zeno", "5")
  tab.type("Inbreeding limit", "12.5")
  tab.press("enter")
  expect rows(tab)[2..] == [
    "Clara C Rocco R Proposed 12.5% Within the limit Accept",
    "Dora D Zeno Z Proposed ? Uncertain Accept",
  ]
  expect tab.texts(css(".use")) == [
    "0 planned, 1 proposed, 0 spare",
    "0 planned, 1 proposed, 1 spare",
    "1 planned, 0 proposed, 0 spare",
    "0 planned, 1 proposed, 4 spare",
  ]
  tab.click("Use uncertain pairings as a last resort")
  expect rows(tab)[3] == "Dora D No bull Only uncertain pairings are within the limit"
  expect tab.texts(css(".tally .badge")) == ["Planned: 1", "Proposed: 2", "No bull: 1"]
}

test "proposals are marked in the grid, and become plans when they're accepted" {
  tab = open_plan()
  tab.click("Accept Ada's proposal")
  tab.click("Mating grid")
  expect tab.name_of(css(".pairing.planned")) == "Ada × Nero"
  expect tab.name_of(css(".pairing.proposed")) == "Bella × Ugo"
  tab.click("Plan")
  tab.click("Accept 1 proposal")
  expect planned(tab).size == 2 and tab.is_disabled("Nothing to accept")
}

test "no bull is proposed for a heifer under 18 months old" {
  today = time.date(Clock.now())
  born = [-17, -18].filter_map(months => today.plus_months(months))
  tab = open_plan(
    "tag,sex,born,sire,dam,doses\nA,cow,{born[0]},,,\nB,cow,{born[1]},,,\nS,bull,,,,2"
  )
  expect rows(tab) == ["A Too young She's under 18 months old", "B S Proposed ? Uncertain Accept"]
}

test "a heifer gets a proposal once she turns 18 months old, in a tab that was left open" {
  // A test's clock starts on 1 March 2027.
  tab = open_plan("tag,sex,born,sire,dam,doses\nA,cow,2025-09-02,,,\nS,bull,,,,1")
  expect rows(tab) == ["A Too young She's under 18 months old"]
  wait(24h)
  expect rows(tab) == ["A S Proposed ? Uncertain Accept"]
}

test "no bull is proposed for an undated heifer whose dam is only 30 months old" {
  born = time.date(Clock.now()).plus_months(-30) else panic("it's a real date")
  tab = open_plan("tag,sex,born,sire,dam,doses\nA,cow,{born},,,\nB,cow,,,A,\nS,bull,,,,2")
  expect rows(tab) == ["A S Proposed ? Uncertain Accept", "B Too young She's under 18 months old"]
}

test "each stage has its own color, and Status sorts them from Pregnant to Too young" {
  tab = open_plan("""
    Tag,Sex,Born,Sire,Dam,Doses,Planned bull,Service cow,Service bull,Service date,Service result
    S,bull,,,,2,,,,,
    A,cow,2027-01-01,,,,,,,,
    B,cow,,S,,,,,,,
    C,cow,,,,,,,,,
    D,cow,,,,,S,,,,
    E,cow,,,,,,E,S,2027-01-01,served
    F,cow,,,,,,F,S,2027-01-01,pregnant
    """)
  tab.click(role(:button, "Status"))
  stages: List<Text> = ["Pregnant", "Served", "Planned", "Proposed", "No bull", "Too young"]
  expect tab.texts(css("td .badge")) == stages
  for i, tone in ["hue-4", "hue-1", "primary", "proposed", "warning", "muted"] {
    expect tab.texts(css(".badge.{tone}")) == ["{stages[i]}: 1", stages[i]]
  }
}

test "serving all planned cows uses up the planned doses, and not the proposed ones" {
  tab = open_plan()
  for target in ["Accept Ada's proposal", "Serve all planned cows…", "Serve them"] {
    tab.click(target)
  }

  expect (tab.value("Doses of Nero"), tab.value("Doses of Ugo")) == ("0", "1")
  expect planned(tab).is_empty() and tab.is_disabled("Serve all planned cows…")
}

test "serving all planned cows doesn't use a dose that was planned after the question was asked" {
  tab = open_plan()
  for target in ["Accept Ada's proposal", "Serve all planned cows…"] { tab.click(target) }
  other = open_tab("/")
  for target in ["Plan", "Accept Bella's proposal"] { other.click(target) }
  expect tab.has_text(css("dialog"), "This takes 1 planned dose out of the tank")
  tab.click("Serve them")
  expect tab.value("Doses of Ugo") == "1" and planned(tab).size == 2
}

test "a double click plans a mating, and doesn't cancel it again" {
  tab = open_farm()
  tab.double_click("Plan this mating")
  tab.click("Plan")
  tab.double_click("Accept Bella's proposal")
  expect planned(tab).size == 2
}

test "a straw is drawn for each planned, proposed and spare dose" {
  tab = open_plan()
  tab.type("Doses of Zeno", "6")
  tab.type("Doses of Ugo", "0")
  plan_mating(tab, "Bella", "Zeno")
  widths = tab.bounding_boxes(css(".stock:last-of-type .straws span")).map(box => box.width)
  expect widths == [9.0, 18.0, 27.0]
}

test "proposals aren't accepted over a limit that another tab has just lowered" {
  tab = open_plan()
  tab.type("Inbreeding limit", "12.5")
  tab.press("enter")
  change_unheard(tab, `"limit":12.50`, `"limit":0`)
  tab.click("Accept 4 proposals")
  expect planned(tab) == []
  expect tab.is_visible("Another tab has changed the proposals. Look them over, and accept again.")
  tab.click("Accept 2 proposals")
  expect planned(tab).map(row => row.contains("Unrelated")) == [true, true]
}

test "proposals don't replace a mating that another tab has just planned" {
  tab = open_plan()
  change_unheard(tab, `"matings":{}`, `"matings":{"A":"R"}`)
  tab.click(each("Accept 2 proposals", "Accept Ada's proposal"))
  expect planned(tab) == ["Ada A Rocco R Planned 25% Over the limit Serve… Cancel"]
}
