// A birth date that's typed in a form is either kept as it was typed, or refused.
import test_tabs { BrowserTab, css }
import ./small_farm { click_each, open_three_cows, rows, saved_book, type_keys }

with test_tabs

// The field takes the month first.
fn begin_calf(tab: BrowserTab, digits: Str, then: [Text] = []) {
  tab.type("Ear tag", "N")
  tab.type("Its dam", "B")
  tab.focus("Birth date")
  type_keys(tab, digits, then: then)
}

fn is_added(tab: BrowserTab) -> Bool { saved_book(tab).pedigree.find("N") is not none }

test "a calf whose year is short or long stays in the form until it's corrected" {
  (year, reason) = each(
    ("0026", "N can't be born before 1900."),
    ("0202", "N can't be born before 1900."),
    ("20266", "The birth date's year has to have four digits."),
  )
  tab = open_three_cows("Herd")
  begin_calf(tab, "0605{year}", then: ["enter"])
  expect not is_added(tab)
  expect tab.texts(css(".problem")) == [reason]
  expect ["Ear tag", "Its dam", "Birth date"].map(it => tab.value(it)) == ["N", "B", "{year}-06-05"]
  tab.focus("Ear tag")
  tab.focus("Birth date")
  type_keys(tab, "06052026", then: ["enter"])
  expect rows(tab)[0] == "N Cow 5 Jun 2026 Missing B No Yes No sire on record"
  tab.click("Plan")
  expect rows(tab).has("N Too young She's under 18 months old")
}

test "a date whose year was rubbed out isn't taken for a blank" {
  tab = open_three_cows("Herd")
  begin_calf(tab, "06052026", then: ["backspace", "enter"])
  expect not is_added(tab)
  expect tab.texts(css(".problem"))
    == ["The birth date isn't a whole date. Correct it, or clear it if it's unknown."]
  type_keys(tab, "2025", then: ["enter"])
  expect rows(tab)[0].starts_with("N Cow 5 Jun 2025 ")
}

test "she's told if half a date is lost by a look at another screen" {
  tab = open_three_cows("Herd")
  begin_calf(tab, "0605")
  click_each(tab, ["Plan", "Herd"])
  expect tab.texts(css(".problem"))
    == ["The birth date was unfinished, and wasn't kept. Type it again."]
}
