import test_tabs { css, open_tab }
import ./page_steps { change_unheard, open_farm }

with test_tabs

test "a change is undone and redone, by button or by key, and a refused one isn't a step" {
  tab = open_farm()
  for target in ["Herd", "Add animal", "Mating grid"] { tab.click(target) }
  expect tab.is_disabled("Undo")
  tab.click("Plan this mating")
  tab.press("ctrl+z")
  expect tab.count(css(".pairing.planned")) == 0
  tab.click("Redo")
  expect tab.name_of(css(".pairing.planned")) == "Ada × Nero"
  tab.click("Undo")
  tab.reload()
  expect tab.count(css(".pairing.planned")) == 0
}

test "two tabs share one stock, and neither can undo the other's work" {
  first = open_farm()
  second = open_tab("/")
  first.click("Plan this mating")
  for target in ["Bella × Ugo", "Plan this mating", "Clara × Nero"] { second.click(target) }
  expect second.is_disabled("Plan this mating")
  expect first.count(css(".pairing.planned")) == 2 and first.is_disabled("Undo")
}

test "the last dose isn't planned twice, even before this tab hears that another has taken it" {
  tab = open_farm()
  change_unheard(tab, `"matings":{}`, `"matings":{"C":"N"}`)
  tab.click("Plan this mating")
  expect tab.is_visible("Nero has no doses left.")
  expect tab.name_of(css(".pairing.planned")) == "Clara × Nero"
}
