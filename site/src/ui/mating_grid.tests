import test_tabs { css }
import ./small_farm { click_each, open_farm, serve }

with test_tabs

test "the grid has every cow's figure with every bull" {
  tab = open_farm()
  expect tab.texts(css("th.bull"))
    == ["Nero 1 dose left", "Rocco 2 doses left", "Ugo 1 dose left", "Zeno 0 doses left"]
  expect tab.texts(css("td:first-child > span")) == ["Ada A", "Bella B", "Clara C", "Dora D"]
  expect tab.texts(css(".pairing")).chunks(4).map(row => row.join(" "))
    == ["0% 25% 0% ?", "25% 25% 0% ?", "12.5% 12.5% 25% ?", "≥25%? ≥12.5%? ? ?"]
  expect tab.texts(css(".pairing[data-verdict=unrelated]")) == ["0%", "0%", "0%"]
}

test "the colors follow the limit, which is kept and can't be nonsense" {
  tab = open_farm()
  expect tab.count(css(".pairing[data-verdict=over_limit]")) == 6
  tab.type("Inbreeding limit", "12.5")
  tab.press("enter")
  for nonsense in ["-1", "101", "lots", ""] {
    tab.type("Inbreeding limit", nonsense)
    tab.press("enter")
  }

  tab.reload()
  expect tab.texts(css(".pairing[data-verdict=within_limit]")) == ["12.5%", "12.5%"]
  expect tab.texts(css(".pairing[data-verdict=uncertain_over]")) == ["≥25%?"]
}

test "a search narrows the rows, and leaves a cell for the Tab key to reach" {
  tab = open_farm()
  tab.type("Find a cow", "clar")
  test_tabs.wait(1s)
  expect tab.texts(css(".pairing")) == ["12.5%", "12.5%", "25%", "?"]
  expect tab.name_of(css(".pairing[tabindex='0']")) == "Clara × Nero"
}

test "a served cow is shown as taken, by her latest bull, and can't be planned from the trace" {
  tab = open_farm()
  serve(tab, "Ada", "Rocco", "2027-01-01")
  serve(tab, "Ada", "Nero")
  click_each(tab, ["Mating grid", "Ada × Ugo"])
  expect tab.texts(css("td:first-child .badge")) == ["Served"]
  expect tab.name_of(css(".pairing.served")) == "Ada × Nero"
  expect tab.attribute("Ada × Ugo", "aria-description") == "0%, Unrelated, served by Nero"
  expect tab.is_disabled("Plan this mating") and tab.is_visible("She's taken: Served by Nero.")
  click_each(tab, ["Services", "Update Ada", "Mark Pregnant", "Mating grid"])
  expect tab.texts(css("td:first-child .badge")) == ["Pregnant"]
  click_each(tab, ["Services", "Update Ada", "Mark Empty", "Mating grid"])
  expect tab.count(css("td .badge, td .served")) == 0 and tab.is_enabled("Plan this mating")
}
