import test_tabs { BrowserTab, css }
import ../herds { two_cows }
import ./page_steps { cell, click_each, open_farm, retype, serve }

with test_tabs

test "the grid has every cow's figure with every bull" {
  tab = open_farm()
  expect tab.texts(css("th.bull"))
    == ["Nero 1 dose left", "Rocco 2 doses left", "Ugo 1 dose left", "Zeno 0 doses left"]
  expect tab.texts(css("td:first-child > span")) == ["Ada A", "Bella B", "Clara C", "Dora D"]
  expect tab.texts(css(".pairing")).chunks(4).map(row => row.join(" "))
    == ["0% 25% 0% ?", "25% 25% 0% ?", "12.5% 12.5% 25% ?", "≥25%? ≥12.5%? ? ?"]
  expect tab.texts(css(".pairing[data-verdict=unrelated]")) == ["0%", "0%", "0%"]
}

test "the colors follow the limit, which is kept and can't be nonsense" {
  tab = open_farm()
  expect tab.count(css(".pairing[data-verdict=over_limit]")) == 6
  tab.type("Inbreeding limit", "12.5")
  tab.press("enter")
  for nonsense in ["-1", "101", "lots", ""] {
    tab.type("Inbreeding limit", nonsense)
    tab.press("enter")
  }

  tab.reload()
  expect tab.texts(css(".pairing[data-verdict=within_limit]")) == ["12.5%", "12.5%"]
  expect tab.texts(css(".pairing[data-verdict=uncertain_over]")) == ["≥25%?"]
}

test "a search narrows the rows, and leaves a cell for the Tab key to reach" {
  tab = open_farm()
  tab.type("Find a cow", "clar")
  test_tabs.wait(1s)
  expect tab.texts(css(".pairing")) == ["12.5%", "12.5%", "25%", "?"]
  expect tab.name_of(css(".pairing[tabindex='0']")) == "Clara × Nero"
}

test "a served cow is shown as taken, by her latest bull, and can't be planned from the trace" {
  tab = open_farm()
  serve(tab, "Ada", "Rocco", "2027-01-01")
  serve(tab, "Ada", "Nero")
  click_each(tab, ["Mating grid", "Ada × Ugo"])
  expect tab.texts(css("td:first-child .badge")) == ["Served"]
  expect tab.name_of(css(".pairing.served")) == "Ada × Nero"
  expect tab.attribute("Ada × Ugo", "aria-description") == "0%, Unrelated, served by Nero"
  expect tab.is_disabled("Plan this mating") and tab.is_visible("She's taken: Served by Nero.")
  click_each(tab, ["Services", "Update Ada", "Mark Pregnant", "Mating grid"])
  expect tab.texts(css("td:first-child .badge")) == ["Pregnant"]
  click_each(tab, ["Services", "Update Ada", "Mark Empty", "Mating grid"])
  expect tab.count(css("td .badge, td .served")) == 0 and tab.is_enabled("Plan this mating")
}

// Nothing in a cow's cell is cut off, or runs out of it, and her mark is on the screen.
fn expect_whole(tab: BrowserTab, width: Int) {
  her_cell = "td:first-child:has(.badge)"
  outer = tab.bounding_box(css(her_cell))
  expect not tab.overflows_horizontally(css(her_cell))
    and not tab.overflows_horizontally(css("html"))
  expect outer.x >= 0.0 and outer.x + outer.width <= F64(width)
  for inner in tab.bounding_boxes(css("{her_cell} span")) {
    expect outer.x <= inner.x and inner.x + inner.width <= outer.x + outer.width
    expect outer.y <= inner.y and inner.y + inner.height <= outer.y + outer.height
  }
}

fn open_with_eight_bulls() -> BrowserTab {
  open_farm(two_cows + List.filled_by(6, n => "\nIT06199000200{n + 1},bull,,,,,yes,").join(""))
}

test "beside eight bulls, a served cow's tag and mark are whole, on a phone too" {
  set_time_limit(120s)
  width = each(1400, 390)
  tab = open_with_eight_bulls()
  tab.click("Herd")
  retype(tab, cell(1, :tag), "IT061990001075")
  tab.resize(width, 900)
  serve(tab, "IT061990001075", "S")
  tab.click("Mating grid")
  expect tab.texts(css("td:first-child")) == ["A", "IT061990001075 Served"]
  expect_whole(tab, width)

  // The tag is on one line, as A's is.
  names = tab.bounding_boxes(css("td:first-child > span:first-child"))
  expect names[1].height == names[0].height
  click_each(tab, ["Services", "Update IT061990001075", "Mark Pregnant", "Mating grid"])
  expect tab.texts(css("td:first-child")) == ["A", "IT061990001075 Pregnant"]
  expect_whole(tab, width)
}

test "a tag that's longer than a real one is whole too, with or without a name" {
  (tag, name) = ("WM-061990001075-061990001076", each("", "Principessa del Cilento Seconda"))
  tab = open_farm("Tag,Name,Sex,Sire,Dam,Doses\n{tag},{name},cow,,,\nS,,bull,,,1\nT,,bull,,,")
  tab.resize(390, 900)
  serve(tab, tag, "S")
  tab.click("Mating grid")
  expect tab.texts(css("td:first-child")) == ["{name} {tag} Served".trim()]
  expect_whole(tab, 390)
}

test "the keys don't leave the selected cell under the cows' pinned column" {
  set_time_limit(120s)
  tab = open_with_eight_bulls()
  tab.resize(each(1400, 390), 900)
  tab.focus("A × T")
  for key in ["left", "left", "home"] {
    tab.press(key)
    pinned = tab.bounding_box(css("td:first-child", text: "A"))
    expect tab.bounding_box(css("#selected-pairing")).x >= pinned.x + pinned.width
  }
}
