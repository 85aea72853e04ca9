import test_tabs { css }
import unicode
import ./page_steps { open_farm, rows }

with test_tabs

// Only IT1 is Bianca's sire.
const two_nerones = """
  Tag,Name,Sex,Sire,Dam,Founder,Active,Doses
  IT1,Nerone,bull,,,yes,yes,2
  IT2,Nerone,bull,,,yes,yes,2
  IT3,Bianca,cow,IT1,IT4,no,yes,
  IT4,Rosa,cow,,,yes,no,
  """

test "two bulls with one name are told apart in the grid, the trace and the bloodlines" {
  tab = open_farm(two_nerones)
  expect tab.texts(css("th.bull")) == ["Nerone IT1 2 doses left", "Nerone IT2 2 doses left"]
  expect tab.texts("Bianca × Nerone (IT2)") == ["0%"]
  tab.click(css(".pairing", text: "25%"))
  expect tab.texts(css("#trace h2")) == ["Bianca × Nerone (IT1)"]
  tab.click("Bloodlines")
  expect tab.texts(css("h2")) == ["Nerone (IT1)'s line shares the lead with 1 other"]
  expect rows(tab) == ["Nerone (IT2) 0% 50%", "Nerone (IT1) 50% 25%", "Rosa 50% 25%"]
}

// Two bulls share a name, and so do two cows. Rosa shares hers with an ancestor of the other sex.
const namesakes = """
  Tag,Name,Sex,Sire,Dam,Founder,Active,Doses,Planned bull
  IT1,Niccolò,bull,,,yes,yes,2,
  IT2,NICCOLÒ,bull,,,yes,yes,2,
  IT3,bianca,cow,IT1,IT5,no,yes,,IT2
  IT4,Bianca,cow,,,yes,yes,,
  IT5,Rosa,cow,,,yes,yes,,
  IT6,Rosa,bull,,,yes,no,,
  """

// The names in this text that aren't followed by a tag.
fn bare_names(text: Str) -> Int {
  lower = unicode.lower(text)
  ["niccolò", "bianca", "rosa"].sum(name => {
    lower.split_text(name)
      .list()[1..]
      .count(after => not after.trim().replace("(", "").starts_with("it"))
  })
}

test "outside the trace's drawings, no screen has a shared name without its tag" {
  tab = open_farm(namesakes)
  expect bare_names(tab.screen()) == bare_names(tab.texts(css(".tree, .route")).join(" "))
  expect tab.has_text(css("#trace"), "He would replace")
  tab.click("Plan this mating")
  for screen in ["Plan", "Bloodlines"] {
    tab.click(screen)
    expect tab.screen().contains("Niccolò") and bare_names(tab.screen()) == 0
  }
}

test "a long tag isn't cut off in the grid's header, and goes once the name is the bull's alone" {
  tab = open_farm(
    two_nerones.replace("IT1", "IT061990123451").replace("IT2", "IT06199012345200000000002")
  )
  expect tab.count(css(".his-tag")) == 2 and not tab.overflows_horizontally(css(".his-tag"))
  for target in ["Herd", "Select IT06199012345200000000002", "Remove 1 animal", "Mating grid"] {
    tab.click(target)
  }

  expect tab.texts(css("th.bull")) == ["Nerone 2 doses left"]
    and tab.texts("Bianca × Nerone") == ["25%"]
}

test "the bloodlines' table and the plan have room for the last digits of a real tag" {
  tab = open_farm(two_nerones.replace("IT", "IT06199012345"))
  for width in [1280, 390] {
    tab.resize(width, 800)
    for screen in ["Bloodlines", "Plan"] {
      tab.click(screen)
      expect not tab.overflows_horizontally(css("tbody td"))
    }
  }
}
