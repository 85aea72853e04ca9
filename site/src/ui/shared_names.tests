import test_tabs { css }
import ./small_farm { open_farm }

with test_tabs

// Only IT1 is Bianca's sire.
const two_nerones = """
  Tag,Name,Sex,Sire,Dam,Founder,Active,Doses
  IT1,Nerone,bull,,,yes,yes,2
  IT2,Nerone,bull,,,yes,yes,2
  IT3,Bianca,cow,IT1,IT4,no,yes,
  IT4,Rosa,cow,,,yes,no,
  """

test "two bulls with one name are told apart in the grid, the trace and the bloodlines" {
  tab = open_farm(two_nerones)
  expect tab.texts(css("th.bull")) == ["Nerone IT1 2 doses left", "Nerone IT2 2 doses left"]
  expect tab.texts("Bianca × Nerone (IT2)") == ["0%"]
  tab.click(css(".pairing", text: "25%"))
  expect tab.texts(css("#trace h2")) == ["Bianca × Nerone (IT1)"]
  tab.click("Bloodlines")
  expect tab.texts(css("tbody tr"))
    == ["Nerone (IT2) 0% 50%", "Nerone (IT1) 50% 25%", "Rosa 50% 25%"]
}
