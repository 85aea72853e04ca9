import test_tabs { BrowserTab, css }
import ./small_farm { open_farm }

with test_tabs

// If NERONE and IT2 are one bull, A is his daughter.
const two_rows = """
  Tag,Name,Sex,Sire,Dam,Founder,Active,Doses
  NERONE,,bull,,,yes,no,
  IT2,Nerone,bull,,,yes,yes,2
  M,,cow,,,yes,no,
  A,,cow,NERONE,M,no,yes,
  """

fn plan_rows(tab: BrowserTab) -> List<Text> {
  tab.click("Plan")
  tab.texts(css("tbody tr"))
}

test "a bull with two rows isn't proposed for his own daughter, or shown as unrelated to her" {
  tab = open_farm(two_rows)
  expect tab.texts(css(".pairing")) == ["?"]
  expect tab.has_text(css("#trace"), "NERONE may be Nerone (IT2)")
  tab.type("Inbreeding limit", "100")
  tab.press("enter")
  expect plan_rows(tab) == ["A No bull Held while NERONE may be Nerone (IT2)"]
  expect tab.has_text(css(".doubles"), "NERONE may be Nerone (IT2).")
}
