import test_tabs { BrowserTab, css }
import ./page_steps { cell, herd_rows, open_farm, retype, rows }

with test_tabs

// If NERONE and IT2 are one bull, A is his daughter.
const two_rows = """
  Tag,Name,Sex,Sire,Dam,Founder,Active,Doses
  NERONE,,bull,,,yes,no,
  IT2,Nerone,bull,,,yes,yes,2
  M,,cow,,,yes,no,
  A,,cow,NERONE,M,no,yes,
  """

fn plan_rows(tab: BrowserTab) -> List<Text> {
  tab.click("Plan")
  rows(tab)
}

test "a bull with two rows isn't proposed for his own daughter, or shown as unrelated to her" {
  tab = open_farm(two_rows)
  expect tab.texts(css(".pairing")) == ["?"]
  expect tab.has_text(css("#trace"), "NERONE may be Nerone (IT2)")
  tab.type("Inbreeding limit", "100")
  tab.press("enter")
  expect plan_rows(tab) == ["A No bull Held while NERONE may be Nerone (IT2)"]
  expect tab.has_text(css(".doubles"), "NERONE may be Nerone (IT2).")
}

test "a held pairing can be planned by hand, and stays planned" {
  tab = open_farm(two_rows)
  expect tab.texts(css(".summary"))
    == ["Uncertain. They may be related through an animal with two rows."]
  tab.click("Plan this mating")
  expect tab.texts(css("th.bull")) == ["Nerone 1 dose left"]
  tab.reload()
  expect plan_rows(tab) == ["A Nerone IT2 Planned ? Uncertain Serve… Cancel"]
}

fn rename(tab: BrowserTab, tag: Str, name: Str) {
  tab.click("Herd")
  row = herd_rows(tab).find_where(it => it.starts_with("{tag} ")) else panic("it's listed")
  retype(tab, cell(row + 1, :name), name)
  tab.click("Mating grid")
}

test "other pairings are proposed as usual, and joining the rows ends the hold" {
  tab = open_farm("{two_rows}\nB,,cow,,,yes,yes,\nS,,bull,,,yes,yes,1")
  expect tab.texts(css(".pairing")) == ["?", "?", "?", "0%"] and tab.count(css(".hold")) == 1
  tab.click("B × S")
  expect tab.count(css(".hold")) == 0
  expect plan_rows(tab)
    == ["A No bull Held while NERONE may be Nerone (IT2)", "B S Proposed 0% Unrelated Accept"]
  for name in ["", "Nerone"] { rename(tab, "IT2", name) }
  expect tab.texts(css(".pairing")) == ["25%", "0%", "0%", "0%"]
  expect plan_rows(tab)
    == ["A S Proposed 0% Unrelated Accept", "B Nerone IT2 Proposed 0% Unrelated Accept"]
}

test "naming the other row ends the hold" {
  tab = open_farm(two_rows)
  rename(tab, "NERONE", "Vecchio")
  expect tab.count(css(".doubles")) == 0 and tab.texts(css(".pairing")) == ["0%"]
  expect plan_rows(tab) == ["A Nerone IT2 Proposed 0% Unrelated Accept"]
}

test "a trace and a reason name just the rows that hold them, even over the limit" {
  tab = open_farm("""
    Tag,Name,Sex,Sire,Dam,Founder,Active,Doses
    BRUNA,,cow,,,yes,no,
    IT5,Bruna,cow,,,yes,no,
    ROSA,,cow,,,yes,no,
    IT6,Rosa,cow,,,yes,no,
    S,,bull,,,yes,yes,2
    A,,cow,S,BRUNA,no,yes,
    B,,cow,S,IT6,no,yes,
    """)
  expect tab.texts(css(".pairing")) == ["≥25%?", "≥25%?"]
  expect tab.texts(css(".hold")) == ["This pairing isn't proposed while BRUNA may be Bruna (IT5)."]
  expect plan_rows(tab) == [
    "A No bull Held while BRUNA may be Bruna (IT5)",
    "B No bull Held while ROSA may be Rosa (IT6)",
  ]
}
