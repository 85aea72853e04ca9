import test_tabs { BrowserTab, css, open_tab }
import ./page_steps { drop_file, herd_rows, open_farm, open_file, rows, save_text }

with test_tabs

fn pick(tab: BrowserTab, item: Str) {
  tab.click("File")
  tab.click(item)
}

test "a downloaded herd opens in another browser, with its plan" {
  tab = open_farm()
  tab.click("Plan this mating")
  pick(tab, "Download as CSV")
  phone = open_tab("/", browser: "phone")
  open_file(phone, tab.downloads()[0].body)
  expect phone.texts(css(".census")) == ["4 active cows, 4 active bulls and 0 ancestors"]
  phone.click("Mating grid")
  expect phone.name_of(css(".pairing.planned")) == "Ada × Nero"
}

test "a bad file, or a change of mind, leaves the herd alone" {
  tab = open_farm()
  open_file(tab, [0xff, 0xfe, 0xe0])
  expect tab.has_text(css(".problem"), "That isn't UTF-8 text.")
  drop_file(tab, "tag,sex,sire,dam\nA,bull,A,")
  expect tab.has_text(css(".problem"), "its own ancestor")
  drop_file(tab, "tag,sex,sire,dam\nA,bull,,")
  expect tab.is_visible("Replace your herd of 8 animals?")
  tab.click("Cancel")
  expect tab.count(css(".pairing")) == 16
}

test "a first visit can leave the example for an empty herd, where each screen says what it needs" {
  tab = open_tab("/")
  tab.click("Start your own")
  expect tab.is_visible("No animals yet. Add the first one above.")
  expect not tab.is_visible("Start your own")
  for screen in ["Mating grid", "Plan", "Bloodlines"] {
    tab.click(screen)
    tab.click("Add animals")
  }

  pick(tab, "Load the example")
  expect tab.texts(css(".census")) == ["17 active cows, 6 active bulls and 24 ancestors"]
}

test "a saved herd that can't be read is reported" {
  tab = open_tab("/")
  save_text(tab, "damaged")
  tab.reload()
  expect tab.has_text(css(".problem"), "couldn't be read")
}

const uncertain_switch = "Use uncertain pairings as a last resort"

// The example, with a limit of 2% and no uncertain pairings.
fn open_strict_example() -> BrowserTab {
  tab = open_tab("/")
  tab.click("Plan")
  tab.type("Inbreeding limit", "2")
  tab.press("enter")
  tab.click(uncertain_switch)
  tab
}

fn settings(tab: BrowserTab) -> (Text, Bool) {
  tab.click("Plan")
  (tab.value("Inbreeding limit"), tab.is_checked(uncertain_switch))
}

fn proposals(tab: BrowserTab) -> List<Text> { rows(tab).filter(row => row.contains("Proposed")) }

test "a download brings its limit and its switch to another browser, which says so" {
  tab = open_strict_example()
  pick(tab, "Download as CSV")
  phone = open_tab("/", browser: "phone")
  open_file(phone, tab.downloads()[0].body)
  expect settings(phone) == ("2.00", false)
  expect phone.is_visible("The file changed your inbreeding limit from 6.25% to 2%.")
  expect phone.is_visible("The file turned uncertain pairings off.")
  expect proposals(phone).size == 5 and proposals(phone) == proposals(tab)
  expect not proposals(phone).any(row => row.contains("?") or row.contains("Over"))
}

test "a file with no settings leaves the page's alone" {
  tab = open_strict_example()
  open_file(tab, "Tag,Sex,Sire,Dam,Doses\nA,cow,,,\nB,bull,,,1")
  expect settings(tab) == ("2.00", false) and not tab.screen().contains("The file")
  expect rows(tab) == ["A No bull Only uncertain pairings are within the limit"]
}

test "a file changes no setting until it's accepted, and one Undo takes it all back" {
  tab = open_farm()
  file = "Tag,Sex,Sire,Dam,Inbreeding limit\nA,cow,,,12.5\nB,bull,,,"
  open_file(tab, file)
  tab.click("Cancel")
  expect settings(tab) == ("6.25", true) and not tab.screen().contains("The file")
  open_file(tab, file)
  tab.click("Replace")
  expect tab.is_visible("The file changed your inbreeding limit from 6.25% to 12.5%.")
  expect settings(tab) == ("12.50", true) and not tab.screen().contains("The file turned")
  tab.click("Undo")
  expect settings(tab) == ("6.25", true) and tab.count(css("tbody tr")) == 4
}

test "a setting that another tab changes while a file is being opened is kept" {
  tab = open_farm()
  open_file(tab, "Tag,Sex,Sire,Dam\nA,cow,,\nB,bull,,")
  other = open_tab("/")
  for target in ["Plan", uncertain_switch] { other.click(target) }
  tab.click("Replace")
  expect settings(tab) == ("6.25", false) and tab.count(css("tbody tr")) == 1
}

test "loading the example goes back to the usual settings" {
  tab = open_strict_example()
  pick(tab, "Load the example")
  expect settings(tab) == ("6.25", true)
}

fn parents_and_pairing(tab: BrowserTab) -> (List<Text>, List<Text>) {
  listed = herd_rows(tab).sorted()
  tab.click("Mating grid")
  (listed, tab.texts("A × B"))
}

test "an unknown sire doesn't become a bull, and the ancestors that a file adds are named" {
  set_time_limit(120s)
  unknown = each("ND", "n/d", "N.N.", "000000", "--", "??", "non noto")
  tab = open_tab("/")
  open_file(tab, "Matricola;Sesso;Padre;Madre\nA;F;{unknown};M1\nB;M;{unknown};M2")
  (listed, pairing) = parents_and_pairing(tab)
  expect pairing == ["?"]
  expect listed == [
    "A Cow Unknown Missing M1 No Yes No sire on record",
    "B Bull Unknown Missing M2 No Yes No sire on record",
    "M1 Cow Unknown Missing Missing No No No parents on record",
    "M2 Cow Unknown Missing Missing No No No parents on record",
  ]
  expect tab.is_visible("Added 2 ancestors with no row in the file: M1 and M2.")
}

test "a bull who's listed as ND is still a sire" {
  tab = open_tab("/")
  open_file(tab, "Matricola;Sesso;Padre;Madre\nA;F;ND;M1\nB;M;ND;M2\nND;M;;")
  (listed, pairing) = parents_and_pairing(tab)
  expect listed.size == 5 and pairing == ["≥12.5%?"]
  expect listed[..2] == [
    "A Cow Unknown ND M1 No Yes A gap further back",
    "B Bull Unknown ND M2 No Yes A gap further back",
  ]
}

test "of many ancestors that a file adds, the first five are named" {
  tab = open_tab("/")
  open_file(tab, "Tag,Sex,Sire,Dam\nA,cow,boh,M1\nB,cow,S2,M2\nC,cow,S3,M3\nD,cow,S4,A")
  expect tab.is_visible(
    "Added 7 ancestors with no row in the file: BOH, M1, S2, M2, S3 and 2 more."
  )
}

test "birth dates under a heading that the page doesn't know aren't dropped without a word" {
  tab = open_tab("/")
  open_file(tab, "Matricola;Sesso;Data nascita;Padre;Madre;Note\nA;F;1/1/2010;;B;\nB;F;1/1/2020;;;")
  expect tab.is_visible("Left out 1 column that the page doesn't know: “Data nascita”.")
}

const headings: List<Text> = [
  "Name", "Born", "Founder", "Active", "Doses", "Planned bull", "Inbreeding limit",
  "Uncertain pairings",
]

test "each column that has something in it is either read or named" {
  set_time_limit(120s)
  lines = "A,cow,,,Ada,2020-01-01,yes,,,C,2,no\nB,bull,,,,,,no,3,,,\nC,bull,,,,,,,1,,,"
  tab = open_tab("/")
  open_file(tab, "Tag,Sex,Sire,Dam,{headings.join(",")}\n{lines}")
  expect not tab.screen().contains("Left out")
  for at, heading in headings {
    // The planned mating can't do without its dose.
    if heading == "Doses" { continue }
    changed = headings[..at] + [if at == 0 { "" } else { "My {heading}" }] + headings[at + 1..]
    open_file(tab, "Tag,Sex,Sire,Dam,{changed.join(",")}\n{lines}")
    tab.click("Replace")
    name = if at == 0 { "number 5" } else { "“My {heading}”" }
    expect tab.is_visible("Left out 1 column that the page doesn't know: {name}.")
    tab.reload()
  }
}
