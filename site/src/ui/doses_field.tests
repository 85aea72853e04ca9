import random
import test_tabs { BrowserTab, css, wait }
import ../herds { aged_dam, two_cows }
import ./page_steps {
  Press, click_each, open_file, open_plan, open_three_cows, press, saved_book, type_keys,
}

with test_tabs

const field = "Doses of T"
const refusal = "Doses are a whole number from 0 to 99,999. T still has 1."

// The doses that are shown, and how many cows are at each stage.
fn state(tab: BrowserTab) -> (Text, Text) {
  (tab.value(field), tab.texts(css(".tally .badge")).join(", "))
}

test "going straight from doses that can't be read to Accept accepts nothing, until she's been told" {
  set_time_limit(120s)
  tab = open_plan(two_cows)
  tab.type(field, each("", "2.5", "-1", "100000"))
  tab.click("Accept 2 proposals")
  expect state(tab) == ("1", "Proposed: 2") and tab.is_visible(refusal)
  tab.click("Accept 2 proposals")
  expect state(tab) == ("1", "Planned: 2")
}

test "however she accepts, she's stopped just when the doses can't be read" {
  set_time_limit(120s)
  how = Press.all[each(0..Press.all.size)]
  tab = open_plan(two_cows)
  for (button, accepted) in [
    ("Accept 2 proposals", "Planned: 2"),
    ("Accept A's proposal", "Planned: 1, Proposed: 1"),
  ] {
    for (typed, doses, stages) in [("", "1", "Proposed: 2"), ("7", "7", accepted)] {
      tab.type(field, typed)
      press(tab, button, how)
      expect state(tab) == (doses, stages)
      while tab.is_enabled("Undo") { tab.click("Undo") }
    }
  }
}

test "once she's been told of the doses, the first press accepts" {
  set_time_limit(120s)
  tab = open_plan(two_cows)
  tab.type(field, "")
  tab.press(each("enter", "tab"))
  expect state(tab) == ("1", "Proposed: 2") and tab.is_visible(refusal)
  tab.click("Accept 2 proposals")
  expect state(tab) == ("1", "Planned: 2")
}

test "the keys alone go from a blank, past another bull's doses, to an Accept that takes two presses" {
  tab = open_plan(two_cows)
  tab.type(field, "")
  for key in ["shift+tab", "up", "shift+tab", "enter"] { tab.press(key) }
  expect state(tab) == ("1", "Proposed: 2") and tab.value("Doses of S") == "3"
  expect tab.is_visible("Nothing was accepted. Check the doses, and accept again.")
  tab.press("enter")
  expect state(tab) == ("1", "Planned: 2")
}

test "doses that are fewer than are planned stop an Accept too" {
  tab = open_plan(two_cows)
  tab.click("Accept A's proposal")
  tab.type(field, "0")
  tab.click("Accept 1 proposal")
  expect state(tab) == ("1", "Planned: 1, Proposed: 1")
}

test "the field's arrows change the stock at once" {
  tab = open_plan(two_cows)
  tab.press_in(field, "down")
  expect state(tab) == ("0", "Proposed: 1, No bull: 1") and tab.is_focused(field)
}

fn type_doses(tab: BrowserTab, text: Str, then: [Text] = []) {
  tab.press_in("Doses of S", "ctrl+a")
  type_keys(tab, text, then: then)
}

fn doses(tab: BrowserTab) -> Int { saved_book(tab).plan.doses("S") }

const still_two = "Doses are a whole number from 0 to 99,999. S still has 2."

test "doses with a comma or a space in them don't become a larger number" {
  tab = open_three_cows("Plan")
  type_doses(tab, each("2,5", "5 6", "1,000"), then: ["enter"])
  expect doses(tab) == 2 and tab.is_visible(still_two)
  type_doses(tab, "2,5")
  tab.click("Accept 2 proposals")
  expect saved_book(tab).plan.matings.is_empty()
  type_doses(tab, "3", then: ["enter"])
  expect doses(tab) == 3
  tab.press("up")
  expect doses(tab) == 4 and tab.value("Doses of S") == "4"
}

test "a plus sign is refused in the field, and read in a file" {
  tab = open_plan(aged_dam)
  type_doses(tab, "+5", then: ["enter"])
  expect doses(tab) == 2 and tab.is_visible(still_two)
  open_file(tab, aged_dam.replace("yes,2", "yes,+5"))
  click_each(tab, ["Replace", "Plan"])
  expect doses(tab) == 5 and tab.value("Doses of S") == "5"
}

test "doses that are retyped after a refusal replace the ones that were put back" {
  tab = open_three_cows("Plan")
  type_doses(tab, "2,5", then: ["enter"])
  type_keys(tab, "3", then: ["enter"])
  expect doses(tab) == 3
}

test "the up and down keys step from what's typed, and never from what can't be read" {
  tab = open_three_cows("Plan")
  type_doses(tab, "2,5", then: ["up"])
  expect doses(tab) == 2 and tab.is_visible(still_two)
  type_doses(tab, " 7", then: ["up"])
  expect doses(tab) == 8
  type_doses(tab, "1", then: ["down", "down"])
  expect doses(tab) == 0 and tab.value("Doses of S") == "0"
}

test "doses aren't lost when a tap on another screen leaves the focus in their field" {
  tab = open_three_cows("Plan")
  type_doses(tab, "7")
  press(tab, "Bloodlines", :bare_click)
  expect doses(tab) == 7
}

const keys: List<Text> = ["0", "1", "2", "5", "7", "9", " ", " ", ",", ".", "-", "+", "e", "x", "٣"]

test "whatever keys are typed for doses, in any language, they're plain digits or are refused" {
  set_time_limit(240s)
  (seed, language) = each((1, "en-US"), (2, "it-IT"), (3, "ar-EG"))
  tab = open_three_cows("Plan", language: language)
  tab.set_frame_rate(1)
  var rng = random.new(seed), expected = 2
  for _ in 0..20 {
    var text = ""
    for _ in 0..1 + rng.below(4) { text.add(keys[rng.below(keys.size)]) }
    type_doses(tab, text, then: [["enter", "tab"][rng.below(2)]])
    digits = text.trim()
    is_plain = not digits.is_empty() and digits.bytes.all(it => it.is_digit())
    if is_plain {
      expected = digits.to_int() else panic("it's four digits at most")
    }

    expect doses(tab) == expected and tab.value("Doses of S") == "{expected}"
    expect tab.screen().contains("S still has {expected.with_commas()}.") == not is_plain
    wait(11s)
  }
}
