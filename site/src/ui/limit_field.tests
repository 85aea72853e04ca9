import test_tabs { BrowserTab, css }
import ./page_steps { Press, open_plan, press, rows, saved_book }

with test_tabs

// A and S are half siblings, so their calf is 12.5% inbred.
const half_siblings = """
  Tag,Sex,Sire,Dam,Founder,Active,Doses,Inbreeding limit
  P,bull,,,yes,no,,20
  M,cow,,,yes,no,,20
  N,cow,,,yes,no,,20
  A,cow,P,M,no,yes,,20
  S,bull,P,N,no,yes,2,20
  """

const field = "Inbreeding limit"
const proposed = "A S Proposed 12.5% Within the limit Accept"
const planned = "A S Planned 12.5% Within the limit Serve… Cancel"
const left_out = "A No bull Every bull is over the limit"

const refusal =
  "A limit is a number from 0 to 100, with at most two decimals. Your limit of 20% still applies."

// The limit that's shown, and A's row.
fn state(tab: BrowserTab) -> (Text, Text) { (tab.value(field), rows(tab)[0]) }

test "a limit that's typed with a percent sign is used, even if she goes straight to Accept" {
  tab = open_plan(half_siblings)
  tab.type(field, "10%")
  tab.click("Accept 1 proposal")
  expect state(tab) == ("10.00", left_out)
  tab.type(field, "12,49")
  tab.press("enter")
  expect state(tab) == ("12.49", left_out)
  tab.type(field, "12,5 %")
  tab.press("enter")
  expect state(tab) == ("12.50", proposed)
}

test "going straight from text that isn't a limit to Accept accepts nothing, until she's been told" {
  set_time_limit(120s)
  button = each("Accept 1 proposal", "Accept A's proposal")
  tab = open_plan(half_siblings)
  tab.type(field, each("ten", "101", "3.125", ""))
  tab.click(button)
  expect state(tab) == ("20.00", proposed) and tab.is_visible(refusal)
  tab.click(button)
  expect state(tab) == ("20.00", planned)
}

test "however she accepts, a mating is planned just when what she typed is a limit that allows it" {
  set_time_limit(120s)
  how = Press.all[each(0..Press.all.size)]
  tab = open_plan(half_siblings)
  for button in ["Accept 1 proposal", "Accept A's proposal"] {
    for (typed, limit, row) in [
      (" 12,49 % ", "12.49", left_out),
      ("1o", "20.00", proposed),
      ("12.5%", "12.50", planned),
    ] {
      tab.type(field, typed)
      press(tab, button, how)
      expect state(tab) == (limit, row)
      while tab.is_enabled("Undo") { tab.click("Undo") }
    }
  }
}

test "both screens read a limit alike in any language, and say when they can't" {
  set_time_limit(120s)
  tab = open_plan(half_siblings, language: each("en-US", "it-IT"))
  tab.click(each("Plan", "Mating grid"))
  for (typed, limit) in [("1,5", "1.50"), ("2.5%", "2.50"), ("20 %", "20.00"), ("1,000", "20.00")] {
    expect not tab.is_visible(refusal)
    tab.type(field, typed)
    tab.press("enter")
    expect tab.value(field) == limit
  }

  expect tab.is_visible(refusal)
}

test "once she's been told, the first press accepts under the limit that's shown" {
  set_time_limit(120s)
  tab = open_plan(half_siblings)
  tab.type(field, "ten")
  match each("enter", "tab", "elsewhere", "another screen") {
    "elsewhere" => tab.click(css("h2"))
    "another screen" => for screen in ["Bloodlines", "Plan"] { tab.click(screen) }
    key => tab.press(key)
  }

  expect state(tab) == ("20.00", proposed) and tab.is_visible(refusal)
  tab.click("Accept 1 proposal")
  expect state(tab) == ("20.00", planned)
}

test "the keys alone go from text that isn't a limit to Accept, which takes a second press" {
  tab = open_plan(half_siblings)
  tab.type(field, "ten")
  for key in ["tab", "tab", "enter"] { tab.press(key) }
  expect state(tab) == ("20.00", proposed)
  expect tab.is_visible("Nothing was accepted. Check the limit, and accept again.")
  tab.press("enter")
  expect state(tab) == ("20.00", planned)
}

test "a limit that's typed after a refusal is used at the first press" {
  tab = open_plan(half_siblings)
  tab.type(field, "ten")
  for key in ["tab", "shift+tab"] { tab.press(key) }
  tab.type(field, "15")
  for key in ["tab", "tab", "enter"] { tab.press(key) }
  expect state(tab) == ("15.00", planned)
}

test "a limit waits in its field when a tap on another screen leaves the focus there" {
  tab = open_plan(half_siblings)
  tab.type(field, "10")
  press(tab, "Mating grid", :bare_click)
  expect tab.value(field) == "10" and saved_book(tab).policy.limit_text() == "20"
}

test "when the limit and doses are both refused, Accept names the limit" {
  tab = open_plan(half_siblings)
  tab.type(field, "ten")
  tab.type("Doses of S", "x")
  tab.press_in("Accept 1 proposal", "enter")
  expect tab.is_visible("Nothing was accepted. Check the limit, and accept again.")
  expect not tab.is_visible("Nothing was accepted. Check the doses, and accept again.")
  tab.press("enter")
  expect state(tab) == ("20.00", planned)
}

test "a file's limit may have a percent sign" {
  tab = open_plan(half_siblings.replace("20", "10%"))
  expect state(tab) == ("10.00", left_out)
}
