// A farm for the page tests, small enough to work out by hand.
//
//           Nero   Rocco   Ugo   Zeno
//   Ada     0      25      0     ?       Ada, Nero and Ugo are founders. Zeno has no parents on record.
//   Bella   25     25      0     ?       Bella and Rocco are calves of Nero and Ada.
//   Clara   12.5   12.5    25    ?       Clara is a calf of Ugo and Bella.
//   Dora    25+?   12.5+?  ?     ?       Dora is a calf of Nero, and her dam is missing.
import json
import test_tabs { BrowserTab, css, open_blank_tab, role, wait }
import ../herd_book { HerdBook }
import ../herd_file
import ../herds { date, three_cows }
import ../proposals { Policy }

pub const small_farm = """
  Tag,Name,Sex,Born,Sire,Dam,Founder,Doses
  N,Nero,bull,2005-01-01,,,yes,1
  A,Ada,cow,2010-01-01,,,yes,
  U,Ugo,bull,2006-01-01,,,yes,1
  Z,Zeno,bull,,,,no,0
  B,Bella,cow,2013-01-01,N,A,no,
  R,Rocco,bull,2015-01-01,N,A,no,2
  C,Clara,cow,2016-01-01,U,B,no,
  D,Dora,cow,2016-06-01,N,,no,
  """

pub fn open_farm(csv: Str = small_farm, language: Str = "en-US") -> BrowserTab {
  tab = open_blank_tab()
  tab.set_language(language)
  tab.visit("/")
  tab.store(
    :local,
    "herd-book",
    json.encode(herd_file.parse(csv, date("2100-01-01")).book(Policy {})),
  )
  tab.reload()
  tab
}

pub fn open_three_cows(screen: Str, language: Str = "en-US") -> BrowserTab {
  tab = open_farm(three_cows, language: language)
  tab.resize(1400, 900)
  tab.click(screen)
  tab
}

pub fn saved_book(tab: BrowserTab) -> HerdBook {
  json.decode<HerdBook>(tab.stored(:local, "herd-book") else panic("it's saved"))
}

// Presses each character's key, wherever the focus is, and then the named keys.
pub fn type_keys(tab: BrowserTab, text: Str, then: [Text] = []) {
  for char in text.chars {
    tab.press(if char == ' ' { "space" } else { "{char}" })
  }

  for key in then { tab.press(key) }
}

// A cell of the herd's table.
pub fn cell(row: Int, column: Int) -> Text {
  css("tr[aria-rowindex='{row + 1}'] > :nth-child({column + 1})")
}

pub fn search(tab: BrowserTab, words: Str) {
  tab.type(css("input[type=search]"), words)
  wait(1s)
}

pub fn begin_edit(tab: BrowserTab, target: Str, text: Str) {
  tab.double_click(target)
  tab.type(css("tbody :is(input:not([type=checkbox]), select)"), text)
}

pub fn retype(tab: BrowserTab, target: Str, text: Str) {
  begin_edit(tab, target, text)
  tab.press("enter")
}

// `bare_click` leaves the focus in the field, as a tap does on some phones.
pub type Press = click | double_click | tap | keys | bare_click

pub fn press(tab: BrowserTab, button: Str, how: Press) {
  match how {
    :click => tab.click(button)
    :double_click => tab.double_click(button)
    :tap => tab.tap(button)
    :keys => tab.press_in(button, "enter")
    :bare_click => tab.fire_event(button, "click")
  }
}

pub fn click_each(tab: BrowserTab, targets: [Str]) {
  for target in targets { tab.click(target) }
}

pub fn rows(tab: BrowserTab) -> List<Text> { tab.texts(css("tbody tr")) }

// Types a service on the Services screen. With no `day`, the date is left as it is.
pub fn serve(tab: BrowserTab, cow: Str, bull: Str, day: Str? = none) {
  tab.click(role(:tab, "Services"))
  if day is some(typed) { tab.type("Service date", typed) }
  tab.type("Cow served", cow)
  tab.type("Served by", bull)
  tab.press("enter")
}

pub fn begin_calving(tab: BrowserTab, day: Str) {
  click_each(tab, ["Update B", "Record a calving…"])
  tab.type("Calving date", day)
}

pub fn keep_calf(tab: BrowserTab, tag: Str) {
  tab.type("Calf's tag", tag)
  tab.click("Record calving")
}

pub fn herd_row(tab: BrowserTab, tag: Str) -> Text? {
  tab.click("Herd")
  tab.texts(css("tbody tr[aria-rowindex]")).first_where(row => row.starts_with("{tag} "))
}

pub fn restore_from_a_download(tab: BrowserTab) {
  click_each(tab, ["File", "Download as CSV", "File", "Start an empty herd", "Replace"])
  click_each(tab, ["File", "Open a CSV file…"])
  tab.add_file("herd.csv", "text/csv", tab.downloads()[0].body)
  tab.drop_files(css(".drop-zone"), ["herd.csv"])
}
