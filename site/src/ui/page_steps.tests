// What the page tests share: the steps that a breeder takes, and what she then sees. The herds that
// they open are in ../herds.tests.
import json
import test_tabs { BrowserTab, css, open_blank_tab, role, wait }
import ../herd_book { HerdBook }
import ../herd_file
import ../herds { date, small_farm, three_cows }
import ../proposals { Policy }

pub fn open_farm(csv: Str = small_farm, language: Str = "en-US") -> BrowserTab {
  tab = open_blank_tab()
  tab.set_language(language)
  tab.visit("/")
  save_text(tab, json.encode(herd_file.parse(csv, date("2100-01-01")).book(Policy {})))
  tab.reload()
  tab
}

pub fn open_herd(csv: Str = small_farm, language: Str = "en-US") -> BrowserTab {
  tab = open_farm(csv, language: language)
  tab.click("Herd")
  tab
}

pub fn open_plan(csv: Str = small_farm, language: Str = "en-US") -> BrowserTab {
  tab = open_farm(csv, language: language)
  tab.click("Plan")
  tab
}

pub fn open_three_cows(screen: Str, language: Str = "en-US") -> BrowserTab {
  tab = open_farm(three_cows, language: language)
  tab.resize(1400, 900)
  tab.click(screen)
  tab
}

pub fn saved_text(tab: BrowserTab) -> Text {
  tab.stored(:local, "herd-book") else panic("it's saved")
}

pub fn saved_book(tab: BrowserTab) -> HerdBook { json.decode<HerdBook>(saved_text(tab)) }

// This tab hears of it at once, as it would if another tab had saved.
pub fn save_text(tab: BrowserTab, text: Str) { tab.store(:local, "herd-book", text) }

// Changes the saved herd as another tab would, in the moment before this tab hears of it.
pub fn change_unheard(tab: BrowserTab, from: Str, to: Str) {
  saved = saved_text(tab)
  expect saved.contains(from)
  tab.store(:local, "herd-book", saved.replace(from, to), is_heard: false)
}

// Presses each character's key, wherever the focus is, and then the named keys.
pub fn type_keys(tab: BrowserTab, text: Str, then: [Text] = []) {
  for char in text.chars {
    tab.press(if char == ' ' { "space" } else { "{char}" })
  }

  for key in then { tab.press(key) }
}

// The columns of the herd's table that can be edited, from left to right.
pub type Column = tag | name | sex | born | sire | dam | founder | active

// A cell of the herd's table, whose first animal is in row 1. The headers and the ticks come
// before.
pub fn cell(row: Int, column: Column) -> Text {
  css("tr[aria-rowindex='{row + 1}'] > :nth-child({Int(column) + 2})")
}

pub fn search(tab: BrowserTab, words: Str) {
  tab.type(css("input[type=search]"), words)
  wait(1s)
}

pub fn begin_edit(tab: BrowserTab, target: Str, text: Str) {
  tab.double_click(target)
  tab.type(css("tbody :is(input:not([type=checkbox]), select)"), text)
}

pub fn retype(tab: BrowserTab, target: Str, text: Str) {
  begin_edit(tab, target, text)
  tab.press("enter")
}

// `bare_click` leaves the focus in the field, as a tap does on some phones.
pub type Press = click | double_click | tap | keys | bare_click

pub fn press(tab: BrowserTab, button: Str, how: Press) {
  match how {
    :click => tab.click(button)
    :double_click => tab.double_click(button)
    :tap => tab.tap(button)
    :keys => tab.press_in(button, "enter")
    :bare_click => tab.fire_event(button, "click")
  }
}

pub fn click_each(tab: BrowserTab, targets: [Str]) {
  for target in targets { tab.click(target) }
}

pub fn rows(tab: BrowserTab) -> List<Text> { tab.texts(css("tbody tr")) }

// The herd's table also has rows that only take up room, which this leaves out.
pub fn herd_rows(tab: BrowserTab) -> List<Text> { tab.texts(css("tbody tr[aria-rowindex]")) }

pub fn plan_mating(tab: BrowserTab, cow: Str, bull: Str) {
  tab.type("Cow to mate", cow)
  tab.type("Her bull", bull)
  tab.press("enter")
}

// Types a service on the Services screen. With no `day`, the date is left as it is.
pub fn serve(tab: BrowserTab, cow: Str, bull: Str, day: Str? = none) {
  tab.click(role(:tab, "Services"))
  if day is some(typed) { tab.type("Service date", typed) }
  tab.type("Cow served", cow)
  tab.type("Served by", bull)
  tab.press("enter")
}

pub fn begin_calving(tab: BrowserTab, day: Str) {
  click_each(tab, ["Update B", "Record a calving…"])
  tab.type("Calving date", day)
}

pub fn keep_calf(tab: BrowserTab, tag: Str) {
  tab.type("Calf's tag", tag)
  tab.click("Record calving")
}

pub fn herd_row(tab: BrowserTab, tag: Str) -> Text? {
  tab.click("Herd")
  herd_rows(tab).first_where(row => row.starts_with("{tag} "))
}

// For when the dialog that asks for a file is open already.
pub fn drop_file(tab: BrowserTab, contents: [u8]) {
  tab.add_file("herd.csv", "text/csv", contents)
  tab.drop_files(css(".drop-zone"), ["herd.csv"])
}

pub fn open_file(tab: BrowserTab, contents: [u8]) {
  click_each(tab, ["File", "Open a CSV file…"])
  drop_file(tab, contents)
}

pub fn restore_from_a_download(tab: BrowserTab) {
  click_each(tab, ["File", "Download as CSV", "File", "Start an empty herd", "Replace"])
  open_file(tab, tab.downloads()[0].body)
}
