// The form for a new animal. A birth date that's typed there, or for a calving, is either kept as
// it was typed, or refused.
import random
import test_tabs { BrowserTab, css }
import time { Date }
import ../herds { aged_dam, date }
import ./page_steps {
  click_each, herd_rows, open_herd, open_three_cows, rows, save_text, saved_book, saved_text, serve,
  type_keys,
}

with test_tabs

test "a typed animal is listed, is kept, and joins the grid" {
  tab = open_herd()
  tab.type("Ear tag", "it 9")
  tab.type("Birth date", "2020-05-04")
  tab.type("Its sire", "rocco")
  tab.click("Mating grid")
  tab.click("Herd")
  tab.type("Its dam", "x1")
  tab.press("enter")
  expect tab.is_visible("Also added as an ancestor, with no parents on record: X1.")
  expect tab.value("Ear tag") == "" and tab.is_focused("Ear tag")
  expect herd_rows(tab)[..3] == [
    "IT9 Cow 4 May 2020 Rocco R X1 No Yes A gap further back",
    "D Dora Cow 1 Jun 2016 Nero N Missing No Yes No dam on record",
    "C Clara Cow 1 Jan 2016 Ugo U Bella B No Yes Complete",
  ]
  expect tab.texts(css(".census")) == ["5 active cows, 4 active bulls and 1 ancestor"]
  tab.reload()
  expect tab.texts("IT9 × Nero") == ["≥12.5%?"]
}

test "a refused animal stays in the form to be corrected" {
  tab = open_herd()
  tab.click("Add animal")
  expect tab.texts(css(".problem")) == ["Every animal needs a tag."]
  tab.type("Ear tag", "b")
  tab.click("Add animal")
  expect tab.texts(css(".problem")) == ["Two animals can't both have the tag B."]
  tab.type("Ear tag", "E")
  tab.type("Birth date", "2099-01-01")
  tab.click("Add animal")
  expect tab.texts(css(".problem")) == ["E can't be born in the future."]
  tab.type("Birth date", "2019-01-01")
  tab.click("Add animal")
  expect tab.count(css(".problem")) == 0 and tab.is_visible("Added E.")
}

test "a word that only stands in for a tag is refused, though ND and 000 are tags" {
  tab = open_herd(aged_dam)
  for word in ["N.D.", "unknown", "0"] {
    tab.type("Ear tag", word)
    tab.press("enter")
    expect tab.texts(css(".problem")) == ["Every animal needs a tag."]
  }

  for tag in ["ND", "000"] {
    tab.type("Ear tag", tag)
    tab.press("enter")
    expect tab.is_visible("Added {tag}.")
  }

  expect saved_book(tab).pedigree.animals.map(it => it.tag).sorted()
    == ["000", "A", "B", "M", "ND", "S"]
}

// The field takes the month first.
fn begin_calf(tab: BrowserTab, digits: Str, then: [Text] = []) {
  tab.type("Ear tag", "N")
  tab.type("Its dam", "B")
  tab.focus("Birth date")
  type_keys(tab, digits, then: then)
}

fn is_added(tab: BrowserTab) -> Bool { saved_book(tab).pedigree.find("N") is not none }

test "a calf whose year is short or long stays in the form until it's corrected" {
  (year, reason) = each(
    ("0026", "N can't be born before 1900."),
    ("0202", "N can't be born before 1900."),
    ("20266", "The birth date's year has to have four digits."),
  )
  tab = open_three_cows("Herd")
  begin_calf(tab, "0605{year}", then: ["enter"])
  expect not is_added(tab)
  expect tab.texts(css(".problem")) == [reason]
  for screen in ["Herd", "Plan"] {
    click_each(tab, [screen, "Herd"])
    expect ["Ear tag", "Its dam", "Birth date"].map(it => tab.value(it))
      == ["N", "B", "{year}-06-05"]
  }

  tab.focus("Ear tag")
  tab.focus("Birth date")
  type_keys(tab, "06052026", then: ["enter"])
  expect rows(tab)[0] == "N Cow 5 Jun 2026 Missing B No Yes No sire on record"
  expect tab.value("Birth date") == ""
  tab.click("Plan")
  expect rows(tab).has("N Too young She's under 18 months old")
}

test "a date whose year was rubbed out isn't taken for a blank" {
  tab = open_three_cows("Herd")
  begin_calf(tab, "06052026", then: ["backspace", "enter"])
  expect not is_added(tab)
  expect tab.texts(css(".problem"))
    == ["The birth date isn't a whole date. Correct it, or clear it if it's unknown."]
  type_keys(tab, "2025", then: ["enter"])
  expect rows(tab)[0].starts_with("N Cow 5 Jun 2025 ")
}

test "she's told if half a date is lost by a look at another screen" {
  tab = open_three_cows("Herd")
  begin_calf(tab, "0605")
  click_each(tab, ["Plan", "Herd"])
  expect tab.texts(css(".problem"))
    == ["The birth date was unfinished, and wasn't kept. Type it again."]
}

// The two forms in which an animal gets its birth date.
table Form   | tag_field: Str | date_field: Str | button: Str      | earliest: Str {
  new_animal | "Ear tag"      | "Birth date"    | "Add animal"     | "1900-01-01"
  calving    | "Calf's tag"   | "Calving date"  | "Record calving" | "2025-01-02"
}

// A month, a day and a year, of which any may be left blank.
const date_parts: List<List<Text>> = [
  ["", "02", "03", "06", "06"],
  ["", "01", "02", "05", "31"],
  ["", "0026", "0202", "1899", "1900", "2026", "2026", "2027", "20266"],
]

test "whatever is typed for a birth date, it's saved as typed, or refused and left in the form" {
  set_time_limit(240s)
  form = Form.all[each(0..2)]
  tab = open_three_cows("Herd")
  serve(tab, "B", "S", "2025-01-01")
  at_first = saved_text(tab)
  var rng = random.new(Int(form))
  for round in 0..(if form == :new_animal { 24 } else { 12 }) {
    var typed = List<Text>()
    for choices in date_parts {
      typed.push(if round == 0 { "" } else { choices[rng.below(choices.size)] })
    }

    save_text(tab, at_first)
    tab.reload()
    click_each(
      tab,
      if form == :calving { ["Plan", "Update B", "Record a calving…"] } else { ["Herd"] },
    )

    // It may be typed over another date.
    if rng.below(2) == 0 { tab.type(form.date_field, "2026-01-01") }
    tab.type(form.tag_field, "N")
    tab.focus(form.date_field)
    for part in typed {
      type_keys(tab, part, then: if part.is_empty() { ["backspace", "right"] } else { [] })
    }

    if rng.below(2) == 0 { tab.click(form.button) } else { tab.press_in(form.tag_field, "enter") }

    day = Date.parse("{typed[2]}-{typed[0]}-{typed[1]}")
    is_sound = day is some(it) and date(form.earliest) <= it <= date("2027-03-01")
    is_unknown = form == :new_animal and typed.all(it => it.is_empty())
    calf = copy saved_book(tab).pedigree.find("N")
    if is_sound or is_unknown {
      expect calf is some(it) and it.born == day
    } else {
      expect calf is none and tab.value(form.tag_field) == "N"

      // Where the page gives no reason, the browser does, at the field.
      expect tab.count(css(".problem")) == 1
        or tab.count(css("input[type=date]:invalid:focus")) == 1
    }
  }
}
