import test_tabs { css, open_tab, role, wait }
import ./ui/page_steps {
  cell, click_each, open_farm, open_file, open_plan, rows, saved_book, serve, type_keys,
}

with test_tabs

test "the README's example works as it's shown" {
  tab = open_tab("/")
  open_file(tab, """
    Tag,Name,Sex,Born,Sire,Dam,Founder,Active,Doses
    IT1,Nerone,bull,2012-01-01,,,yes,yes,2
    IT2,Ugo,bull,2014-01-01,,,yes,yes,1
    IT3,Rosa,cow,2013-01-01,,,yes,yes,
    IT4,Bianca,cow,2018-01-01,IT1,IT3,no,yes,
    IT5,Mora,cow,2020-01-01,,IT3,no,yes,
    """)
  tab.click("Mating grid")
  expect tab.texts(css("th.bull")) == ["Nerone 2 doses left", "Ugo 1 dose left"]
  expect rows(tab) == ["Bianca IT4 25% 0%", "Mora IT5 ? ?", "Rosa IT3 0% 0%"]
  tab.click("Plan")
  expect tab.value("Inbreeding limit") == "6.25"
  expect rows(tab) == [
    "Bianca IT4 Ugo IT2 Proposed 0% Unrelated Accept",
    "Mora IT5 Nerone IT1 Proposed ? Uncertain Accept",
    "Rosa IT3 Nerone IT1 Proposed 0% Unrelated Accept",
  ]
  click_each(tab, ["Accept 3 proposals", "Serve all planned cows…", "Serve them"])
  expect tab.texts(css(".tally .badge")) == ["Served: 3"]
  expect (tab.value("Doses of Nerone"), tab.value("Doses of Ugo")) == ("0", "0")
}

test "every screen fits a phone, where selecting a cell brings its trace into view" {
  tab = open_tab("/")
  tab.resize(390, 800)
  tab.click("Bianca × Brigante")
  wait(1s)
  expect 0.0 <= tab.bounding_box(css("#trace h2")).y <= 600.0
  for screen in Screen.all {
    tab.click(screen.label)
    expect not tab.overflows_horizontally(css("html"))
  }
}

test "each screen that's left open overnight shows what it would after a reload" {
  set_time_limit(120s)

  // A test's clock starts on 1 March 2027, the day before B is 18 months old.
  tab = open_farm("tag,sex,born,sire,dam,doses\nA,cow,,,,\nB,cow,2025-09-02,,,\nS,bull,,,,2")
  screen = Screen.all[each(0..Screen.all.size)]
  tab.click(screen.label)
  wait(16h)
  left_open = (tab.screen(), tab.count(css(".proposed")))
  tab.reload()
  tab.click(screen.label)
  expect left_open == (tab.screen(), tab.count(css(".proposed")))
}

test "a tooltip on something that has no words of its own can be reached by the keys" {
  tab = open_tab("/")
  for screen in Screen.all {
    tab.click(screen.label)
    expect tab.texts(css("[data-tip]:not(button, [tabindex='0'])")).all(it => not it.is_blank())
  }
}

test "every screen warns of an animal that may have two rows" {
  tab = open_farm("Tag,Name,Sex,Sire,Dam\nNERONE,,bull,,\nIT2,Nerone,bull,,\nA,,cow,NERONE,")
  for screen in Screen.all {
    tab.click(screen.label)
    expect tab.has_text(css(".doubles"), "NERONE may be Nerone (IT2).")
  }
}

test "random use never breaks the page" {
  set_time_limit(120s)
  tab = open_farm()
  serve(tab, "Clara", "Rocco", "2026-05-01")
  tab.click(role(:tab, each("Herd", "Mating grid", "Plan", "Services")))
  tab.run_random_steps(60)
}

// Ten generations of 20 bulls and 180 cows, of which the last few are active. Only the youngest
// bulls have doses.
fn large_herd(active_generations: Int = 1) -> Text {
  var csv = "tag,sex,sire,dam,founder,active,doses"
  for age in 0..10 {
    for n in 0..200 {
      (sex, doses) = if n < 20 {
        ("bull", if age == 0 { "5" } else { "" })
      } else {
        ("cow", "")
      }

      is_active = age < active_generations
      parents = "G{age + 1}N{n * n / 7 % 20},G{age + 1}N{20 + n * 7 % 180},no"
      csv.add("\nG{age}N{n},{sex},{if age == 9 { ",,yes" } else { parents }},{is_active},{doses}")
    }
  }

  csv
}

test "a herd of 2,000 gets a proposal for every dose, and the keys reach its last cell" {
  set_time_limit(120s)
  tab = open_farm(large_herd())
  tab.click("G0N20 × G0N0")
  tab.press("ctrl+end")
  expect tab.is_focused("G0N199 × G0N19")
  tab.click("Plan")
  tab.type("Inbreeding limit", "100")
  tab.press("enter")
  expect tab.texts(css(".tally .badge")) == ["Proposed: 100", "No bull: 80"]
}

test "in a herd of 2,000, Tab follows a new tag from the first row to the last" {
  set_time_limit(120s)
  tab = open_farm(large_herd())
  click_each(tab, ["Herd", role(:button, "Tag"), cell(1, :tag)])
  type_keys(tab, "Z", then: ["tab"])
  type_keys(tab, "Bea", then: ["enter"])
  expect tab.texts(cell(2000, :name)) == ["Bea"]
  expect saved_book(tab).pedigree.animals.filter(it => it.name == "Bea").map(it => it.tag) == ["Z"]
}

// That's how a file with no Active column opens.
test "a herd of 2,000 that are all active is planned again in good time after each change" {
  set_time_limit(120s)
  tab = open_plan(large_herd(active_generations: 10))
  for limit in ["12.5", "25", "50", "100"] {
    tab.type("Inbreeding limit", limit)
    tab.press("enter")
  }

  expect tab.texts(css(".tally .badge")) == ["Proposed: 100", "No bull: 1700"]
}

test "a herd of 2,000 with 200 doubles, and the other names shared, is held in good time" {
  set_time_limit(120s)
  csv = large_herd(active_generations: 10).lines().map(row => {
    tag = row.cut(',').0
    name = if tag == "tag" {
      "name"
    } else if tag.starts_with("G9") {
      ""
    } else if tag.starts_with("G0") {
      tag.replace("G0", "G9")
    } else {
      tag[2..]
    }

    "{row},{name}"
  })

  tab = open_farm(csv.join("\n"))
  expect tab.texts(css(".pairing")).all(it => it.ends_with("?")) and tab.count(css(".hold")) == 1
  tab.click("Plan")
  tab.type("Inbreeding limit", "100")
  tab.press("enter")
  expect tab.texts(css(".tally .badge")) == ["No bull: 1800"]
  expect rows(tab)[0].ends_with("more")
  tab.click("Bloodlines")
  expect tab.has_text(css("h2"), "'s line")
}

// Every cow was served and found Empty in each of five years, and every other one is Served again.
fn large_herd_with_services() -> Text {
  lines = large_herd(active_generations: 10).lines()
  var csv = "{lines[0]},service cow,service bull,service date,service result"
  for at, line in lines[1..] {
    csv.add("\n{line},,,,")
    if not line.contains(",cow,") { continue }
    for year in 2021..=2026 - at % 2 {
      result = if year == 2026 { "served" } else { "empty" }
      csv.add("\n,,,,,,,{line.cut(',').0},G0N{at % 20},{year}-05-01,{result}")
    }
  }

  csv
}

test "a herd of 2,000 with 9,900 services is served, searched, reopened and calves in good time" {
  set_time_limit(240s)
  tab = open_farm(large_herd_with_services())
  tab.click("G0N20 × G0N0")
  tab.press("ctrl+end")
  expect tab.is_focused("G9N199 × G9N19")
  tab.click("Plan")
  click_each(tab, ["Accept 100 proposals", "Serve all planned cows…", "Serve them"])
  expect tab.texts(css(".tally .badge")) == ["Served: 1000", "No bull: 800"]
  tab.click("Services")
  tab.type("Find a cow", "G3N150")
  wait(1s)
  expect rows(tab).size == 6
  tab.click("Reopen G3N150's service of 1 May 2025")
  expect tab.texts(css("td .badge")) == ["Served", "Served", "Empty", "Empty", "Empty", "Empty"]
  click_each(tab, ["Update G3N150", "Record a calving…"])
  tab.type("Calf's tag", "NEW")
  tab.click("Record calving")
  expect tab.is_visible("Added NEW, a calf of G3N150 and G0N10.")
  tab.click("Bloodlines")
  expect tab.texts(css("figcaption")).last() == "Next 999 calves"
}
