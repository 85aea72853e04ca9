import test_tabs { css, open_tab, wait }
import ./ui/small_farm { open_farm }

with test_tabs

test "every screen fits a phone, where selecting a cell brings its trace into view" {
  tab = open_tab("/")
  tab.resize(390, 800)
  tab.click("Bianca × Brigante")
  wait(1s)
  expect 0.0 <= tab.bounding_box(css("#trace h2")).y <= 600.0
  for screen in Screen.all {
    tab.click(screen.label)
    expect not tab.overflows_horizontally(css("html"))
  }
}

test "random use never breaks the page" {
  set_time_limit(120s)
  tab = open_farm()
  tab.click(each("Herd", "Mating grid", "Plan"))
  tab.run_random_steps(60)
}
