import ./herds { Birth, born, bred, cow, founder }

fn herd() -> Pedigree {
  Pedigree.of([
    founder("OLD", :bull),
    born(founder("NEW", :bull), "2024-01-01"),
    animal.Animal { ..born(founder("EVE", :cow), "2012-01-01"), is_active: false },
    born(cow("A", "OLD", "EVE"), "2018-01-01"),
    born(cow("B", "OLD", "A"), "2020-12-31"),
  ])
}

test "each line's share is given for the cohorts, the active cows and the calves" {
  found = Bloodlines.of(herd(), Map.of(["B"], dam => (dam, "NEW")))
  expect found.cohorts.map(it => (it.first_year, it.last_year)) == [(2012, 2014), (2018, 2020)]
  rows = found.lines.map(line => {
    figures = line.in_cohorts + [line.in_active_cows, line.latest()]
    "{line.head} {figures.map(share => shares.figure(share)).join(" ")}"
  })

  expect rows == ["NEW 0 0 0 50", "OLD 0 62.5 62.5 37.5", "EVE 100 37.5 37.5 12.5"]
}

test "with no matings, lines are ranked by the active cows" {
  expect Bloodlines.of(herd(), Map()).lines.map(line => line.head) == ["OLD", "EVE"]
  expect Bloodlines.of(Pedigree.empty(), Map()).lines.is_empty()
}

test "the lines add up to the whole, even where parents are missing" (births: List<Birth>) {
  lines = Bloodlines.of(Pedigree.of(bred(births)), Map()).lines
  expect 0 <= whole - lines.sum(line => line.in_active_cows) <= lines.size
}
