import ./herds { Birth, born, bred, cow, founder }

fn herd() -> Pedigree {
  Pedigree.of([
    founder("OLD", :bull),
    born(founder("NEW", :bull), "2024-01-01"),
    animal.Animal { ..born(founder("EVE", :cow), "2012-01-01"), is_active: false },
    born(cow("A", "OLD", "EVE"), "2018-01-01"),
    born(cow("B", "OLD", "A"), "2020-12-31"),
  ])
}

test "each line's share is given for the cohorts, the active cows and the calves" {
  found = Bloodlines.of(herd(), Map.of(["B"], dam => (dam, "NEW")))
  expect found.cohorts.map(it => (it.first_year, it.last_year)) == [(2012, 2014), (2018, 2020)]
  rows = found.lines.map(line => {
    figures = line.in_cohorts + [line.in_active_cows, line.latest()]
    "{line.head} {figures.map(share => shares.figure(share)).join(" ")}"
  })

  expect rows == ["NEW 0 0 0 50", "OLD 0 62.5 62.5 37.5", "EVE 100 37.5 37.5 12.5"]
}

test "with no matings, lines are ranked by the active cows" {
  expect Bloodlines.of(herd(), Map()).lines.map(line => line.head) == ["OLD", "EVE"]
  expect Bloodlines.of(Pedigree.empty(), Map()).lines.is_empty()
}

test "the lines add up to the whole, even where parents are missing" (births: List<Birth>) {
  lines = Bloodlines.of(Pedigree.of(bred(births)), Map()).lines
  expect 0 <= whole - lines.sum(line => line.in_active_cows) <= lines.size
}

// The model goes up from one animal, halving at each step. A missing parent's half stops there.
fn share_from(animals: [animal.Animal], head: Str, tag: Str) -> Int {
  it = animals.first_where(other => other.tag == tag) else panic("it's in the herd")
  [it.sire, it.dam].sum(parent => match parent {
    some(known) => share_from(animals, head, known) / 2
    none => if tag == head { whole / 2 } else { 0 }
  })
}

test "each line's share is what comes down from its head" (births: List<Birth>, picks: List<u8>) {
  animals = bred(births)
  pedigree = Pedigree.of(animals.reversed())
  (dams, sires) = (pedigree.active(:cow), pedigree.active(:bull))
  var matings = Matings()
  for i in 0..min(picks.size, dams.size) { matings[dams[i]] = sires[picks[i] % sires.size] }
  lines = Bloodlines.of(pedigree, matings).lines
  for head in animals.map(it => it.tag) {
    line = lines.first_where(it => it.head == head)
    expect (line?.in_active_cows else 0)
      == dams.sum(dam => share_from(animals, head, dam)) / dams.size
    calves = matings.map(
      (dam, sire) => (share_from(animals, head, dam) + share_from(animals, head, sire)) / 2
    )
    expect (line?.in_calves else 0) == calves.sum() / max(calves.size, 1)
    expect share_in(pedigree, head, dams[0]) == share_from(animals, head, dams[0])
  }

  for i in 1..lines.size { expect lines[i - 1].latest() >= lines[i].latest() }
}
