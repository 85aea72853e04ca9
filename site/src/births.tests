import ./herds { Birth, born, bred, bull, cow, date }

test "a calf can be born today, but not tomorrow or before 1900" {
  today = date("2027-01-08")
  check_calendar(born(cow("A"), "2027-01-08"), today)
  check_calendar(born(cow("A"), "1900-01-01"), today)
  expect check_calendar(born(cow("A"), "2027-01-09"), today) fails :in_the_future("A")
  expect check_calendar(born(cow("A"), "1899-12-31"), today) fails :too_long_ago("A")
}

test "a calf comes at least 540 days after the younger of its parents" {
  parents = [born(bull("S"), "2010-01-01"), born(cow("D"), "2020-01-01")]
  check_generations(Pedigree.of(parents + [born(cow("C", "S", "D"), "2021-06-24")]))
  too_soon = born(cow("C", "S", "D"), each("2021-06-23", "2020-01-01", "2015-01-01"))
  expect check_generations(Pedigree.of(parents + [too_soon])) fails :too_soon("C", _, "D", _)
}

test "a parent with no date still takes a generation" {
  elders = [born(bull("G"), "2020-01-01"), bull("S", "G")]
  check_generations(Pedigree.of(elders + [born(cow("C", "S"), "2022-12-16")]))
  too_soon = born(cow("C", "S"), "2022-12-15")
  expect check_generations(Pedigree.of(elders + [too_soon])) fails :too_soon("C", _, "G", _)
}

// Every ancestor, once for each line that leads to it, with the generations between.
fn ancestors(animals: [Animal], calf: Animal) -> List<(Animal, Int)> {
  animals.filter(it => calf.sire == it.tag or calf.dam == it.tag).flat_map(parent => {
    [(parent, 1)] + ancestors(animals, parent).map(((elder, steps)) => (elder, steps + 1))
  })
}

fn clashes(animals: [Animal]) -> List<(Tag, Tag)> {
  var found = List<(Tag, Tag)>()
  for calf in animals {
    for (elder, steps) in ancestors(animals, calf) {
      (some(late), some(early)) = (calf.born, elder.born) else continue
      if time.days_between(early, late) < 540 * steps { found.push((calf.tag, elder.tag)) }
    }
  }

  found
}

type DaysOff = Int where -1 <= it <= 2

// Each date is within two days of the first that's possible, or is left out.
fn with_tight_dates(animals: [Animal], days_off: [DaysOff?]) -> List<Animal> {
  List.filled_by(animals.size, i => {
    off = days_off[i] else return animals[i]
    depth = ancestors(animals, animals[i]).map(it => it.1).max() else 0
    Animal { ..animals[i], born: date("2000-01-01").plus_days(540 * depth + off) }
  })
}

test "dates are refused just if some line of descent is too quick" (
  births: List<Birth>,
  days_off: [DaysOff?; 16],
) {
  animals = with_tight_dates(bred(births), days_off)
  check_generations(Pedigree.of(animals.reversed())) catch problem {
    expect problem is :too_soon(calf, _, ancestor, _) and clashes(animals).has((calf, ancestor))
    return
  }

  expect clashes(animals).is_empty()
}

test "an animal is too young just if its own date or an ancestor's shows that it's under 18 months" (
  births: List<Birth>,
  days_off: [DaysOff?; 16],
  days_later: u16,
) {
  animals = with_tight_dates(bred(births), days_off)
  today = date("2000-01-01").plus_days(days_later % 3000) else panic("it's a real date")
  young = animals.filter(calf => ([(calf, 0)] + ancestors(animals, calf)).any(((elder, steps)) => {
    elder.born?.plus_days(540 * steps) is some(first) and first.months_until(today) < 18
  }))

  expect too_young_to_mate(Pedigree.of(animals), today) == Set.of(young.map(it => it.tag))
}

test "calves of one dam are in doubt if they're months apart, but twins aren't" {
  pedigree = Pedigree.of([
    cow("D"),
    born(cow("SOON", dam: "D"), "2020-06-01"),
    born(cow("FIRST", dam: "D"), "2020-01-01"),
    born(cow("TWIN", dam: "D"), "2020-01-02"),
    born(cow("LATER", dam: "D"), "2021-06-01"),
  ])
  expect doubts(pedigree).map((tag, doubt) => (tag, doubt))
    == [("SOON", Doubt.close_to_sibling("TWIN"))]
}

test "a very old dam is in doubt, but a very old sire isn't" {
  pedigree = Pedigree.of([
    born(cow("D"), "1980-01-01"),
    born(bull("S"), "1980-01-01"),
    born(cow("HERS", dam: "D"), "2020-01-01"),
    born(cow("HIS", "S"), "2020-01-01"),
  ])
  expect doubts(pedigree).map((tag, doubt) => (tag, doubt)) == [("HERS", Doubt.aged_dam)]
}

test "a doubt starts two days after a sibling, ends at 280, and starts again when the dam is 30" {
  elders = [born(cow("D"), "1991-01-01"), born(cow("FIRST", dam: "D"), "2020-01-01")]
  days = ["2020-01-02", "2020-01-03", "2020-10-06", "2020-10-07", "2020-12-31", "2021-01-01"]
  found = days.map(day => doubts(Pedigree.of(elders + [born(cow("C", dam: "D"), day)])).get("C"))
  too_close = Doubt.close_to_sibling("FIRST")
  expect found == [none, too_close, too_close, none, none, Doubt.aged_dam]
}
