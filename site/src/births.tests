import ./herds { born, bull, cow, date }

test "a calf can be born today, but not tomorrow or before 1900" {
  today = date("2027-01-08")
  check_calendar(born(cow("A"), "2027-01-08"), today)
  check_calendar(born(cow("A"), "1900-01-01"), today)
  expect check_calendar(born(cow("A"), "2027-01-09"), today) fails :in_the_future("A")
  expect check_calendar(born(cow("A"), "1899-12-31"), today) fails :too_long_ago("A")
}

test "a calf comes at least 540 days after the younger of its parents" {
  parents = [born(bull("S"), "2010-01-01"), born(cow("D"), "2020-01-01")]
  check_generations(Pedigree.of(parents + [born(cow("C", "S", "D"), "2021-06-24")]))
  too_soon = born(cow("C", "S", "D"), each("2021-06-23", "2020-01-01", "2015-01-01"))
  expect check_generations(Pedigree.of(parents + [too_soon])) fails :too_soon("C", _, "D", _)
}

test "a parent with no date still takes a generation" {
  elders = [born(bull("G"), "2020-01-01"), bull("S", "G")]
  check_generations(Pedigree.of(elders + [born(cow("C", "S"), "2022-12-16")]))
  too_soon = born(cow("C", "S"), "2022-12-15")
  expect check_generations(Pedigree.of(elders + [too_soon])) fails :too_soon("C", _, "G", _)
}

test "calves of one dam are in doubt if they're months apart, but twins aren't" {
  pedigree = Pedigree.of([
    cow("D"),
    born(cow("SOON", dam: "D"), "2020-06-01"),
    born(cow("FIRST", dam: "D"), "2020-01-01"),
    born(cow("TWIN", dam: "D"), "2020-01-02"),
    born(cow("LATER", dam: "D"), "2021-06-01"),
  ])
  expect doubts(pedigree).map((tag, doubt) => (tag, doubt))
    == [("SOON", Doubt.close_to_sibling("TWIN"))]
}

test "a very old dam is in doubt, but a very old sire isn't" {
  pedigree = Pedigree.of([
    born(cow("D"), "1980-01-01"),
    born(bull("S"), "1980-01-01"),
    born(cow("HERS", dam: "D"), "2020-01-01"),
    born(cow("HIS", "S"), "2020-01-01"),
  ])
  expect doubts(pedigree).map((tag, doubt) => (tag, doubt)) == [("HERS", Doubt.aged_dam)]
}
