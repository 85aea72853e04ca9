import ./herds { Birth, bred, bull, cow, founder }

fn family() -> Kinship {
  Kinship.of(Pedigree.of([
    founder("SIRE", :bull),
    founder("STRANGER", :bull),
    founder("DAM", :cow),
    founder("OTHER", :cow),
    cow("SISTER", "SIRE", "DAM"),
    bull("BROTHER", "SIRE", "DAM"),
    bull("HALF", "SIRE", "OTHER"),
    cow("NIECE", "STRANGER", "SISTER"),
    bull("NEPHEW", "BROTHER", "OTHER"),
    cow("INBRED", "BROTHER", "SISTER"),
    bull("INBRED2", "BROTHER", "SISTER"),
    cow("NO-DAM", "SIRE"),
    cow("HER-CALF", "STRANGER", "NO-DAM"),
    bull("BOUGHT"),
  ]))
}

test "the textbook's pairings have the textbook's figures" {
  kinship = family()
  expect kinship.calf_of("DAM", "SIRE").text() == "0%"
  expect kinship.calf_of("SISTER", "SIRE").text() == "25%"
  expect kinship.calf_of("SISTER", "BROTHER").text() == "25%"
  expect kinship.calf_of("SISTER", "HALF").text() == "12.5%"
  expect kinship.calf_of("NIECE", "NEPHEW").text() == "6.25%"
  expect kinship.calf_of("INBRED", "INBRED2").text() == "37.5%"
}

test "a gap on either side makes a pairing uncertain" {
  kinship = family()
  expect kinship.calf_of("DAM", "BOUGHT").text() == "?"
  expect kinship.calf_of("NO-DAM", "STRANGER").verdict(6.25) == :uncertain
  expect kinship.calf_of("HER-CALF", "BROTHER").text() == "≥6.25%?"
  expect kinship.calf_of("NOBODY", "SIRE").text() == "?"
}

test "a pairing that's exactly at the limit is within it" {
  cousins = family().calf_of("NIECE", "NEPHEW")
  expect cousins.verdict(6.25) == :within_limit and cousins.verdict(6.24) == :over_limit
}

test "an ancestor who's sixty generations back still counts" {
  var animals: List<animal.Animal> = [founder("B0", :bull), founder("C0", :cow)]
  for n in 1..=60 {
    animals += [cow("C{n}", "B{n - 1}", "C{n - 1}"), founder("B{n}", :bull)]
  }

  calf = Kinship.of(Pedigree.of(animals)).calf_of("C60", "B0")
  expect calf.text() == "<0.01%" and calf.verdict(0) == :over_limit
}

test "a lost record leaves a figure as it was, or makes it uncertain and no higher" (
  births: [Birth; 12],
  which: u8,
  is_sire: Bool,
) {
  var animals = bred(births)
  truth = Kinship.of(Pedigree.of(animals))
  calf = which % animals.size
  if is_sire { animals[calf].sire = none } else { animals[calf].dam = none }
  on_record = Kinship.of(Pedigree.of(animals.reversed()))
  for dam in truth.pedigree.active(:cow) {
    for sire in truth.pedigree.active(:bull) {
      (shown, real) = (on_record.calf_of(dam, sire), truth.calf_of(dam, sire))
      expect shown == real or (shown.is_uncertain and shown.share <= real.share)
    }
  }
}
