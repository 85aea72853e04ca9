// A parent who's typed by name before it's listed gets a row with that name as its tag. If the
// animal itself then kept a second row, a bull would seem no relation to his own daughters.
import unicode
import ./animal { Animal, Sex, Tag }
import ./births { ImpossibleDate }
import ./entries { BadEntry, tidy_tag }
import ./pedigree { Flaw, Pedigree }
import ./renaming { Renamed, tag_now }

// Two rows of the same sex, by position. One has no name, and its tag is the other's name.
pub data Double { named: Size, nameless: Size }

// Why two such rows can't become one.
pub table Clash   | label: Str {
  active          | "the one with no name is active"
  birth_dates     | "their birth dates differ"
  parents         | "their parents differ"
  ancestry_loop   | "it would be its own ancestor"
  impossible_date | "that would make a birth date impossible"
  shared_name     | "another animal has that name too"
}

// This is the same for a name and for the tag that's made from it.
pub fn spelling_key(text: Str) -> Text { unicode.name_key(tidy_tag(text)) }

spec fn may_be_one(named: Animal, nameless: Animal) -> Bool {
  named.sex == nameless.sex
    and not named.name.is_empty()
    and nameless.name.is_empty()
    and spelling_key(named.name) == spelling_key(nameless.tag)
}

pub fn find(animals: [Animal]) -> List<Double> {
  claim every it in result {
    it.named < animals.size
      and it.nameless < animals.size
      and may_be_one(animals[it.named], animals[it.nameless])
  }

  claim every place, row in animals {
    if any other in animals { may_be_one(row, other) } {
      any it in result { it.named == place }
    }
  }

  var nameless = Map<(Sex, Text), Size>(), found = List<Double>()
  for place, row in animals {
    invariant every key, at in nameless {
      at < animals.size
        and animals[at].name.is_empty()
        and key == (animals[at].sex, spelling_key(animals[at].tag))
    }

    invariant every it in animals[..place] {
      if it.name.is_empty() { nameless.has((it.sex, spelling_key(it.tag))) }
    }

    if row.name.is_empty() { nameless[(row.sex, spelling_key(row.tag))] = place }
  }

  for place, row in animals {
    if not row.name.is_empty() and nameless.get((row.sex, spelling_key(row.name))) is some(other) {
      found.push(Double { named: place, nameless: other })
    }
  }

  found
}

// Makes one row of each double. Returns the tags that are gone, each with the one that replaces it.
pub fn join(edit animals: List<Animal>, doubles: [Double]) -> Renamed fails BadEntry | Flaw {
  if doubles.is_empty() { return Map() }
  renamed = tags_after_joining(animals, doubles)
  for double in doubles {
    check_tag_is_its_own(animals, double)
    if doubles.count(it => it.nameless == double.nameless) > 1 {
      fail refusal(animals, double, :shared_name)
    }

    (named, nameless) = (animals[double.named], animals[double.nameless])
    if disagreement(relinked(named, renamed), relinked(nameless, renamed)) is some(clash) {
      fail refusal(animals, double, clash)
    }
  }

  next = rows_after_joining(animals, doubles)

  // A herd that's impossible anyway is left for the herd book to refuse, in its own words.
  if impossibility(next) is some(clash) and impossibility(animals) is none {
    counts = List.filled_by(doubles.size, i => i + 1)
    first =
      counts.partition_point(n => impossibility(rows_after_joining(animals, doubles[..n])) is none)
    fail refusal(
      animals,
      doubles[first],
      impossibility(rows_after_joining(animals, doubles[..=first])) else clash,
    )
  }

  animals = next
  renamed
}

fn refusal(animals: [Animal], double: Double, clash: Clash) -> BadEntry {
  :cant_join(animals[double.named], animals[double.nameless].tag, clash)
}

// The join would hide a repeated tag, and take the calves of the third row that has it.
fn check_tag_is_its_own(animals: [Animal], double: Double) fails Flaw {
  tag = animals[double.nameless].tag
  if tag != animals[double.named].tag and animals.count(row => row.tag == tag) > 1 {
    fail Flaw.repeated_tag(tag)
  }
}

fn disagreement(named: Animal, nameless: Animal) -> Clash? {
  if nameless.is_active { return :active }
  if differ(named.born, nameless.born) { return :birth_dates }
  if differ(named.sire, nameless.sire) or differ(named.dam, nameless.dam) { return :parents }
  none
}

fn differ<T: Equal>(a: T?, b: T?) -> Bool { a is not none and b is not none and a != b }

fn impossibility(animals: [Animal]) -> Clash? {
  births.check_generations(Pedigree.of(animals)) catch problem {
    return match problem {
      Flaw(flaw) => if flaw is :ancestry_loop(_) { :ancestry_loop } else { none }
      ImpossibleDate(_) => :impossible_date
    }
  }

  none
}

fn tags_after_joining(animals: [Animal], doubles: [Double]) -> Renamed {
  Map.of(doubles, it => (animals[it.nameless].tag, animals[it.named].tag))
}

fn rows_after_joining(animals: [Animal], doubles: [Double]) -> List<Animal> {
  renamed = tags_after_joining(animals, doubles)
  var rows = animals.map(row => some(row))
  for it in doubles {
    rows[it.named] = merged(animals[it.named], animals[it.nameless])
    rows[it.nameless] = none
  }

  rows.filter_map(row => relinked(try row, renamed))
}

fn merged(named: Animal, nameless: Animal) -> Animal {
  (sire, dam) = (named.sire else nameless.sire, named.dam else nameless.dam)
  is_founder = (named.is_founder or nameless.is_founder) and sire is none and dam is none
  Animal { ..named, born: named.born else nameless.born, sire, dam, is_founder }
}

fn relinked(calf: Animal, renamed: Renamed) -> Animal {
  sire = calf.sire.map(tag => tag_now(renamed, tag))
  dam = calf.dam.map(tag => tag_now(renamed, tag))
  Animal { ..calf, sire, dam }
}
