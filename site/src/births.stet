// Which birth dates are impossible, which are only unlikely, and who is too young to mate.
import time { Date }
import ./animal { Animal, Tag }
import ./pedigree { Pedigree, Place }

// About 18 months: a buffalo is carried for ten, and none is fertile before it's eight months old.
const min_generation_days = 540

// A cow can't calve twice in less time than this, though twins may be born either side of midnight.
const min_calving_gap_days = 280
const max_twin_gap_days = 1

pub const mating_age_months = 18
pub const max_dam_age_years = 30
pub const earliest_year = 1900

pub type ImpossibleDate =
  | in_the_future(Tag)
  | too_long_ago(Tag)
  | too_soon(calf: Tag, born: Date, ancestor: Tag, ancestor_born: Date)
  | not_born_yet(calf: Tag, ancestor: Tag, ancestor_born: Date)

// The 1900 is the README's, and is written out so that a slip in the constant is noticed.
pub spec fn is_off_the_calendar(animal: Animal, today: Date) -> Bool {
  animal.born is some(born) and (born > today or born.year < 1900)
}

pub fn check_calendar(animal: Animal, today: Date) fails ImpossibleDate {
  claim fails == is_off_the_calendar(animal, today)

  born = animal.born else return
  if born > today { fail ImpossibleDate.in_the_future(animal.tag) }
  if born.year < earliest_year { fail ImpossibleDate.too_long_ago(animal.tag) }
}

// Whether `ancestor` is that many generations behind `place`, by some line of parents.
pub spec fn is_behind(pedigree: Pedigree, place: Place, ancestor: Place, generations: Int) -> Bool {
  claim if result {
    0 <= generations <= place - ancestor and place < pedigree.animals.size
  }

  decreases place

  if place >= pedigree.animals.size { return false }
  if generations == 0 { return place == ancestor }
  (pedigree.parent(place, :bull) is some(sire)
      and is_behind(pedigree, sire, ancestor, generations - 1))
    or (pedigree.parent(place, :cow) is some(dam)
      and is_behind(pedigree, dam, ancestor, generations - 1))
}

// The 540 is the README's, and is written out so that a slip in the constant is noticed.
pub spec fn is_born_too_soon(
  pedigree: Pedigree,
  calf: Place,
  ancestor: Place,
  generations: Int,
) -> Bool {
  is_behind(pedigree, calf, ancestor, generations)
    and pedigree.animals[calf].born is some(born)
    and pedigree.animals[ancestor].born is some(ancestor_born)
    and born.day_number() - ancestor_born.day_number() < 540 * generations
}

pub spec fn has_possible_dates(pedigree: Pedigree) -> Bool {
  every calf: Place, ancestor: Place, generations: Int {
    not is_born_too_soon(pedigree, calf, ancestor, generations)
  }
}

// Whether every animal, with a date or without one, can have been born by that day.
pub spec fn can_all_be_born_by(pedigree: Pedigree, today: Date) -> Bool {
  every calf: Place, ancestor: Place, generations: Int {
    if is_behind(pedigree, calf, ancestor, generations)
        and pedigree.animals[ancestor].born is some(born) {
      born.day_number() + 540 * generations <= today.day_number()
    }
  }
}

pub proof fn dates_depend_only_on_the_animals(a: Pedigree, b: Pedigree) {
  require a.animals == b.animals
  claim has_possible_dates(a) == has_possible_dates(b)

  prove every place: Place, ancestor: Place, generations: Int {
    is_behind(a, place, ancestor, generations) == is_behind(b, place, ancestor, generations)
  }
}

// The first day on which an animal can have been born, and the dated animal that this follows from.
type Earliest { day: Int, ancestor: Tag, ancestor_born: Date }

// Each animal has to be born a generation after its parents. Where a parent has no date, that's two
// generations after its grandparents, and so on.
pub fn check_generations(pedigree: Pedigree) fails ImpossibleDate {
  claim succeeds == has_possible_dates(pedigree)

  // A refusal names two animals whose dates really clash.
  claim if fails problem {
    problem is :too_soon(calf, born, ancestor, ancestor_born)
      and pedigree.place_of(calf) is some(younger)
      and pedigree.animals[younger].born == born
      and pedigree.place_of(ancestor) is some(elder)
      and pedigree.animals[elder].born == ancestor_born
      and any generations: Int { is_born_too_soon(pedigree, younger, elder, generations) }
  }

  earliest = earliest_births(pedigree)
  for place, animal in pedigree.animals {
    // No animal so far was born too soon.
    invariant every calf: Place, ancestor: Place, generations: Int {
      calf >= place or not is_born_too_soon(pedigree, calf, ancestor, generations)
    }

    if animal.born is some(born)
        and earliest[place] is some(first)
        and born.day_number() < first.day {
      fail ImpossibleDate.too_soon(animal.tag, born, first.ancestor, first.ancestor_born)
    }
  }
}

// An animal with no date still has to have been born by today.
pub fn find_unborn(pedigree: Pedigree, today: Date) -> ImpossibleDate? {
  claim (result is none) == can_all_be_born_by(pedigree, today)

  for place, bound in earliest_births(pedigree) {
    if bound is some(first) and first.day > today.day_number() {
      return :not_born_yet(pedigree.animals[place].tag, first.ancestor, first.ancestor_born)
    }
  }

  none
}

// An animal with no birth date is taken to be as old as its ancestors' dates allow.
pub fn too_young_to_mate(pedigree: Pedigree, today: Date) -> Set<Tag> {
  var young = Set<Tag>()
  for place, bound in earliest_births(pedigree) {
    first = bound else continue
    born = Date.from_day_number(min(first.day, today.day_number()))
    if born.months_until(today) < mating_age_months { young.add(pedigree.animals[place].tag) }
  }

  young
}

fn earliest_births(pedigree: Pedigree) -> List<Earliest?> {
  claim result.size == pedigree.animals.size and are_earliest(pedigree, result)

  var earliest = List<Earliest?>()
  for place, animal in pedigree.animals {
    invariant earliest.size == place and are_earliest(pedigree, earliest)

    bound = after_parents(pedigree, place, earliest)
    if animal.born is some(born) and not (bound is some(first) and born.day_number() < first.day) {
      earliest.push(Earliest { day: born.day_number(), ancestor: animal.tag, ancestor_born: born })
    } else {
      earliest.push(bound)
    }
  }

  earliest
}

spec fn are_earliest(pedigree: Pedigree, earliest: [Earliest?]) -> Bool {
  every place, bound in earliest { is_earliest(pedigree, place, bound, 0) }
}

// Of the dated animals that are at least `nearest` generations behind, `bound` follows from one,
// and leaves enough time for them all.
spec fn is_earliest(pedigree: Pedigree, place: Place, bound: Earliest?, nearest: Int) -> Bool {
  (if bound is some(first) { follows_from_ancestor(pedigree, place, first) } else { true })
    and every ancestor: Place, generations: Int {
      if generations >= nearest
          and is_behind(pedigree, place, ancestor, generations)
          and pedigree.animals[ancestor].born is some(born) {
        bound is some(first) and first.day >= born.day_number() + min_generation_days * generations
      }
    }
}

spec fn follows_from_ancestor(pedigree: Pedigree, place: Place, first: Earliest) -> Bool {
  ancestor = pedigree.place_of(first.ancestor) else return false
  days = first.day - first.ancestor_born.day_number()
  pedigree.animals[ancestor].born == first.ancestor_born
    and days % min_generation_days == 0
    and is_behind(pedigree, place, ancestor, days / min_generation_days)
}

fn after_parents(pedigree: Pedigree, calf: Place, earliest: [Earliest?]) -> Earliest? {
  proved require calf == earliest.size
    and calf < pedigree.animals.size
    and are_earliest(pedigree, earliest)
  claim is_earliest(pedigree, calf, result, 1)

  parents = pedigree.parents(calf).filter_map(parent => earliest[parent])
  younger = try parents.max_by(parent => parent.day)
  Earliest { ..younger, day: younger.day + min_generation_days }
}

// An embryo transfer can explain either of these, so they're pointed out and not refused. A sire's
// age is never in doubt, since frozen semen keeps for decades.
pub type Doubt = close_to_sibling(Tag) | aged_dam

pub fn doubts(pedigree: Pedigree) -> Map<Tag, Doubt> {
  var found = Map<Tag, Doubt>(), last_calving = Map<Tag, (Tag, Date)>()
  for calf in pedigree.animals.sorted_by(animal => animal.born?.day_number() else 0) {
    (some(born), some(dam)) = (calf.born, calf.dam) else continue
    if last_calving.get(dam) is some((sibling, before)) and are_too_close(before, born) {
      found[calf.tag] = :close_to_sibling(sibling)
    } else if pedigree.find(dam)?.born is some(dam_born) and is_too_old(dam_born, born) {
      found[calf.tag] = :aged_dam
    }

    last_calving[dam] = (calf.tag, born)
  }

  found
}

fn are_too_close(first: Date, second: Date) -> Bool {
  max_twin_gap_days < time.days_between(first, second) < min_calving_gap_days
}

fn is_too_old(dam_born: Date, calving: Date) -> Bool {
  dam_born.months_until(calving) >= max_dam_age_years * 12
}
