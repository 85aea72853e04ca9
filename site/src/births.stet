// Which birth dates are impossible, and which are only unlikely.
import time { Date }
import ./animal { Animal, Tag }
import ./pedigree { Pedigree, Place }

// About 18 months: a buffalo is carried for ten, and none is fertile before it's eight months old.
const min_generation_days = 540

// A cow can't calve twice in less time than this, though twins may be born either side of midnight.
const min_calving_gap_days = 280
const max_twin_gap_days = 1

pub const max_dam_age_years = 30
pub const earliest_year = 1900

pub type ImpossibleDate =
  | in_the_future(Tag)
  | too_long_ago(Tag)
  | too_soon(calf: Tag, born: Date, ancestor: Tag, ancestor_born: Date)

pub fn check_calendar(animal: Animal, today: Date) fails ImpossibleDate {
  claim fails == (animal.born is some(born) and (born > today or born.year < earliest_year))

  born = animal.born else return
  if born > today { fail ImpossibleDate.in_the_future(animal.tag) }
  if born.year < earliest_year { fail ImpossibleDate.too_long_ago(animal.tag) }
}

// The first day on which an animal can have been born, and the dated animal that this follows from.
type Earliest { day: Int, ancestor: Tag, ancestor_born: Date }

// Each animal has to be born a generation after its parents. Where a parent has no date, that's two
// generations after its grandparents, and so on.
pub fn check_generations(pedigree: Pedigree) fails ImpossibleDate {
  var earliest = List<Earliest?>()
  for place, animal in pedigree.animals {
    bound = after_parents(pedigree, place, earliest)
    if animal.born is some(born) {
      if bound is some(first) and born.day_number() < first.day {
        fail ImpossibleDate.too_soon(animal.tag, born, first.ancestor, first.ancestor_born)
      }

      earliest.push(Earliest { day: born.day_number(), ancestor: animal.tag, ancestor_born: born })
    } else {
      earliest.push(bound)
    }
  }
}

fn after_parents(pedigree: Pedigree, calf: Place, earliest: [Earliest?]) -> Earliest? {
  parents = pedigree.parents(calf).filter_map(parent => earliest[parent])
  younger = try parents.max_by(parent => parent.day)
  Earliest { ..younger, day: younger.day + min_generation_days }
}

// An embryo transfer can explain either of these, so they're pointed out and not refused. A sire's
// age is never in doubt, since frozen semen keeps for decades.
pub type Doubt = close_to_sibling(Tag) | aged_dam

pub fn doubts(pedigree: Pedigree) -> Map<Tag, Doubt> {
  var found = Map<Tag, Doubt>(), last_calving = Map<Tag, (Tag, Date)>()
  for calf in pedigree.animals.sorted_by(animal => animal.born?.day_number() else 0) {
    (some(born), some(dam)) = (calf.born, calf.dam) else continue
    if last_calving.get(dam) is some((sibling, before)) and are_too_close(before, born) {
      found[calf.tag] = :close_to_sibling(sibling)
    } else if pedigree.find(dam)?.born is some(dam_born) and is_too_old(dam_born, born) {
      found[calf.tag] = :aged_dam
    }

    last_calving[dam] = (calf.tag, born)
  }

  found
}

fn are_too_close(first: Date, second: Date) -> Bool {
  max_twin_gap_days < time.days_between(first, second) < min_calving_gap_days
}

fn is_too_old(dam_born: Date, calving: Date) -> Bool {
  dam_born.months_until(calving) >= max_dam_age_years * 12
}
