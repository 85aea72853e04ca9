// How much of the herd comes from each old bloodline. A line starts at a founder, or wherever else
// the records stop: an animal with one parent missing starts a line with that half of its genes.
import ./animal { Tag }
import ./pedigree { Pedigree }
import ./plan { Matings }
import ./shares { Share, whole }

const years_in_cohort = 3
const cohorts_shown = 6

// The cows that were born in a few years running.
pub data Cohort { first_year: Int, last_year: Int, cows: List<Tag> }

// Bulls aren't counted for themselves, since most are only straws in a tank.
pub data Bloodline {
  key head: Tag,
  in_cohorts: List<Share>,
  in_active_cows: Share,
  // It's none if there are no matings.
  in_calves: Share?,
}

// The cohorts are oldest first, and the lines are largest first.
pub data Bloodlines { cohorts: List<Cohort>, lines: List<Bloodline> }

pub fn Bloodline.latest(self) -> Share { @in_calves else @in_active_cows }

pub fn Bloodline.growth(self) -> Int { @latest() - @in_active_cows }

// The lines that the headline is about, in their order. There are several if they're level.
pub fn Bloodlines.leaders(self) -> List<Bloodline> {
  // Only a line that the active cows carry is old, and can lead.
  claim every line in result { line.in_active_cows > 0 and @lines.has(line) }
  claim every line in @lines {
    if line.in_active_cows > 0 {
      not result.is_empty() and every leader in result {
        line.latest() < leader.latest() or (line.latest() == leader.latest() and result.has(line))
      }
    }
  }

  old_lines = @lines.filter(line => line.in_active_cows > 0)
  most = old_lines.map(line => line.latest()).max()
  old_lines.filter(line => line.latest() == most)
}

pub fn Bloodlines.of(pedigree: Pedigree, matings: Matings) -> Bloodlines {
  cohorts = find_cohorts(pedigree)
  in_cohorts = cohorts.map(cohort => makeup(pedigree, cohort.cows))
  in_cows = makeup(pedigree, pedigree.active(:cow))

  // Calves have half of their dams' genes and half of their sires'.
  in_calves = makeup(pedigree, matings.keys() + matings.values())

  var lines = List<Bloodline>()
  for place, animal in pedigree.animals {
    if in_cows[place] == 0 and in_calves[place] == 0 { continue }
    lines.push(Bloodline {
      head: animal.tag,
      in_cohorts: in_cohorts.map(cohort => cohort[place]),
      in_active_cows: in_cows[place],
      in_calves: if matings.is_empty() { none } else { in_calves[place] },
    })
  }

  Bloodlines { cohorts, lines: lines.sorted_by(line => (-line.latest(), -line.growth())) }
}

// For each animal in the pedigree, the share of the group's genes whose records stop there.
fn makeup(pedigree: Pedigree, group: [Tag]) -> List<Share> {
  var genes = List.filled(pedigree.animals.size, i128(0))
  for place in group.filter_map(tag => pedigree.place_of(tag)) { genes[place] += whole }
  for place in reverse 0..genes.size {
    half = genes[place] / 2
    for parent in pedigree.parents(place) {
      genes[parent] += half
      genes[place] -= half
    }
  }

  genes.map(total => Share(total / max(group.size, 1)))
}

// They're counted back from the youngest cow, and any that's empty is left out.
fn find_cohorts(pedigree: Pedigree) -> List<Cohort> {
  cows = pedigree.animals.filter(animal => animal.sex == :cow)
  latest: Int = cows.filter_map(cow => cow.born?.year).max() else return []
  var by_age = Map<Int, Cohort>()
  for cow in cows {
    age = (latest - (cow.born else continue).year) / years_in_cohort
    if age >= cohorts_shown { continue }
    last_year = latest - age * years_in_cohort
    empty = Cohort { first_year: last_year - years_in_cohort + 1, last_year, cows: [] }
    by_age.get_or_insert(age, empty).cows.push(cow.tag)
  }

  by_age.values().sorted_by(cohort => cohort.last_year)
}

// How much of one animal comes from the line that starts at `head`.
pub fn share_in(pedigree: Pedigree, head: Str, tag: Str) -> Share {
  makeup(pedigree, [tag])[pedigree.place_of(head) else return 0]
}
