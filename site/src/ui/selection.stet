// The cell of the mating grid that's being traced.
import ../animal { Tag }
import ./farm

pub data Pairing { cow: Tag, bull: Tag }

var chosen: Pairing? = none

// The first cow or bull stands in for one that was never chosen, or has left the grid.
pub live pairing = match (or_first(@chosen?.cow, farm.cows), or_first(@chosen?.bull, farm.bulls)) {
  (some(cow), some(bull)) => some(Pairing { cow, bull })
  else => none
}

fn or_first(wanted: Tag?, tags: [Tag]) -> Tag? {
  if wanted is some(tag) and tags.has(tag) { tag } else { tags.first() }
}

pub fn choose(cow: Str, bull: Str) { @chosen = Pairing { cow, bull } }
