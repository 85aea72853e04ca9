// Puts a herd in an order that a Pedigree will take. The Pedigree checks that order for itself.
import ./animal { Animal, Sex, Tag }
import ./pedigree { Flaw }

// Moves each parent ahead of its calves, and otherwise keeps the order.
pub fn parents_first(animals: [Animal]) -> List<Animal> fails Flaw {
  var waiting = by_tag(animals), ordered = List<Animal>()
  for animal in animals {
    // This climbs to an ancestor whose parents are placed, and places the line on the way down.
    var line: List<Tag> = [animal.tag]
    while line.last() is some(tag) and waiting.get(tag) is some(eldest) {
      if waiting_parent(eldest, waiting) is some(parent) {
        if line.find(parent) is some(start) { fail Flaw.ancestry_loop(line[start..] + [parent]) }
        line.push(parent)
      } else {
        ordered.push(eldest)
        waiting.swap_remove(tag)
        line.pop()
      }
    }
  }

  ordered
}

fn by_tag(animals: [Animal]) -> Map<Tag, Animal> {
  var found = Map<Tag, Animal>()
  for animal in animals {
    if found.has(animal.tag) { fail Flaw.repeated_tag(animal.tag) }
    found[animal.tag] = animal
  }

  found
}

fn waiting_parent(calf: Animal, waiting: Map<Tag, Animal>) -> Tag? {
  Sex.all.filter_map(sex => calf.parent(sex)).first_where(tag => waiting.has(tag))
}
