// Puts a herd in an order that a Pedigree will take. The Pedigree checks that order for itself.
import ./animal { Animal, Sex, Tag }
import ./pedigree { Flaw, names_parent }

// Moves each parent ahead of its calves, and otherwise keeps the order.
pub fn parents_first(animals: [Animal]) -> List<Animal> fails Flaw {
  claim if succeeds {
    is_permutation(result, animals) and has_parents_first(result)
  }

  claim if succeeds and has_parents_first(animals) { result == animals }
  claim if fails flaw { flaw.is_in(animals) }
  claim terminates

  var waiting = by_tag(animals), ordered = List<Animal>()
  for at, animal in animals {
    invariant is_divided(animals, ordered, waiting)
    invariant every done in animals[..at] { not waiting.has(done.tag) }
    invariant keeps_order(animals, at, ordered, waiting)

    // This climbs to an ancestor whose parents are placed, and places the line on the way down.
    var line: List<Tag> = [animal.tag]
    while line.last() is some(tag) and waiting.get(tag) is some(eldest) {
      invariant is_divided(animals, ordered, waiting)
      invariant every done in animals[..at] { not waiting.has(done.tag) }
      invariant keeps_order(animals, at + 1 - line.size, ordered, waiting)
      invariant line.all_distinct(it => it)
      invariant every i in 1..line.size { names_parent(animals, line[i - 1], line[i]) }
      invariant if has_parents_first(animals) { line.size <= 1 }
      invariant if waiting.has(animal.tag) { line.first() == animal.tag }
      invariant line.size <= 1 or every it in line { waiting.has(it) }
      decreases (waiting.size, waiting.size - line.size + 1)

      proof pigeonhole(line, it => it, waiting.keys())
      if waiting_parent(eldest, waiting) is some(parent) {
        if line.find(parent) is some(start) { fail Flaw.ancestry_loop(line[start..] + [parent]) }
        line.push(parent)
      } else {
        ordered.push(eldest)
        waiting.swap_remove(tag)
        line.pop()
      }
    }
  }

  ordered
}

pub spec fn has_parents_first(animals: [Animal]) -> Bool {
  every j in 0..animals.size {
    every i in 0..=j { not animals[i].is_calf_of(animals[j].tag) }
  }
}

// Each animal is either placed or waiting, and none was placed ahead of a parent.
spec fn is_divided(animals: [Animal], placed: [Animal], waiting: Map<Tag, Animal>) -> Bool {
  is_permutation(placed + waiting.values(), animals)
    and placed.all_distinct(animal => animal.tag)
    and has_parents_first(placed)
    and (every tag, animal in waiting { animal.tag == tag and animals.has(animal) })
    and every animal in placed {
      not waiting.has(animal.tag) and every tag, _ in waiting { not animal.is_calf_of(tag) }
    }
}

// A herd that's in order already is placed just as it comes.
spec fn keeps_order(
  animals: [Animal],
  done: Int,
  placed: [Animal],
  waiting: Map<Tag, Animal>,
) -> Bool {
  if not has_parents_first(animals) { return true }
  0 <= done <= animals.size
    and placed == animals[..done]
    and every i in done..animals.size { waiting.has(animals[i].tag) }
}

fn by_tag(animals: [Animal]) -> Map<Tag, Animal> fails Flaw {
  claim if succeeds {
    result.values() == animals and animals.all_distinct(animal => animal.tag)
  }

  claim if succeeds {
    every tag, animal in result { animal.tag == tag }
  }

  claim if fails flaw { flaw.is_in(animals) }

  var found = Map<Tag, Animal>()
  for animal in animals {
    if found.has(animal.tag) { fail Flaw.repeated_tag(animal.tag) }
    found[animal.tag] = animal
  }

  found
}

fn waiting_parent(calf: Animal, waiting: Map<Tag, Animal>) -> Tag? {
  Sex.all.filter_map(sex => calf.parent(sex)).first_where(tag => waiting.has(tag))
}
