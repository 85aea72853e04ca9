import ./animal { Animal, Tag }
import ./herds { Birth, bred, bull, cow, founder, place }

// The model is Wright's formula as a textbook gives it, on tags, with every path written out.
fn lines_up_from(animals: [Animal], tag: Str) -> List<List<Tag>> {
  var lines: List<List<Tag>> = [[tag]]
  for animal in animals.filter(it => it.tag == tag) {
    for parent in [animal.sire, animal.dam] {
      for line in lines_up_from(animals, parent else continue) { lines.push([animal.tag] + line) }
    }
  }

  lines
}

fn wright(animals: [Animal], first: Str, second: Str) -> Map<Tag, Int> {
  var parts = Map<Tag, Int>()
  other_lines = lines_up_from(animals, second)
  for a in lines_up_from(animals, first) {
    for b in other_lines {
      if a.last() != b.last() or a.count(tag => b.has(tag)) != 1 { continue }
      top = animals.first_where(animal => animal.tag == a.last()) else panic("it's in the herd")
      own = match (top.sire, top.dam) {
        (some(sire), some(dam)) => wright(animals, sire, dam).values().sum()
        else => 0
      }

      parts.get_or_insert(top.tag, 0) += (whole + own) >> (a.size + b.size - 1)
    }
  }

  parts
}

test "the figure, the trace and the gaps agree with Wright's formula" (births: List<Birth>) {
  animals = bred(births)
  kinship = Kinship.of(Pedigree.of(animals.reversed()))
  pedigree = kinship.pedigree
  youngest = animals[animals.size - 1].tag
  for other in animals {
    expected = wright(animals, youngest, other.tag)
    (a, b) = (place(pedigree, youngest), place(pedigree, other.tag))
    traced = shared_ancestors(kinship, a, b)
    expect Map.of(traced, it => (pedigree.animals[it.place].tag, Int(it.share))) == expected
    expect kinship.calf(a, b).share == expected.values().sum()
    expect kinship.calf(a, b).is_uncertain == not gaps(pedigree, a, b).is_empty()
  }
}

test "a route goes from each animal up to the ancestor, who hides his own parents" {
  pedigree = Pedigree.of([
    founder("OLD", :bull),
    bull("TOP", "OLD"),
    cow("DAM", "TOP"),
    cow("COW", dam: "DAM"),
    bull("BULL", "TOP"),
  ])
  route = Route { from_cow: [3, 2, 1], from_bull: [4, 1] }
  expect shared_ancestors(Kinship.of(pedigree), 3, 4)
    == [SharedAncestor { place: 1, share: whole / 16, routes: Routes { shortest: [route] } }]
  expect gaps(pedigree, 3, 4) == [3, 4, 2, 1]
}

test "two hundred generations of brothers and sisters can be traced" {
  var animals: List<Animal> = [founder("B0", :bull), founder("C0", :cow)]
  for n in 1..=200 {
    animals += [cow("C{n}", "B{n - 1}", "C{n - 1}"), bull("B{n}", "B{n - 1}", "C{n - 1}")]
  }

  traced = shared_ancestors(Kinship.of(Pedigree.of(animals)), 400, 401)
  expect traced.size == 400 and traced[399].routes.shortest.size == 3
  expect traced[399].routes.has_more and not traced[0].routes.has_more
}
