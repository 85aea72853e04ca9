// A name alone doesn't say which animal is meant if two have it.
import unicode
import ./animal { Animal, Tag }

// The tags of the animals whose name another one has too, ignoring case.
pub fn namesakes(animals: [Animal]) -> Set<Tag> {
  named = animals.filter(it => not it.name.is_empty())
  var counts = Map<Text, Int>()
  for it in named { counts.get_or_insert(unicode.name_key(it.name), 0) += 1 }

  Set.of(named.filter(it => counts.get(unicode.name_key(it.name)) != 1).map(it => it.tag))
}

test "only a name that two animals have is shared, and neither a blank nor a tag is a name" {
  names = ["Niccolò", "", "NICCOLÒ", "", "Niccolo", "A1", "Rosa", "rosa", "Rosa"]
  animals = List.filled_by(names.size, i => Animal { tag: "A{i}", name: names[i], sex: :cow })
  expect namesakes(animals) == Set<Tag>.of(["A0", "A2", "A6", "A7", "A8"])
}
