import ./herds { Birth, bred, bull, cow, founder }

test "a calf can be listed before its parents" {
  pedigree = Pedigree.of([cow("C", "S", "D"), bull("S"), cow("D", "G"), bull("G")])
  expect pedigree.animals.map(animal => animal.tag) == ["G", "D", "S", "C"]
}

test "a loop is refused, and is spelled out without the animals that only lead to it" {
  expect Pedigree.of([bull("A", "A")]) fails :ancestry_loop(["A", "A"])
  herd = [cow("X", "A"), bull("A", dam: "B"), cow("B", "C"), bull("C", "A")]
  expect Pedigree.of(herd) fails :ancestry_loop(["A", "B", "C", "A"])
}

test "records that contradict each other are refused" {
  expect Pedigree.of([cow("A"), bull("A")]) fails :repeated_tag("A")
  expect Pedigree.of([cow("A", "B")]) fails :unlisted_parent("A", "B")
  expect Pedigree.of([cow("A", "B"), cow("B")]) fails :wrong_sex("A", "B", :bull)
  expect Pedigree.of([cow("A", "B", "B"), bull("B")]) fails :wrong_sex("A", "B", :cow)
  sired_founder = Animal { ..founder("A", :cow), sire: "B" }
  expect Pedigree.of([sired_founder, bull("B")]) fails :founder_with_parent("A")
}

test "a herd with no loop is taken whole, even youngest first" (births: List<Birth>) {
  animals = bred(births)
  pedigree = Pedigree.of(animals.reversed())
  expect pedigree.animals.size == animals.size
  expect animals.all(animal => pedigree.find(animal.tag) == animal)
}
