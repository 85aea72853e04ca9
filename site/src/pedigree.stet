// A family tree in which no animal can be its own ancestor.
import ./animal { Animal, Sex, Tag }
import ./parents_first { has_parents_first, parents_first }

// A position in a Pedigree's `animals`. It can change whenever the herd does.
pub type Place = Size

pub type Flaw =
  | repeated_tag(Tag)
  | unlisted_parent(calf: Tag, parent: Tag)
  | wrong_sex(calf: Tag, parent: Tag, needed: Sex)
  | founder_with_parent(Tag)
  // Each of these is a calf of the next, and the last is the first again.
  | ancestry_loop(List<Tag>)

// Whether these records, in whatever order, really have the flaw.
pub spec fn Flaw.is_in(self, animals: [Animal]) -> Bool {
  match self {
    :repeated_tag(tag) => any j in 0..animals.size {
      any i in 0..j { animals[i].tag == tag and animals[j].tag == tag }
    }
    :unlisted_parent(calf, parent) => names_parent(animals, calf, parent)
      and every it in animals { it.tag != parent }
    :wrong_sex(calf, parent, needed) => (any it in animals {
      it.tag == calf and it.parent(needed) == parent
    }) and any it in animals { it.tag == parent and it.sex != needed }
    :founder_with_parent(tag) => any it in animals {
      it.tag == tag and it.is_founder and (it.sire is not none or it.dam is not none)
    }
    :ancestry_loop(tags) => tags.size > 1
      and tags.first() == tags.last()
      and every i in 1..tags.size { names_parent(animals, tags[i - 1], tags[i]) }
  }
}

pub spec fn names_parent(animals: [Animal], calf: Str, parent: Str) -> Bool {
  any it in animals { it.tag == calf and it.is_calf_of(parent) }
}

pub type Pedigree { pub readonly animals: List<Animal> = [], places: Map<Tag, Place> = Map() }
  // Each tag belongs to just one animal.
  claim every place, animal in @animals { @places.get(animal.tag) == place }
  claim every tag, place in @places { place < @animals.size and @animals[place].tag == tag }
  // Parents come before their calves, which leaves no room for a loop.
  claim every place, animal in @animals {
    @is_before(animal.sire, :bull, place) and @is_before(animal.dam, :cow, place)
  }
  claim every animal in @animals {
    if animal.is_founder { animal.sire is none and animal.dam is none }
  }

spec fn Pedigree.is_before(self, parent: Tag?, sex: Sex, calf: Int) -> Bool {
  tag = parent else return true
  @places.get(tag) is some(place) and place < calf and @animals.get(place)?.sex == sex
}

pub fn Pedigree.empty() -> Pedigree { Pedigree {} }

// The animals may come in any order.
pub fn Pedigree.of(animals: [Animal]) -> Pedigree fails Flaw {
  // Every animal is kept just as it was given, with its parents, and none is added.
  claim if succeeds { is_permutation(result.animals, animals) }

  // A herd is refused only for a flaw that it really has.
  claim if fails flaw { flaw.is_in(animals) }
  claim terminates

  // A saved herd comes back in the order that it had.
  claim if succeeds and has_parents_first(animals) { result.animals == animals }

  var pedigree = Pedigree {}
  for animal in parents_first(animals) { pedigree.add(animal) }

  pedigree
}

fn Pedigree.add(edit self, animal: Animal) {
  if @places.has(animal.tag) { fail Flaw.repeated_tag(animal.tag) }
  @check_parent(animal, :bull)
  @check_parent(animal, :cow)
  @places[animal.tag] = @animals.size
  @animals.push(animal)
}

fn Pedigree.check_parent(self, calf: Animal, sex: Sex) {
  tag = calf.parent(sex) else return
  if calf.is_founder { fail Flaw.founder_with_parent(calf.tag) }
  parent = @find(tag) else fail Flaw.unlisted_parent(calf.tag, tag)
  if parent.sex != sex { fail Flaw.wrong_sex(calf.tag, tag, sex) }
}

pub fn Pedigree.place_of(self, tag: Str) -> Place? {
  claim if result is some(place) { place < @animals.size and @animals[place].tag == tag }
  claim every place, animal in @animals {
    if animal.tag == tag { result == place }
  }

  @places.get(tag)
}

pub fn Pedigree.find(self, tag: Str) -> read Animal? { @animals[try @place_of(tag)] }

// As in "Nerone". Another animal may have that name too.
pub fn Pedigree.name_or_tag(self, tag: Str) -> Text { @find(tag)?.name_or_tag() else tag }

// As in "Nerone (IT1)", or just "IT1" if he has no name.
pub fn Pedigree.name_with_tag(self, tag: Str) -> Text {
  name = @name_or_tag(tag)
  if name == tag { tag } else { "{name} ({tag})" }
}

pub fn Pedigree.active(self, sex: Sex) -> List<Tag> {
  @animals.filter(animal => animal.is_active and animal.sex == sex).map(animal => animal.tag)
}

pub fn Pedigree.parent(self, calf: Place, sex: Sex) -> Place? {
  require calf < @animals.size
  claim (result is none) == (@animals[calf].parent(sex) is none)
  claim if result is some(place) {
    place < calf and @animals[calf].parent(sex) == @animals[place].tag
  }

  @places.get(try @animals[calf].parent(sex))
}

// Those of its parents that are on record.
pub fn Pedigree.parents(self, calf: Place) -> List<Place> {
  require calf < @animals.size

  Sex.all.filter_map(sex => @parent(calf, sex))
}

// Whether each animal in `line` names the next as its sire or dam.
pub spec fn Pedigree.is_ancestry(self, line: [Place]) -> Bool {
  line.size > 0
    and (every place in line { place < @animals.size })
    and every i in 1..line.size { @animals[line[i - 1]].is_calf_of(@animals[line[i]].tag) }
}

pub proof fn no_animal_is_its_own_ancestor(pedigree: Pedigree, line: [Place], steps: Size) {
  require pedigree.is_ancestry(line) and 1 <= steps < line.size
  claim line[steps] < line[0]
  claim pedigree.animals[line[steps]].tag != pedigree.animals[line[0]].tag

  if steps > 1 { no_animal_is_its_own_ancestor(pedigree, line, steps - 1) }
}

// A herd that's a pedigree in some order has no flaw in any order, so `Pedigree.of` takes it.
pub proof fn no_sound_herd_is_refused(pedigree: Pedigree, animals: [Animal], flaw: Flaw) {
  require is_permutation(animals, pedigree.animals)
  claim not flaw.is_in(animals)

  if flaw is :ancestry_loop(tags) and flaw.is_in(animals) {
    // Each step of the loop goes to an earlier place, so it can't come back to the first.
    prove every i in 1..tags.size {
      pedigree.place_of(tags[i]) is some(parent)
        and pedigree.place_of(tags[i - 1]) is some(calf)
        and parent < calf
    }

    prove every i in 1..tags.size {
      (pedigree.place_of(tags[i]) else 0) < (pedigree.place_of(tags[0]) else 0)
    }
  }
}
