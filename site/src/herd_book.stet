// Everything that the breeder has entered, as the one value that's saved and undone.
import json { Json }
import ./animal { Animal, Sex, Tag }
import ./births
import ./pedigree { Pedigree }
import ./plan { Doses, Matings, Plan, Shortage }
import ./proposals { Policy }

pub data NotActive { tag: Tag, sex: Sex }
pub data HasCalf { parent: Tag, calf: Tag }

pub type HerdBook { pub readonly pedigree: Pedigree, pub readonly plan: Plan, pub policy: Policy }

pub fn HerdBook.empty() -> HerdBook {
  HerdBook { pedigree: Pedigree.empty(), plan: Plan.empty(), policy: Policy {} }
}

// Puts `animals` in place of the herd, or fails and changes nothing. The plan follows any tags that
// were `renamed`, and loses the matings of animals that are no longer active. Two bulls that now
// have one tag pool their doses, and of two such cows, the one who had that tag keeps her mating.
pub fn HerdBook.set_animals(edit self, animals: [Animal], renamed: Map<Tag, Tag> = Map()) {
  claim if fails { identical(self, old self) }

  var next = HerdBook { pedigree: Pedigree.of(animals), plan: Plan.empty(), policy: @policy }
  births.check_generations(next.pedigree)
  for tag, doses in @plan.stock {
    bull = renamed.get(tag) else tag
    if next.pedigree.find(bull)?.sex != :bull { continue }
    pooled = Doses.of(next.plan.doses(bull) + doses) else fail Shortage.too_many_doses(bull)
    next.set_doses(bull, pooled)
  }

  for dam, sire in @plan.matings {
    (cow, bull) = (renamed.get(dam) else dam, renamed.get(sire) else sire)
    if cow != dam and next.plan.matings.has(cow) { continue }
    if next.is_active(cow, :cow) and next.is_active(bull, :bull) { next.mate(cow, bull) }
  }

  self = next
}

// A parent can't be removed, since its calves would then seem less related than they are.
pub fn HerdBook.remove(edit self, tags: [Tag]) {
  kept = @pedigree.animals.filter(animal => not tags.has(animal.tag))
  for parent in tags {
    if kept.first_where(animal => animal.is_calf_of(parent)) is some(calf) {
      fail HasCalf { parent, calf: calf.tag }
    }
  }

  @set_animals(kept)
}

fn HerdBook.is_active(self, tag: Str, sex: Sex) -> Bool {
  @pedigree.find(tag) is some(animal) and animal.is_active and animal.sex == sex
}

pub fn HerdBook.mate(edit self, cow: Str, bull: Str) {
  if not @is_active(cow, :cow) { fail NotActive { tag: cow, sex: :cow } }
  if not @is_active(bull, :bull) { fail NotActive { tag: bull, sex: :bull } }
  @plan.mate(cow, bull)
}

pub fn HerdBook.cancel_mating(edit self, cow: Str) { @plan.cancel(cow) }

pub fn HerdBook.finish_season(edit self) { @plan.finish_season() }

pub fn HerdBook.set_doses(edit self, bull: Str, doses: Doses) {
  if @pedigree.find(bull)?.sex != :bull { fail NotActive { tag: bull, sex: :bull } }
  @plan.set_doses(bull, doses)
}

pub data SavedBook {
  animals: List<Animal>,
  stock: Map<Tag, Doses>,
  matings: Matings,
  policy: Policy,
}

pub SavedBook is Json

// Loading enters everything again, so a saved book that breaks a rule is refused.
pub HerdBook is StandIn {
  fn stand_in(self) -> SavedBook {
    SavedBook {
      animals: @pedigree.animals,
      stock: @plan.stock,
      matings: @plan.matings,
      policy: @policy,
    }
  }

  fn from_stand_in(take saved: SavedBook) -> HerdBook? {
    some(load(saved)) catch _ { none }
  }
}

fn load(saved: SavedBook) -> HerdBook {
  var book = HerdBook { ..HerdBook.empty(), policy: saved.policy }
  book.set_animals(saved.animals)
  for bull, doses in saved.stock { book.set_doses(bull, doses) }
  for cow, bull in saved.matings { book.mate(cow, bull) }

  book
}
