// Everything that the breeder has entered, as the one value that's saved and undone.
import json { Json }
import time { Date }
import ./animal { Animal, Sex, Tag }
import ./births
import ./kinship { Kinship }
import ./parents_first { has_parents_first }
import ./pedigree { Flaw, Pedigree }
import ./plan { Doses, Matings, Plan, Shortage, doses_used }
import ./proposals { Policy }
import ./renaming { Renamed, tag_now }
import ./renaming_spec { are_all_from, can_pool, new_tag, pooled_doses }
import ./services { BadService, Progress, Service, is_taken }

pub data NotActive { tag: Tag, sex: Sex }
pub data HasCalf { parent: Tag, calf: Tag }

pub type HerdBook {
  pub readonly pedigree: Pedigree,
  pub readonly plan: Plan,
  // In the order that they were recorded.
  pub readonly services: List<Service>,
  pub policy: Policy,
}
  // A saved book loads only if these hold, so a change that broke one would lose the whole herd.
  claim births.has_possible_dates(@pedigree)
  claim every bull, _ in @plan.stock { is_bull(@pedigree.animals, bull) }
  claim every cow, bull in @plan.matings { can_mate(@pedigree.animals, cow, bull) }
  claim every it in @services { it.fits(@pedigree.animals) }
  // A cow with an open service is never planned.
  claim every cow, _ in @plan.matings { not is_taken(@services, cow) }

pub spec fn is_bull(herd: [Animal], tag: Str) -> Bool {
  any it in herd { it.tag == tag and it.sex == :bull }
}

pub spec fn can_mate(herd: [Animal], cow: Str, bull: Str) -> Bool {
  (any it in herd { it.tag == cow and it.sex == :cow and it.is_active })
    and any it in herd { it.tag == bull and it.sex == :bull and it.is_active }
}

pub fn HerdBook.empty() -> HerdBook {
  HerdBook { pedigree: Pedigree.empty(), plan: Plan.empty(), services: [], policy: Policy {} }
}

// Puts `animals` in place of the herd, or fails and changes nothing. The plan and the services
// follow any tags that were `renamed`, and the plan loses the matings of animals that are no longer
// active. Two bulls that now have one tag pool their doses. Of two such cows, the one who had that
// tag keeps her mating, unless either has an open service.
pub fn HerdBook.set_animals(edit self, animals: [Animal], renamed: Renamed = Map()) {
  claim if fails { identical(self, old self) } else { is_permutation(@pedigree.animals, animals) }
  claim if succeeds and has_parents_first(animals) { @pedigree.animals == animals }
  claim @policy == old @policy
  claim if succeeds { @has_doses_of(old @plan.stock.entry_list(), renamed) }
  claim if succeeds { @has_matings_of(old @plan.matings.entry_list(), renamed) }
  claim if succeeds { are_all_from(@plan.matings, old @plan.matings, renamed) }
  claim if (old @plan).stock.is_empty() { @plan.stock.is_empty() }
  claim if succeeds { @services == (old @services).map(it => it.retagged(renamed)) }
  claim if succeeds {
    every at, was in old @services {
      @services.get(at)
        == Service { ..was, cow: new_tag(renamed, was.cow), bull: new_tag(renamed, was.bull) }
    }
  }

  // It's refused only for the herd's own faults, for a service that no longer fits, or for pooling
  // too many doses.
  spec do_services_fit = every it in old @services { it.retagged(renamed).fits(animals) }
  claim if not is_sound(animals) or not do_services_fit { fails }
  claim if is_sound(animals) and do_services_fit and can_pool(old @plan, renamed) { succeeds }

  pedigree = Pedigree.of(animals)
  births.check_generations(pedigree)
  spec herd = pedigree
  retagged = @services.map(it => it.retagged(renamed))
  services.check_all_fit(retagged, pedigree)
  var next = HerdBook { pedigree, plan: Plan.empty(), services: retagged, policy: @policy }
  (stock, matings) = (@plan.stock.entry_list(), @plan.matings.entry_list())
  for at, MapEntry { key: tag, value: doses } in stock {
    invariant identical(next.pedigree, herd) and next.policy == @policy
    invariant next.services == @services.map(it => it.retagged(renamed))
    invariant next.has_doses_of(stock[..at], renamed) and next.plan.matings.is_empty()

    bull = tag_now(renamed, tag)
    if next.pedigree.find(bull)?.sex != :bull { continue }
    pooled = Doses.of(next.plan.doses(bull) + doses) else fail Shortage.too_many_doses(bull)
    next.set_doses(bull, pooled)
  }

  for at, MapEntry { key: dam, value: sire } in matings {
    invariant identical(next.pedigree, herd) and next.policy == @policy
    invariant next.services == @services.map(it => it.retagged(renamed))
    invariant next.has_doses_of(stock, renamed)
    invariant next.has_matings_of(matings[..at], renamed)
    invariant are_all_from(next.plan.matings, @plan.matings, renamed)
    invariant every bull: Tag {
      doses_used(next.plan.matings, bull)
        <= matings[..at].count(it => new_tag(renamed, it.value) == bull)
    }

    (cow, bull) = (tag_now(renamed, dam), tag_now(renamed, sire))
    proof renaming_spec.pooled_doses_suffice(@plan, renamed, bull, at + 1)
    prove doses_used(next.plan.matings, bull) < pooled_doses(stock, renamed, bull)
    if cow != dam and next.plan.matings.has(cow) { continue }
    if services.has_open(next.services, cow) { continue }
    if next.is_active(cow, :cow) and next.is_active(bull, :bull) { next.mate(cow, bull) }
  }

  self = next
}

spec fn is_sound(animals: [Animal]) -> Bool {
  births.has_possible_dates(Pedigree.of(animals)) catch _ { false }
}

// Each bull has just the doses that he had, under whatever tags.
spec fn HerdBook.has_doses_of(self, stock: [MapEntry<Tag, Doses>], renamed: Renamed) -> Bool {
  every bull: Tag {
    if is_bull(@pedigree.animals, bull) { @plan.doses(bull) == pooled_doses(stock, renamed, bull) }
  }
}

// A cow loses her mating only if she or her bull is no longer active, or she has an open service.
spec fn HerdBook.has_matings_of(self, matings: [MapEntry<Tag, Tag>], renamed: Renamed) -> Bool {
  every it in matings {
    (cow, bull) = (new_tag(renamed, it.key), new_tag(renamed, it.value))
    if can_mate(@pedigree.animals, cow, bull) and not is_taken(@services, cow) {
      @plan.matings.has(cow) and (cow != it.key or @plan.matings.get(cow) == bull)
    }
  }
}

// A parent can't be removed, since its calves would then seem less related than they are.
pub fn HerdBook.remove(edit self, tags: [Tag]) {
  claim if fails { identical(self, old self) }
  claim if succeeds {
    is_permutation(@pedigree.animals, (old @pedigree).animals.filter(it => not tags.has(it.tag)))
  }

  // The animals that stay keep their doses and their matings with each other.
  claim if succeeds { @has_doses_of(old @plan.stock.entry_list(), Map()) }
  claim if succeeds { @has_matings_of(old @plan.matings.entry_list(), Map()) }
  claim @policy == old @policy and @services == old @services

  // An animal with a service stays.
  claim if any it in old @services { tags.has(it.cow) or tags.has(it.bull) } { fails }

  kept = @pedigree.animals.filter(animal => not tags.has(animal.tag))
  for parent in tags {
    if kept.first_where(animal => animal.is_calf_of(parent)) is some(calf) {
      fail HasCalf { parent, calf: calf.tag }
    }
  }

  for tag in tags {
    if @services.any(it => it.cow == tag or it.bull == tag) { fail BadService.keeps_in_herd(tag) }
  }

  @set_animals(kept)
}

fn HerdBook.is_active(self, tag: Str, sex: Sex) -> Bool {
  @pedigree.find(tag) is some(animal) and animal.is_active and animal.sex == sex
}

pub fn HerdBook.mate(edit self, cow: Str, bull: Str) {
  claim succeeds
    == (can_mate(old @pedigree.animals, cow, bull)
      and not is_taken(old @services, cow)
      and ((old @plan).doses_left(bull) > 0 or (old @plan).matings.get(cow) == bull))
  claim if fails { identical(self, old self) } else { @plan.matings.get(cow) == bull }
  claim every other: Tag {
    other == cow or @plan.matings.get(other) == (old @plan).matings.get(other)
  }

  // It takes one dose at most, and only of this bull's.
  claim every tag: Tag {
    doses_used(@plan.matings, tag)
      <= doses_used((old @plan).matings, tag) + if tag == bull { 1 } else { 0 }
  }

  claim identical(@pedigree, old @pedigree) and identical(@plan.stock, (old @plan).stock)
  claim @policy == old @policy and @services == old @services

  @check_active(cow, bull)
  if services.has_open(@services, cow) { fail BadService.still_open(cow) }
  @plan.mate(cow, bull)
}

fn HerdBook.check_active(self, cow: Str, bull: Str) fails NotActive {
  if not @is_active(cow, :cow) { fail NotActive { tag: cow, sex: :cow } }
  if not @is_active(bull, :bull) { fail NotActive { tag: bull, sex: :bull } }
}

pub fn HerdBook.cancel_mating(edit self, cow: Str) {
  claim not @plan.matings.has(cow)
  claim every other: Tag {
    other == cow or @plan.matings.get(other) == (old @plan).matings.get(other)
  }

  claim identical(@pedigree, old @pedigree) and identical(@plan.stock, (old @plan).stock)
  claim @policy == old @policy and @services == old @services

  @plan.cancel(cow)
}

// Whether the service is allowed, apart from its dose.
spec fn HerdBook.allows(self, service: Service, today: Date) -> Bool {
  can_mate(@pedigree.animals, service.cow, service.bull)
    and service.fits(@pedigree.animals)
    and service.date <= today
    and service.may_follow(@services)
}

pub fn HerdBook.serve(edit self, cow: Str, bull: Str, date: Date, takes_dose: Bool, today: Date) {
  spec wanted = Service { cow, bull, date, takes_dose, progress: :served }
  claim succeeds
    == ((old self).allows(wanted, today)
      and (not takes_dose or (old @plan).has_dose_for(cow, bull)))
  claim if fails { identical(self, old self) } else { @services == old @services + [wanted] }
  claim if succeeds { @plan.follows_service(old @plan, cow, bull, takes_dose) }
  claim identical(@pedigree, old @pedigree) and @policy == old @policy

  // No other cow loses her mating, and by the claim on Plan, each still has her dose.
  claim every other, planned in (old @plan).matings {
    other == cow or @plan.matings.get(other) == planned
  }

  service = Service { cow, bull, date, takes_dose }
  @check_active(cow, bull)
  service.check_new(@services, @pedigree, today)
  if not @plan.serve(cow, bull, takes_dose) { fail BadService.no_dose(cow, bull) }
  @services.push(service)
}

// Records a service for every planned mating, or for none.
pub fn HerdBook.serve_planned(edit self, date: Date, today: Date) {
  claim succeeds == every cow, bull in (old @plan).matings {
    (old self).allows(Service { cow, bull, date }, today)
  }

  claim if fails { identical(self, old self) } else { @plan.matings.is_empty() }
  claim if succeeds {
    every bull: Tag { @plan.doses(bull) == (old @plan).doses_left(bull) }
  }

  claim if succeeds {
    @services
      == old @services
        + (old @plan).matings.entry_list().map(it => Service { cow: it.key, bull: it.value, date })
  }

  claim identical(@pedigree, old @pedigree) and @policy == old @policy

  planned = @plan.matings.entry_list().map(it => Service { cow: it.key, bull: it.value, date })
  for service in planned { service.check_new(@services, @pedigree, today) }
  @plan.take_planned_doses()
  @services.append(planned)
}

// Proposes bulls for those of the cows who have no open service.
pub fn HerdBook.propose(self, kinship: Kinship, cows: [Tag], bulls: [Tag]) -> Matings {
  claim every cow, _ in result { not is_taken(@services, cow) }

  // The rules for proposals hold of this book's own plan and settings.
  claim every cow, bull in result {
    proposals.suits(kinship, @policy, cow, bull) and not @plan.matings.has(cow)
  }

  claim every bull: Tag { doses_used(result, bull) <= @plan.doses_left(bull) }

  // No other cow is held back.
  claim every cow in cows {
    is_taken(@services, cow) or @plan.matings.has(cow) or result.has(cow) or every bull in bulls {
      if proposals.suits(kinship, @policy, cow, bull) {
        doses_used(result, bull) == @plan.doses_left(bull)
      }
    }
  }

  taken = services.latest_open(@services)
  proposals.propose(kinship, @plan, @policy, cows.filter(cow => not taken.has(cow)), bulls)
}

pub fn HerdBook.mark_pregnant(edit self, cow: Str) {
  claim every tag: Tag { is_taken(@services, tag) == is_taken(old @services, tag) }
  claim every it in @services {
    if it.cow == cow { it.progress != :served }
  }

  @mark(cow, :pregnant)
}

pub fn HerdBook.mark_empty(edit self, cow: Str) {
  claim every tag: Tag {
    is_taken(@services, tag) == (tag != cow and is_taken(old @services, tag))
  }

  @mark(cow, :empty)
}

// calvings.stet checks the date, and enters the calf.
pub fn HerdBook.mark_calved(edit self, cow: Str, date: Date) {
  // A cow is freed only if she's this one, and has no open service from that day on.
  claim every tag: Tag {
    is_taken(@services, tag) == any it in old @services {
      it.cow == tag and it.is_open() and (tag != cow or it.date >= date)
    }
  }

  @mark(cow, :calved(date), before: date)
}

// Gives this result to the cow's open services, or just to those that are dated `before` a day.
fn HerdBook.mark(edit self, cow: Str, progress: Progress, before: Date? = none) {
  claim @services.size == (old @services).size
  claim every at, was in old @services {
    is_marked = was.cow == cow and was.is_open() and not (before is some(day) and was.date >= day)
    @services[at] == if is_marked { Service { ..was, progress } } else { was }
  }

  claim identical(@pedigree, old @pedigree) and identical(@plan, old @plan)
  claim @policy == old @policy

  @services = @services.map(it => {
    is_in_time = not (before is some(day) and it.date >= day)
    if it.cow == cow and it.is_open() and is_in_time { Service { ..it, progress } } else { it }
  })
}

// Takes back an Empty. It ends her planned mating, as a new service would.
pub fn HerdBook.reopen_service(edit self, shown: Service) {
  claim succeeds
    == ((old @services).has(shown) and shown.progress == :empty and every it in old @services {
      not (it.cow == shown.cow and it.progress is :calved(day) and day > shown.date)
    })

  claim if fails { identical(self, old self) } else { @services.size == (old @services).size }
  claim if succeeds {
    any at, it in old @services {
      it == shown and every place, was in old @services {
        @services[place] == if place == at { Service { ..was, progress: :served } } else { was }
      }
    }
  }

  claim if succeeds {
    every cow: Tag {
      @plan.matings.get(cow) == if cow == shown.cow { none } else { (old @plan).matings.get(cow) }
    }
  }

  // The tank and the animals' records are never touched.
  claim identical(@plan.stock, (old @plan).stock) and identical(@pedigree, old @pedigree)
  claim @policy == old @policy

  // No cow is made to carry a calf from before one that she has already had.
  claim every at, was in old @services {
    every other in old @services {
      if other.cow == was.cow and other.progress is :calved(day) and was.date < day {
        @services.get(at) == was
      }
    }
  }

  at = @services.find(shown) else fail BadService.has_changed
  shown.check_may_reopen(@services)
  @plan.cancel(shown.cow)
  @services[at].progress = :served
}

// It's refused if the service is no longer as it was shown.
pub fn HerdBook.delete_service(edit self, shown: Service) {
  claim succeeds
    == ((old @services).has(shown)
      and not (shown.takes_dose and (old @plan).doses(shown.bull) == 99_999))
  claim if fails {
    identical(self, old self)
  } else {
    any at, it in old @services {
      it == shown and @services == (old @services)[..at] + (old @services)[at + 1..]
    }
  }

  claim if succeeds {
    every bull: Tag {
      @plan.doses(bull)
        == (old @plan).doses(bull) + if shown.takes_dose and bull == shown.bull { 1 } else { 0 }
    }
  }

  claim identical(@pedigree, old @pedigree) and identical(@plan.matings, (old @plan).matings)
  claim @policy == old @policy

  at = @services.find(shown) else fail BadService.has_changed
  if shown.takes_dose { @plan.return_dose(shown.bull) }
  @services.remove(at)
}

// Puts back the services of a saved book or a file, whose doses have been taken already.
pub fn HerdBook.restore_services(edit self, saved: [Service]) {
  claim succeeds
    == ((every it in saved { it.fits(old @pedigree.animals) })
      and every cow, _ in (old @plan).matings { not is_taken(saved, cow) })
  claim if fails { identical(self, old self) } else { @services == saved }
  claim identical(@pedigree, old @pedigree) and identical(@plan, old @plan)
  claim @policy == old @policy

  services.check_all_fit(saved, @pedigree)
  for cow, _ in @plan.matings {
    if services.has_open(saved, cow) { fail BadService.still_open(cow) }
  }

  @services = saved
}

pub fn HerdBook.set_doses(edit self, bull: Str, doses: Doses) {
  claim succeeds
    == (is_bull(old @pedigree.animals, bull) and doses >= doses_used((old @plan).matings, bull))
  claim if fails { identical(self, old self) } else { @plan.stock.get(bull) == doses }
  claim every other: Tag {
    other == bull or @plan.stock.get(other) == (old @plan).stock.get(other)
  }

  claim identical(@pedigree, old @pedigree) and identical(@plan.matings, (old @plan).matings)
  claim @policy == old @policy and @services == old @services

  if @pedigree.find(bull)?.sex != :bull { fail NotActive { tag: bull, sex: :bull } }
  @plan.set_doses(bull, doses)
}

pub data SavedBook {
  animals: List<Animal>,
  stock: Map<Tag, Doses>,
  matings: Matings,
  services: List<Service> = [],
  policy: Policy,
}

pub SavedBook is Json

// Loading enters everything again, so a saved book that breaks a rule is refused.
pub HerdBook is StandIn {
  fn stand_in(self) -> SavedBook {
    SavedBook {
      animals: @pedigree.animals,
      stock: @plan.stock,
      matings: @plan.matings,
      services: @services,
      policy: @policy,
    }
  }

  fn from_stand_in(take saved: SavedBook) -> HerdBook? {
    some(load(saved)) catch _ { none }
  }
}

fn load(saved: SavedBook) -> HerdBook {
  claim if succeeds and has_parents_first(saved.animals) {
    result.pedigree.animals == saved.animals
  }

  claim if is_sound(saved.animals)
      and (every bull, _ in saved.stock { is_bull(saved.animals, bull) })
      and (every cow, bull in saved.matings { can_mate(saved.animals, cow, bull) })
      and (every it in saved.services { it.fits(saved.animals) })
      and (every cow, _ in saved.matings { not is_taken(saved.services, cow) })
      and (every bull: Tag {
        doses_used(saved.matings, bull) <= (saved.stock.get(bull) else 0)
      }) {
    succeeds
  }

  claim if succeeds {
    is_permutation(result.pedigree.animals, saved.animals)
      and result.policy == saved.policy
      and result.services == saved.services
      and every tag: Tag {
        result.plan.stock.get(tag) == saved.stock.get(tag)
          and result.plan.matings.get(tag) == saved.matings.get(tag)
      }
  }

  var book = HerdBook { ..HerdBook.empty(), policy: saved.policy }
  book.set_animals(saved.animals)
  for bull, doses in saved.stock { book.set_doses(bull, doses) }
  matings = saved.matings.entry_list()
  for at, MapEntry { key: cow, value: bull } in matings {
    invariant every it in matings[..at] { book.plan.matings.get(it.key) == it.value }
    invariant every tag, sire in book.plan.matings { saved.matings.get(tag) == sire }
    invariant every tag: Tag {
      doses_used(book.plan.matings, tag) <= matings[..at].count(it => it.value == tag)
    }

    book.mate(cow, bull)
  }

  book.restore_services(saved.services)
  book
}

// Whatever she has entered is there when she opens the page again.
pub proof fn a_saved_book_always_loads(book: HerdBook) {
  claim if Pedigree.of(book.pedigree.animals) fails _ { false }

  // By the claim above, this condition leaves out only running out of memory.
  claim if Pedigree.of(book.pedigree.animals) returns _ {
    HerdBook.from_stand_in(book.stand_in()) is some(loaded)
      and loaded.pedigree.animals == book.pedigree.animals
      and loaded.policy == book.policy
      and loaded.services == book.services
      and every tag: Tag {
        loaded.plan.stock.get(tag) == book.plan.stock.get(tag)
          and loaded.plan.matings.get(tag) == book.plan.matings.get(tag)
      }
  }

  animals = book.pedigree.animals
  prove has_parents_first(animals)
  prove every flaw: Flaw { not flaw.is_in(animals) } by {
    pedigree.no_sound_herd_is_refused(book.pedigree, animals, flaw)
  }

  prove every other: Pedigree {
    if other.animals == animals { births.has_possible_dates(other) }
  } by {
    if other.animals == animals {
      births.dates_depend_only_on_the_animals(book.pedigree, other)
    }
  }
}
