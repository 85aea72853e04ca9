import ./animal { Animal }
import ./herd_file
import ./herds { Birth, bred, bull, cow, founder }
import ./pedigree { Pedigree }
import ./tracing

const bulls: List<Tag> = ["X", "Y", "BOUGHT"]

// With X and Y, their calves are inbred by: X1, 25% and 0%. Y2, 0% and 12.5%. XY, 12.5% and 25%.
fn herd() -> Kinship {
  Kinship.of(Pedigree.of([
    founder("X", :bull),
    founder("Y", :bull),
    bull("BOUGHT"),
    founder("F", :cow),
    cow("X1", "X", "F"),
    cow("Y1", "Y", "F"),
    founder("Z", :bull),
    cow("Y2", "Z", "Y1"),
    cow("XY", "Y", "X1"),
  ]))
}

fn stocked(doses: [plan.Doses]) -> Plan {
  var plan = Plan.empty()
  for i, tag in bulls { plan.set_doses(tag, doses[i]) }

  plan
}

fn proposed(plan: Plan, policy: Policy, cows: [Tag]) -> Text {
  propose(herd(), plan, policy, cows, bulls).map((dam, sire) => "{dam}:{sire}").join(" ")
}

test "the least inbred bull is proposed, unless that would leave another cow out" {
  expect proposed(stocked([2, 2, 0]), Policy { limit: 25 }, ["X1", "Y2"]) == "X1:Y Y2:X"
  expect proposed(stocked([1, 1, 0]), Policy { limit: 12.5 }, ["Y2", "XY"]) == "Y2:Y XY:X"
  expect proposed(stocked([1, 1, 0]), Policy { limit: 12.49 }, ["Y2", "XY"]) == "Y2:X"
}

test "a planned mating keeps its cow and its dose" {
  var plan = stocked([1, 1, 0])
  plan.mate("F", "Y")
  expect proposed(plan, Policy {}, ["F", "X1", "Y1"]) == "Y1:X"
}

test "an uncertain pairing is a last resort, and only if it's allowed" {
  expect proposed(stocked([0, 1, 1]), Policy { limit: 12.5 }, ["Y2"]) == "Y2:Y"
  expect proposed(stocked([0, 1, 1]), Policy {}, ["Y2"]) == "Y2:BOUGHT"
  expect proposed(stocked([0, 1, 1]), Policy { allows_uncertain: false }, ["Y2"]) == ""
}

test "a cow who's left out is told why" {
  careful = Policy { allows_uncertain: false }
  expect obstacle(herd(), careful, "XY", []) == :no_bulls
  expect obstacle(herd(), careful, "XY", ["X", "Y"]) == :too_related
  expect obstacle(herd(), careful, "XY", bulls) == :only_uncertain
  expect obstacle(herd(), careful, "X1", bulls) == :out_of_doses
}

test "accepting one of the example's proposals leaves the others as they were" {
  var book = herd_file.example()
  kinship = Kinship.of(book.pedigree)
  (dams, sires) = (book.pedigree.active(:cow), book.pedigree.active(:bull))
  var remaining = propose(kinship, book.plan, book.policy, dams, sires)
  expect remaining.size >= 10
  for dam, sire in copy remaining {
    book.mate(dam, sire)
    remaining.swap_remove(dam)
    expect propose(kinship, book.plan, book.policy, dams, sires) == remaining
  }
}

test "whatever the search suggests, the rules are kept and no dose is wasted" {
  plan = stocked([1, 1, 0])
  cows: List<Tag> = ["X1", "Y2", "XY"]
  by_the_rules = Map.of(["Y2", "X1"], dam => (Tag(dam), Tag(if dam == "Y2" { "X" } else { "Y" })))
  for wrong in ["X", "Y", "BOUGHT", "NOBODY"] {
    suggested = Map.of(cows + ["F"], dam => (dam, Tag(wrong)))
    expect decide(herd(), plan, Policy {}, cows, bulls, suggested) == by_the_rules
  }

  expect decide(herd(), plan, Policy {}, cows, bulls, Map()) == by_the_rules
}

type Few = Int where 0 <= it <= 3

// How good a set of proposals is. Less is better, in the order of the fields.
type Score = (Int, Int, Int)

fn with_calf(score: Score, calf: Inbreeding) -> Score {
  (score.0, score.1 + Int(calf.is_uncertain), score.2 + calf.share)
}

// Tries everything, for the fewest cows left out, then uncertain pairings, then total inbreeding.
fn best_score(kinship: Kinship, policy: Policy, dams: [Tag], doses: Map<Tag, Int>) -> Score {
  dam = dams.first() else return (0, 0, 0)
  without = best_score(kinship, policy, dams[1..], doses)
  var best = (without.0 + 1, without.1, without.2)
  for sire, left in doses {
    calf = kinship.calf_of(dam, sire)
    is_over = i128(calf.share) * 10_000 > i128(policy.limit.units) * whole
    if left == 0 or is_over or (calf.is_uncertain and not policy.allows_uncertain) { continue }
    var rest = copy doses
    rest[sire] = left - 1
    best = min(best, with_calf(best_score(kinship, policy, dams[1..], rest), calf))
  }

  best
}

fn youngest(tags: [Tag], most: Int) -> List<Tag> { tags[max(0, tags.size - most)..] }

const limits: List<Percent> = [0, 6.25, 12.5, 18.75, 25, 100]

test "no other proposals serve more cows, with fewer uncertain pairings, or less inbreeding" (
  births: [Birth; 12],
  stock: [Few; 3],
  limit: u8,
  allows_uncertain: Bool,
  is_one_planned: Bool,
) {
  pedigree = Pedigree.of(bred(births))
  kinship = Kinship.of(pedigree)
  (dams, sires) = (youngest(pedigree.active(:cow), 5), youngest(pedigree.active(:bull), 3))
  policy = Policy { limit: limits[limit % limits.size], allows_uncertain }
  var plan = Plan.empty()
  for i, sire in sires { plan.set_doses(sire, stock[i]) }
  if is_one_planned and stock[0] > 0 { plan.mate(dams[0], sires[0]) }

  chosen = propose(kinship, plan, policy, dams, sires)
  waiting = dams.filter(dam => not plan.matings.has(dam))
  var score: Score = (waiting.size - chosen.size, 0, 0)
  for dam, sire in chosen { score = with_calf(score, kinship.calf_of(dam, sire)) }
  best = best_score(kinship, policy, waiting, Map.of(sires, it => (it, plan.doses_left(it))))
  expect (score.0, score.1) == (best.0, best.1)

  // The README allows 0.001% a cow.
  expect 0 <= score.2 - best.2 <= chosen.size * (whole / 100_000)

  // The search found these by itself, and they can all be accepted.
  expect chosen == suggest(kinship, plan, policy, dams, sires)
  for dam, sire in chosen { plan.mate(dam, sire) }
}

// Gives one animal a name, and a second row under that name, which takes some of its calves.
fn with_second_row(animals: [Animal], place: Size, is_moved: [Bool]) -> List<Animal> {
  twin = animals[place]
  var rows = animals + [Animal { ..founder("TWIN", twin.sex), is_active: false }]
  rows[place].name = "Twin"
  for i, calf in animals {
    if is_moved[i] and calf.sire == twin.tag { rows[i].sire = "TWIN" }
    if is_moved[i] and calf.dam == twin.tag { rows[i].dam = "TWIN" }
  }

  rows
}

test "an animal's second row never gets a wrong figure trusted or proposed" (
  births: [Birth; 12],
  which: u8,
  is_moved: [Bool; 16],
  policy: Policy,
) {
  animals = bred(births)
  truth = Kinship.of(Pedigree.of(animals))
  on_record = Kinship.of(Pedigree.of(with_second_row(animals, which % animals.size, is_moved)))
  for sire in truth.pedigree.active(:bull) {
    var plan = Plan.empty()
    plan.set_doses(sire, 16)
    dams = truth.pedigree.active(:cow)
    chosen = propose(on_record, plan, policy, dams, [sire])
    for dam in dams {
      (shown, real) = (on_record.calf_of(dam, sire), truth.calf_of(dam, sire))
      expect shown == real
        or (shown.is_uncertain and shown.share <= real.share and not chosen.has(dam))
    }
  }
}

fn comes_from(animals: [Animal], tag: Str, ancestor: Str) -> Bool {
  tag == ancestor or animals.any(it => {
    (animals.first_where(calf => calf.tag == tag)?.is_calf_of(it.tag) else false)
      and comes_from(animals, it.tag, ancestor)
  })
}

test "two rows hold just their own and their descendants' pairings, and are given as the reason" (
  births: [Birth; 12],
  which: u8,
  is_moved: [Bool; 16],
) {
  rows = with_second_row(bred(births), which % 16, is_moved)
  kinship = Kinship.of(Pedigree.of(rows.reversed()))
  held = rows
    .map(it => it.tag)
    .filter(tag => comes_from(rows, tag, "TWIN") or comes_from(rows, tag, "A{which % 16}"))
  for sire in kinship.pedigree.active(:bull) {
    var plan = Plan.empty()
    plan.set_doses(sire, 16)
    dams = kinship.pedigree.active(:cow)
    chosen = propose(kinship, plan, Policy { limit: 100 }, dams, [sire])
    for dam in dams {
      is_on_hold = held.has(dam) or held.has(sire)
      expect chosen.has(dam) == not is_on_hold
      expect (obstacle(kinship, Policy {}, dam, [sire]) == :held) == is_on_hold
      expect tracing.holding(kinship, dam, [sire]).size == Int(is_on_hold)
    }
  }
}
