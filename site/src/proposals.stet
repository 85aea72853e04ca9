// Proposes bulls for the cows that have none. A search suggests them, and a proved check decides.
import json { Json }
import ./animal { Tag }
import ./assignment
import ./inbreeding { Inbreeding }
import ./kinship { Kinship }
import ./plan { Matings, Plan, doses_used }
import ./shares { Percent, whole }

pub data Policy {
  // The default is the inbreeding of a calf of first cousins.
  limit: Percent = 6.25,
  allows_uncertain: Bool = true,
}

pub Policy is Json

// As in "2" or "6.25".
pub fn Policy.limit_text(self) -> Text { shares.figure(shares.from_percent(@limit)) }

fn Policy.allows(self, calf: Inbreeding) -> Bool {
  not calf.is_held and not calf.is_over(@limit) and (@allows_uncertain or not calf.is_uncertain)
}

// The claims use these two in place of `allows`, so that a slip in it would be noticed. A Percent
// counts in ten thousandths of the whole.
pub spec fn is_within_limit(kinship: Kinship, policy: Policy, cow: Str, bull: Str) -> Bool {
  kinship.calf_of(cow, bull).share * 10_000 <= policy.limit.units * whole
}

pub spec fn suits(kinship: Kinship, policy: Policy, cow: Str, bull: Str) -> Bool {
  is_within_limit(kinship, policy, cow, bull)
    and not kinship.is_held(cow, bull)
    and (policy.allows_uncertain or not kinship.calf_of(cow, bull).is_uncertain)
}

pub fn propose(kinship: Kinship, plan: Plan, policy: Policy, cows: [Tag], bulls: [Tag]) -> Matings {
  // No proposal is over the limit.
  claim every cow, bull in result { is_within_limit(kinship, policy, cow, bull) }

  // None rests on two rows that may be one animal, whatever the policy says.
  claim every cow, bull in result { not kinship.is_held(cow, bull) }

  // Together with what's planned, they never take more of a bull's doses than there are.
  claim every bull: Tag {
    doses_used(plan.matings, bull) + doses_used(result, bull) <= plan.doses(bull)
  }

  claim every cow, bull in result {
    cows.has(cow) and bulls.has(bull) and not plan.matings.has(cow)
  }

  claim every cow, bull in result {
    policy.allows_uncertain or not kinship.calf_of(cow, bull).is_uncertain
  }

  // A cow goes without only if each bull who suits her has all of his doses planned or proposed.
  claim every cow in cows {
    plan.matings.has(cow) or result.has(cow) or every bull in bulls {
      if suits(kinship, policy, cow, bull) { doses_used(result, bull) == plan.doses_left(bull) }
    }
  }

  decide(kinship, plan, policy, cows, bulls, suggest(kinship, plan, policy, cows, bulls))
}

// Keeps the suggestions that are allowed, and then hands out any doses that they left unused. With
// a search that's right, it drops none and adds none.
fn decide(
  kinship: Kinship,
  plan: Plan,
  policy: Policy,
  cows: [Tag],
  bulls: [Tag],
  suggested: Matings,
) -> Matings {
  var accepted = Matings()
  for cow, bull in suggested {
    invariant every dam, sire in accepted { suits(kinship, policy, dam, sire) }
    invariant every sire: Tag { doses_used(accepted, sire) <= plan.doses_left(sire) }

    if plan.matings.has(cow) or not cows.has(cow) or not bulls.has(bull) { continue }
    has_dose = doses_used(accepted, bull) < plan.doses_left(bull)
    if has_dose and policy.allows(kinship.calf_of(cow, bull)) { accepted[cow] = bull }
  }

  for at, bull in bulls {
    invariant every dam, sire in accepted { suits(kinship, policy, dam, sire) }
    invariant every sire: Tag { doses_used(accepted, sire) <= plan.doses_left(sire) }
    invariant every sire in bulls[..at] {
      doses_used(accepted, sire) == plan.doses_left(sire)
        or are_served(kinship, plan, policy, cows, sire, accepted)
    }

    hand_out_spare_doses(kinship, plan, policy, cows, bull, edit accepted)
  }

  accepted
}

fn hand_out_spare_doses(
  kinship: Kinship,
  plan: Plan,
  policy: Policy,
  cows: [Tag],
  bull: Str,
  edit accepted: Matings,
) {
  proved require doses_used(accepted, bull) <= plan.doses_left(bull)
  proved require every dam, sire in accepted { suits(kinship, policy, dam, sire) }

  var spare = plan.doses_left(bull) - doses_used(accepted, bull)
  for done, cow in cows {
    invariant 0 <= spare == plan.doses_left(bull) - doses_used(accepted, bull)
    invariant every sire: Tag {
      sire == bull or doses_used(accepted, sire) == doses_used(old accepted, sire)
    }

    invariant every dam, _ in old accepted { accepted.has(dam) }
    invariant every dam, sire in accepted { suits(kinship, policy, dam, sire) }
    invariant are_served(kinship, plan, policy, cows[..done], bull, accepted)

    if spare == 0 { break }
    if plan.matings.has(cow) or accepted.has(cow) { continue }
    if not policy.allows(kinship.calf_of(cow, bull)) { continue }
    accepted[cow] = bull
    spare -= 1
  }
}

// Whether each of these cows whom the bull suits already has one.
spec fn are_served(
  kinship: Kinship,
  plan: Plan,
  policy: Policy,
  cows: [Tag],
  bull: Str,
  accepted: Matings,
) -> Bool {
  every cow in cows {
    plan.matings.has(cow) or accepted.has(cow) or not suits(kinship, policy, cow, bull)
  }
}

// Serves as many cows as it can, with as few uncertain pairings, and then the least inbreeding.
fn suggest(kinship: Kinship, plan: Plan, policy: Policy, cows: [Tag], bulls: [Tag]) -> Matings {
  // The search takes time for each bull that it's given, and a herd's bulls may be mostly
  // ancestors.
  claim before assignment.cheapest(_, doses) {
    every left in doses { left > 0 }
  }

  waiting = cows.filter(cow => not plan.matings.has(cow))
  stocked = bulls.filter(bull => plan.doses_left(bull) > 0)
  cost_of_uncertainty = (waiting.size + 1) * max_cost
  costs = waiting.map(cow => stocked.map(bull => {
    calf = kinship.calf_of(cow, bull)
    if not policy.allows(calf) { return none }
    cost = calf.share / cost_unit + tie_breaker(cow, bull)
    some(if calf.is_uncertain { cost + cost_of_uncertainty } else { cost })
  }))

  var suggested = Matings()
  for row, column in assignment.cheapest(costs, stocked.map(bull => plan.doses_left(bull))) {
    suggested[waiting[row]] = stocked[column else continue]
  }

  suggested
}

// Costs are coarser than shares, so that a whole herd's can be added up.
const cost_unit = shares.hundredth_of_a_percent >> 14
const tie_breakers = 509
const max_cost = whole / cost_unit + tie_breakers

// Many plans are equally good. A tiny fixed cost for each pairing picks the same one each time, so
// that accepting one proposal doesn't shuffle the rest.
fn tie_breaker(cow: Str, bull: Str) -> Int {
  var hash: u32 = 0
  for byte in "{cow} {bull}".bytes { hash = (hash ^ (hash >> 15) ^ byte) *% 0x9e37_79b1 }

  hash % tie_breakers
}

pub table Obstacle | label: Str {
  no_bulls         | "There's no active bull"
  held             | "Held"
  too_related      | "Every bull is over the limit"
  only_uncertain   | "Only uncertain pairings are within the limit"
  out_of_doses     | "The bulls that suit her have no doses left"
}

// Why a cow got no proposal.
pub fn obstacle(kinship: Kinship, policy: Policy, cow: Str, bulls: [Tag]) -> Obstacle {
  spec has_held = any bull in bulls { kinship.is_held(cow, bull) }
  claim (result == :no_bulls) == bulls.is_empty()
  claim (result == :held) == has_held
  claim (result is :no_bulls | :too_related)
    == (not has_held and every bull in bulls { not is_within_limit(kinship, policy, cow, bull) })

  // If `propose` left her out, then by its last claim these bulls have no doses to spare.
  claim (result == :out_of_doses)
    == (not has_held and any bull in bulls { suits(kinship, policy, cow, bull) })
  claim if result == :only_uncertain {
    not policy.allows_uncertain and every bull in bulls {
      if is_within_limit(kinship, policy, cow, bull) { kinship.calf_of(cow, bull).is_uncertain }
    }
  }

  calves = bulls.map(bull => kinship.calf_of(cow, bull))
  if calves.is_empty() { return :no_bulls }
  if calves.any(calf => calf.is_held) { return :held }
  if calves.all(calf => calf.is_over(policy.limit)) { return :too_related }
  if calves.any(calf => policy.allows(calf)) { :out_of_doses } else { :only_uncertain }
}
