// Shares out doses at the least total cost. Cows and bulls are just positions here.

// What one cow would cost with each bull, or none for a bull that she mustn't have.
pub type Costs = List<Int?>

// The cheapest way found to use one more of a bull's doses: give it to `cow`, who gives up her own.
type Offer { cost: Int, cow: Size }

// Returns each cow's bull. It serves as many cows as can be served, and then costs the least.
pub fn cheapest(costs: [Costs], doses: [Int]) -> List<Size?> {
  // Going without is one more bull, who never runs out and costs more than all the rest together.
  nobody = doses.size
  penalty = 1 + costs.sum(row => row.filter_map(cost => cost).max() else 0)
  choices = costs.map(row => row + [some(penalty)])
  var spare: List<Int> = doses + [costs.size]
  var bulls = List<Size>()
  for _ in costs { add_cow(choices, edit bulls, edit spare) }

  bulls.map(bull => if bull == nobody { none } else { some(bull) })
}

// Serves the next cow by the cheapest chain of swaps that ends at a spare dose. Since each cow is
// added in the cheapest way, the whole stays cheapest (successive shortest paths).
fn add_cow(costs: [Costs], edit bulls: List<Size>, edit spare: List<Int>) {
  offers = find_offers(costs, bulls)
  reachable = List.filled_by(spare.size, bull => bull).filter(bull => offers[bull] is not none)
  var bull = reachable.filter(it => spare[it] > 0).min_by(it => offers[it]?.cost else 0)
    else panic("going without is always on offer")
  spare[bull] -= 1
  while offers[bull] is some(offer) and offer.cow < bulls.size {
    bull = replace(edit bulls[offer.cow], bull)
  }

  bulls.push(bull)
}

// This is Bellman-Ford. The cows so far are served at least cost, so no ring of swaps can save
// more.
fn find_offers(costs: [Costs], bulls: [Size]) -> List<Offer?> {
  var offers = costs[bulls.size].map(price => price.map(cost => Offer { cost, cow: bulls.size }))
  var has_improved = true
  while replace(edit has_improved, false) {
    for cow, held in bulls {
      (some(freeing), some(saved)) = (offers[held], costs[cow][held]) else continue
      for bull, price in costs[cow] {
        cost = freeing.cost - saved + (price else continue)
        if offers[bull] is some(best) and best.cost <= cost { continue }
        offers[bull] = Offer { cost, cow }
        has_improved = true
      }
    }
  }

  offers
}
