type Few = Int where 0 <= it <= 3
type Price = Int where 0 <= it <= 20

// Tries everything, and returns the fewest cows left out, and then the least cost.
fn best_possible(costs: [Costs], doses: [Int]) -> (Int, Int) {
  row = costs.first() else return (0, 0)
  without = best_possible(costs[1..], doses)
  var best = (without.0 + 1, without.1)
  for bull, price in row {
    if doses[bull] == 0 or price is none { continue }
    rest = best_possible(costs[1..], doses[..bull] + [doses[bull] - 1] + doses[bull + 1..])
    best = min(best, (rest.0, rest.1 + (price else 0)))
  }

  best
}

test "no other way serves more cows, or costs less" (rows: List<[Price?; 3]>, stock: [Few; 3]) {
  costs = rows[..min(rows.size, 6)].map(row => row.map(price => price.map(it => Int(it))))
  doses = stock.map(it => Int(it))
  chosen = cheapest(costs, doses)
  var total = 0
  for cow, bull in chosen {
    total += costs[cow][bull else continue] else panic("it's forbidden")
  }

  expect (chosen.count(bull => bull is none), total) == best_possible(costs, doses)
  for bull, limit in doses { expect chosen.count(it => it == bull) <= limit }
}

test "a cow gives up her best bull to one who can have no other" {
  expect cheapest([[0, 9, none], [none, 0, 9], [5, none, none]], [1, 1, 1]) == [1, 2, 0]
}

test "there may be no cows or no bulls" {
  expect cheapest([], [1]).is_empty()
  expect cheapest([[]], []) == [none]
}

// That's too many to try everything, but a plan is the best just if no ring of swaps improves it.
test "no ring of swaps improves the plan for 40 cows" (rows: [[Price?; 6]; 40], stock: [u8; 6]) {
  costs = rows.map(row => row.map(price => price.map(it => Int(it))))
  doses = stock.map(it => Int(it % 12))
  chosen = cheapest(costs, doses)

  // Besides the bulls, a ring may pass through going without, and through the spare doses.
  (nobody, spare, impossible) = (6, 7, 1_000_000_000)
  var step = List.filled(8, List.filled(8, impossible))
  for cow, bull in chosen {
    prices = costs[cow] + [some(10_000)]
    held = bull else nobody
    paid = prices[held] else panic("it's forbidden")
    for other, price in prices {
      step[held][other] = min(step[held][other], (price else continue) - paid)
    }
  }

  for bull in 0..=nobody {
    step[spare][bull] = 0
    left = if bull == nobody { 1 } else { doses[bull] - chosen.count(it => it == bull) }
    expect left >= 0
    if left > 0 { step[bull][spare] = 0 }
  }

  for by_way_of in 0..8 {
    for from in 0..8 {
      for to in 0..8 {
        step[from][to] = min(step[from][to], step[from][by_way_of] + step[by_way_of][to])
      }
    }
  }

  for bull in 0..8 { expect step[bull][bull] >= 0 }
}
