type Few = Int where 0 <= it <= 3
type Price = Int where 0 <= it <= 20

// Tries everything, and returns the fewest cows left out, and then the least cost.
fn best_possible(costs: [Costs], doses: [Int]) -> (Int, Int) {
  row = costs.first() else return (0, 0)
  without = best_possible(costs[1..], doses)
  var best = (without.0 + 1, without.1)
  for bull, price in row {
    if doses[bull] == 0 or price is none { continue }
    rest = best_possible(costs[1..], doses[..bull] + [doses[bull] - 1] + doses[bull + 1..])
    best = min(best, (rest.0, rest.1 + (price else 0)))
  }

  best
}

test "no other way serves more cows, or costs less" (rows: List<[Price?; 3]>, stock: [Few; 3]) {
  costs = rows[..min(rows.size, 6)].map(row => row.map(price => price.map(it => Int(it))))
  doses = stock.map(it => Int(it))
  chosen = cheapest(costs, doses)
  var total = 0
  for cow, bull in chosen {
    total += costs[cow][bull else continue] else panic("it's forbidden")
  }

  expect (chosen.count(bull => bull is none), total) == best_possible(costs, doses)
  for bull, limit in doses { expect chosen.count(it => it == bull) <= limit }
}

test "a cow gives up her best bull to one who can have no other" {
  expect cheapest([[0, 9, none], [none, 0, 9], [5, none, none]], [1, 1, 1]) == [1, 2, 0]
}

test "there may be no cows or no bulls" {
  expect cheapest([], [1]).is_empty()
  expect cheapest([[]], []) == [none]
}
