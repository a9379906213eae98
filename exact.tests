test "a fee is shared evenly, and food goes to whoever ordered it" {
  // The meals cost 800, 1000 and 1200, and delivery is 300.
  values = shapley_values([0, 1100, 1300, 2100, 1500, 2300, 2500, 3300], 3)
  expect values == Fractions { numerators: [900 * 6, 1100 * 6, 1300 * 6], denominator: 6 }
}

test "a diner who is alone pays the whole price" {
  expect shapley_values([0, 950], 1) == Fractions { numerators: [950], denominator: 1 }
}

// The textbook's glove game: a pair needs diner 2 and either of the others.
test "the diner that every bundle needs gets most of it" {
  values = shapley_values([0, 0, 0, 0, 0, 1, 1, 1], 3)
  expect values == Fractions { numerators: [1, 1, 4], denominator: 6 }
}

// Walks through every joining order that begins with `joined`, and adds up what each diner adds.
fn walk_orders(prices: [Int], joined: [Int], edit totals: Fractions) {
  diners = totals.numerators.size
  if joined.size < diners {
    for next in 0..diners {
      if not joined.has(next) { walk_orders(prices, joined + [next], edit totals) }
    }

    return
  }

  var mask = 0
  for diner in joined {
    totals.numerators[diner] += i128(prices[mask + (1 << diner)]) - prices[mask]
    mask += 1 << diner
  }

  totals.denominator += 1
}

type FewDiners = Int where 1 <= it <= 5
type AnyPrice = Int where it >= 0

test "the values match a walk through all the orders" (diners: FewDiners, drawn: [AnyPrice; 32]) {
  prices = List.filled_by(1 << diners, mask => if mask == 0 { 0 } else { Int(drawn[mask]) })
  var walked = Fractions { numerators: List.filled(diners, i128(0)), denominator: 0 }
  walk_orders(prices, [], edit walked)
  expect shapley_values(prices, diners) == walked
}
