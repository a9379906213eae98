fn values_of(prices: [Int], labels: [Int]) -> Fractions {
  shapley_values(prices, Roster.new(labels.size, labels))
}

// Puts fractions over the denominator that `shapley_values` uses.
fn in_parts(numerators: [i128], denominator: Int) -> Fractions {
  scale = parts_per_cent / denominator
  expect scale * denominator == parts_per_cent
  Fractions {
    numerators: numerators.map(numerator => numerator * scale),
    denominator: parts_per_cent,
  }
}

test "a fee is shared evenly, and food goes to whoever ordered it" {
  // The meals cost 800, 1000 and 1200, and delivery is 300.
  values = values_of([0, 1100, 1300, 2100, 1500, 2300, 2500, 3300], [0, 1, 2])
  expect values == in_parts([900, 1100, 1300], 1)
}

test "a diner who is alone pays the whole price" {
  expect values_of([0, 950], [0]) == in_parts([950], 1)
}

// The textbook's glove game: a pair needs diner 2 and either of the others.
test "the diner that every bundle needs gets most of it" {
  expect values_of([0, 0, 0, 0, 0, 1, 1, 1], [0, 1, 2]) == in_parts([1, 1, 4], 6)
  expect values_of([0, 0, 0, 0, 1, 1], [7, 7, 9]) == in_parts([1, 1, 4], 6)
}

// Walks through every joining order that begins with `joined`, and adds up what each diner adds.
fn walk_orders(prices: [Int], joined: [Int], edit totals: Fractions) {
  diners = totals.numerators.size
  if joined.size < diners {
    for next in 0..diners {
      if not joined.has(next) { walk_orders(prices, joined + [next], edit totals) }
    }

    return
  }

  var mask = 0
  for diner in joined {
    totals.numerators[diner] += i128(prices[mask + (1 << diner)]) - prices[mask]
    mask += 1 << diner
  }

  totals.denominator += 1
}

type FewDiners = Int where 1 <= it <= 5
type AnyPrice = Int where it >= 0

test "the values match a walk through all the orders" (diners: FewDiners, drawn: [AnyPrice; 32]) {
  prices = List.filled_by(1 << diners, mask => if mask == 0 { 0 } else { Int(drawn[mask]) })
  var walked = Fractions { numerators: List.filled(diners, i128(0)), denominator: 0 }
  walk_orders(prices, [], edit walked)
  expect shapley_values(prices, Roster.new(diners, []))
    == in_parts(walked.numerators, walked.denominator)
}

type FewLabels = Int where 0 <= it <= 3

test "with labels, the values still match a walk through all the orders" (
  diners: FewDiners,
  drawn_labels: [FewLabels; 5],
  drawn: [AnyPrice; 32],
) {
  labels = List.filled_by(diners, diner => Int(drawn_labels[diner]))

  // Subgroups have the same price if they have the same labels in them.
  var price_by_mix = Map<List<Int>, Int>.of_pairs([([], 0)])
  by_mask = List.filled_by(1 << diners, mask => {
    members = List.filled_by(diners, diner => diner).filter(diner => (mask >> diner) & 1 == 1)
    price_by_mix.get_or_insert(members.map(diner => labels[diner]).sorted(), Int(drawn[mask]))
  })

  var walked = Fractions { numerators: List.filled(diners, i128(0)), denominator: 0 }
  walk_orders(by_mask, [], edit walked)

  roster = Roster.new(diners, labels)
  bill = by_mask[by_mask.size - 1]
  var book = Book.new(TipRate { tip: 0, bill })
  prices = price_every_mix(roster, bill, edit book, group => {
    by_mask[List.filled_by(diners, diner => if group[diner] { 1 << diner } else { 0 }).sum()]
  })

  expect prices.size == price_by_mix.size
  expect shapley_values(prices, roster) == in_parts(walked.numerators, walked.denominator)
}
