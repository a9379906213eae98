import ./tipping { TipRate }

type FewDiners = Int where 1 <= it <= 5
type FewOrders = Int where 1 <= it <= 12

test "the estimates average what each diner adds in the seed's orders" (
  diners: FewDiners,
  orders: FewOrders,
  seed: u64,
  bill: u16,
  prices: [u16; 32],
) {
  var rng = random.new(seed), order = List.filled_by(diners, diner => diner)
  var totals = List.filled(diners, i128(0))
  for _ in 0..orders {
    rng.shuffle(edit order)
    costs = List.filled_by(diners + 1, size => {
      if size == 0 { return 0 }
      Int(if size == diners { bill } else { prices[order[..size].sum(diner => 1 << diner)] })
    })

    for place, diner in order { totals[diner] += costs[place + 1] - costs[place] }
  }

  var book = Book.new(TipRate { tip: 0, bill })
  estimates = shapley_values(Roster.new(diners, []), bill, orders, seed, edit book, group => {
    Int(prices[List.filled_by(diners, diner => if group[diner] { 1 << diner } else { 0 }).sum()])
  })

  expect estimates == Fractions { numerators: totals, denominator: orders }
}

test "with labels, the estimates are the same, from one question for each mix" (
  orders: FewOrders,
  seed: u64,
  bill: u16,
  prices: [[u16; 3]; 4],
) {
  estimates = [[], [7, 9, 7, 7, 9]].map(labels => {
    var book = Book.new(TipRate { tip: 0, bill })
    values = shapley_values(Roster.new(5, labels), bill, orders, seed, edit book, group => {
      if not labels.is_empty() {
        expect group[0] >= group[2] and group[2] >= group[3] and group[1] >= group[4]
      }

      Int(prices[[0, 2, 3].count(diner => group[diner])][[1, 4].count(diner => group[diner])])
    })

    values
  })

  expect estimates[0] == estimates[1]
}
