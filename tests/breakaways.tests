// Which subgroups are listed as doing better by themselves.

import ../breakaways { Breakaway }
import ../lunch { Options, Split, split }
import ./helpers { FewDiners, Mode, PriceList, listed_price, split_meals, total_for }

test "nobody would leave when ordering together only saves a fee" {
  expect split_meals([500, 700, 900]).breakaways.is_empty()
}

test "a pair that earns free delivery without the diner who's credited for it is told so" {
  result = split_meals([3000, 1500, 1500])
  expect result.shares == [2800, 1600, 1600]
  expect result.breakaways == [Breakaway { members: [false, true, true], price: 3000, saving: 200 }]
}

test "a subgroup that would pay the same isn't pointed out, but a cent is enough" {
  expect split(2, 1000, Options {}, _ => 500).breakaways.is_empty()
  expect split(2, 1001, Options {}, _ => 500).breakaways
    == [Breakaway { members: [true, false], price: 500, saving: 1 }]
}

test "a saving that's too large to report fails the split" {
  // Diners 0 and 1 each pay over half of the largest Int, since they drive up the price of any
  // group that lacks diner 4. Yet the two of them by themselves would pay nothing.
  expect split(5, Int.max_value(), Options { least_saving: each(0, Int.max_value()) }, group => {
    is_dear =
      group[0] != group[1] and not group[4] or group[0] and group[1] and group[2..].has(true)
    if is_dear { Int.max_value() } else { 0 }
  }) fails :too_large
}

test "a saving of just the least saving is listed, and a smaller one isn't" {
  (least_saving, listed) = each((50, 2), (51, 0))
  result = split(2, 330, Options { tip: 30, least_saving }, group => total_for([105, 104], group))
  expect result.shares == [166, 164] and result.breakaways.size == listed
}

test "a least saving leaves out what sampling error would list, and changes nothing else" {
  meals = List.filled(17, 1200)
  in_full = split_meals(meals)
  expect in_full.breakaways.size == 9041 and in_full.examined == 19_037

  for (least_saving, listed) in [(1, 9041), (25, 394), (42, 1), (43, 0)] {
    result = split_meals(meals, Options { least_saving })
    expect result == Split { ..in_full, breakaways: in_full.breakaways[..listed] }
  }
}

test "a least saving only drops the breakaways that would save less" (
  diners: FewDiners,
  subtotal: u16,
  tip: u16,
  least_saving: u16,
  prices: PriceList,
  mode: Mode,
) {
  bill = Int(subtotal) + tip
  var options = Options { ..mode.options(), tip }
  var expected = split(diners, bill, options, group => listed_price(prices, group))
  expected.breakaways.retain(breakaway => breakaway.saving >= least_saving)

  options.least_saving = least_saving
  expect split(diners, bill, options, group => listed_price(prices, group)) == expected
}
