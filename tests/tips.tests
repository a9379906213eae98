// How a tip is shared, and what it adds to a subgroup's price.

import ../breakaways { Breakaway }
import ../lunch { Options, Split, split }
import ../tipping { TipRate }
import ./helpers {
  FewDiners, FewLabels, Mode, PriceList, labels_from, listed_price, subgroup, total_for,
  with_delivery,
}
import ./model { with_tip }

test "a tip is shared by what people ate, and is no reason to leave" {
  tipped = split(3, 3600, Options { tip: 600 }, group => total_for([2000, 1000, 0], group))
  expect tipped.shares == [2400, 1200, 0] and tipped.breakaways.is_empty()

  only_in_bill = split(3, 3600, Options {}, group => total_for([2000, 1000, 0], group))
  expect only_in_bill.shares == [2200, 1200, 200] and only_in_bill.breakaways.size == 6
}

test "a subgroup would tip on its delivery fee too" {
  result = split(3, 5400, Options { tip: 900 }, group => with_delivery([3000, 1000, 500], group))
  expect result.shares == [3120, 1440, 840] and result.breakaways.is_empty()
}

test "a large group with equal meals shares a tip equally" {
  meals = List.filled(40, 1200)
  result = split(40, 56000, Options { tip: 8000 }, group => total_for(meals, group))
  expect result.method == :sampled
  expect result.shares == List.filled(40, 1400) and result.breakaways.is_empty()
}

test "a breakaway reports its tipped price" {
  result = split(2, 330, Options { tip: 30 }, group => total_for([105, 104], group))
  expect result.shares == [166, 164]
  expect result.breakaways == [
    Breakaway { members: [true, false], price: 116, saving: 50 },
    Breakaway { members: [false, true], price: 114, saving: 50 },
  ]
}

test "with no voucher, a subgroup that costs more than the whole group tips no more than it did" {
  rate = TipRate { tip: 600, bill: 3600 }
  expect rate.add_to(2800 + 600) == 4000 and rate.add_to(200 + 600) == 960
  expect split(2, 3600, Options { tip: 600 }, group => with_delivery([2800, 200], group)).shares
    == [3320, 280]
}

test "a huge price isn't refused if it has room for the whole group's tip" {
  answer = each(1 << 62, Int.max_value() - 100)
  result = split(2, 200, Options { tip: 100 }, _ => answer)
  expect result.shares == [100, 100] and result.breakaways.is_empty()
}

test "the largest tipped price isn't refused" {
  result = split(2, Int.max_value(), Options { tip: 1 }, _ => Int.max_value() - 1)
  expect result.shares == [1 << 62, (1 << 62) - 1] and result.breakaways.is_empty()
}

test "in exact mode, a tip that's only in the bill falls evenly on everyone" {
  expect split(3, 2700 + 301, Options {}, group => with_delivery([500, 700, 900], group)).shares
    == [801, 1000, 1200]
}

test "a tip that's only in the bill is a saving for those who would leave" {
  result = split(2, 3000 + 300, Options {}, group => if group[0] { 1000 } else { 2000 })
  expect result.breakaways.map(breakaway => breakaway.saving) == [150, 150]
}

test "a tip that's a percentage of every price is shared by what people ate" {
  result = split(2, 3000 + 300, Options {}, group => if group[0] { 1100 } else { 2200 })
  expect result.shares == [1100, 2200] and result.breakaways.is_empty()
}

// Every meal is 1400, and diner 0's voucher comes off each subgroup that has them.
fn with_voucher(voucher: Int, group: [Bool]) -> Int {
  food = 1400 * group.count(is_in => is_in)
  if group[0] { max(food - voucher, 0) } else { food }
}

fn split_with_voucher(diners: Int, voucher: Int, options: Options) -> Split {
  bill = with_voucher(voucher, List.filled(diners, true)) + options.tip
  split(diners, bill, options, group => with_voucher(voucher, group))
}

test "after a large voucher, a tip doesn't multiply the shares" {
  (voucher, tip, shares) = each(
    (4000, 0, [-1333, 767, 766]),
    (4000, 800, [-1600, 1300, 1300]),
    (4199, 800, [-1666, 1234, 1233]),
  )

  result = split_with_voucher(3, voucher, Options { tip })
  expect result.shares == shares and result.breakaways.is_empty()
}

test "after a smaller voucher, subgroups that cost less than the whole group tip at its rate" {
  result = split_with_voucher(3, 2000, Options { tip: 800 })
  expect result.shares == [-472, 1736, 1736]
  expect result.breakaways == [
    Breakaway { members: subgroup(3, [0, 1]), price: 1091, saving: 173 },
    Breakaway { members: subgroup(3, [0, 2]), price: 1091, saving: 173 },
  ]

  expect split_with_voucher(3, 1000, Options { tip: 800 }).shares == [500, 1750, 1750]
}

test "a large voucher doesn't multiply labelled shares" {
  labels = List.filled_by(20, diner => min(diner, 1))
  result = split_with_voucher(20, 27800, Options { tip: 5600, labels })
  expect result.method == :exact and result.shares == [-18330] + List.filled(19, 1270)
}

test "a large voucher doesn't multiply sampled shares" {
  result = split_with_voucher(20, 27800, Options { tip: 5600 })
  expect result.method == :sampled and result.shares[0] == -18230
  expect result.shares[1..].min() == 1192 and result.shares[1..].max() == 1333
}

test "a bill can be all tip" {
  result = split_with_voucher(3, 4200, Options { tip: 800 })
  expect result.shares == [-1133, 967, 966] and result.breakaways.is_empty()
}

test "if the bill is all tip, even a subgroup whose order is free tips all of it" {
  result = split(3, 800, Options { tip: 800 }, _ => 0)
  expect result.shares == [267, 267, 266] and result.breakaways.is_empty()
}

test "a split with a tip is that of a tool that adds the tip itself" (
  diners: FewDiners,
  subtotal: u16,
  tip: u16,
  prices: PriceList,
  mode: Mode,
) {
  bill = Int(subtotal) + tip
  options = mode.options()
  by_hand = split(diners, bill, options, group => with_tip(listed_price(prices, group), tip, bill))
  expect split(diners, bill, Options { ..options, tip }, group => listed_price(prices, group))
    == by_hand
}

test "a tip moves nobody's share by more than the tip, give or take a cent" (
  diners: FewDiners,
  drawn_labels: [FewLabels; 5]?,
  subtotal: u16,
  tip: u16,
  prices: PriceList,
  mode: Mode,
) {
  labels = labels_from(diners, drawn_labels)
  options = Options { ..mode.options(), labels }
  without = split(diners, subtotal, options, group => listed_price(prices, group))

  bill = Int(subtotal) + tip
  tipped = split(diners, bill, Options { ..options, tip }, group => listed_price(prices, group))
  expect tipped.shares.sum() == bill
  for diner, share in tipped.shares { expect (share - without.shares[diner]).abs() <= Int(tip) + 1 }
}
