// Who pays what.

import ../lunch { Options, split }
import ./helpers { FewDiners, Mode, PriceList, listed_price, record_split, split_meals, total_for }
import ./model { expected_breakaways }

test "a delivery fee is shared evenly" {
  expect split_meals([500, 700, 900]).shares == [700, 900, 1100]
}

test "those who earn the free delivery get the benefit" {
  expect split_meals([1500, 1500, 300]).shares == [1400, 1400, 500]
}

test "a diner who saves the others more than they cost gets a negative share" {
  // The second diner's cookie costs 50 to pick up, and earns the first one free delivery.
  expect split(2, 3000, Options {}, group => if group[0] { 3550 } else { 50 }).shares
    == [3250, -250]
}

test "a voucher that's only in the bill pays a diner who ordered nothing" {
  expect split(2, 2000 - 500, Options {}, group => if group[0] { 2000 } else { 0 }).shares
    == [1750, -250]
}

test "a voucher that's in the prices goes to the diner who could use it" {
  tip = each(0, 300)
  result = split(2, 1500 + tip, Options { tip }, group => max(total_for([2000, 0], group) - 500, 0))
  expect result.shares == [1500 + tip, 0]
}

test "twins pay within a cent of each other" (bill: u16, prices: PriceList) {
  // The price depends on how many of diners 1 and 3 there are, and not on which.
  shares = split(5, bill, Options {}, group => {
    listed_price(prices, [
      group[0],
      group[1] or group[3],
      group[2],
      group[1] and group[3],
      group[4],
    ])
  }).shares

  expect (shares[1] - shares[3]).abs() <= 1
}

test "a diner who always adds the same pays just that, however few orders are sampled" (
  meal: u16,
  prices: PriceList,
  mode: Mode,
) {
  options = mode.options()
  bill = Int(meal) + listed_price(prices, [true, true, true, true])
  shares = split(5, bill, options, group => {
    others = if group[1..].has(true) { listed_price(prices, group[1..]) } else { 0 }
    if group[0] { others + meal } else { others }
  }).shares

  expect shares[0] == meal
}

test "any menu's split keeps the rules" (
  diners: FewDiners,
  bill: u16,
  prices: PriceList,
  mode: Mode,
) {
  options = mode.options()
  (result, asked) = record_split(diners, bill, options, group => listed_price(prices, group))
  expect result.shares.size == diners and result.shares.sum() == bill
  expect Set.of(asked).size == asked.size and result.examined == asked.size
  expect result.breakaways == expected_breakaways(asked, result.shares, bill, options, prices)
}
