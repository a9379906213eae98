// What the claims on exact mode mean. None of this is built into the library.

part of exact

spec fn size_of(group: Mask, diners: Headcount) -> Int {
  range_list(0, diners).count(diner => has(group, diner))
}

// The number of orders in which `n` diners can join.
spec fn order_count(n: Int) -> Int {
  claim result >= 1

  if n <= 1 { 1 } else { n * order_count(n - 1) }
}

// What `diner` adds to the price on joining, totaled over every order in which `group` could form.
// This defines the Shapley value, and says nothing of potentials. The orders are sorted by who
// joins last. If that's `diner`, they add the same however the others joined. If it's someone else,
// they add what they do in that order of the group without that person.
spec fn added(prices: [Int], diners: Headcount, group: Mask, diner: Diner) -> Int {
  decreases (group, diners + 1)

  added_by_last(prices, diners, group, diner, diners)
}

// The same, for the orders whose last to join has a number below `end`.
spec fn added_by_last(
  prices: [Int],
  diners: Headcount,
  group: Mask,
  diner: Diner,
  end: Int,
) -> Int {
  decreases (group, end)

  if not 0 < end <= diners { return 0 }
  last = end - 1
  earlier = added_by_last(prices, diners, group, diner, last)
  if not has(group, last) { return earlier }

  others = without(group, last)
  if last != diner { return earlier + added(prices, diners, others, diner) }
  earlier
    + order_count(size_of(others, diners)) * (price_of(prices, group) - price_of(prices, others))
}

// True if swapping `a` for `b` never changes a subgroup's price.
pub spec fn are_twins(prices: [Int], diners: Headcount, a: Diner, b: Diner) -> Bool {
  every group in 0..everyone(diners) + 1 {
    if has(group, a) and has(group, b) {
      price_of(prices, without(group, a)) == price_of(prices, without(group, b))
    }
  }
}

// True if each share is less than a cent from the average over all joining orders, the spare cents
// went to the largest remainders, and twins' shares are at most a cent apart.
pub spec fn are_fair(shares: [Int], prices: [Int]) -> Bool {
  spec diners = shares.size
  1 <= diners <= max_diners and every a in 0..diners {
    rounding.is_within_a_cent(
      shares[a],
      added(prices, diners, everyone(diners), a),
      order_count(diners),
    )
      and every b in 0..diners {
        rounding.is_in_turn(
          shares,
          a,
          b,
          added(prices, diners, everyone(diners), a),
          added(prices, diners, everyone(diners), b),
          order_count(diners),
          order_count(diners),
        ) and if are_twins(prices, diners, a, b) { shares[a] - shares[b] <= 1 }
      }
  }
}

spec fn price_of(prices: [Int], group: Mask) -> Int { prices.get(group) else 0 }

// True if every price is one that the ordering tool could give.
spec fn are_cents(prices: [Int]) -> Bool {
  every cents in prices { 0 <= cents <= Int.max_value() }
}

// A subgroup as the ordering tool is given it.
spec fn members_of(group: Mask, diners: Headcount) -> List<Bool> {
  range_list(0, diners).map(diner => has(group, diner))
}

// True if the table has the bill for everyone, and the ordering tool's answer for each smaller
// group, with its tip.
pub spec fn is_price_table(prices: [Int], diners: Headcount, bill: Int, rate: TipRate) -> Bool {
  prices.size == everyone(diners) + 1
    and prices[0] == 0
    and prices[everyone(diners)] == bill
    and every group in 1..everyone(diners) {
      book.was_priced_at(members_of(group, diners), prices[group], rate)
    }
}

// True if the table has the menu's price for each group but the empty one and the whole one.
spec fn is_table_of(prices: [Int], diners: Headcount, menu: Menu) -> Bool {
  prices.size == everyone(diners) + 1
    and prices[0] == 0
    and every group in 1..everyone(diners) { menu.get(members_of(group, diners)) == prices[group] }
}
