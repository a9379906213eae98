// What the claims on exact mode mean. None of this is built into the library.

part of exact

spec fn everyone(kinds: [Int]) -> List<Bool> { range_list(0, kinds.size).map(_ => true) }

spec fn has(group: [Bool], diner: Int) -> Bool { group.get(diner) == true }

spec fn without(group: [Bool], diner: Int) -> List<Bool> {
  if has(group, diner) { group.with_item_at(diner, false) } else { group }
}

spec fn size_of(group: [Bool]) -> Int { group.count_of(true) }

// The number of orders in which `n` diners can join.
spec fn order_count(n: Int) -> Int {
  claim result >= 1

  if n <= 1 { 1 } else { n * order_count(n - 1) }
}

// What `diner` adds to the price on joining, totaled over every order in which `group` could form.
// This defines the Shapley value, and says nothing of potentials. The orders are sorted by who
// joins last. If that's `diner`, they add the same however the others joined. If it's someone else,
// they add what they do in that order of the group without that person.
spec fn added(prices: [Int], kinds: [Int], group: [Bool], diner: Int) -> Int {
  decreases (size_of(group), group.size + 1)

  added_by_last(prices, kinds, group, diner, group.size)
}

// The same, for the orders whose last to join has a number below `end`.
spec fn added_by_last(prices: [Int], kinds: [Int], group: [Bool], diner: Int, end: Int) -> Int {
  decreases (size_of(group), end)

  if end <= 0 { return 0 }
  last = end - 1
  earlier = added_by_last(prices, kinds, group, diner, last)
  if not has(group, last) { return earlier }

  others = without(group, last)
  if last != diner { return earlier + added(prices, kinds, others, diner) }
  earlier + order_count(size_of(others)) * (
    price_of(prices, kinds, group) - price_of(prices, kinds, others)
  )
}

// True if swapping `a` for `b` never changes a subgroup's price.
pub spec fn are_twins(prices: [Int], kinds: [Int], a: Int, b: Int) -> Bool {
  every group: List<Bool> {
    if group.size == kinds.size and has(group, a) and has(group, b) {
      price_of(prices, kinds, without(group, a)) == price_of(prices, kinds, without(group, b))
    }
  }
}

// True if each share is less than a cent from the average over all joining orders, the spare cents
// went to the largest remainders, and twins' shares are at most a cent apart.
pub spec fn are_fair(shares: [Int], prices: [Int], kinds: [Int]) -> Bool {
  spec orders = order_count(kinds.size)
  shares.size == kinds.size and every a in 0..shares.size {
    spec by_a = added(prices, kinds, everyone(kinds), a)
    rounding.is_within_a_cent(shares[a], by_a, orders) and every b in 0..shares.size {
      spec by_b = added(prices, kinds, everyone(kinds), b)
      rounding.is_in_turn(shares, a, b, by_a, by_b, orders, orders)
        and if are_twins(prices, kinds, a, b) { shares[a] - shares[b] <= 1 }
    }
  }
}

spec fn price_of(prices: [Int], kinds: [Int], group: [Bool]) -> Int {
  prices.get(alike.place_of_group(kinds, group)) else 0
}

// True if every price is one that the ordering tool could give.
spec fn are_cents(prices: [Int]) -> Bool {
  every cents in prices { 0 <= cents <= Int.max_value() }
}

spec fn is_valid_table(prices: [Int], kinds: [Int]) -> Bool {
  alike.are_kinds(kinds)
    and kinds.size <= max_diners
    and prices.size == alike.mix_count(kinds)
    and prices[0] == 0
    and are_cents(prices)
}

// True if the table has nothing for no one, the bill for everyone, and for each other group the
// ordering tool's answer about the first with its mix, with its tip.
pub spec fn matches_answers(prices: [Int], kinds: [Int], bill: Int, rate: TipRate) -> Bool {
  every group: List<Bool> {
    if group.size == kinds.size {
      spec cents = price_of(prices, kinds, group)
      if not group.has(true) {
        cents == 0
      } else if not group.has(false) {
        cents == bill
      } else {
        pricing.was_priced_at(alike.first_like(kinds, group), cents, rate)
      }
    }
  }
}

// True if the table has the menu's price for each group but the empty one and the whole one.
spec fn matches_menu(prices: [Int], kinds: [Int], menu: Menu) -> Bool {
  every group: List<Bool> {
    if pricing.is_subgroup(group, kinds.size) {
      menu.get(alike.first_like(kinds, group)) == price_of(prices, kinds, group)
    }
  }
}
