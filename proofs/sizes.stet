// Why exact mode's numbers fit in their types.

part of exact

// A scaled potential is a weighted sum of prices. This is its weights' total, for a group of
// `size`.
spec fn weight(size: Int) -> Int {
  claim result >= 0

  if size <= 0 { 0 } else { order_count(size - 1) + size * weight(size - 1) }
}

proof fn weights_fit(size: Int) {
  require size <= max_diners

  claim order_count(size) <= Int.max_value() and weight(size) <= Int.max_value()
}

proof fn potential_fits(prices: [Int], diners: Headcount, group: Mask) {
  require are_cents(prices), group <= everyone(diners)
  decreases (group, diners + 1)

  claim 0 <= potential(prices, diners, group) <= weight(size_of(group, diners)) * Int.max_value()

  if group > 0 {
    has_a_member(diners, group)
    one_short_fits(prices, diners, group, diners)
    orders = order_count(size_of(group, diners) - 1)
    prove 0 <= orders * price_of(prices, group) <= orders * Int.max_value()
  }
}

proof fn one_short_fits(prices: [Int], diners: Headcount, group: Mask, end: Int) {
  require are_cents(prices), group <= everyone(diners), 0 <= end <= diners
  decreases (group, end)

  spec members = range_list(0, end).count(member => has(group, member))
  claim 0
    <= one_short(prices, diners, group, end)
    <= members * weight(size_of(group, diners) - 1) * Int.max_value()

  if end > 0 {
    last = end - 1
    one_short_fits(prices, diners, group, last)
    if has(group, last) {
      leaving(diners, group, last)
      potential_fits(prices, diners, without(group, last))
    }
  }
}

// Bounds each number that's worked out from a subgroup's potentials.
proof fn potentials_fit(prices: [Int], diners: Headcount, group: Mask) {
  require are_cents(prices), group <= everyone(diners)

  claim 0 <= potential(prices, diners, group) < 1 << 126
  claim every end in 0..=diners { 0 <= one_short(prices, diners, group, end) < 1 << 126 }
  claim every diner in 0..diners {
    if has(group, diner) {
      0 <= size_of(group, diners) * potential(prices, diners, without(group, diner)) < 1 << 126
    }
  }

  size = size_of(group, diners)
  weights_fit(size)
  potential_fits(prices, diners, group)
  prove size * weight(size - 1) <= weight(size)
  prove every end in 0..=diners { 0 <= one_short(prices, diners, group, end) < 1 << 126 } by {
    one_short_fits(prices, diners, group, end)
    members = range_list(0, end).count(member => has(group, member))
    prove members * weight(size - 1) <= size * weight(size - 1)
  }

  prove every diner in 0..diners {
    if has(group, diner) {
      0 <= size * potential(prices, diners, without(group, diner)) < 1 << 126
    }
  } by {
    leaving(diners, group, diner)
    prove size * potential(prices, diners, without(group, diner))
      <= size * weight(size - 1) * Int.max_value()
  }
}
