// Why the potentials give the right shares.

part of exact

// What `scaled_potentials` works out for one subgroup.
spec fn potential(prices: [Int], diners: Headcount, group: Mask) -> Int {
  decreases (group, diners + 1)

  if group == 0 { return 0 }
  order_count(size_of(group, diners) - 1) * (prices.get(group) else 0)
    + one_short(prices, diners, group, diners)
}

// Adds up the potentials that `group` would have without each of its members who are below `end`.
spec fn one_short(prices: [Int], diners: Headcount, group: Mask, end: Int) -> Int {
  decreases (group, end)

  if not 0 < end <= diners { return 0 }
  one_short(prices, diners, group, end - 1)
    + if has(group, end - 1) { potential(prices, diners, without(group, end - 1)) } else { 0 }
}

proof fn everyone_is_in(diners: Headcount) {
  claim everyone(diners) > 0
  claim every diner in 0..diners { has(everyone(diners), diner) }
  claim size_of(everyone(diners), diners) == diners
}

proof fn falls_add_up(prices: [Int], diners: Headcount, falls: [i128]) {
  spec all = everyone(diners)

  require prices.size == all + 1, falls.size == diners
  require every diner in 0..diners {
    falls[diner]
      == potential(prices, diners, all) - diners * potential(prices, diners, without(all, diner))
  }

  claim falls.sum() == prices[all] * order_count(diners)

  everyone_is_in(diners)
  prove every n in 0..=diners {
    falls[..n].sum()
      == n * potential(prices, diners, all) - diners * one_short(prices, diners, all, n)
  }
}
