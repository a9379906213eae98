// Why the potentials give the right shares, and why those keep the bounds in bounds.stet.

part of exact

// What `scaled_potentials` works out for one subgroup.
spec fn potential(prices: [Int], diners: Headcount, group: Mask) -> Int {
  decreases (group, diners + 1)

  if group == 0 { return 0 }
  order_count(size_of(group, diners) - 1) * price_of(prices, group)
    + one_short(prices, diners, group, diners)
}

// Adds up the potentials that `group` would have without each of its members who are below `end`.
spec fn one_short(prices: [Int], diners: Headcount, group: Mask, end: Int) -> Int {
  decreases (group, end)

  if not 0 < end <= diners { return 0 }
  one_short(prices, diners, group, end - 1)
    + if has(group, end - 1) { potential(prices, diners, without(group, end - 1)) } else { 0 }
}

proof fn everyone_is_in(diners: Headcount) {
  claim everyone(diners) > 0
  claim every diner in 0..diners { has(everyone(diners), diner) }
  claim size_of(everyone(diners), diners) == diners
}

proof fn falls_add_up(prices: [Int], diners: Headcount, falls: [i128]) {
  spec all = everyone(diners)

  require prices.size == all + 1, falls.size == diners
  require every diner in 0..diners {
    falls[diner]
      == potential(prices, diners, all) - diners * potential(prices, diners, without(all, diner))
  }

  claim falls.sum() == prices[all] * order_count(diners)

  everyone_is_in(diners)
  prove every n in 0..=diners {
    falls[..n].sum()
      == n * potential(prices, diners, all) - diners * one_short(prices, diners, all, n)
  }
}

proof fn leaving(diners: Headcount, group: Mask, member: Diner) {
  require member < diners, has(group, member)

  claim every other in 0..max_diners {
    has(without(group, member), other) == (has(group, other) and other != member)
  }

  claim size_of(without(group, member), diners) == size_of(group, diners) - 1

  prove every other in 0..max_diners {
    has(without(group, member), other) == (has(group, other) and other != member)
  } by bits

  prove every n in 0..=diners {
    range_list(0, n).count(diner => has(without(group, member), diner))
      == range_list(0, n).count(diner => has(group, diner)) - if member < n { 1 } else { 0 }
  }
}

proof fn has_a_member(diners: Headcount, group: Mask) {
  require 0 < group <= everyone(diners)

  claim size_of(group, diners) >= 1

  prove any diner in 0..20 { diner < diners and has(group, diner) } by bits
}

proof fn is_a_subgroup(diners: Headcount, group: Mask) {
  require 0 < group < everyone(diners)

  claim book.is_subgroup(members_of(group, diners), diners)

  prove every diner in 0..diners { members_of(group, diners)[diner] == has(group, diner) }
}

proof fn masks_differ(diners: Headcount, a: Mask, b: Mask) {
  require a < b <= everyone(diners)

  claim members_of(a, diners) != members_of(b, diners)

  prove any diner in 0..20 { diner < diners and has(a, diner) != has(b, diner) } by bits
  prove every diner in 0..diners {
    members_of(a, diners)[diner] == has(a, diner) and members_of(b, diners)[diner] == has(b, diner)
  }
}

// A member adds to a group's orders just what its scaled potential loses when they leave.
proof fn fall_is_added(prices: [Int], diners: Headcount, group: Mask, diner: Diner) {
  require price_of(prices, 0) == 0, group <= everyone(diners), diner < diners, has(group, diner)
  decreases (group, diners + 1)

  claim added(prices, diners, group, diner)
    == potential(prices, diners, group)
      - size_of(group, diners) * potential(prices, diners, without(group, diner))

  others = without(group, diner)
  leaving(diners, group, diner)
  fall_is_added_by_last(prices, diners, group, diner, diners)
  if others > 0 { has_a_member(diners, others) }
}

proof fn fall_is_added_by_last(
  prices: [Int],
  diners: Headcount,
  group: Mask,
  diner: Diner,
  end: Int,
) {
  require price_of(prices, 0) == 0, group <= everyone(diners), diner < diners, has(group, diner)
  require 0 <= end <= diners
  decreases (group, end)

  spec others = without(group, diner)
  claim added_by_last(prices, diners, group, diner, end)
    == one_short(prices, diners, group, end)
      - size_of(others, diners) * one_short(prices, diners, others, end)
      + if diner < end {
        order_count(size_of(others, diners)) * (price_of(prices, group) - price_of(prices, others))
          - potential(prices, diners, others)
      } else {
        0
      }

  if end > 0 {
    last = end - 1
    fall_is_added_by_last(prices, diners, group, diner, last)
    leaving(diners, group, diner)
    if has(group, last) and last != diner {
      leaving(diners, group, last)
      fall_is_added(prices, diners, without(group, last), diner)
    }
  }
}

proof fn twins_have_equal_potentials(
  prices: [Int],
  diners: Headcount,
  group: Mask,
  a: Diner,
  b: Diner,
) {
  require group <= everyone(diners), a < diners, b < diners, has(group, a), has(group, b)
  require are_twins(prices, diners, a, b)
  decreases (group, diners + 1)

  claim potential(prices, diners, without(group, a)) == potential(prices, diners, without(group, b))

  if a != b {
    leaving(diners, group, a)
    leaving(diners, group, b)
    twins_one_short(prices, diners, group, a, b, diners)
  }
}

// The group without `a` can lose `b`, where the one without `b` can lose `a`. Any other member who
// leaves both still leaves them a twin apart.
proof fn twins_one_short(
  prices: [Int],
  diners: Headcount,
  group: Mask,
  a: Diner,
  b: Diner,
  end: Int,
) {
  require group <= everyone(diners), a < diners, b < diners, has(group, a), has(group, b)
  require are_twins(prices, diners, a, b), a != b, 0 <= end <= diners
  decreases (group, end)

  spec neither = potential(prices, diners, without(without(group, a), b))
  claim one_short(prices, diners, without(group, a), end) - (if b < end { neither } else { 0 })
    == one_short(prices, diners, without(group, b), end) - (if a < end { neither } else { 0 })

  if end > 0 {
    last = end - 1
    twins_one_short(prices, diners, group, a, b, last)
    leaving(diners, group, a)
    leaving(diners, group, b)
    if has(group, last) and last != a and last != b {
      twins_have_equal_potentials(prices, diners, without(group, last), a, b)
    }
  }
}

// True if `diner` adds from `least` to `most` to each subgroup in the table.
spec fn adds_between(
  prices: [Int],
  diners: Headcount,
  diner: Diner,
  least: Int,
  most: Int,
) -> Bool {
  every group in 0..everyone(diners) + 1 {
    if has(group, diner) {
      least <= price_of(prices, group) - price_of(prices, without(group, diner)) <= most
    }
  }
}

// An average of what a diner adds can't be outside the range of what they add.
proof fn added_is_bounded(
  prices: [Int],
  diners: Headcount,
  group: Mask,
  diner: Diner,
  least: Int,
  most: Int,
) {
  require group <= everyone(diners), diner < diners, has(group, diner)
  require adds_between(prices, diners, diner, least, most)
  decreases (group, diners + 1)

  spec orders = order_count(size_of(group, diners))
  claim least * orders <= added(prices, diners, group, diner) <= most * orders

  leaving(diners, group, diner)
  added_by_last_is_bounded(prices, diners, group, diner, least, most, diners)
}

proof fn added_by_last_is_bounded(
  prices: [Int],
  diners: Headcount,
  group: Mask,
  diner: Diner,
  least: Int,
  most: Int,
  end: Int,
) {
  require group <= everyone(diners), diner < diners, has(group, diner), 0 <= end <= diners
  require adds_between(prices, diners, diner, least, most)
  decreases (group, end)

  spec each = order_count(size_of(group, diners) - 1)
  spec orders = range_list(0, end).count(member => has(group, member)) * each
  claim least * orders <= added_by_last(prices, diners, group, diner, end) <= most * orders

  if end > 0 {
    last = end - 1
    added_by_last_is_bounded(prices, diners, group, diner, least, most, last)
    if has(group, last) {
      leaving(diners, group, last)
      if last != diner {
        added_is_bounded(prices, diners, without(group, last), diner, least, most)
      } else {
        change = price_of(prices, group) - price_of(prices, without(group, diner))
        prove least <= change <= most
        prove least * each <= each * change <= most * each
      }
    }
  }
}

proof fn price_is_known(prices: [Int], diners: Headcount, menu: Menu, bill: Int, group: Mask) {
  require is_table_of(prices, diners, menu),
    prices[everyone(diners)] == bill,
    group <= everyone(diners)

  claim bounds.known_price(menu, bill, members_of(group, diners)) == price_of(prices, group)

  everyone_is_in(diners)
  prove members_of(group, diners)[0] == has(group, 0)
  if 0 < group < everyone(diners) { is_a_subgroup(diners, group) }
}

proof fn table_keeps_the_bounds(
  prices: [Int],
  diners: Headcount,
  menu: Menu,
  bill: Int,
  diner: Diner,
  least: Int,
  most: Int,
) {
  require is_table_of(prices, diners, menu), prices[everyone(diners)] == bill, diner < diners
  require bounds.always_adds(menu, bill, diners, diner, least, most)

  claim adds_between(prices, diners, diner, least, most)

  prove every group in 0..everyone(diners) + 1 {
    if has(group, diner) {
      least <= price_of(prices, group) - price_of(prices, without(group, diner)) <= most
    }
  } by {
    leaving(diners, group, diner)
    price_is_known(prices, diners, menu, bill, group)
    price_is_known(prices, diners, menu, bill, without(group, diner))
    prove members_of(without(group, diner), diners).get(diner) == false
    prove members_of(without(group, diner), diners).with_item_at(diner, true)
      == members_of(group, diners)
  }
}

proof fn fair_shares_keep_the_bounds(shares: [Int], prices: [Int], menu: Menu, bill: Int) {
  require are_fair(shares, prices),
    is_table_of(prices, shares.size, menu),
    prices[everyone(shares.size)] == bill

  claim bounds.are_kept(shares, menu, bill)

  diners = shares.size
  everyone_is_in(diners)
  prove every diner, share in shares {
    every least: Int {
      every most: Int {
        if bounds.always_adds(menu, bill, diners, diner, least, most) { least <= share <= most }
      }
    }
  } by {
    table_keeps_the_bounds(prices, diners, menu, bill, diner, least, most)
    added_is_bounded(prices, diners, everyone(diners), diner, least, most)
  }
}
