// Why the potentials give the right shares, and why those keep the bounds in bounds.stet.

part of exact

proof fn everyone_is_in(prices: [Int], kinds: [Int]) {
  require is_valid_table(prices, kinds)

  spec all = everyone(kinds)
  claim all.size == kinds.size and size_of(all) == kinds.size
  claim every diner in 0..kinds.size { has(all, diner) }
  claim alike.place_of_group(kinds, all) == prices.size - 1

  alike.group_has_a_place(kinds, all)
}

proof fn falls_add_up(prices: [Int], kinds: [Int], falls: [i128]) {
  spec all = everyone(kinds)

  require is_valid_table(prices, kinds), falls.size == kinds.size
  require every diner, fall in falls { fall == fall_of(prices, kinds, all, diner) }

  claim falls.sum() == prices[prices.size - 1] * parts_per_cent

  everyone_is_in(prices, kinds)
  potential_divides(prices, kinds, all)
  prove every n in 0..=kinds.size {
    falls[..n].sum() == n * potential(prices, kinds, all) - one_short(prices, kinds, all, n)
  }
}

// How far the group's potential falls when the diner leaves.
spec fn fall_of(prices: [Int], kinds: [Int], group: [Bool], diner: Int) -> Int {
  potential(prices, kinds, group) - potential(prices, kinds, without(group, diner))
}

// On average, a member adds to a group's orders just what its potential loses when they leave.
proof fn fall_is_added(prices: [Int], kinds: [Int], group: [Bool], diner: Int) {
  require is_valid_table(prices, kinds), group.size == kinds.size, has(group, diner)
  decreases (size_of(group), group.size + 1)

  claim added(prices, kinds, group, diner) * parts_per_cent
    == fall_of(prices, kinds, group, diner) * order_count(size_of(group))

  others = without(group, diner)
  fall_is_added_by_last(prices, kinds, group, diner, group.size)
  potential_divides(prices, kinds, group)
  potential_divides(prices, kinds, others)

  // So the diner's fall is the mean of those falls, over who joins last.
  prove falls_by_last(prices, kinds, group, diner, group.size)
    == size_of(group) * fall_of(prices, kinds, group, diner)
}

// For each member below `end`, what the diner adds on average when that member joins last.
spec fn falls_by_last(prices: [Int], kinds: [Int], group: [Bool], diner: Int, end: Int) -> Int {
  spec others = without(group, diner)
  one_short(prices, kinds, group, end)
    - one_short(prices, kinds, others, end)
    + if diner < end {
      parts_per_cent * (price_of(prices, kinds, group) - price_of(prices, kinds, others))
        - potential(prices, kinds, others)
    } else {
      0
    }
}

proof fn fall_is_added_by_last(prices: [Int], kinds: [Int], group: [Bool], diner: Int, end: Int) {
  require is_valid_table(prices, kinds), group.size == kinds.size, has(group, diner)
  require 0 <= end <= group.size
  decreases (size_of(group), end)

  claim added_by_last(prices, kinds, group, diner, end) * parts_per_cent
    == falls_by_last(prices, kinds, group, diner, end) * order_count(size_of(group) - 1)

  if end > 0 {
    last = end - 1
    fall_is_added_by_last(prices, kinds, group, diner, last)
    leaving(group, diner)
    step = falls_by_last(prices, kinds, group, diner, end)
      - falls_by_last(prices, kinds, group, diner, last)
    if last == diner {
      // A diner who joins last adds the same, however the others joined.
      prove step
        == parts_per_cent
          * (price_of(prices, kinds, group) - price_of(prices, kinds, without(group, diner)))
    } else if has(group, last) {
      leaving_in_either_order(group, last, diner)
      fall_is_added(prices, kinds, without(group, last), diner)
      prove step == fall_of(prices, kinds, without(group, last), diner)
    }
  }
}

proof fn twins_have_equal_potentials(prices: [Int], kinds: [Int], group: [Bool], a: Int, b: Int) {
  require is_valid_table(prices, kinds), group.size == kinds.size, has(group, a), has(group, b)
  require are_twins(prices, kinds, a, b)
  decreases (size_of(group), group.size + 1)

  claim potential(prices, kinds, without(group, a)) == potential(prices, kinds, without(group, b))

  if a != b {
    leaving(group, a)
    twins_one_short(prices, kinds, group, a, b, group.size)
    potential_divides(prices, kinds, without(group, a))
    potential_divides(prices, kinds, without(group, b))
  }
}

// The group without `a` can lose `b`, where the one without `b` can lose `a`. Any other member who
// leaves both still leaves them a twin apart.
proof fn twins_one_short(prices: [Int], kinds: [Int], group: [Bool], a: Int, b: Int, end: Int) {
  require is_valid_table(prices, kinds), group.size == kinds.size, has(group, a), has(group, b)
  require are_twins(prices, kinds, a, b), a != b, 0 <= end <= group.size
  decreases (size_of(group), end)

  spec neither = potential(prices, kinds, without(without(group, a), b))
  claim one_short(prices, kinds, without(group, a), end) - (if b < end { neither } else { 0 })
    == one_short(prices, kinds, without(group, b), end) - (if a < end { neither } else { 0 })

  if end > 0 {
    last = end - 1
    twins_one_short(prices, kinds, group, a, b, last)
    if has(group, last) and last != a and last != b {
      twins_have_equal_potentials(prices, kinds, without(group, last), a, b)
    }
  }
}

// True if `diner` adds from `least` to `most` to each subgroup in the table.
spec fn adds_between(prices: [Int], kinds: [Int], diner: Int, least: Int, most: Int) -> Bool {
  every group: List<Bool> {
    if group.size == kinds.size and has(group, diner) {
      least
        <= price_of(prices, kinds, group) - price_of(prices, kinds, without(group, diner))
        <= most
    }
  }
}

// An average of what a diner adds can't be outside the range of what they add.
proof fn added_is_bounded(
  prices: [Int],
  kinds: [Int],
  group: [Bool],
  diner: Int,
  least: Int,
  most: Int,
) {
  require group.size == kinds.size <= max_diners, has(group, diner)
  require adds_between(prices, kinds, diner, least, most)
  decreases (size_of(group), group.size + 1)

  spec orders = order_count(size_of(group))
  claim least * orders <= added(prices, kinds, group, diner) <= most * orders

  all_are_below(group)
  added_by_last_is_bounded(prices, kinds, group, diner, least, most, group.size)
}

proof fn added_by_last_is_bounded(
  prices: [Int],
  kinds: [Int],
  group: [Bool],
  diner: Int,
  least: Int,
  most: Int,
  end: Int,
) {
  require group.size == kinds.size <= max_diners, has(group, diner), 0 <= end <= group.size
  require adds_between(prices, kinds, diner, least, most)
  decreases (size_of(group), end)

  spec each = order_count(size_of(group) - 1)
  spec orders = members_below(group, end) * each
  claim least * orders <= added_by_last(prices, kinds, group, diner, end) <= most * orders

  if end > 0 {
    last = end - 1
    added_by_last_is_bounded(prices, kinds, group, diner, least, most, last)
    if has(group, last) {
      if last != diner {
        added_is_bounded(prices, kinds, without(group, last), diner, least, most)
      } else {
        change = price_of(prices, kinds, group) - price_of(prices, kinds, without(group, diner))
        prove least * each <= each * change <= most * each
      }
    }
  }
}

// One price less another always fits in an Int, so an average of those does too.
proof fn fall_fits(prices: [Int], kinds: [Int], diner: Int) {
  require is_valid_table(prices, kinds), 0 <= diner < kinds.size

  claim -most_each() <= fall_of(prices, kinds, everyone(kinds), diner) <= most_each()

  fall_is_added(prices, kinds, everyone(kinds), diner)
  added_is_bounded(prices, kinds, everyone(kinds), diner, -Int.max_value(), Int.max_value())
}

// True if the fractions are the averages over all joining orders, which are equal for diners who
// are alike or are twins.
spec fn are_shapley_values(numerators: [Int], prices: [Int], kinds: [Int]) -> Bool {
  numerators.size == kinds.size and every a, numerator in numerators {
    added(prices, kinds, everyone(kinds), a) * parts_per_cent == numerator * order_count(kinds.size)
      and every b, other in numerators {
        if kinds[a] == kinds[b] or are_twins(prices, kinds, a, b) { numerator == other }
      }
  }
}

proof fn falls_are_averages(falls: [Int], prices: [Int], kinds: [Int]) {
  spec all = everyone(kinds)

  require is_valid_table(prices, kinds), falls.size == kinds.size
  require every diner, fall in falls {
    fall == fall_of(prices, kinds, all, diner) and fall == falls[kinds[diner]]
  }

  claim are_shapley_values(falls, prices, kinds)

  prove every diner, fall in falls {
    added(prices, kinds, all, diner) * parts_per_cent == fall * order_count(kinds.size)
  } by {
    fall_is_added(prices, kinds, all, diner)
  }

  prove every a in 0..falls.size {
    every b in 0..falls.size {
      if are_twins(prices, kinds, a, b) { falls[a] == falls[b] }
    }
  } by {
    twins_have_equal_potentials(prices, kinds, all, a, b)
  }
}

// Pooling changes nothing here, since alike diners' averages are equal already.
proof fn mean_is_the_average(numerators: [Int], prices: [Int], kinds: [Int], diner: Int) {
  require are_shapley_values(numerators, prices, kinds), 0 <= diner < kinds.size

  spec size = alike.pool_size(kinds, diner)
  claim size >= 1
  claim alike.pooled(kinds, numerators, diner) * order_count(kinds.size)
    == added(prices, kinds, everyone(kinds), diner) * (size * parts_per_cent)

  alike.is_in_own_pool(kinds, diner)
  alike.total_is_between(
    kinds,
    numerators,
    kinds[diner],
    kinds.size,
    numerators[diner],
    numerators[diner],
  )
}

proof fn rounded_averages_are_fair(shares: [Int], numerators: [Int], prices: [Int], kinds: [Int]) {
  require are_shapley_values(numerators, prices, kinds), shares.size == kinds.size
  require rounding.are_rounded_means(shares, kinds, numerators, parts_per_cent)

  claim are_fair(shares, prices, kinds)

  orders = order_count(kinds.size)
  prove every a in 0..shares.size {
    every b in 0..shares.size {
      spec by_a = added(prices, kinds, everyone(kinds), a)
      spec by_b = added(prices, kinds, everyone(kinds), b)
      rounding.is_within_a_cent(shares[a], by_a, orders)
        and rounding.is_in_turn(shares, a, b, by_a, by_b, orders, orders)
        and if are_twins(prices, kinds, a, b) { shares[a] - shares[b] <= 1 }
    }
  } by {
    mean_is_the_average(numerators, prices, kinds, a)
    mean_is_the_average(numerators, prices, kinds, b)
    rounding.denominators_make_no_difference(
      shares,
      a,
      b,
      alike.pooled(kinds, numerators, a),
      alike.pooled(kinds, numerators, b),
      alike.pool_size(kinds, a) * parts_per_cent,
      alike.pool_size(kinds, b) * parts_per_cent,
      added(prices, kinds, everyone(kinds), a),
      added(prices, kinds, everyone(kinds), b),
      orders,
    )
  }
}

proof fn price_is_known(prices: [Int], kinds: [Int], menu: Menu, group: [Bool]) {
  require is_valid_table(prices, kinds), matches_menu(prices, kinds, menu), group.size == kinds.size

  claim bounds.known_price(menu, kinds, prices[prices.size - 1], group)
    == price_of(prices, kinds, group)

  alike.group_has_a_place(kinds, group)
}

proof fn table_keeps_the_bounds(
  prices: [Int],
  kinds: [Int],
  menu: Menu,
  diner: Int,
  least: Int,
  most: Int,
) {
  require is_valid_table(prices, kinds), matches_menu(prices, kinds, menu)
  require bounds.always_adds(menu, kinds, prices[prices.size - 1], diner, least, most)

  claim adds_between(prices, kinds, diner, least, most)

  prove every group: List<Bool> {
    if group.size == kinds.size and has(group, diner) {
      least
        <= price_of(prices, kinds, group) - price_of(prices, kinds, without(group, diner))
        <= most
    }
  } by {
    price_is_known(prices, kinds, menu, group)

    // The group without the diner has a known price too, so `always_adds` applies to the two.
    price_is_known(prices, kinds, menu, without(group, diner))
  }
}

proof fn fair_shares_keep_the_bounds(shares: [Int], prices: [Int], kinds: [Int], menu: Menu) {
  require is_valid_table(prices, kinds),
    matches_menu(prices, kinds, menu),
    are_fair(shares, prices, kinds)

  spec bill = prices[prices.size - 1]
  claim bounds.are_kept(shares, menu, kinds, bill)

  prove every diner, share in shares {
    every least: Int {
      every most: Int {
        if bounds.always_adds(menu, kinds, bill, diner, least, most) { least <= share <= most }
      }
    }
  } by {
    table_keeps_the_bounds(prices, kinds, menu, diner, least, most)
    added_is_bounded(prices, kinds, everyone(kinds), diner, least, most)
  }
}
