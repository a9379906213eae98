// Why every potential is a whole number of parts of a cent, and fits in an i128.

part of exact

// What `scaled_potentials` works out for one subgroup. It's defined here without dividing by the
// subgroup's size, so it's plainly a whole number.
spec fn potential(prices: [Int], kinds: [Int], group: [Bool]) -> Int {
  spread(prices, kinds, group, group.size, 0)
}

// A potential is also the total, over each set of members, of what that set's price has beyond its
// subsets', divided by its size. This goes through the sets by leaving each member below `end` out,
// or else taking the difference that they make. `taken` counts the differences so far.
spec fn spread(prices: [Int], kinds: [Int], group: [Bool], end: Int, taken: Int) -> Int {
  decreases end

  if end <= 0 {
    return part_of_a_cent(taken) * price_of(prices, kinds, group)
  }

  last = end - 1
  if not has(group, last) { return spread(prices, kinds, group, last, taken) }

  others = without(group, last)
  spread(prices, kinds, others, last, taken)
    + spread(prices, kinds, group, last, taken + 1)
    - spread(prices, kinds, others, last, taken + 1)
}

spec fn part_of_a_cent(ways: Int) -> Int {
  claim if 1 <= ways <= max_diners { result * ways == parts_per_cent } by { cases ways }

  if ways <= 0 { 0 } else { parts_per_cent / ways }
}

// Adds up the spreads that `group` would have without each of its members who are below `below`.
spec fn spreads_one_short(
  prices: [Int],
  kinds: [Int],
  group: [Bool],
  below: Int,
  end: Int,
  taken: Int,
) -> Int {
  decreases below

  if below <= 0 { return 0 }
  spreads_one_short(prices, kinds, group, below - 1, end, taken)
    + if has(group, below - 1) {
      spread(prices, kinds, without(group, below - 1), end, taken)
    } else {
      0
    }
}

// The same, for potentials.
spec fn one_short(prices: [Int], kinds: [Int], group: [Bool], below: Int) -> Int {
  spreads_one_short(prices, kinds, group, below, group.size, 0)
}

spec fn members_below(group: [Bool], end: Int) -> Int {
  claim result >= 0

  if end <= 0 { 0 } else { members_below(group, end - 1) + Int(has(group, end - 1)) }
}

proof fn all_are_below(group: [Bool]) {
  claim members_below(group, group.size) == size_of(group)
  claim (size_of(group) > 0) == group.has(true)
}

proof fn leaving(group: [Bool], member: Int) {
  require has(group, member)

  spec others = without(group, member)
  claim others.size == group.size and size_of(others) == size_of(group) - 1
  claim every end in 0..=member { members_below(others, end) == members_below(group, end) }
}

proof fn leaving_in_either_order(group: [Bool], a: Int, b: Int) {
  claim without(without(group, a), b) == without(without(group, b), a)
}

proof fn one_short_splits(
  prices: [Int],
  kinds: [Int],
  group: [Bool],
  below: Int,
  last: Int,
  taken: Int,
) {
  require 0 <= below <= last
  decreases below

  spec others = without(group, last)
  claim spreads_one_short(prices, kinds, group, below, last + 1, taken)
    == if has(group, last) {
      spreads_one_short(prices, kinds, others, below, last, taken)
        + spreads_one_short(prices, kinds, group, below, last, taken + 1)
        - spreads_one_short(prices, kinds, others, below, last, taken + 1)
    } else {
      spreads_one_short(prices, kinds, group, below, last, taken)
    }

  if below > 0 {
    one_short_splits(prices, kinds, group, below - 1, last, taken)
  }
}

proof fn spread_divides(prices: [Int], kinds: [Int], group: [Bool], end: Int, taken: Int) {
  require is_valid_table(prices, kinds),
    group.size == kinds.size,
    0 <= end <= group.size,
    taken >= 0
  require size_of(group) <= members_below(group, end) + taken <= max_diners
  decreases end

  claim (members_below(group, end) + taken) * spread(prices, kinds, group, end, taken)
    == parts_per_cent * price_of(prices, kinds, group)
      + spreads_one_short(prices, kinds, group, end, end, taken)

  if end > 0 {
    last = end - 1
    one_short_splits(prices, kinds, group, last, last, taken)
    if has(group, last) {
      others = without(group, last)
      leaving(group, last)
      spread_divides(prices, kinds, others, last, taken)
      spread_divides(prices, kinds, group, last, taken + 1)
      spread_divides(prices, kinds, others, last, taken + 1)
    } else {
      spread_divides(prices, kinds, group, last, taken)
    }
  }
}

// So the division in `scaled_potentials` leaves nothing over.
proof fn potential_divides(prices: [Int], kinds: [Int], group: [Bool]) {
  require is_valid_table(prices, kinds), group.size == kinds.size

  claim size_of(group) * potential(prices, kinds, group)
    == parts_per_cent * price_of(prices, kinds, group) + one_short(prices, kinds, group, group.size)
  claim if size_of(group) == 0 { potential(prices, kinds, group) == 0 }

  all_are_below(group)
  spread_divides(prices, kinds, group, group.size, 0)
  if size_of(group) == 0 {
    prove every end in 0..=group.size { spread(prices, kinds, group, end, 0) == 0 }
  }
}

// The most that each member can add to a potential.
spec fn most_each() -> Int { parts_per_cent * Int.max_value() }

proof fn potential_fits(prices: [Int], kinds: [Int], group: [Bool]) {
  require is_valid_table(prices, kinds), group.size == kinds.size
  decreases (size_of(group), group.size + 1)

  claim 0 <= potential(prices, kinds, group) <= size_of(group) * most_each()

  potential_divides(prices, kinds, group)
  size = size_of(group)
  if size > 0 {
    all_are_below(group)
    one_short_fits(prices, kinds, group, group.size)
  }
}

proof fn one_short_fits(prices: [Int], kinds: [Int], group: [Bool], end: Int) {
  require is_valid_table(prices, kinds), group.size == kinds.size, 0 <= end <= group.size
  decreases (size_of(group), end)

  claim 0
    <= one_short(prices, kinds, group, end)
    <= members_below(group, end) * (size_of(group) - 1) * most_each()

  if end > 0 {
    last = end - 1
    one_short_fits(prices, kinds, group, last)
    if has(group, last) { potential_fits(prices, kinds, without(group, last)) }
  }
}
