// Why a total over the diners can be taken a kind at a time.

part of alike

pub proof fn total_is_between(
  kinds: [Int],
  values: [Int],
  kind: Int,
  end: Int,
  least: Int,
  most: Int,
) {
  require values.size == kinds.size, 0 <= end <= kinds.size
  require every diner in 0..end {
    if kinds[diner] == kind { least <= values[diner] <= most }
  }

  decreases end

  spec size = size_below(kinds, kind, end)
  claim size * least <= total_below(kinds, values, kind, end) <= size * most

  if end > 0 { total_is_between(kinds, values, kind, end - 1, least, most) }
}

pub proof fn totals_stay_near(kinds: [Int], a: [Int], b: [Int], kind: Int, end: Int, most: Int) {
  require a.size == kinds.size, b.size == kinds.size, 0 <= end <= kinds.size
  require every diner in 0..end { -most <= a[diner] - b[diner] <= most }
  decreases end

  spec size = size_below(kinds, kind, end)
  claim -size * most
    <= total_below(kinds, a, kind, end) - total_below(kinds, b, kind, end)
    <= size * most

  if end > 0 { totals_stay_near(kinds, a, b, kind, end - 1, most) }
}

pub proof fn is_in_own_pool(kinds: [Int], diner: Int) {
  require 0 <= diner < kinds.size

  claim pool_size(kinds, diner) >= 1
}

spec fn total_of_kinds(kinds: [Int], values: [Int], kinds_end: Int, end: Int) -> Int {
  if kinds_end <= 0 { return 0 }
  total_of_kinds(kinds, values, kinds_end - 1, end) + total_below(kinds, values, kinds_end - 1, end)
}

proof fn kinds_have_the_total(kinds: [Int], values: [Int], end: Int) {
  require are_kinds(kinds), values.size == kinds.size, 0 <= end <= kinds.size
  decreases end

  claim total_of_kinds(kinds, values, kinds.size, end) == values[..end].sum()

  if end > 0 {
    last = end - 1
    kinds_have_the_total(kinds, values, last)
    prove every n in 0..=kinds.size {
      total_of_kinds(kinds, values, n, end)
        == total_of_kinds(kinds, values, n, last) + if kinds[last] < n { values[last] } else { 0 }
    }
  }
}

pub proof fn totals_compare(kinds: [Int], a: [Int], b: [Int]) {
  require are_kinds(kinds), a.size == kinds.size, b.size == kinds.size
  require every diner in 0..kinds.size { pooled(kinds, a, diner) <= pooled(kinds, b, diner) }

  claim a.sum() <= b.sum()

  prove every n in 0..=kinds.size {
    total_of_kinds(kinds, a, n, kinds.size) <= total_of_kinds(kinds, b, n, kinds.size)
  }

  kinds_have_the_total(kinds, a, kinds.size)
  kinds_have_the_total(kinds, b, kinds.size)
}

// The members' values, and 0 for everyone else.
pub spec fn kept(group: [Bool], values: [Int]) -> List<Int> {
  range_list(0, values.size).map(i => if group.get(i) == true { values.get(i) else 0 } else { 0 })
}

// Below any diner, the first subgroup has at least as many of a kind, and each extra one is worth
// at least `least`.
proof fn first_leads(kinds: [Int], group: [Bool], values: [Int], kind: Int, end: Int, least: Int) {
  require are_even(kinds, values), group.size == kinds.size
  require 0 <= kind < kinds.size, 0 <= end <= kinds.size
  require every diner in 0..end {
    if kinds[diner] == kind { values[diner] >= least }
  }

  decreases end

  spec first = first_like(kinds, group)
  spec extra = count_below(kinds, first, kind, end) - count_below(kinds, group, kind, end)
  claim total_below(kinds, kept(first, values), kind, end)
      - total_below(kinds, kept(group, values), kind, end)
    >= extra * least

  if end > 0 {
    last = end - 1
    if kinds[last] == kind {
      first_leads(kinds, group, values, kind, last, values[last])
      every_group_has_a_mix(kinds, group)
      first_comes_first(kinds, mix_of(kinds, group), kind, end)
      prove count_below(kinds, group, kind, end) <= count_below(kinds, group, kind, kinds.size)
      prove extra >= 0
      prove extra * values[last] >= extra * least
    } else {
      first_leads(kinds, group, values, kind, last, least)
    }
  }
}

spec fn least_of(values: [Int]) -> Int {
  claim every value in values { value >= result }

  last = values.last() else return 0
  min(least_of(values[..values.size - 1]), last)
}

pub proof fn first_has_the_most(kinds: [Int], group: [Bool], values: [Int]) {
  require are_kinds(kinds), are_even(kinds, values), group.size == kinds.size

  spec first = first_like(kinds, group)
  claim kept(group, values).sum() <= kept(first, values).sum()

  first_is_like(kinds, group)
  least = least_of(values)
  prove every diner in 0..kinds.size {
    pooled(kinds, kept(group, values), diner) <= pooled(kinds, kept(first, values), diner)
  } by {
    first_leads(kinds, group, values, kinds[diner], kinds.size, least)
    prove mix_of(kinds, first)[kinds[diner]] == mix_of(kinds, group)[kinds[diner]]
  }

  totals_compare(kinds, kept(group, values), kept(first, values))
}

// If alike diners have equal values, a group's total only depends on its mix.
pub proof fn first_has_the_total(kinds: [Int], group: [Bool], values: [Int]) {
  require are_kinds(kinds), group.size == kinds.size, values.size == kinds.size
  require every diner, kind in kinds { values[diner] == values[kind] }

  spec first = first_like(kinds, group)
  claim kept(group, values).sum() == kept(first, values).sum()

  first_is_like(kinds, group)
  prove every diner in 0..kinds.size {
    pooled(kinds, kept(group, values), diner) == pooled(kinds, kept(first, values), diner)
  } by {
    total_follows_the_count(kinds, group, values, kinds[diner], kinds.size)
    prove mix_of(kinds, first)[kinds[diner]] == mix_of(kinds, group)[kinds[diner]]
  }

  totals_compare(kinds, kept(group, values), kept(first, values))
  totals_compare(kinds, kept(first, values), kept(group, values))
}

proof fn total_follows_the_count(kinds: [Int], group: [Bool], values: [Int], kind: Int, end: Int) {
  require are_kinds(kinds),
    values.size == kinds.size,
    0 <= kind < kinds.size,
    0 <= end <= kinds.size
  require every diner, own in kinds { values[diner] == values[own] }
  decreases end

  claim total_below(kinds, kept(group, values), kind, end)
    == count_below(kinds, group, kind, end) * values[kind]

  if end > 0 { total_follows_the_count(kinds, group, values, kind, end - 1) }
}
