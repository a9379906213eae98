// Why one price and one potential for each mix serve every subgroup.

part of exact

proof fn mixes_are_few(kinds: [Int], end: Int) {
  require 0 <= end, kinds.size <= max_diners
  decreases end

  claim alike.mixes_below(kinds, end) <= 1 << kinds.count(kind => 0 <= kind < end)
  claim alike.mixes_below(kinds, end) <= 1 << max_diners

  if end > 0 {
    last = end - 1
    mixes_are_few(kinds, last)
    earlier = kinds.count(kind => 0 <= kind < last)
    size = alike.size_of(kinds, last)
    prove every n in 0..=kinds.size {
      kinds[..n].count(kind => 0 <= kind < end)
        == kinds[..n].count(kind => 0 <= kind < last) + alike.size_below(kinds, last, n)
    }

    shift_of_sum(earlier, size)
    product_grows(alike.mixes_below(kinds, last), size + 1, 1 << earlier, 1 << size)
  }
}

spec fn are_strides(strides: [Int], kinds: [Int]) -> Bool {
  strides.size == kinds.size
    and every diner, stride in strides { stride == alike.mixes_below(kinds, kinds[diner]) }
}

// True if the list has the potential of each group whose place is in it.
spec fn are_potentials(potentials: [i128], prices: [Int], kinds: [Int]) -> Bool {
  every group: List<Bool> {
    if group.size == kinds.size
        and potentials.get(alike.place_of_group(kinds, group)) is some(found) {
      found == potential(prices, kinds, group)
    }
  }
}

// For each diner, the potential of the mix that has one fewer of their kind than the one at
// `place`.
spec fn potentials_before(potentials: [i128], strides: [Int], place: Int) -> List<Int> {
  strides.map(stride => if potentials.get(place - stride) is some(found) { found + 0 } else { 0 })
}

proof fn table_has_one_short(
  potentials: [i128],
  prices: [Int],
  kinds: [Int],
  strides: [Int],
  group: [Bool],
  diner: Int,
) {
  spec place = alike.place_of_group(kinds, group)

  require is_valid_table(prices, kinds), are_strides(strides, kinds), group.size == kinds.size
  require are_potentials(potentials, prices, kinds), place <= potentials.size, has(group, diner)

  claim 0 <= place - strides[diner] < place
  claim potentials[place - strides[diner]] == potential(prices, kinds, without(group, diner))
  claim 0 <= potentials[place - strides[diner]] <= (max_diners - 1) * most_each()

  alike.leaving_moves_back(kinds, group, diner)
  alike.group_has_a_place(kinds, without(group, diner))
  potential_fits(prices, kinds, without(group, diner))
}

proof fn one_short_is_a_total(
  potentials: [i128],
  prices: [Int],
  kinds: [Int],
  strides: [Int],
  group: [Bool],
  end: Int,
) {
  spec place = alike.place_of_group(kinds, group)

  require is_valid_table(prices, kinds), are_strides(strides, kinds), group.size == kinds.size
  require are_potentials(potentials, prices, kinds),
    place <= potentials.size,
    0 <= end <= group.size
  decreases end

  claim one_short(prices, kinds, group, end)
    == alike.kept(group, potentials_before(potentials, strides, place))[..end].sum()

  if end > 0 {
    one_short_is_a_total(potentials, prices, kinds, strides, group, end - 1)
    if has(group, end - 1) {
      table_has_one_short(potentials, prices, kinds, strides, group, end - 1)
    }
  }
}

proof fn first_has_the_size(kinds: [Int], group: [Bool]) {
  require alike.are_kinds(kinds), group.size == kinds.size

  spec first = alike.first_like(kinds, group)
  claim size_of(first) == size_of(group)

  ones = kinds.map(_ => 1)
  alike.first_has_the_total(kinds, group, ones)
  all_are_below(group)
  all_are_below(first)
  prove every n in 0..=kinds.size {
    alike.kept(group, ones)[..n].sum() == members_below(group, n)
  }

  prove every n in 0..=kinds.size {
    alike.kept(first, ones)[..n].sum() == members_below(first, n)
  }
}

proof fn first_has_the_potential(
  potentials: [i128],
  prices: [Int],
  kinds: [Int],
  strides: [Int],
  group: [Bool],
) {
  spec place = alike.place_of_group(kinds, group)

  require is_valid_table(prices, kinds), are_strides(strides, kinds), group.size == kinds.size
  require are_potentials(potentials, prices, kinds), place <= potentials.size

  spec first = alike.first_like(kinds, group)
  claim potential(prices, kinds, group) == potential(prices, kinds, first)

  alike.first_is_like(kinds, group)
  first_has_the_size(kinds, group)
  alike.first_has_the_total(kinds, group, potentials_before(potentials, strides, place))
  one_short_is_a_total(potentials, prices, kinds, strides, group, kinds.size)
  one_short_is_a_total(potentials, prices, kinds, strides, first, kinds.size)
  prove one_short(prices, kinds, group, kinds.size) == one_short(prices, kinds, first, kinds.size)
  potential_divides(prices, kinds, group)
  potential_divides(prices, kinds, first)
}

proof fn table_grows(
  potentials: [i128],
  prices: [Int],
  kinds: [Int],
  strides: [Int],
  mix: [Int],
  next: i128,
) {
  require is_valid_table(prices, kinds),
    are_strides(strides, kinds),
    are_potentials(potentials, prices, kinds)
  require alike.is_mix(kinds, mix), alike.place_of(kinds, mix) == potentials.size
  require next == potential(prices, kinds, alike.first_with(kinds, mix))

  claim are_potentials(potentials + [next], prices, kinds)

  prove every group: List<Bool> {
    if group.size == kinds.size and alike.place_of_group(kinds, group) == potentials.size {
      next == potential(prices, kinds, group)
    }
  } by {
    alike.first_has_the_mix(kinds, mix)
    alike.same_place_same_mix(kinds, group, alike.first_with(kinds, mix))
    first_has_the_potential(potentials, prices, kinds, strides, group)
  }
}

proof fn table_begins(prices: [Int], kinds: [Int]) {
  require is_valid_table(prices, kinds)

  claim are_potentials([0], prices, kinds)

  prove every group: List<Bool> {
    if group.size == kinds.size and alike.place_of_group(kinds, group) == 0 {
      potential(prices, kinds, group) == 0
    }
  } by {
    alike.group_has_a_place(kinds, group)
    potential_divides(prices, kinds, group)
  }
}

// True if each group whose place is in the list, but the empty one, has its price from the menu.
spec fn are_from(prices: [Int], kinds: [Int], menu: Menu) -> Bool {
  every group: List<Bool> {
    if group.size == kinds.size and 0 < alike.place_of_group(kinds, group) < prices.size {
      menu.get(alike.first_like(kinds, group)) == prices[alike.place_of_group(kinds, group)]
    }
  }
}

// What's known of the subgroup that stands for a mix.
proof fn first_has_the_place(kinds: [Int], mix: [Int]) {
  require alike.are_kinds(kinds), alike.is_mix(kinds, mix)

  spec first = alike.first_with(kinds, mix)
  spec place = alike.place_of(kinds, mix)
  claim first.size == kinds.size and alike.first_like(kinds, first) == first
  claim alike.place_of_group(kinds, first) == place
  claim first.has(true) == (place > 0) and first.has(false) == (place < alike.mix_count(kinds) - 1)
  claim every group: List<Bool> {
    if alike.place_of_group(kinds, group) == place { alike.first_like(kinds, group) == first }
  } by {
    alike.first_has_the_mix(kinds, mix)
    alike.same_place_same_mix(kinds, group, first)
  }

  alike.group_has_a_place(kinds, first)
}

proof fn prices_grow(
  prices: [Int],
  kinds: [Int],
  earlier: Menu,
  later: Menu,
  mix: [Int],
  next: Int,
) {
  spec first = alike.first_with(kinds, mix)

  require alike.are_kinds(kinds),
    alike.is_mix(kinds, mix),
    alike.place_of(kinds, mix) == prices.size
  require are_from(prices, kinds, earlier), later.get(first) == next
  require every group, cents in earlier { later.get(group) == cents }

  claim are_from(prices + [next], kinds, later)

  first_has_the_place(kinds, mix)
}

proof fn table_is_complete(prices: [Int], kinds: [Int], menu: Menu, bill: Int) {
  require alike.are_kinds(kinds), prices.size == alike.mix_count(kinds) - 1
  require prices.first() == 0, are_from(prices, kinds, menu)

  claim every group: List<Bool> {
    if group.size == kinds.size {
      price_of(prices + [bill], kinds, group) == bounds.known_price(menu, kinds, bill, group)
    }
  } by {
    alike.group_has_a_place(kinds, group)
  }
}
