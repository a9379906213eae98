// Why walking through the seed's orders adds up what averages.stet says that each diner adds.

part of sampled

spec fn is_order(order: [Int], diners: Int) -> Bool {
  order.size == diners and is_permutation(order, range_list(0, diners))
}

spec fn are_within(totals: [i128], most: Int) -> Bool {
  every total in totals { -most <= total <= most }
}

// True if the menu has the seed's first `orders` orders, and the totals are what each diner adds in
// those.
spec fn are_totals(
  totals: [i128],
  menu: Menu,
  kinds: [Int],
  bill: Int,
  seed: u64,
  orders: Int,
) -> Bool {
  totals.size == kinds.size <= Size.max_items()
    and are_priced(menu, kinds, seed, kinds.size, orders)
    and every diner, total in totals {
      total == total_added(menu, kinds, bill, seed, kinds.size, orders, diner)
    }
}

// True if the menu has each mix that forms as the first `count` diners join, and only their totals
// have changed from `earlier`, by what they added.
spec fn have_joined(
  totals: [i128],
  earlier: [i128],
  menu: Menu,
  kinds: [Int],
  bill: Int,
  order: [Int],
  count: Int,
) -> Bool {
  totals.size == earlier.size
    and (every size in 1..min(count + 1, order.size) {
      menu.has(alike.first_like(kinds, first_to_join(order, size)))
    })
    and every diner, total in totals {
      spec has_joined = order.find(diner) is some(place) and place < count
      total == earlier[diner] + if has_joined { added(menu, kinds, bill, order, diner) } else { 0 }
    }
}

// What's known of the group once the diner at `place` has joined it.
proof fn next_joins(kinds: [Int], order: [Int], place: Int) {
  require alike.are_kinds(kinds), is_order(order, kinds.size), 0 <= place < order.size

  spec diner = order[place]
  claim 0 <= diner < kinds.size and order.find(diner) == place

  spec kind = kinds[diner]
  spec mix = alike.mix_of(kinds, first_to_join(order, place))
  spec group = first_to_join(order, place + 1)
  claim mix[kind] < alike.size_of(kinds, kind)
  claim alike.mix_of(kinds, group) == mix.with_item_at(kind, mix[kind] + 1)

  spec first = alike.first_like(kinds, group)
  claim first == alike.first_like(kinds, first)
  claim place == order.size - 1 or pricing.is_subgroup(first, kinds.size)

  has_each_diner_once(order)
  alike.joining(kinds, first_to_join(order, place), diner)
  alike.first_is_like(kinds, group)
  prove group[diner] and group[order[order.size - 1]] == (place == order.size - 1)
}

// More prices don't change what the diners who have joined added.
proof fn joined_stay(
  totals: [i128],
  earlier: [i128],
  smaller: Menu,
  larger: Menu,
  kinds: [Int],
  bill: Int,
  order: [Int],
  count: Int,
) {
  require 0 <= count <= order.size, pricing.is_part_of(smaller, larger)
  require have_joined(totals, earlier, smaller, kinds, bill, order, count)

  claim have_joined(totals, earlier, larger, kinds, bill, order, count)
  claim cost(larger, kinds, bill, order, count) == cost(smaller, kinds, bill, order, count)
}

// Nor do they change the totals of the orders that are done.
proof fn totals_stay(
  totals: [i128],
  smaller: Menu,
  larger: Menu,
  kinds: [Int],
  bill: Int,
  seed: u64,
  orders: Int,
) {
  require are_totals(totals, smaller, kinds, bill, seed, orders),
    pricing.is_part_of(smaller, larger)

  claim are_totals(totals, larger, kinds, bill, seed, orders)

  prove every diner, total in totals {
    total == total_added(larger, kinds, bill, seed, kinds.size, orders, diner)
  }
}

proof fn rounded_totals_are_averages(
  shares: [Int],
  totals: [i128],
  known: Menu,
  kinds: [Int],
  bill: Int,
  orders: Int,
  seed: u64,
) {
  require shares.size == totals.size, are_totals(totals, known, kinds, bill, seed, orders)
  require rounding.are_rounded_means(shares, kinds, pooling.unbounded(totals), orders)

  claim every menu: Menu {
    if pricing.is_part_of(known, menu) { are_averages(shares, menu, kinds, bill, orders, seed) }
  } by {
    totals_stay(totals, known, menu, kinds, bill, seed, orders)
    prove pooling.unbounded(totals) == totals_added(menu, kinds, bill, orders, seed)
  }
}
