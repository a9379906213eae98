// Why an average over joining orders is between the least and the most that a diner adds.

part of sampled

proof fn has_each_diner_once(order: [Int]) {
  require is_permutation(order, range_list(0, order.size))

  claim every place, diner in order { 0 <= diner < order.size and order.find(diner) == place }
  claim every diner in 0..order.size { order.find(diner) is not none }
}

proof fn cost_is_known(menu: Menu, kinds: [Int], bill: Int, order: [Int], count: Int) {
  require is_permutation(order, range_list(0, order.size)), is_priced(menu, kinds, order)
  require 0 <= count <= order.size, order.size >= 1

  claim bounds.known_price(menu, kinds, bill, first_to_join(order, count))
    == cost(menu, kinds, bill, order, count)

  group = first_to_join(order, count)
  prove group[order[0]] == (count > 0)
  prove group[order[order.size - 1]] == (count == order.size)
}

proof fn added_is_bounded(
  menu: Menu,
  kinds: [Int],
  bill: Int,
  order: [Int],
  diner: Int,
  least: Int,
  most: Int,
) {
  require order.size == kinds.size <= Size.max_items(), 0 <= diner < order.size
  require is_permutation(order, range_list(0, order.size)), is_priced(menu, kinds, order)
  require bounds.always_adds(menu, kinds, bill, diner, least, most)

  claim least <= added(menu, kinds, bill, order, diner) <= most

  has_each_diner_once(order)
  place = order.find(diner) else 0
  cost_is_known(menu, kinds, bill, order, place)

  // The group that the diner's joining makes has a known price too.
  cost_is_known(menu, kinds, bill, order, place + 1)

  // It is the earlier group with the diner added, so `always_adds` applies to the two.
  prove first_to_join(order, place).with_item_at(diner, true) == first_to_join(order, place + 1)
}

proof fn total_is_bounded(
  menu: Menu,
  kinds: [Int],
  bill: Int,
  seed: u64,
  diners: Int,
  orders: Int,
  diner: Int,
  least: Int,
  most: Int,
) {
  require 0 <= diner < diners <= Size.max_items(), kinds.size == diners, orders >= 0
  require are_priced(menu, kinds, seed, diners, orders)
  require bounds.always_adds(menu, kinds, bill, diner, least, most)
  decreases orders

  claim least * orders
    <= total_added(menu, kinds, bill, seed, diners, orders, diner)
    <= most * orders

  if orders > 0 {
    total_is_bounded(menu, kinds, bill, seed, diners, orders - 1, diner, least, most)
    added_is_bounded(menu, kinds, bill, draw(seed, diners, orders).order, diner, least, most)
  }
}

proof fn averages_keep_the_bounds(shares: [Int], kinds: [Int], bill: Int, orders: Int, seed: u64) {
  require orders >= 1, alike.are_kinds(kinds)

  claim every menu: Menu {
    if are_averages(shares, menu, kinds, bill, orders, seed) {
      bounds.are_kept(shares, menu, kinds, bill)
    }
  } by {
    averages_on_one_menu(shares, menu, kinds, bill, orders, seed)
  }
}

proof fn averages_on_one_menu(
  shares: [Int],
  menu: Menu,
  kinds: [Int],
  bill: Int,
  orders: Int,
  seed: u64,
) {
  require orders >= 1, alike.are_kinds(kinds), are_averages(shares, menu, kinds, bill, orders, seed)

  claim bounds.are_kept(shares, menu, kinds, bill)

  prove every diner, share in shares {
    every least: Int {
      every most: Int {
        if bounds.always_adds(menu, kinds, bill, diner, least, most) { least <= share <= most }
      }
    }
  } by {
    totals = totals_added(menu, kinds, bill, orders, seed)
    prove every other in 0..kinds.size {
      if kinds[other] == kinds[diner] { least * orders <= totals[other] <= most * orders }
    } by {
      alike_add_alike(menu, kinds, bill, diner, other, least, most)
      total_is_bounded(menu, kinds, bill, seed, shares.size, orders, other, least, most)
    }

    alike.total_is_between(kinds, totals, kinds[diner], kinds.size, least * orders, most * orders)
    rounding.share_stays_between(
      share,
      alike.pooled(kinds, totals, diner),
      alike.pool_size(kinds, diner) * orders,
      least,
      most,
    )
  }
}

// Whatever `b` adds to a group, `a` adds to one with the same mix.
proof fn alike_add_alike(
  menu: Menu,
  kinds: [Int],
  bill: Int,
  a: Int,
  b: Int,
  least: Int,
  most: Int,
) {
  require alike.are_kinds(kinds), 0 <= a < kinds.size, 0 <= b < kinds.size, kinds[a] == kinds[b]
  require bounds.always_adds(menu, kinds, bill, a, least, most)

  claim bounds.always_adds(menu, kinds, bill, b, least, most)

  prove every group: List<Bool> {
    if group.size == kinds.size
        and group.get(b) == false
        and bounds.known_price(menu, kinds, bill, group) is some(earlier)
        and bounds.known_price(menu, kinds, bill, group.with_item_at(b, true)) is some(later) {
      least <= later - earlier <= most
    }
  } by {
    // Swapping the two gives a group with the same mix, which lacks `a`.
    swapped = group.with_item_at(b, group[a]).with_item_at(a, false)

    // The swap's two moves cancel out.
    alike.mix_moves(kinds, group, b, group[a])
    alike.mix_moves(kinds, group.with_item_at(b, group[a]), a, false)

    // The mixes are still the same once each group has been joined.
    alike.mix_moves(kinds, group, b, true)

    // `a` joins the swapped group where `b` joined the other.
    alike.mix_moves(kinds, swapped, a, true)
  }
}
