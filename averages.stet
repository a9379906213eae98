// What the claims on sampling mean. None of this is built into the library.

part of sampled

spec data Draw { rng: random.Rng, order: List<Int> }

// The diners start in the order of their numbers, and each draw shuffles the one before it.
spec fn draw(seed: u64, diners: Int, count: Int) -> Draw {
  require 0 <= diners <= Size.max_items()

  claim result.order.size == diners
  claim is_permutation(result.order, range_list(0, diners))

  if count <= 0 {
    return Draw { rng: random.new(seed), order: range_list(0, diners) }
  }

  earlier = draw(seed, diners, count - 1)
  var rng = earlier.rng, order = earlier.order
  rng.shuffle(edit order)
  Draw { rng, order }
}

// The subgroup of the first `count` diners to join.
spec fn first_to_join(order: [Int], count: Int) -> List<Bool> {
  range_list(0, order.size).map(diner => order.find(diner) is some(place) and place < count)
}

// True if the menu has each mix that forms as the diners join in this order.
spec fn is_priced(menu: Menu, kinds: [Int], order: [Int]) -> Bool {
  every count in 1..order.size {
    menu.has(alike.first_like(kinds, first_to_join(order, count)))
  }
}

// The same, for the seed's first `orders` orders.
spec fn are_priced(menu: Menu, kinds: [Int], seed: u64, diners: Int, orders: Int) -> Bool {
  require 0 <= diners <= Size.max_items()

  every count in 1..=orders { is_priced(menu, kinds, draw(seed, diners, count).order) }
}

// What the first `count` diners to join would pay.
spec fn cost(menu: Menu, kinds: [Int], bill: Int, order: [Int], count: Int) -> Int {
  if count == 0 { return 0 }
  if count == order.size { return bill }
  menu.get(alike.first_like(kinds, first_to_join(order, count))) else 0
}

// What `diner` adds to the price on joining in this order.
spec fn added(menu: Menu, kinds: [Int], bill: Int, order: [Int], diner: Int) -> Int {
  place = order.find(diner) else return 0
  cost(menu, kinds, bill, order, place + 1) - cost(menu, kinds, bill, order, place)
}

// The same, totaled over the seed's first `orders` orders.
spec fn total_added(
  menu: Menu,
  kinds: [Int],
  bill: Int,
  seed: u64,
  diners: Int,
  orders: Int,
  diner: Int,
) -> Int {
  require 0 <= diners <= Size.max_items()

  if orders <= 0 { return 0 }
  total_added(menu, kinds, bill, seed, diners, orders - 1, diner)
    + added(menu, kinds, bill, draw(seed, diners, orders).order, diner)
}

// Each diner's total.
spec fn totals_added(menu: Menu, kinds: [Int], bill: Int, orders: Int, seed: u64) -> List<Int> {
  require kinds.size <= Size.max_items()

  range_list(0, kinds.size)
    .map(diner => total_added(menu, kinds, bill, seed, kinds.size, orders, diner))
}

// True if each share is less than a cent from what that diner adds, averaged over the seed's orders
// and then over those who are alike, and the spare cents went to the largest remainders.
pub spec fn are_averages(
  shares: [Int],
  menu: Menu,
  kinds: [Int],
  bill: Int,
  orders: Int,
  seed: u64,
) -> Bool {
  shares.size == kinds.size <= Size.max_items()
    and are_priced(menu, kinds, seed, kinds.size, orders)
    and rounding.are_rounded_means(
      shares,
      kinds,
      totals_added(menu, kinds, bill, orders, seed),
      orders,
    )
}
