// Why a tip moves a sampled share by little more than itself. It adds from 0 to the tip to each
// price, so it moves what a diner adds by at most the tip, and likewise any average of that.

part of sampled

// True if each price in `tipped` is from 0 to `tip` above the one in `untipped`.
spec fn is_tipped_by(tipped: Menu, untipped: Menu, tip: Int) -> Bool {
  every group, cents in tipped {
    untipped.get(group) is some(plain) and 0 <= cents - plain <= tip
  }
}

proof fn total_moves_little(
  tipped: Menu,
  untipped: Menu,
  kinds: [Int],
  bill: Int,
  tip: Int,
  seed: u64,
  orders: Int,
  diner: Int,
) {
  require 0 <= diner < kinds.size <= Size.max_items(), orders >= 0, tip >= 0
  require are_priced(tipped, kinds, seed, kinds.size, orders), is_tipped_by(tipped, untipped, tip)
  decreases orders

  claim -tip * orders
    <= total_added(tipped, kinds, bill, seed, kinds.size, orders, diner)
      - total_added(untipped, kinds, bill - tip, seed, kinds.size, orders, diner)
    <= tip * orders

  if orders > 0 {
    total_moves_little(tipped, untipped, kinds, bill, tip, seed, orders - 1, diner)
  }
}

proof fn averages_move_little(
  shares: [Int],
  tipped: Menu,
  untipped_shares: [Int],
  untipped: Menu,
  kinds: [Int],
  bill: Int,
  tip: Int,
  orders: Int,
  seed: u64,
) {
  require orders >= 1, tip >= 0, is_tipped_by(tipped, untipped, tip)
  require are_averages(shares, tipped, kinds, bill, orders, seed)
  require are_averages(untipped_shares, untipped, kinds, bill - tip, orders, seed)

  claim bounds.are_near(shares, untipped_shares, tip + 1)

  totals = totals_added(tipped, kinds, bill, orders, seed)
  other_totals = totals_added(untipped, kinds, bill - tip, orders, seed)
  prove every diner in 0..kinds.size {
    -tip * orders <= totals[diner] - other_totals[diner] <= tip * orders
  } by {
    total_moves_little(tipped, untipped, kinds, bill, tip, seed, orders, diner)
  }

  prove every diner, share in shares {
    -(tip + 1) <= share - untipped_shares[diner] <= tip + 1
  } by {
    alike.totals_stay_near(kinds, totals, other_totals, kinds[diner], kinds.size, tip * orders)
    rounding.shares_stay_near(
      share,
      untipped_shares[diner],
      alike.pooled(kinds, totals, diner),
      alike.pooled(kinds, other_totals, diner),
      alike.pool_size(kinds, diner) * orders,
      tip,
    )
  }
}
