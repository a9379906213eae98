// Why a tip moves an exact share by little more than itself. It adds from 0 to the tip to each
// price, so it moves what a diner adds by at most the tip, and likewise any average of that.

part of exact

// True if each price in `tipped` is from 0 to `tip` above the one in `untipped`.
spec fn is_tipped_by(tipped: [Int], untipped: [Int], kinds: [Int], tip: Int) -> Bool {
  every group: List<Bool> {
    if group.size == kinds.size {
      0 <= price_of(tipped, kinds, group) - price_of(untipped, kinds, group) <= tip
    }
  }
}

proof fn added_moves_little(
  tipped: [Int],
  untipped: [Int],
  kinds: [Int],
  tip: Int,
  group: [Bool],
  diner: Int,
  end: Int,
) {
  require group.size == kinds.size <= max_diners, has(group, diner), 0 <= end <= group.size
  require is_tipped_by(tipped, untipped, kinds, tip)
  decreases (size_of(group), end)

  spec each = order_count(size_of(group) - 1)
  spec most = tip * (members_below(group, end) * each)
  claim -most
    <= added_by_last(tipped, kinds, group, diner, end)
      - added_by_last(untipped, kinds, group, diner, end)
    <= most

  if end > 0 {
    last = end - 1
    added_moves_little(tipped, untipped, kinds, tip, group, diner, last)
    if has(group, last) {
      others = without(group, last)
      leaving(group, last)
      if last != diner {
        all_are_below(others)
        added_moves_little(tipped, untipped, kinds, tip, others, diner, others.size)
      } else {
        move = price_of(tipped, kinds, group)
          - price_of(tipped, kinds, others)
          - (price_of(untipped, kinds, group) - price_of(untipped, kinds, others))
        prove -tip * each <= each * move <= tip * each
      }
    }
  }
}

proof fn fair_shares_move_little(
  shares: [Int],
  tipped: [Int],
  untipped_shares: [Int],
  untipped: [Int],
  kinds: [Int],
  tip: Int,
) {
  require kinds.size <= max_diners, is_tipped_by(tipped, untipped, kinds, tip)
  require are_fair(shares, tipped, kinds), are_fair(untipped_shares, untipped, kinds)

  claim bounds.are_near(shares, untipped_shares, tip + 1)

  all = everyone(kinds)
  all_are_below(all)
  prove every diner, share in shares {
    -(tip + 1) <= share - untipped_shares[diner] <= tip + 1
  } by {
    added_moves_little(tipped, untipped, kinds, tip, all, diner, all.size)
    rounding.shares_stay_near(
      share,
      untipped_shares[diner],
      added(tipped, kinds, all, diner),
      added(untipped, kinds, all, diner),
      order_count(kinds.size),
      tip,
    )
  }
}
