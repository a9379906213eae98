// Says what nobody should be charged, without looking at how either mode works shares out. None of
// this is built into the library.

import ./alike
import ./pricing { Menu }

// True if nobody pays more than the most that they add to a group's price, or less than the least.
pub spec fn are_kept(shares: [Int], menu: Menu, kinds: [Int], bill: Int) -> Bool {
  every diner, share in shares {
    every least: Int {
      every most: Int {
        if always_adds(menu, kinds, bill, diner, least, most) { least <= share <= most }
      }
    }
  }
}

// True if nobody's share is more than `most` cents from their other one.
pub spec fn are_near(shares: [Int], others: [Int], most: Int) -> Bool {
  shares.size == others.size
    and every diner, share in shares { -most <= share - others[diner] <= most }
}

// True if `diner` adds from `least` to `most` to each group whose price is known both with them and
// without them.
pub spec fn always_adds(
  menu: Menu,
  kinds: [Int],
  bill: Int,
  diner: Int,
  least: Int,
  most: Int,
) -> Bool {
  every group: List<Bool> {
    if group.size == kinds.size
        and group.get(diner) == false
        and known_price(menu, kinds, bill, group) is some(earlier)
        and known_price(menu, kinds, bill, group.with_item_at(diner, true)) is some(later) {
      least <= later - earlier <= most
    }
  }
}

pub spec fn known_price(menu: Menu, kinds: [Int], bill: Int, group: [Bool]) -> Int? {
  if not group.has(true) { return 0 }
  if not group.has(false) { return bill }
  menu.get(alike.first_like(kinds, group))
}
