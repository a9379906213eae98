// Finds the subgroups that would do better by ordering separately.

import ./alike
import ./pricing { Book }
import ./problem { Problem }

// A subgroup whose shares come to more than it would pay by itself.
pub data Breakaway {
  // An item for each diner, which is true if they're in the subgroup.
  members: List<Bool>,
  // What they'd pay by themselves, in cents, with their tip.
  price: Int,
  // How much less that is than their shares, which is at least a cent.
  saving: Int,
}

// Returns the subgroups that would save something, and at least `least_saving`. The largest saving
// is first, and equal ones are in the order in which they were priced.
pub fn find(book: Book, shares: [Int], least_saving: Int) -> List<Breakaway> fails Problem {
  proved require book.is_for(shares.size)

  claim never panics
  claim if succeeds {
    every breakaway in result {
      book.prices.get(breakaway.members) == breakaway.price
        and is_true_of(breakaway, shares)
        and breakaway.saving >= least_saving
    }
  }

  claim if succeeds {
    every members, price in book.prices {
      if total_of(members, shares) - price >= max(least_saving, 1) {
        any breakaway in result { breakaway.members == members }
      }
    }
  }

  claim if succeeds { are_ranked(result) }
  claim if fails {
    fails :too_large
      and any members, price in book.prices { total_of(members, shares) - price > Int.max_value() }
  }

  var found = List<Breakaway>()
  for members, price in book.prices {
    invariant found.all_distinct(breakaway => breakaway.members)
    invariant every breakaway in found { not _rest.has(breakaway.members) }

    excess = paid_by(members, shares) - price
    if excess > 0 and excess >= least_saving {
      found.push(Breakaway { members, price, saving: Int.of(excess) else fail :too_large })
    }
  }

  spec unsorted = found
  found.sort_by(breakaway => -breakaway.saving)
  proof permutation_distinct(found, unsorted, breakaway => breakaway.members)
  found
}

// True if the largest saving is first, and no subgroup is listed twice.
pub spec fn are_ranked(found: [Breakaway]) -> Bool {
  found.all_distinct(breakaway => breakaway.members)
    and every i in 1..found.size { found[i - 1].saving >= found[i].saving }
}

// True if the subgroup would save something, and just as much as the breakaway says.
pub spec fn is_true_of(breakaway: Breakaway, shares: [Int]) -> Bool {
  breakaway.saving > 0 and breakaway.saving == total_of(breakaway.members, shares) - breakaway.price
}

pub spec fn total_of(members: [Bool], shares: [Int]) -> Int {
  range_list(0, shares.size).sum(i => if members.get(i) == true { shares.get(i) else 0 } else { 0 })
}

pub proof fn first_subgroups_pay_most(kinds: [Int], shares: [Int]) {
  require alike.are_kinds(kinds), alike.are_even(kinds, shares)

  claim every group: List<Bool> {
    if group.size == kinds.size {
      total_of(group, shares) <= total_of(alike.first_like(kinds, group), shares)
    }
  } by {
    alike.first_has_the_most(kinds, group, shares)
  }
}

fn paid_by(members: [Bool], shares: [Int]) -> i128 {
  require members.size == shares.size

  claim never panics
  claim result == total_of(members, shares)

  var total = i128(0)
  for diner, is_member in members {
    if is_member { total += shares[diner] }
  }

  total
}
