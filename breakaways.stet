// Finds the subgroups that would do better by ordering separately.

import ./book { Book }
import ./problem { Problem }

// A subgroup whose shares come to more than it would pay by itself.
pub data Breakaway {
  // An item for each diner, which is true if they're in the subgroup.
  members: List<Bool>,
  // What they'd pay by themselves, in cents.
  price: Int,
  // How much less that is than their shares, which is at least a cent.
  saving: Int,
}

// Returns the largest saving first, and equal ones in the order in which they were priced.
pub fn find(book: Book, shares: [Int]) -> List<Breakaway> fails Problem {
  var found = List<Breakaway>()
  for members, price in book.prices {
    excess = paid_by(members, shares) - price
    if excess > 0 {
      found.push(Breakaway { members, price, saving: Int.of(excess) else fail :too_large })
    }
  }

  found.sort_by(breakaway => -breakaway.saving)
  found
}

fn paid_by(members: [Bool], shares: [Int]) -> i128 {
  require members.size == shares.size

  var total = i128(0)
  for diner, is_member in members {
    if is_member { total += shares[diner] }
  }

  total
}
