// Turns exact shares, which are fractions of a cent, into whole cents that add up to the bill.

part proofs/rounding

import ./alike { Roster }
import ./pooling { Mean, ceilings, floors }

// Each diner's share in cents is their numerator over the denominator.
pub data Fractions { numerators: List<i128>, denominator: Int }

// True if each share is at most the largest Int, on either side of zero.
pub spec fn Fractions.fit_in_ints(self) -> Bool {
  spec most = Int.max_value() * @denominator
  every numerator in @numerators { -most <= numerator <= most }
}

// Alike diners first get the mean of their shares. Every share is rounded down, and then each cent
// that's missing goes to whoever is furthest below their exact share. This is the largest remainder
// method.
pub fn to_cents(exact: Fractions, roster: Roster, bill: Int) -> List<Int> {
  proved require exact.denominator > 0, exact.numerators.sum() == bill * exact.denominator
  proved require exact.fit_in_ints(), exact.numerators.size == roster.kinds.size

  claim never panics
  claim result.size == exact.numerators.size
  claim result.sum() == bill
  claim are_rounded_means(
    result,
    roster.kinds,
    pooling.unbounded(exact.numerators),
    exact.denominator,
  )
  claim alike.are_even(roster.kinds, result) by {
    rounded_means_are_even(
      result,
      roster.kinds,
      pooling.unbounded(exact.numerators),
      exact.denominator,
    )
  }

  one_cent = i128(exact.denominator)
  prove Int.max_value() * exact.denominator <= 1 << 126
  means = pooling.pool(exact.numerators, roster)
  proof pooling.means_keep_the_total(means, exact.numerators, roster.kinds)
  proof pooling.means_keep_the_range(
    means,
    exact.numerators,
    roster.kinds,
    Int.max_value() * exact.denominator,
  )

  var shares = List<Int>(), shortfalls = List<Mean>(), missing = i128(bill)
  for done, mean in means {
    invariant shares.size == done and shortfalls.size == done and shares.sum() + missing == bill
    invariant -Int.max_value() * done <= bill - missing <= Int.max_value() * done
    invariant floors(shortfalls) + shares.sum() * one_cent == floors(means[..done])
    invariant ceilings(shortfalls) + shares.sum() * one_cent == ceilings(means[..done])
    invariant every i, shortfall in shortfalls {
      is_left_of(shortfall, means[i], shares[i], one_cent) and 0 <= shortfall.whole < one_cent
    }

    share = Int(mean.whole.floor_div(one_cent))
    shares.push(share)
    shortfalls.push(Mean { ..mean, whole: mean.whole - share * one_cent })
    missing -= share
  }

  prove 0 <= floors(shortfalls) <= missing * one_cent
  while missing > 0 {
    invariant shares.size == means.size and shortfalls.size == means.size
    invariant missing >= 0 and shares.sum() + missing == bill
    invariant ceilings(shortfalls) >= missing * one_cent

    // While a cent is missing, the largest shortfall is positive, so nobody is rounded up too far.
    invariant every i, shortfall in shortfalls {
      is_left_of(shortfall, means[i], shares[i], one_cent) and is_under_a_cent(shortfall, one_cent)
    }

    // Whoever has been given a cent was further below their share than anyone who's still waiting.
    invariant every up, over in shortfalls {
      every down, under in shortfalls { came_first(over, under, up < down, one_cent) }
    }

    diner = find_largest(shortfalls)
    proof largest_is_positive(shortfalls, diner)
    prove shares[diner] < Int.max_value()
    shares[diner] += 1
    shortfalls[diner].whole -= one_cent
    missing -= 1
  }

  proof shortfalls_show_the_rounding(
    shares,
    shortfalls,
    means,
    roster.kinds,
    pooling.unbounded(exact.numerators),
    exact.denominator,
  )
  shares
}

// In a tie, this is the first.
fn find_largest(means: [Mean]) -> Int {
  proved require means.size > 0

  claim never panics
  claim 0 <= result < means.size and is_largest(means, result, means.size)

  var largest = 0
  for at, mean in means {
    invariant 0 <= largest < means.size and largest <= at and is_largest(means, largest, at)

    if mean.exceeds(means[largest]) { largest = at }
  }

  largest
}

// True if each share is less than a cent from the mean of that kind's fractions, and the spare
// cents went to the largest remainders.
pub spec fn are_rounded_means(
  shares: [Int],
  kinds: [Int],
  numerators: [Int],
  denominator: Int,
) -> Bool {
  every a in 0..shares.size {
    spec a_numerator = alike.pooled(kinds, numerators, a)
    spec a_denominator = alike.pool_size(kinds, a) * denominator
    is_within_a_cent(shares[a], a_numerator, a_denominator) and every b in 0..shares.size {
      spec b_numerator = alike.pooled(kinds, numerators, b)
      spec b_denominator = alike.pool_size(kinds, b) * denominator
      is_in_turn(shares, a, b, a_numerator, b_numerator, a_denominator, b_denominator)
    }
  }
}

// True if `share` is less than a cent from the fraction, on either side.
pub spec fn is_within_a_cent(share: Int, numerator: Int, denominator: Int) -> Bool {
  -denominator < numerator - share * denominator < denominator
}

// False if diner `a` is rounded up while diner `b` isn't, though `b` has a larger remainder, or the
// same one and a lower number.
pub spec fn is_in_turn(
  shares: [Int],
  a: Int,
  b: Int,
  a_numerator: Int,
  b_numerator: Int,
  a_denominator: Int,
  b_denominator: Int,
) -> Bool {
  require 0 <= a < shares.size, 0 <= b < shares.size

  spec over = shares[a] * a_denominator - a_numerator
  spec under = b_numerator - shares[b] * b_denominator
  if over > 0 and under >= 0 {
    spec lead = (a_denominator - over) * b_denominator - under * a_denominator
    lead > 0 or (lead == 0 and a < b)
  }
}
