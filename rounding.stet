// Turns exact shares, which are fractions of a cent, into whole cents that add up to the bill.

// Each diner's share in cents is their numerator over the denominator.
pub data Fractions { numerators: List<i128>, denominator: Int }

// True if each share is at most the largest Int, on either side of zero.
pub spec fn Fractions.fit_in_ints(self) -> Bool {
  spec most = Int.max_value() * @denominator
  every numerator in @numerators { -most <= numerator <= most }
}

// Every share is rounded down, and then each cent that's missing goes to whoever is furthest below
// their exact share. This is the largest remainder method.
pub fn to_cents(exact: Fractions, bill: Int) -> List<Int> {
  proved require exact.denominator > 0, exact.numerators.sum() == bill * exact.denominator
  proved require exact.fit_in_ints()

  claim never panics
  claim result.size == exact.numerators.size
  claim result.sum() == bill
  claim every diner, share in result {
    is_within_a_cent(share, exact.numerators[diner], exact.denominator)
  }

  claim every a in 0..result.size {
    every b in 0..result.size {
      is_in_turn(result, a, b, exact.numerators[a], exact.numerators[b], exact.denominator)
    }
  }

  one_cent = i128(exact.denominator)
  var shares = List<Int>(), shortfalls = List<i128>(), missing = i128(bill)
  for done, numerator in exact.numerators {
    invariant shares.sum() + missing == bill
    invariant -Int.max_value() * done <= bill - missing <= Int.max_value() * done
    invariant shortfalls.sum() + shares.sum() * one_cent == exact.numerators[..done].sum()
    invariant every shortfall in shortfalls { 0 <= shortfall < one_cent }

    share = Int(numerator.floor_div(one_cent))
    shares.push(share)
    shortfalls.push(numerator - share * one_cent)
    missing -= share
  }

  while missing > 0 {
    invariant missing >= 0 and shares.sum() + missing == bill
    invariant shortfalls.sum() == missing * one_cent
    invariant every i, share in shares { shortfalls[i] == exact.numerators[i] - share * one_cent }

    // While a cent is missing, the largest shortfall is positive, so nobody is rounded up too far.
    invariant every shortfall in shortfalls { -one_cent < shortfall < one_cent }

    // Whoever has been given a cent was further below their share than anyone who's still waiting.
    invariant every up, over in shortfalls {
      every down, under in shortfalls {
        if over < 0 <= under {
          over + one_cent > under or (over + one_cent == under and up < down)
        }
      }
    }

    diner = shortfalls.find_max_by(shortfall => shortfall) else panic("a bill needs a diner")
    shares[diner] += 1
    shortfalls[diner] -= one_cent
    missing -= 1
  }

  shares
}

// True if `share` is less than a cent from the fraction, on either side.
pub spec fn is_within_a_cent(share: Int, numerator: Int, denominator: Int) -> Bool {
  -denominator < numerator - share * denominator < denominator
}

// False if diner `a` is rounded up while diner `b` isn't, though `b` has a larger remainder, or the
// same one and a lower number.
pub spec fn is_in_turn(
  shares: [Int],
  a: Int,
  b: Int,
  a_numerator: Int,
  b_numerator: Int,
  denominator: Int,
) -> Bool {
  require 0 <= a < shares.size, 0 <= b < shares.size

  spec over = shares[a] * denominator - a_numerator
  spec under = b_numerator - shares[b] * denominator
  if over > 0 and under >= 0 {
    denominator - over > under or (denominator - over == under and a < b)
  }
}
