// Why handing out cents by their shortfalls rounds each mean as it should.

part of rounding

// True if the shortfall is what's left of the mean once the share is paid.
spec fn is_left_of(shortfall: Mean, mean: Mean, share: Int, one_cent: Int) -> Bool {
  shortfall.whole == mean.whole - share * one_cent
    and shortfall.part == mean.part
    and shortfall.parts == mean.parts
}

spec fn is_under_a_cent(shortfall: Mean, one_cent: Int) -> Bool {
  -one_cent < shortfall.ceiling() and shortfall.whole < one_cent
}

// False if `over` has been given a cent and `under` hasn't, though `under` was further below.
spec fn came_first(over: Mean, under: Mean, wins_a_tie: Bool, one_cent: Int) -> Bool {
  if over.whole < 0 <= under.whole {
    spec lead = over.whole + one_cent - under.whole
    spec part_lead = over.part * under.parts - under.part * over.parts
    lead > 0 or (lead == 0 and (part_lead > 0 or (part_lead == 0 and wins_a_tie)))
  }
}

spec fn is_largest(means: [Mean], largest: Int, end: Int) -> Bool {
  require 0 <= largest < means.size, end <= means.size

  every at in 0..end {
    not means[at].exceeds(means[largest]) and if at < largest { means[largest].exceeds(means[at]) }
  }
}

proof fn largest_is_positive(means: [Mean], largest: Int) {
  require 0 <= largest < means.size, is_largest(means, largest, means.size), ceilings(means) > 0

  claim means[largest].ceiling() > 0
}

proof fn shortfall_shows_the_cent(share: Int, shortfall: Mean, mean: Mean, one_cent: Int) {
  require one_cent > 0,
    is_left_of(shortfall, mean, share, one_cent),
    is_under_a_cent(shortfall, one_cent)

  claim mean.numerator() - share * (mean.parts * one_cent) == shortfall.numerator()
  claim (shortfall.numerator() < 0) == (shortfall.whole < 0)
  claim is_within_a_cent(share, mean.numerator(), mean.parts * one_cent)
}

proof fn coming_first_is_leading(over: Mean, under: Mean, wins_a_tie: Bool, one_cent: Int) {
  require one_cent > 0, over.whole < 0 <= under.whole, came_first(over, under, wins_a_tie, one_cent)

  spec lead = (over.parts * one_cent + over.numerator()) * (under.parts * one_cent)
    - under.numerator() * (over.parts * one_cent)
  claim lead > 0 or (lead == 0 and wins_a_tie)
}

proof fn shortfalls_show_the_rounding(
  shares: [Int],
  shortfalls: [Mean],
  means: [Mean],
  kinds: [Int],
  numerators: [Int],
  one_cent: Int,
) {
  require one_cent > 0, shares.size == means.size, shortfalls.size == means.size
  require every i, mean in means { pooling.is_mean_for(mean, kinds, numerators, i) }
  require every i, shortfall in shortfalls {
    is_left_of(shortfall, means[i], shares[i], one_cent) and is_under_a_cent(shortfall, one_cent)
  }

  require every up, over in shortfalls {
    every down, under in shortfalls { came_first(over, under, up < down, one_cent) }
  }

  claim are_rounded_means(shares, kinds, numerators, one_cent)

  prove every a in 0..shares.size {
    is_within_a_cent(shares[a], means[a].numerator(), means[a].parts * one_cent)
  } by {
    shortfall_shows_the_cent(shares[a], shortfalls[a], means[a], one_cent)
  }

  prove every a in 0..shares.size {
    every b in 0..shares.size {
      is_in_turn(
        shares,
        a,
        b,
        means[a].numerator(),
        means[b].numerator(),
        means[a].parts * one_cent,
        means[b].parts * one_cent,
      )
    }
  } by {
    shortfall_shows_the_cent(shares[a], shortfalls[a], means[a], one_cent)
    shortfall_shows_the_cent(shares[b], shortfalls[b], means[b], one_cent)
    if shortfalls[a].whole < 0 <= shortfalls[b].whole {
      coming_first_is_leading(shortfalls[a], shortfalls[b], a < b, one_cent)
    }
  }
}

pub proof fn share_stays_between(
  share: Int,
  numerator: Int,
  denominator: Int,
  least: Int,
  most: Int,
) {
  require is_within_a_cent(share, numerator, denominator)
  require least * denominator <= numerator <= most * denominator

  claim least <= share <= most
}

// Each share is less than a cent from its fraction, so rounding moves two apart by less than two.
pub proof fn shares_stay_near(
  a: Int,
  b: Int,
  a_numerator: Int,
  b_numerator: Int,
  denominator: Int,
  most: Int,
) {
  require is_within_a_cent(a, a_numerator, denominator),
    is_within_a_cent(b, b_numerator, denominator)
  require -most * denominator <= a_numerator - b_numerator <= most * denominator

  claim -(most + 1) <= a - b <= most + 1
}

// Two shares that are rounded right are still so when their fractions are written another way.
pub proof fn denominators_make_no_difference(
  shares: [Int],
  a: Int,
  b: Int,
  a_numerator: Int,
  b_numerator: Int,
  a_denominator: Int,
  b_denominator: Int,
  a_scaled: Int,
  b_scaled: Int,
  common: Int,
) {
  require 0 <= a < shares.size, 0 <= b < shares.size, common > 0
  require a_numerator * common == a_scaled * a_denominator,
    b_numerator * common == b_scaled * b_denominator
  require is_within_a_cent(shares[a], a_numerator, a_denominator)
  require is_within_a_cent(shares[b], b_numerator, b_denominator)
  require is_in_turn(shares, a, b, a_numerator, b_numerator, a_denominator, b_denominator)

  claim is_within_a_cent(shares[a], a_scaled, common)
  claim is_in_turn(shares, a, b, a_scaled, b_scaled, common, common)
  claim if a_scaled == b_scaled { shares[a] - shares[b] <= 1 }

  over = shares[a] * a_denominator - a_numerator
  under = b_numerator - shares[b] * b_denominator
  scaled_over = shares[a] * common - a_scaled
  scaled_under = b_scaled - shares[b] * common

  lead = (a_denominator - over) * b_denominator - under * a_denominator
  scaled_lead = common - scaled_over - scaled_under
  proportions_agree(lead, a_denominator * b_denominator, scaled_lead, common)
}

proof fn proportions_agree(a: Int, a_whole: Int, b: Int, b_whole: Int) {
  require a_whole > 0, b_whole > 0, a * b_whole == b * a_whole

  claim (a > 0) == (b > 0) and (a < 0) == (b < 0)
  claim (a < a_whole) == (b < b_whole) and (a > -a_whole) == (b > -b_whole)
}

proof fn rounded_means_are_even(shares: [Int], kinds: [Int], numerators: [Int], denominator: Int) {
  require shares.size == kinds.size, are_rounded_means(shares, kinds, numerators, denominator)

  claim alike.are_even(kinds, shares)

  prove every b in 0..kinds.size {
    every a in 0..b {
      if kinds[a] == kinds[b] { 0 <= shares[a] - shares[b] <= 1 }
    }
  } by {
    equal_fractions_are_even(
      shares,
      a,
      b,
      alike.pooled(kinds, numerators, a),
      alike.pool_size(kinds, a) * denominator,
    )
  }
}

proof fn equal_fractions_are_even(shares: [Int], a: Int, b: Int, numerator: Int, denominator: Int) {
  require 0 <= a < b < shares.size
  require is_within_a_cent(shares[a], numerator, denominator),
    is_within_a_cent(shares[b], numerator, denominator)
  require is_in_turn(shares, b, a, numerator, numerator, denominator, denominator)

  claim 0 <= shares[a] - shares[b] <= 1
}
