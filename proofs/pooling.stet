// Why the means keep the values' total and range.

part of pooling

// The total of the first `end` members' values.
spec fn total_for(values: [i128], members: [Int], end: Int) -> Int {
  if end <= 0 { return 0 }
  total_for(values, members, end - 1) + (unbounded(values).get(members.get(end - 1) else 0) else 0)
}

proof fn members_have_the_total(values: [i128], kinds: [Int], members: [Int], kind: Int, end: Int) {
  require alike.lists(members, kinds, kind, kinds.size), 0 <= end <= kinds.size
  decreases end

  claim total_for(values, members, alike.size_below(kinds, kind, end))
    == alike.total_below(kinds, unbounded(values), kind, end)

  if end > 0 {
    members_have_the_total(values, kinds, members, kind, end - 1)
  }
}

pub spec fn floors(means: [Mean]) -> Int { means.sum(mean => mean.whole) }
pub spec fn ceilings(means: [Mean]) -> Int { means.sum(mean => mean.ceiling()) }

spec fn are_means(means: [Mean], values: [i128], kinds: [Int]) -> Bool {
  alike.are_kinds(kinds)
    and values.size == kinds.size
    and means.size == kinds.size
    and every diner, mean in means { is_mean_for(mean, kinds, unbounded(values), diner) }
}

proof fn means_are_unique(a: Mean, b: Mean) {
  require a.parts == b.parts, a.numerator() == b.numerator()

  claim a.whole == b.whole and a.part == b.part
}

pub proof fn means_keep_the_total(means: [Mean], values: [i128], kinds: [Int]) {
  require are_means(means, values, kinds)

  claim floors(means) <= values.sum() <= ceilings(means)

  lows = means.map(mean => mean.ceiling() - Int(mean.part > 0))
  highs = means.map(mean => mean.ceiling())
  prove every diner in 0..kinds.size {
    alike.pooled(kinds, lows, diner)
      <= alike.pooled(kinds, unbounded(values), diner)
      <= alike.pooled(kinds, highs, diner)
  } by {
    prove every other in 0..kinds.size {
      if kinds[other] == kinds[diner] {
        lows[other] == lows[diner] and highs[other] == highs[diner]
      }
    } by {
      means_are_unique(means[diner], means[other])
    }

    alike.total_is_between(kinds, lows, kinds[diner], kinds.size, lows[diner], lows[diner])
    alike.total_is_between(kinds, highs, kinds[diner], kinds.size, highs[diner], highs[diner])
  }

  alike.totals_compare(kinds, lows, unbounded(values))
  alike.totals_compare(kinds, unbounded(values), highs)
  prove lows.sum() == floors(means)
}

pub proof fn means_keep_the_range(means: [Mean], values: [i128], kinds: [Int], most: Int) {
  require are_means(means, values, kinds), every value in values { -most <= value <= most }

  claim every diner, mean in means { -most <= mean.whole and mean.ceiling() <= most } by {
    alike.total_is_between(kinds, unbounded(values), kinds[diner], kinds.size, -most, most)
    prove mean.parts * -most <= mean.numerator() <= mean.parts * most
  }
}
