// Gives alike diners the mean of their numbers, with nothing rounded away.

part proofs/pooling

import ./alike { Roster }

// The number whole + part / parts. Each mean has its own `parts`, because a denominator that suits
// every label's size may not fit in any integer type.
pub data Mean { whole: i128, part: Size, parts: Size } where part < parts

pub spec fn Mean.numerator(self) -> Int { @whole * @parts + @part }

pub spec fn Mean.ceiling(self) -> Int { @whole + Int(@part > 0) }

// The values as a proof's numbers, which have no limit.
pub spec fn unbounded(values: [i128]) -> List<Int> {
  range_list(0, values.size).map(at => if values.get(at) is some(value) { value + 0 } else { 0 })
}

pub fn Mean.exceeds(self, other: Mean) -> Bool {
  claim never panics

  if @whole != other.whole { return @whole > other.whole }
  i128(@part) * other.parts > i128(other.part) * @parts
}

pub spec fn is_mean_for(mean: Mean, kinds: [Int], values: [Int], diner: Int) -> Bool {
  mean.parts == alike.pool_size(kinds, diner)
    and mean.numerator() == alike.pooled(kinds, values, diner)
}

pub spec fn are_in_range(values: [i128]) -> Bool {
  every value in values { -(1 << 126) <= value <= 1 << 126 }
}

// Returns each diner's mean.
pub fn pool(values: [i128], roster: Roster) -> List<Mean> {
  proved require values.size == roster.kinds.size, are_in_range(values)

  claim never panics
  claim result.size == values.size
  claim every diner, mean in result { is_mean_for(mean, roster.kinds, unbounded(values), diner) }

  var means = List<Mean>()
  for diner, kind in roster.kinds {
    proof members_have_the_total(
      values,
      roster.kinds,
      roster.members[kind],
      kind,
      roster.kinds.size,
    )
    means.push(if kind == diner { mean_of(values, roster.members[kind]) } else { means[kind] })
  }

  means
}

// Each value is divided first, since their total might not fit. That's slow, so a diner who is
// alone skips it.
fn mean_of(values: [i128], members: [Int]) -> Mean {
  proved require members.size > 0, are_in_range(values)
  proved require every diner in members { 0 <= diner < values.size }

  claim never panics
  claim result.parts == members.size
    and result.numerator() == total_for(values, members, members.size)

  parts = members.size
  if parts == 1 { return Mean { whole: values[members[0]], part: 0, parts } }

  var whole = i128(0), part = 0
  for done, diner in members {
    // `whole` and `part` are the quotient and remainder of the total so far.
    invariant 0 <= part < parts and whole * parts + part == total_for(values, members, done)
    invariant -(1 << 126) * done <= whole * parts + part <= (1 << 126) * done

    prove -(1 << 126) <= whole <= 1 << 126
    part += Int(values[diner].floor_mod(parts))
    whole += values[diner].floor_div(parts) + part / parts
    part %= parts
  }

  Mean { whole, part, parts }
}
