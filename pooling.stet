// Gives alike diners the mean of their numbers, with nothing rounded away.

import ./alike { Kinds }

// The number whole + part / parts. Each mean has its own `parts`, because a denominator that suits
// every label's size may not fit in any integer type.
pub data Mean { whole: i128, part: Size, parts: Size } where part < parts

pub fn Mean.exceeds(self, other: Mean) -> Bool {
  if @whole != other.whole { return @whole > other.whole }
  i128(@part) * other.parts > i128(other.part) * @parts
}

// Returns each diner's mean.
pub fn pool(values: [i128], kinds: Kinds) -> List<Mean> {
  var means = List<Mean>()
  for diner, kind in kinds.of {
    means.push(if kind == diner { mean_of(values, kinds.members[kind]) } else { means[kind] })
  }

  means
}

// Each value is divided first, since their total might not fit. That's slow, so a diner who is
// alone skips it.
fn mean_of(values: [i128], members: [Int]) -> Mean {
  parts = members.size
  if parts == 1 { return Mean { whole: values[members[0]], part: 0, parts } }

  var whole = i128(0), part = 0
  for diner in members {
    part += Int(values[diner].floor_mod(parts))
    whole += values[diner].floor_div(parts) + part / parts
    part %= parts
  }

  Mean { whole, part, parts }
}
