test "a kind is named after its first diner, whatever the labels are" {
  (a, b) = each((7, -2), (-2, 7), (Int.max_value(), Int.min_value()), (0, 1 << 32))
  roster = Roster.new(4, [a, a, b, a])
  expect roster.kinds == [0, 0, 2, 0]
  expect roster.members == [[0, 1, 3], [], [2], []]
}

test "no labels are the same as all different ones" {
  expect Roster.new(3, []) == Roster.new(3, [2, 0, 1])
}

test "a mix's first subgroup has the lowest-numbered diners of each kind" {
  roster = Roster.new(5, [7, 9, 7, 9, 7])
  var mix = Mix.empty(roster)
  for diner in [4, 3, 2] { mix.add(roster, roster.kinds[diner]) }
  expect mix.first == [true, true, true, false, false]
}

test "advancing goes through each mix once, with the first label turning fastest" {
  roster = Roster.new(3, [7, -2, 7])
  var mix = Mix.empty(roster)
  for first in [
    [true, false, false],
    [true, false, true],
    [false, true, false],
    [true, true, false],
    [true, true, true],
  ] {
    mix.advance(roster)
    expect mix.first == first
  }
}
