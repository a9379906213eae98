test "a kind is named after its first diner, whatever the labels are" {
  (a, b) = each((7, -2), (-2, 7), (Int.max_value(), Int.min_value()), (0, 1 << 32))
  kinds = Kinds.new(4, [a, a, b, a])
  expect kinds.of == [0, 0, 2, 0]
  expect kinds.members == [[0, 1, 3], [], [2], []]
}

test "no labels are the same as all different ones" {
  expect Kinds.new(3, []) == Kinds.new(3, [2, 0, 1])
}

test "a mix's first subgroup has the lowest-numbered diners of each kind" {
  kinds = Kinds.new(5, [7, 9, 7, 9, 7])
  var mix = Mix.empty(kinds)
  for diner in [4, 3, 2] { mix.add(kinds, kinds.of[diner]) }
  expect mix.first == [true, true, true, false, false]
}

test "advancing goes through each mix once, with the first label turning fastest" {
  kinds = Kinds.new(3, [7, -2, 7])
  var mix = Mix.empty(kinds)
  for first in [
    [true, false, false],
    [true, false, true],
    [false, true, false],
    [true, true, false],
    [true, true, true],
  ] {
    mix.advance(kinds)
    expect mix.first == first
  }
}
