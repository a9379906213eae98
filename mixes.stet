// What the claims on labels mean. None of this is built into the library.

part of alike

// Each diner's kind, which is the number of the first diner who has their label.
pub spec fn kinds_for(diners: Int, labels: [Int]) -> List<Int> {
  range_list(0, diners).map(diner => kind_for(labels, diner))
}

spec fn kind_for(labels: [Int], diner: Int) -> Int {
  label = labels.get(diner) else return diner
  labels.find(label) else diner
}

// True of whatever `kinds_for` gives.
pub spec fn are_kinds(kinds: [Int]) -> Bool {
  1 <= kinds.size <= Size.max_items()
    and every diner, kind in kinds { 0 <= kind <= diner and kinds[kind] == kind }
}

// The subgroup that has just these members.
pub spec fn group_of(diners: Int, members: [Int]) -> List<Bool> {
  range_list(0, diners).map(diner => members.has(diner))
}

// How many of the group's members are of this kind, and have a number below `end`.
pub spec fn count_below(kinds: [Int], group: [Bool], kind: Int, end: Int) -> Int {
  range_list(0, end).count(diner => kinds.get(diner) == kind and group.get(diner) == true)
}

// How many diners are of this kind, and have a number below `end`.
pub spec fn size_below(kinds: [Int], kind: Int, end: Int) -> Int {
  range_list(0, end).count(diner => kinds.get(diner) == kind)
}

pub spec fn size_of(kinds: [Int], kind: Int) -> Int { size_below(kinds, kind, kinds.size) }

// How many diners of each kind the group has.
pub spec fn mix_of(kinds: [Int], group: [Bool]) -> List<Int> {
  opaque

  range_list(0, kinds.size).map(kind => count_below(kinds, group, kind, kinds.size))
}

pub spec fn is_mix(kinds: [Int], mix: [Int]) -> Bool {
  opaque

  mix.size == kinds.size and every kind, count in mix { 0 <= count <= size_of(kinds, kind) }
}

// The subgroup with the lowest-numbered diners of each kind, and as many of them as the mix says.
pub spec fn first_with(kinds: [Int], mix: [Int]) -> List<Bool> {
  opaque

  range_list(0, kinds.size).map(diner => is_in_first(kinds, mix, diner))
}

spec fn is_in_first(kinds: [Int], mix: [Int], diner: Int) -> Bool {
  kinds.get(diner) is some(kind)
    and mix.get(kind) is some(count)
    and size_below(kinds, kind, diner) < count
}

// The first subgroup that has the same mix as this one.
pub spec fn first_like(kinds: [Int], group: [Bool]) -> List<Bool> {
  first_with(kinds, mix_of(kinds, group))
}

// The total of the values that belong to diners who are of this kind, and have a number below
// `end`.
pub spec fn total_below(kinds: [Int], values: [Int], kind: Int, end: Int) -> Int {
  range_list(0, end)
    .sum(diner => if kinds.get(diner) == kind { values.get(diner) else 0 } else { 0 })
}

// The total of the values that belong to `diner` and to those who are alike.
pub spec fn pooled(kinds: [Int], values: [Int], diner: Int) -> Int {
  total_below(kinds, values, kinds.get(diner) else 0, kinds.size)
}

// How many diners that is.
pub spec fn pool_size(kinds: [Int], diner: Int) -> Int { size_of(kinds, kinds.get(diner) else 0) }

// How many mixes the kinds below `end` can form, with the empty one and the whole one.
pub spec fn mixes_below(kinds: [Int], end: Int) -> Int {
  claim result >= 1

  if end <= 0 { 1 } else { mixes_below(kinds, end - 1) * (size_of(kinds, end - 1) + 1) }
}

pub spec fn mix_count(kinds: [Int]) -> Int { mixes_below(kinds, kinds.size) }

// Where a mix comes in the order that `Mix.advance` follows.
pub spec fn place_of(kinds: [Int], mix: [Int]) -> Int { place_below(kinds, mix, kinds.size) }

pub spec fn place_below(kinds: [Int], mix: [Int], end: Int) -> Int {
  if end <= 0 { return 0 }
  place_below(kinds, mix, end - 1) + (mix.get(end - 1) else 0) * mixes_below(kinds, end - 1)
}

// Where a group's mix comes in the order of mixes.
pub spec fn place_of_group(kinds: [Int], group: [Bool]) -> Int {
  place_of(kinds, mix_of(kinds, group))
}

// True if everyone pays what an earlier diner of their kind does, or a cent less.
pub spec fn are_even(kinds: [Int], shares: [Int]) -> Bool {
  shares.size == kinds.size and every b in 0..kinds.size {
    every a in 0..b {
      if kinds[a] == kinds[b] { 0 <= shares[a] - shares[b] <= 1 }
    }
  }
}

// With no labels, or all different ones, the words above say what they would without labels: every
// subgroup is its own mix, and nobody pools anything.
pub proof fn different_labels_change_nothing(
  diners: Int,
  labels: [Int],
  group: [Bool],
  values: [Int],
) {
  require 1 <= diners <= Size.max_items(), group.size == diners, values.size == diners
  require labels.size == 0 or (labels.size == diners and labels.all_distinct(label => label))

  spec kinds = kinds_for(diners, labels)
  claim kinds == kinds_for(diners, [])
  claim mix_count(kinds) == 1 << diners
  claim first_like(kinds, group) == group
  claim every diner in 0..diners {
    pool_size(kinds, diner) == 1 and pooled(kinds, values, diner) == values[diner]
  }

  everyone_is_alone(kinds, group, values)
}
