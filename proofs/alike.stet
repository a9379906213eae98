// Why a mix has one first subgroup, and one place in the order of mixes.

part of alike

// True if `members` are the diners of this kind who have a number below `end`, in order.
pub spec fn lists(members: [Int], kinds: [Int], kind: Int, end: Int) -> Bool {
  members.size == size_below(kinds, kind, end)
    and (every at, diner in members {
      0 <= diner < end and kinds.get(diner) == kind and size_below(kinds, kind, diner) == at
    })
    and every diner in 0..end {
      if kinds.get(diner) == kind { members.get(size_below(kinds, kind, diner)) == diner }
    }
}

pub proof fn labels_give_kinds(diners: Int, labels: [Int]) {
  require 1 <= diners <= Size.max_items(), labels.size == 0 or labels.size == diners

  spec kinds = kinds_for(diners, labels)
  claim kinds.size == diners and are_kinds(kinds)
  claim every a in 0..diners {
    every b in 0..diners {
      (kinds[a] == kinds[b]) == (a == b or (labels.size > 0 and labels[a] == labels[b]))
    }
  }
}

proof fn one_more_in_first(kinds: [Int], members: [Int], mix: [Int], kind: Int) {
  require are_kinds(kinds), is_mix(kinds, mix), 0 <= kind < kinds.size
  require lists(members, kinds, kind, kinds.size), mix[kind] < members.size

  claim first_with(kinds, mix.with_item_at(kind, mix[kind] + 1))
    == first_with(kinds, mix).with_item_at(members[mix[kind]], true)
}

pub proof fn every_group_has_a_mix(kinds: [Int], group: [Bool]) {
  claim is_mix(kinds, mix_of(kinds, group))
}

proof fn first_comes_first(kinds: [Int], mix: [Int], kind: Int, end: Int) {
  require is_mix(kinds, mix), 0 <= kind < kinds.size, 0 <= end <= kinds.size
  decreases end

  claim count_below(kinds, first_with(kinds, mix), kind, end)
    == min(size_below(kinds, kind, end), mix[kind])

  if end > 0 { first_comes_first(kinds, mix, kind, end - 1) }
}

pub proof fn first_has_the_mix(kinds: [Int], mix: [Int]) {
  require is_mix(kinds, mix)

  claim mix_of(kinds, first_with(kinds, mix)) == mix

  prove every kind in 0..kinds.size {
    count_below(kinds, first_with(kinds, mix), kind, kinds.size) == mix[kind]
  } by {
    first_comes_first(kinds, mix, kind, kinds.size)
  }
}

// How a group's mix changes when one diner joins or leaves.
pub proof fn mix_moves(kinds: [Int], group: [Bool], diner: Int, is_in: Bool) {
  require are_kinds(kinds), group.size == kinds.size, 0 <= diner < kinds.size

  spec mix = mix_of(kinds, group)
  spec change = Int(is_in) - Int(group[diner])
  claim mix_of(kinds, group.with_item_at(diner, is_in))
    == mix.with_item_at(kinds[diner], mix[kinds[diner]] + change)

  prove every kind in 0..kinds.size {
    count_below(kinds, group.with_item_at(diner, is_in), kind, kinds.size)
      == count_below(kinds, group, kind, kinds.size) + if kind == kinds[diner] { change } else { 0 }
  } by {
    prove every end in 0..=kinds.size {
      count_below(kinds, group.with_item_at(diner, is_in), kind, end)
        == count_below(kinds, group, kind, end)
          + if kind == kinds[diner] and diner < end { change } else { 0 }
    }
  }
}

proof fn count_is_in_range(kinds: [Int], group: [Bool], kind: Int, end: Int) {
  require group.size == kinds.size, 0 <= end <= kinds.size
  decreases end

  spec count = count_below(kinds, group, kind, end)
  claim 0 <= count <= size_below(kinds, kind, end)
  claim (count == 0) == every diner in 0..end { kinds[diner] != kind or not group[diner] }
  claim (count == size_below(kinds, kind, end))
    == every diner in 0..end { kinds[diner] != kind or group[diner] }

  if end > 0 { count_is_in_range(kinds, group, kind, end - 1) }
}

proof fn place_is_in_range(kinds: [Int], mix: [Int], end: Int) {
  require is_mix(kinds, mix), 0 <= end <= kinds.size
  decreases end

  spec place = place_below(kinds, mix, end)
  claim 0 <= place < mixes_below(kinds, end)
  claim (place == 0) == every kind in 0..end { mix[kind] == 0 }
  claim (place == mixes_below(kinds, end) - 1)
    == every kind in 0..end { mix[kind] == size_of(kinds, kind) }

  if end > 0 {
    last = end - 1
    place_is_in_range(kinds, mix, last)
  }
}

proof fn place_moves(kinds: [Int], mix: [Int], kind: Int, count: Int, end: Int) {
  require 0 <= kind < mix.size, 0 <= end <= mix.size
  decreases end

  claim place_below(kinds, mix.with_item_at(kind, count), end)
    == place_below(kinds, mix, end)
      + if kind < end { (count - mix[kind]) * mixes_below(kinds, kind) } else { 0 }

  if end > 0 { place_moves(kinds, mix, kind, count, end - 1) }
}

proof fn places_differ(kinds: [Int], a: [Int], b: [Int], end: Int) {
  require is_mix(kinds, a), is_mix(kinds, b), 0 <= end <= kinds.size
  require place_below(kinds, a, end) == place_below(kinds, b, end)
  decreases end

  claim every kind in 0..end { a[kind] == b[kind] }

  if end > 0 {
    last = end - 1
    place_is_in_range(kinds, a, last)
    place_is_in_range(kinds, b, last)
    places_differ(kinds, a, b, last)
  }
}

// The empty group comes first, and the whole one last.
pub proof fn group_has_a_place(kinds: [Int], group: [Bool]) {
  require are_kinds(kinds), group.size == kinds.size

  spec place = place_of_group(kinds, group)
  claim 0 <= place < mix_count(kinds)
  claim (place > 0) == group.has(true)
  claim (place < mix_count(kinds) - 1) == group.has(false)

  mix = mix_of(kinds, group)
  place_is_in_range(kinds, mix, kinds.size)
  prove every kind in 0..kinds.size {
    (group.has(true) or mix[kind] == 0) and (group.has(false) or mix[kind] == size_of(kinds, kind))
  } by {
    count_is_in_range(kinds, group, kind, kinds.size)
  }

  if group.find(true) is some(diner) {
    count_is_in_range(kinds, group, kinds[diner], kinds.size)
    prove mix[kinds[diner]] > 0
  }

  if group.find(false) is some(diner) { count_is_in_range(kinds, group, kinds[diner], kinds.size) }
}

pub proof fn same_place_same_mix(kinds: [Int], a: [Bool], b: [Bool]) {
  require place_of_group(kinds, a) == place_of_group(kinds, b)

  claim mix_of(kinds, a) == mix_of(kinds, b)

  places_differ(kinds, mix_of(kinds, a), mix_of(kinds, b), kinds.size)
}

pub proof fn leaving_moves_back(kinds: [Int], group: [Bool], diner: Int) {
  require are_kinds(kinds), group.size == kinds.size, 0 <= diner < kinds.size, group[diner]

  claim place_of_group(kinds, group.with_item_at(diner, false))
    == place_of_group(kinds, group) - mixes_below(kinds, kinds[diner])

  mix = mix_of(kinds, group)
  mix_moves(kinds, group, diner, false)
  place_moves(kinds, mix, kinds[diner], mix[kinds[diner]] - 1, kinds.size)
}

// A group's first subgroup has its mix, and is empty or whole just if the group is.
pub proof fn first_is_like(kinds: [Int], group: [Bool]) {
  require are_kinds(kinds), group.size == kinds.size

  spec first = first_like(kinds, group)
  claim first.size == kinds.size and mix_of(kinds, first) == mix_of(kinds, group)
  claim first_like(kinds, first) == first
  claim first.has(true) == group.has(true) and first.has(false) == group.has(false)

  first_has_the_mix(kinds, mix_of(kinds, group))
  group_has_a_place(kinds, group)
  group_has_a_place(kinds, first)
}

pub proof fn nobody_comes_first(kinds: [Int], mix: [Int], group: [Bool]) {
  require mix.size == kinds.size, every count in mix { count == 0 }
  require group.size == kinds.size, not group.has(true)

  claim is_mix(kinds, mix) and mix_of(kinds, group) == mix and first_with(kinds, mix) == group
}

pub proof fn joining(kinds: [Int], group: [Bool], diner: Int) {
  require are_kinds(kinds), group.size == kinds.size, 0 <= diner < kinds.size, not group[diner]

  spec mix = mix_of(kinds, group)
  spec kind = kinds[diner]
  claim mix[kind] < size_of(kinds, kind)
  claim mix_of(kinds, group.with_item_at(diner, true)) == mix.with_item_at(kind, mix[kind] + 1)

  mix_moves(kinds, group, diner, true)
}

proof fn everyone_is_alone(kinds: [Int], group: [Bool], values: [Int]) {
  require every diner, own in kinds { own == diner }
  require group.size == kinds.size, values.size == kinds.size

  claim mix_count(kinds) == 1 << kinds.size
  claim first_like(kinds, group) == group
  claim every diner in 0..kinds.size {
    pool_size(kinds, diner) == 1 and pooled(kinds, values, diner) == values[diner]
  }

  prove every kind in 0..kinds.size {
    size_of(kinds, kind) == 1
      and total_below(kinds, values, kind, kinds.size) == values[kind]
      and is_in_first(kinds, mix_of(kinds, group), kind) == group[kind]
  }

  prove every end in 0..=kinds.size { mixes_below(kinds, end) == 1 << end }
}
