// Sorts the diners by label, and finds the subgroup that stands for all those with the same mix.

part mixes, proofs/alike, proofs/totals

// A diner's *kind* is the number of the first diner who has their label, so only which labels are
// equal matters. With no labels, each diner is a kind of their own.
pub type Kinds {
  // Each diner's kind.
  pub readonly of: List<Int>,
  // Each kind's diners, in order. There are none for a number that isn't a kind.
  pub readonly members: List<List<Int>>,
}
  claim are_kinds(@of) and @members.size == @of.size
  claim every kind, members in @members { lists(members, @of, kind, @of.size) }

pub fn Kinds.new(diners: Int, labels: [Int]) -> Kinds {
  require diners >= 1, labels.is_empty() or labels.size == diners

  claim never panics
  claim result.of == kinds_for(diners, labels)

  var of = List.filled_by(diners, diner => diner), first_seen = Map<Int, Int>()
  for diner, label in labels {
    invariant every other in 0..diners {
      of[other] == if other < diner { kind_for(labels, other) } else { other }
    }

    invariant every seen, first in first_seen { labels.find(seen) == first }
    invariant every earlier in 0..diner { first_seen.has(labels[earlier]) }

    of[diner] = first_seen.get_or_insert(label, diner)
  }

  var members = List.filled(diners, List<Int>())
  for diner, kind in of {
    invariant every other in 0..diners { lists(members[other], of, other, diner) }

    members[kind].push(diner)
  }

  Kinds { of, members }
}

// How many diners of each kind a subgroup has, and the first subgroup that has so many.
pub type Mix { pub readonly counts: List<Int>, pub readonly first: List<Bool> }

pub spec fn Mix.is_for(self, kinds: [Int]) -> Bool {
  is_mix(kinds, @counts) and @first == first_with(kinds, @counts)
}

pub fn Mix.empty(kinds: Kinds) -> Mix {
  claim never panics
  claim result.is_for(kinds.of) and place_of(kinds.of, result.counts) == 0

  Mix { counts: List.filled(kinds.of.size, 0), first: List.filled(kinds.of.size, false) }
}

pub fn Mix.clear(edit self) {
  claim never panics
  claim @counts == List.filled(old @counts.size, 0)
    and @first == List.filled(old @first.size, false)

  @counts.fill(0)
  @first.fill(false)
}

// Adds a diner of this kind.
pub fn Mix.add(edit self, kinds: Kinds, kind: Int) {
  proved require @is_for(kinds.of), 0 <= kind < kinds.of.size
  proved require @counts[kind] < size_of(kinds.of, kind)

  claim never panics
  claim @is_for(kinds.of)
  claim @counts == (old @counts).with_item_at(kind, (old @counts)[kind] + 1)

  proof one_more_in_first(kinds.of, kinds.members[kind], @counts, kind)
  @first[kinds.members[kind][@counts[kind]]] = true
  @counts[kind] += 1
}

// Becomes the mix of these diners.
pub fn Mix.set_to(edit self, kinds: Kinds, members: [Int]) {
  spec diners = kinds.of.size
  proved require @counts.size == diners, @first.size == diners
  proved require members.all_distinct(diner => diner),
    every diner in members { 0 <= diner < diners }

  claim never panics
  claim @is_for(kinds.of) and @counts == mix_of(kinds.of, group_of(diners, members))

  @clear()
  proof nobody_comes_first(kinds.of, @counts, group_of(diners, members[..0]))
  for done, diner in members {
    invariant @is_for(kinds.of) and @counts == mix_of(kinds.of, group_of(diners, members[..done]))

    spec group = group_of(diners, members[..done])
    proof joining(kinds.of, group, diner)
    prove group_of(diners, members[..done + 1]) == group.with_item_at(diner, true)
    @add(kinds, kinds.of[diner])
  }
}

// Goes on to the next mix as an odometer would, with the lowest kind turning fastest. With no
// labels, that's counting in binary.
pub fn Mix.advance(edit self, kinds: Kinds) {
  spec place = place_of(kinds.of, old @counts)
  proved require @is_for(kinds.of), place_of(kinds.of, @counts) < mix_count(kinds.of) - 1

  claim never panics
  claim @is_for(kinds.of) and place_of(kinds.of, @counts) == place + 1

  proof place_is_in_range(kinds.of, @counts, kinds.of.size)
  var kind = 0
  while @counts[kind] == kinds.members[kind].size {
    invariant any later in kind..kinds.of.size { @counts[later] < size_of(kinds.of, later) }
    invariant place_of(kinds.of, @counts) + mixes_below(kinds.of, kind) == place + 1

    proof place_moves(kinds.of, @counts, kind, 0, kinds.of.size)
    @remove_all(kinds, kind)
    kind += 1
  }

  proof place_moves(kinds.of, @counts, kind, @counts[kind] + 1, kinds.of.size)
  @add(kinds, kind)
}

fn Mix.remove_all(edit self, kinds: Kinds, kind: Int) {
  proved require @is_for(kinds.of), 0 <= kind < kinds.of.size

  claim never panics
  claim @is_for(kinds.of) and @counts == (old @counts).with_item_at(kind, 0)

  for done, diner in kinds.members[kind] {
    invariant @first.size == kinds.of.size
    invariant every other, is_in in @first {
      is_in
        == ((old @first)[other]
          and not (kinds.of[other] == kind and size_below(kinds.of, kind, other) < done))
    }

    @first[diner] = false
  }

  @counts[kind] = 0
}
