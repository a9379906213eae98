// Sorts the diners by label, and finds the subgroup that stands for all those with the same mix.

part mixes, proofs/alike, proofs/totals

// The diners, sorted by kind. A diner's *kind* is the number of the first diner who has their
// label, so only which labels are equal matters. With no labels, each diner is a kind of their own.
pub type Roster {
  // Each diner's kind.
  pub readonly kinds: List<Int>,
  // Each kind's diners, in order. There are none for a number that isn't a kind.
  pub readonly members: List<List<Int>>,
}
  claim are_kinds(@kinds) and @members.size == @kinds.size
  claim every kind, members in @members { lists(members, @kinds, kind, @kinds.size) }

pub fn Roster.new(diners: Int, labels: [Int]) -> Roster {
  require diners >= 1, labels.is_empty() or labels.size == diners

  claim never panics
  claim result.kinds == kinds_for(diners, labels)

  var kinds = List.filled_by(diners, diner => diner), first_seen = Map<Int, Int>()
  for diner, label in labels {
    invariant every other in 0..diners {
      kinds[other] == if other < diner { kind_for(labels, other) } else { other }
    }

    invariant every seen, first in first_seen { labels.find(seen) == first }
    invariant every earlier in 0..diner { first_seen.has(labels[earlier]) }

    kinds[diner] = first_seen.get_or_insert(label, diner)
  }

  var members = List.filled(diners, List<Int>())
  for diner, kind in kinds {
    invariant every other in 0..diners { lists(members[other], kinds, other, diner) }

    members[kind].push(diner)
  }

  Roster { kinds, members }
}

// How many diners of each kind a subgroup has, and the first subgroup that has so many.
pub type Mix { pub readonly counts: List<Int>, pub readonly first: List<Bool> }

pub spec fn Mix.is_for(self, kinds: [Int]) -> Bool {
  is_mix(kinds, @counts) and @first == first_with(kinds, @counts)
}

pub fn Mix.empty(roster: Roster) -> Mix {
  claim never panics
  claim result.is_for(roster.kinds) and place_of(roster.kinds, result.counts) == 0

  Mix { counts: List.filled(roster.kinds.size, 0), first: List.filled(roster.kinds.size, false) }
}

pub fn Mix.clear(edit self) {
  claim never panics
  claim @counts == List.filled(old @counts.size, 0)
    and @first == List.filled(old @first.size, false)

  @counts.fill(0)
  @first.fill(false)
}

// Adds a diner of this kind.
pub fn Mix.add(edit self, roster: Roster, kind: Int) {
  proved require @is_for(roster.kinds), 0 <= kind < roster.kinds.size
  proved require @counts[kind] < size_of(roster.kinds, kind)

  claim never panics
  claim @is_for(roster.kinds)
  claim @counts == (old @counts).with_item_at(kind, (old @counts)[kind] + 1)

  proof one_more_in_first(roster.kinds, roster.members[kind], @counts, kind)
  @first[roster.members[kind][@counts[kind]]] = true
  @counts[kind] += 1
}

// Returns the mix of these diners.
pub fn Mix.of_members(roster: Roster, members: [Int]) -> Mix {
  spec kinds = roster.kinds
  spec diners = kinds.size
  proved require members.all_distinct(diner => diner),
    every diner in members { 0 <= diner < diners }

  claim never panics
  claim result.is_for(kinds) and result.counts == mix_of(kinds, group_of(diners, members))

  var mix = Mix.empty(roster)
  proof nobody_comes_first(kinds, mix.counts, group_of(diners, members[..0]))
  for done, diner in members {
    invariant mix.is_for(kinds) and mix.counts == mix_of(kinds, group_of(diners, members[..done]))

    spec group = group_of(diners, members[..done])
    proof joining(kinds, group, diner)
    prove group_of(diners, members[..done + 1]) == group.with_item_at(diner, true)
    mix.add(roster, roster.kinds[diner])
  }

  mix
}

// Goes on to the next mix as an odometer would, with the lowest kind turning fastest. With no
// labels, that's counting in binary.
pub fn Mix.advance(edit self, roster: Roster) {
  spec place = place_of(roster.kinds, old @counts)
  proved require @is_for(roster.kinds),
    place_of(roster.kinds, @counts) < mix_count(roster.kinds) - 1

  claim never panics
  claim @is_for(roster.kinds) and place_of(roster.kinds, @counts) == place + 1

  proof place_is_in_range(roster.kinds, @counts, roster.kinds.size)
  var kind = 0
  while @counts[kind] == roster.members[kind].size {
    invariant any later in kind..roster.kinds.size { @counts[later] < size_of(roster.kinds, later) }
    invariant place_of(roster.kinds, @counts) + mixes_below(roster.kinds, kind) == place + 1

    proof place_moves(roster.kinds, @counts, kind, 0, roster.kinds.size)
    @remove_all(roster, kind)
    kind += 1
  }

  proof place_moves(roster.kinds, @counts, kind, @counts[kind] + 1, roster.kinds.size)
  @add(roster, kind)
}

fn Mix.remove_all(edit self, roster: Roster, kind: Int) {
  proved require @is_for(roster.kinds), 0 <= kind < roster.kinds.size

  claim never panics
  claim @is_for(roster.kinds) and @counts == (old @counts).with_item_at(kind, 0)

  for done, diner in roster.members[kind] {
    invariant @first.size == roster.kinds.size
    invariant every other, is_in in @first {
      is_in
        == ((old @first)[other]
          and not (roster.kinds[other] == kind and size_below(roster.kinds, kind, other) < done))
    }

    @first[diner] = false
  }

  @counts[kind] = 0
}
