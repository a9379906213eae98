// Sorts the diners by label, and finds the subgroup that stands for all those with the same mix.

part mixes

// A diner's *kind* is the number of the first diner who has their label, so only which labels are
// equal matters. With no labels, each diner is a kind of their own.
pub type Kinds {
  // Each diner's kind.
  pub readonly of: List<Int>,
  // Each kind's diners, in order. There are none for a number that isn't a kind.
  pub readonly members: List<List<Int>>,
}

pub fn Kinds.new(diners: Int, labels: [Int]) -> Kinds {
  require diners >= 1, labels.is_empty() or labels.size == diners

  claim never panics
  claim result.of == kinds_for(diners, labels)

  var of = List.filled_by(diners, diner => diner), first_with = Map<Int, Int>()
  for diner, label in labels { of[diner] = first_with.get_or_insert(label, diner) }

  var members = List.filled(diners, List<Int>())
  for diner, kind in of { members[kind].push(diner) }
  Kinds { of, members }
}

// How many diners of each kind a subgroup has, and the first subgroup that has so many.
pub type Mix { pub readonly counts: List<Int>, pub readonly first: List<Bool> }

pub fn Mix.empty(kinds: Kinds) -> Mix {
  Mix { counts: List.filled(kinds.of.size, 0), first: List.filled(kinds.of.size, false) }
}

pub fn Mix.clear(edit self) {
  @counts.fill(0)
  @first.fill(false)
}

// Adds a diner of this kind.
pub fn Mix.add(edit self, kinds: Kinds, kind: Int) {
  @first[kinds.members[kind][@counts[kind]]] = true
  @counts[kind] += 1
}

// Goes on to the next mix as an odometer would, with the lowest kind turning fastest. With no
// labels, that's counting in binary.
pub fn Mix.advance(edit self, kinds: Kinds) {
  var kind = 0
  while @counts[kind] == kinds.members[kind].size {
    for diner in kinds.members[kind] { @first[diner] = false }
    @counts[kind] = 0
    kind += 1
  }

  @add(kinds, kind)
}
