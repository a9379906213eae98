// Prices the caller's teams, which a sample would hardly ever meet.

import ./alike { Kinds, Mix }
import ./book { Book }
import ./problem { Problem }

// Puts each team's mix in the book, in the order of the teams' lowest-numbered diners.
pub fn examine(numbers: [Int], kinds: Kinds, edit answers: Book, price: fn([Bool]) -> Int)
    fails Problem {
  proved require numbers.is_empty() or numbers.size == kinds.of.size

  // `Kinds` would make each diner a team of their own.
  if numbers.is_empty() { return }

  // Team numbers sort the diners just as labels do.
  teams = Kinds.new(numbers.size, numbers)
  var mix = Mix.empty(kinds)
  for members in teams.members {
    // A team of everyone pays the bill, so it has nothing to ask or to save.
    if members.is_empty() or members.size == numbers.size { continue }

    mix.clear()
    for diner in members { mix.add(kinds, kinds.of[diner]) }
    _ = answers.look_up(mix.first, price)
  }
}

// How many teams there are, counting each at its lowest-numbered diner.
pub spec fn count(numbers: [Int]) -> Int { count_below(numbers, numbers.size) }

spec fn count_below(numbers: [Int], end: Int) -> Int {
  range_list(0, end).count(diner => numbers.get(diner) is some(own) and numbers.find(own) == diner)
}
