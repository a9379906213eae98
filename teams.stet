// Prices the caller's teams, which a sample would hardly ever meet.

import ./alike { Mix, Roster }
import ./pricing { Book, Menu }
import ./problem { Problem }

// Adds each team's mix to the book, in the order of the teams' lowest-numbered diners.
pub fn examine(numbers: [Int], roster: Roster, edit book: Book, price: fn([Bool]) -> Int)
    fails Problem {
  spec diners = roster.kinds.size
  proved require numbers.is_empty() or numbers.size == diners, book.is_for(diners)

  claim never panics
  claim before pricing.ask(group, _) { (old book).may_ask(group, roster.kinds) }
  claim if succeeds { book.is_update_of(old book, diners) }
  claim if succeeds { book.prices.size <= old book.prices.size + count(numbers) }
  claim if succeeds { are_examined(book.prices, roster.kinds, numbers) }

  // These spell out `pricing.was_stopped_by`. Put that way, the claim passes `stet prove`, but a
  // release for C can't use it to prove those of `split`.
  claim succeeds or fails :unpriced or fails :too_large
  claim (fails :unpriced) == pricing.was_refused()
  claim (fails :too_large) == pricing.was_too_large(old book.rate)

  teams = members_by_number(numbers)
  for number, members in teams {
    invariant book.is_update_of(old book, diners)
    invariant book.prices.size + _rest.size() <= old book.prices.size + teams.size
    invariant every earlier in numbers {
      _rest.has(earlier) or is_examined(book.prices, roster.kinds, team_of(numbers, earlier))
    }

    proof members_are_the_team(members, numbers, number)

    // A team of everyone pays the bill, so it has nothing to ask or to save.
    if members.size == numbers.size { continue }

    mix = Mix.of_members(roster, members)
    proof alike.first_is_like(roster.kinds, team_of(numbers, number))
    _ = book.look_up(mix.first, price)
  }
}

// Returns each team's diners. The teams are in the order in which their numbers first appear.
fn members_by_number(numbers: [Int]) -> Map<Int, List<Int>> {
  claim never panics
  claim result.size == count(numbers)
  claim every number in numbers { result.has(number) }
  claim every number, members in result { are_members(members, numbers, number, numbers.size) }

  var teams = Map<Int, List<Int>>()
  for diner, number in numbers {
    invariant teams.size == teams_below(numbers, diner)
    invariant every earlier in 0..diner { teams.has(numbers[earlier]) }
    invariant every seen, members in teams { are_members(members, numbers, seen, diner) }

    teams.get_or_insert(number, []).push(diner)
  }

  teams
}

// The subgroup of the diners who have this team number.
pub spec fn team_of(numbers: [Int], number: Int) -> List<Bool> {
  claim result.has(true) == numbers.has(number)

  numbers.map(own => own == number)
}

pub spec fn are_examined(menu: Menu, kinds: [Int], numbers: [Int]) -> Bool {
  every number in numbers { is_examined(menu, kinds, team_of(numbers, number)) }
}

// True if the menu has the team's mix, or the team is everyone.
spec fn is_examined(menu: Menu, kinds: [Int], team: [Bool]) -> Bool {
  not team.has(false) or menu.has(alike.first_like(kinds, team))
}

// How many teams there are, counting each at its lowest-numbered diner.
pub spec fn count(numbers: [Int]) -> Int { teams_below(numbers, numbers.size) }

spec fn teams_below(numbers: [Int], end: Int) -> Int {
  range_list(0, end).count(diner => numbers.get(diner) is some(own) and numbers.find(own) == diner)
}

// True if `members` are the diners below `end` who have this team number, and there are some.
spec fn are_members(members: [Int], numbers: [Int], number: Int, end: Int) -> Bool {
  members.size > 0 and members == range_list(0, end).filter(diner => numbers.get(diner) == number)
}

proof fn members_are_the_team(members: [Int], numbers: [Int], number: Int) {
  spec diners = numbers.size

  require are_members(members, numbers, number, diners)

  spec team = team_of(numbers, number)
  claim members.all_distinct(diner => diner)
  claim every diner in members { 0 <= diner < diners }
  claim team == alike.group_of(diners, members)
  claim team.has(true) and team.has(false) == (members.size < diners)
}
