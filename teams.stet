// Finds the subgroups that stand for the caller's teams, which a sample would hardly ever meet.

import ./alike { Roster, Mix }
import ./pricing

// Returns the first subgroup of each team's mix, in the order of the teams' lowest-numbered diners.
pub fn subgroups(numbers: [Int], roster: Roster) -> List<List<Bool>> {
  spec diners = roster.kinds.size
  proved require numbers.is_empty() or numbers.size == diners

  claim never panics
  claim result.size <= count(numbers)
  claim every group in result {
    pricing.is_subgroup(group, diners) and group == alike.first_like(roster.kinds, group)
  }

  claim every number in numbers { is_among(result, roster.kinds, team_of(numbers, number)) }

  // `Roster` would make each diner a team of their own.
  if numbers.is_empty() { return [] }

  // Team numbers sort the diners just as labels do.
  teams = Roster.new(numbers.size, numbers)
  var found = List<List<Bool>>(), mix = Mix.empty(roster)
  for lowest, members in teams.members {
    invariant found.size <= teams_below(numbers, lowest)
    invariant every group in found {
      pricing.is_subgroup(group, diners) and group == alike.first_like(roster.kinds, group)
    }

    invariant every number in numbers {
      if numbers.find(number) is some(first) and first < lowest {
        is_among(found, roster.kinds, team_of(numbers, number))
      }
    }

    proof members_are_the_team(numbers, lowest, members)

    // A team of everyone pays the bill, so it has nothing to ask or to save.
    if members.is_empty() or members.size == numbers.size { continue }

    mix.set_to(roster, members)
    proof alike.first_is_like(roster.kinds, team_of(numbers, numbers[lowest]))
    found.push(mix.first)
  }

  found
}

// The subgroup of the diners who have this team number.
pub spec fn team_of(numbers: [Int], number: Int) -> List<Bool> { numbers.map(own => own == number) }

// True if one of the groups stands for the team's mix, or the team is everyone.
pub spec fn is_among(groups: [List<Bool>], kinds: [Int], team: [Bool]) -> Bool {
  not team.has(false) or groups.has(alike.first_like(kinds, team))
}

// True if the menu has the team's mix, or the team is everyone.
pub spec fn is_examined(menu: pricing.Menu, kinds: [Int], team: [Bool]) -> Bool {
  not team.has(false) or menu.has(alike.first_like(kinds, team))
}

// How many teams there are, counting each at its lowest-numbered diner.
pub spec fn count(numbers: [Int]) -> Int { teams_below(numbers, numbers.size) }

spec fn teams_below(numbers: [Int], end: Int) -> Int {
  range_list(0, end).count(diner => numbers.get(diner) is some(own) and numbers.find(own) == diner)
}

proof fn members_are_the_team(numbers: [Int], lowest: Int, members: [Int]) {
  spec diners = numbers.size

  require 0 <= lowest < diners <= Size.max_items()
  require alike.lists(members, alike.kinds_for(diners, numbers), lowest, diners)

  spec team = team_of(numbers, numbers[lowest])
  claim (members.size > 0) == (numbers.find(numbers[lowest]) == lowest)
  claim members.all_distinct(diner => diner)
  claim every diner in members { 0 <= diner < diners }
  claim if members.size > 0 { team == alike.group_of(diners, members) }
  claim if members.size > 0 {
    team.has(true) and team.has(false) == (members.size < diners)
  }
}
