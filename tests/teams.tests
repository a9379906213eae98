// How teams are examined and listed.

import ../breakaways { Breakaway }
import ../lunch { Options, Split, split }
import ../problem { Problem }
import ./helpers {
  FewDiners, FewLabels, PriceList, Questions, labels_from, listed_price, record_failure,
  record_split, six_meals, split_meals, subgroup, subgroups, thirty_meals, total_for, with_delivery,
}
import ./model { expected_breakaways, first_like, with_tip }

const three_teams: List<Int> = List.filled_by(30, diner => diner % 3)
const team_two: List<Bool> = three_teams.map(team => team == 2)

test "a team that the sample misses is listed, and nobody's share changes" {
  without = split_meals(thirty_meals)
  expect without.examined == 49_927 and without.breakaways.size == 22_881
  expect without.breakaways[0].saving == 73

  breakaways = [Breakaway { members: team_two, price: 5000, saving: 90 }] + without.breakaways
  expect split_meals(thirty_meals, Options { teams: three_teams })
    == Split { ..without, examined: 49_930, breakaways }
}

test "a team is only listed if it would save the least saving, but is examined anyway" {
  (least_saving, listed) = each((90, 1), (91, 0))
  result = split_meals(thirty_meals, Options { least_saving, teams: three_teams })
  expect result.examined == 49_930
  expect result.breakaways == [Breakaway { members: team_two, price: 5000, saving: 90 }][..listed]
}

test "a team's price is tipped" {
  expect split_meals(thirty_meals, Options { tip: 5200, teams: three_teams }).breakaways[0]
    == Breakaway { members: team_two, price: 6000, saving: 108 }
}

const team_meals: List<Int> = [1500, 1500, 1000, 1000, 1000, 1000]

// Returns a split of `team_meals` over two orders, and the questions that it asked.
fn split_six(options: Options) -> (Split, Questions) {
  two_orders = Options { ..options, exact_up_to: 0, orders: 2 }
  record_split(6, 7000, two_orders, group => with_delivery(team_meals, group))
}

test "teams are asked about last, by their lowest diners, whatever their numbers are" {
  (a, b) = each((9, -4), (Int.max_value(), Int.min_value()))
  (_, usual) = split_six(Options {})
  (result, asked) = split_six(Options { teams: [a, b, b, a, a, b] })
  expect usual.size == 7 and asked == usual + [subgroup(6, [0, 3, 4]), subgroup(6, [1, 2, 5])]
  expect result.shares == [1200, 1200, 1000, 1000, 1600, 1000] and result.examined == 9
  expect result.breakaways.map(breakaway => (breakaway.members, breakaway.saving)) == [
    (subgroup(6, [1, 2, 4]), 300),
    (subgroup(6, [0, 2, 4]), 300),
    (subgroup(6, [0, 2, 4, 5]), 300),
    (subgroup(6, [0, 3, 4]), 300),
  ]
}

test "a team that's refused, or too dear to tip, ends the split at once" {
  (answer, tip, problem) =
    each((-1, 0, Problem.unpriced), (Int.max_value(), 1400, Problem.too_large))

  options = Options { exact_up_to: 0, orders: 2, tip }
  without = split(6, 7000 + tip, options, group => {
    if group[3] { answer } else { with_delivery(team_meals, group) }
  })

  expect without.examined == 7

  with_teams = Options { ..options, teams: [9, -4, -4, 9, 9, -4] }
  (failure, asked) = record_failure(6, 7000 + tip, with_teams, group => {
    if group[3] { answer } else { with_delivery(team_meals, group) }
  })

  expect failure == problem and asked.size == 8
}

test "a team's saving that's too large to report fails the split" {
  most = Int.max_value()
  dear = subgroups(4, [[1], [0, 1, 3]])
  options = Options { exact_up_to: 0, orders: 1 }
  without = split(4, 0, options, group => if dear.has(group) { most } else { 0 })
  expect without.shares == [-most, most, -most, most] and without.breakaways.is_empty()

  with_teams = Options { ..options, teams: [0, 1, 0, 1] }
  (problem, asked) =
    record_failure(4, 0, with_teams, group => if dear.has(group) { most } else { 0 })
  expect problem == :too_large and asked.size == 5
}

test "a team of everyone isn't asked about" {
  expect split_six(Options { teams: [5; 6] }) == split_six(Options {})

  alone = Options { exact_up_to: each(0, 1), teams: [5] }
  expect split(1, 950, alone, _ => panic("priced")).shares == [950]
}

test "a team of one is asked about like any other" {
  options = Options { exact_up_to: 0, orders: 1, seed: u64.max_value(), teams: [0, 1, 2, 3, 4, 5] }
  (result, asked) = record_split(6, 4800, options, group => with_delivery(six_meals, group))
  expect asked[5..] == subgroups(6, [[1], [2], [3], [4], [5]]) and result.examined == 10
  expect result.shares == [2050, 325, 900, 1200, 150, 175] and result.breakaways.is_empty()
}

test "a team that the sample has met isn't asked about or listed again" {
  (_, usual) = split_six(Options {})
  (result, asked) = split_six(Options { teams: [0, 1, 1, 0, 1, 0] })
  expect usual.has(subgroup(6, [1, 2, 4])) and asked == usual + [subgroup(6, [0, 3, 5])]
  expect result.breakaways.count(breakaway => breakaway.members == subgroup(6, [1, 2, 4])) == 1
}

test "teams with the same mix take one question, about its first subgroup" {
  (_, usual) = split_six(Options { labels: team_meals })
  (_, asked) = split_six(Options { labels: team_meals, teams: [0, 1, 2, 1, 0, 2] })

  // {0, 4} and {1, 3} have the mix of {0, 2}, and the sample has met that of {2, 5}.
  expect usual.has(subgroup(6, [2, 3])) and asked == usual + [subgroup(6, [0, 2])]
}

test "the labels can be the teams too" {
  meals = [1600, 400, 1600, 400, 1600]
  numbers = [7, 2, 7, 2, 7]
  options = Options { exact_up_to: 0, orders: 1, labels: numbers, teams: numbers }
  (result, asked) = record_split(5, 5600, options, group => with_delivery(meals, group))
  expect asked == subgroups(5, [[1], [0, 1], [0, 1, 2], [0, 1, 2, 4], [0, 2, 4], [1, 3]])
  expect result.shares == [1400, 700, 1400, 700, 1400] and result.breakaways.is_empty()
}

// Diner 0's voucher covers all the food, so the bill is all tip.
fn split_with_voucher(options: Options) -> (Split, Questions) {
  all = Options { ..options, tip: 1000, labels: [1, 2, 3, 2, 3, 3], teams: [4, 8, 4, 8, 4, 8] }
  record_split(6, 1000, all, group => {
    food = total_for([1400, 1400, 900, 1400, 900, 900], group)
    if group[0] { max(food - 6900, 0) } else { food }
  })
}

test "teams, labels, a voucher and a tip work together in either mode" {
  (exact, _) = split_with_voucher(Options {})
  expect exact.method == :exact and exact.examined == 22 and exact.breakaways.is_empty()
  expect exact.shares == [-2583, 867, 617, 867, 616, 616]

  (sampled, asked) = split_with_voucher(Options { exact_up_to: 0, orders: 2 })
  expect sampled.examined == 8 and asked.last() == subgroup(6, [1, 2, 3])
  expect sampled.shares == [-2500, 350, 934, 350, 933, 933] and sampled.breakaways.is_empty()
}

type FewTeams = Int where 0 <= it <= 4

// These are low so that many splits are sampled, and their samples miss a team.
type LowLimit = Int where 0 <= it <= 3
type VeryFewOrders = Int where 1 <= it <= 5

test "teams only add their own questions and breakaways, and none that would save is missed" (
  diners: FewDiners,
  drawn_teams: [FewTeams; 5],
  drawn_labels: [FewLabels; 5]?,
  subtotal: u16,
  tip: u8,
  least_saving: u8,
  prices: PriceList,
  exact_up_to: LowLimit,
  orders: VeryFewOrders,
  seed: u64,
) {
  numbers = List.filled_by(diners, diner => Int(drawn_teams[diner]))
  labels = labels_from(diners, drawn_labels)
  bill = Int(subtotal) + tip
  var options = Options { exact_up_to, orders, seed, tip, least_saving, labels }
  (without, usual) = record_split(diners, bill, options, group => listed_price(prices, group))

  options.teams = numbers
  (result, asked) = record_split(diners, bill, options, group => listed_price(prices, group))

  var questions = copy usual
  for own in numbers {
    team = numbers.map(number => number == own)
    if not team.has(false) { continue }
    members = first_like(labels, team)
    questions.push_unique(members)

    price = with_tip(listed_price(prices, members), tip, bill)
    if total_for(result.shares, team) - price >= max(Int(least_saving), 1) {
      expect result.breakaways.any(breakaway => breakaway.members == members)
    }
  }

  expect without.breakaways == expected_breakaways(usual, without.shares, bill, options, prices)
  breakaways = expected_breakaways(questions, without.shares, bill, options, prices)
  expect asked == questions and result == Split { ..without, examined: questions.size, breakaways }
}
