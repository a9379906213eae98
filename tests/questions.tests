// What a split asks the ordering tool, and the answers that end it.

import ../lunch { Options, split }
import ../problem { Problem }
import ./helpers { record_failure, record_split, six_meals, subgroups, with_delivery }

test "one diner pays the bill, and nothing is priced" {
  alone = split(1, 950, Options { exact_up_to: each(0, 1) }, _ => panic("nothing should be priced"))
  expect alone.shares == [950] and alone.examined == 0
}

test "exact mode prices each smaller group once" {
  (result, asked) = record_split(5, 1000, Options {}, _ => 500)
  expect asked.size == 30 and Set.of(asked).size == 30 and result.examined == 30
  expect asked.all(group => group.size == 5 and group.has(true) and group.has(false))
}

test "sampling prices no subgroup twice, however often it comes up" {
  (result, asked) = record_split(4, 1000, Options { exact_up_to: 0, orders: 500 }, _ => 500)
  expect asked.size == 14 and Set.of(asked).size == 14 and result.examined == 14
  expect asked.all(group => group.size == 4 and group.has(true) and group.has(false))
}

test "with no labels, exact mode asks in the order of counting in binary" {
  (_, asked) = record_split(5, 1000, Options {}, _ => 500)
  expect asked == List.filled_by(30, at => List.filled_by(5, diner => ((at + 1) >> diner) & 1 == 1))
}

test "a sample asks about each subgroup that forms as the diners join" {
  options = Options { exact_up_to: 0, orders: 1, seed: u64.max_value() }
  (result, asked) = record_split(6, 4800, options, group => with_delivery(six_meals, group))
  expect asked == subgroups(6, [[0], [0, 1], [0, 1, 4], [0, 1, 2, 4], [0, 1, 2, 4, 5]])
  expect result.shares == [2050, 325, 900, 1200, 150, 175] and result.breakaways.is_empty()
}

test "a price that's refused ends the split at once" {
  var asked = 0
  expect split(4, 1000, Options { exact_up_to: each(0, 4) }, _ => {
    asked += 1
    if asked == 3 { -1 } else { 500 }
  }) fails :unpriced

  expect asked == 3
}

test "a negative answer is a refusal, even if it would be too large with a tip" {
  options = Options { exact_up_to: each(0, 2), tip: 100 }
  answer = each(-1, Int.min_value())
  expect split(2, 200, options, _ => answer) fails :unpriced
}

test "a tipped price that's too large ends the split at once" {
  options = Options { exact_up_to: each(0, 16), tip: 100 }
  (problem, asked) = record_failure(2, 200, options, _ => Int.max_value() - 99)
  expect problem == :too_large and asked.size == 1
}

test "with labels, a refusal or a tipped price that's too large still ends the split at once" {
  (answer, problem) = each((-1, Problem.unpriced), (Int.max_value(), Problem.too_large))
  options = Options { exact_up_to: each(16, 0), tip: each(1, 500), labels: [5, 5, 5] }
  (failure, asked) = record_failure(3, 1000, options, _ => answer)
  expect failure == problem and asked.size == 1
}
