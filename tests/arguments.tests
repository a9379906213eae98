// Which arguments a split accepts, and how it refuses the others.

import ../lunch { Options, default_options, split }
import ../problem { Problem }
import ./helpers { record_failure }

test "the defaults are those that the README gives" {
  expect default_options() == Options {
    exact_up_to: 16,
    orders: 2000,
    seed: 0,
    tip: 0,
    least_saving: 0,
    labels: [],
    teams: [],
  }
}

test "bad arguments are refused before anything is priced" {
  expect split(each(0, -1), 100, Options {}, _ => panic("priced")) fails :no_diners
  expect split(2, -1, Options {}, _ => panic("priced")) fails :negative_bill
  expect split(2, 100, Options { orders: each(0, -1) }, _ => panic("priced")) fails :no_orders
  expect split(
    2,
    100,
    Options { exact_up_to: each(-1, 21) },
    _ => panic("priced"),
  ) fails :bad_exact_limit
}

test "the diners are checked first, then the bill, and then the exact limit" {
  (diners, bill, problem) = each(
    (0, -1, Problem.no_diners),
    (2, -1, Problem.negative_bill),
    (2, 100, Problem.bad_exact_limit),
  )

  (failure, asked) = record_failure(diners, bill, Options { exact_up_to: 21, orders: 0 }, _ => 0)
  expect failure == problem and asked.is_empty()
}

test "a tip has to be from 0 to the whole bill" {
  expect split(3, 800, Options { tip: each(-1, 801) }, _ => panic("priced")) fails :bad_tip
  expect split(1, 0, Options { tip: each(Int.min_value(), 1) }, _ => 0) fails :bad_tip
  expect split(2, 1000, Options { tip: each(1, 999, 1000) }, _ => 1).shares == [500, 500]
  expect split(2, 0, Options { tip: 0 }, _ => 0).shares == [0, 0]
  expect Problem.bad_tip.message() == "tip has to be from 0 to the whole bill"
}

test "the tip is checked after the diners, the bill and how to split it" {
  expect split(0, 100, Options { tip: -1 }, _ => 0) fails :no_diners
  expect split(2, -1, Options { tip: -1 }, _ => 0) fails :negative_bill
  expect split(2, 100, Options { exact_up_to: 21, tip: -1 }, _ => 0) fails :bad_exact_limit
  expect split(2, 100, Options { orders: 0, tip: -1 }, _ => 0) fails :no_orders
}

test "a negative least saving is refused, once the tip has been checked" {
  expect split(2, 1000, Options { least_saving: -1 }, _ => panic("priced")) fails :bad_least_saving

  both_bad = Options { tip: each(-1, 1001), least_saving: -1 }
  expect split(2, 1000, both_bad, _ => panic("priced")) fails :bad_tip
}

test "there has to be a label for each diner, which is checked after the least saving" {
  labels = List.filled(each(2, 4), 5)
  expect split(3, 1000, Options { labels }, _ => panic("priced")) fails :bad_labels

  both_bad = Options { least_saving: -1, labels }
  expect split(3, 1000, both_bad, _ => panic("priced")) fails :bad_least_saving
}

test "there has to be a team number for each diner, which is checked after the labels" {
  options = Options { exact_up_to: each(16, 0), teams: List.filled(each(2, 4), 5) }
  expect split(3, 1000, options, _ => panic("priced")) fails :bad_teams

  both_bad = Options { ..options, labels: [7, 7] }
  expect split(3, 1000, both_bad, _ => panic("priced")) fails :bad_labels
}

test "each problem has a message of its own" {
  expect Problem.unpriced.message() == "a subgroup couldn't be priced"
  expect Problem.too_large.message()
    == "a subgroup's tipped price or saving doesn't fit in a signed 64-bit number"

  messages = Set<Text>.of(Problem.all.map(problem => "{problem.message()}"))
  expect Problem.all.size == 10 and messages.size == 10
}
