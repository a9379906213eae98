// When a split is sampled, and how close a sample comes to the exact shares.

import ../lunch { Method, Options, Split, split }
import ./helpers { six_meals, split_meals }

test "sampling begins just above the exact limit" {
  options = Options { exact_up_to: 3, orders: 10 }
  expect split(3, 900, options, _ => 300).method == :exact
  expect split(4, 900, options, _ => 300).method == :sampled
}

test "sampling begins just above 2^exact_up_to mixes" {
  options = Options { exact_up_to: 3, orders: 10 }
  expect split(7, 900, Options { ..options, labels: [5; 7] }, _ => 300).method == :exact
  expect split(8, 900, Options { ..options, labels: [5; 8] }, _ => 300).method == :sampled
}

test "up to 40 diners are split exactly" {
  (diners, method) = each((17, Method.exact), (40, Method.exact), (41, Method.sampled))
  meals = List.filled(diners, 1200)
  expect split_meals(meals, Options { labels: meals })
    == Split { shares: meals, method, examined: diners - 1, breakaways: [] }
}

test "a group is sampled even if its mixes are too many to count" {
  labels = List.filled_by(each(40, 64, 130), diner => diner)
  result = split(labels.size, 900, Options { exact_up_to: 20, orders: 2, labels }, _ => 300)
  expect result.method == :sampled
}

fn sample_meals(meals: [Int], orders: Int, seed: u64) -> Split {
  split_meals(meals, Options { exact_up_to: 0, orders, seed })
}

test "a seed decides the sampled shares" {
  // These are recorded from a run. If they change, an old bill can't be split the same way again.
  expect sample_meals(six_meals, 50, 7).shares == [1378, 397, 936, 1080, 198, 811]
  expect sample_meals(six_meals, 50, 7) == sample_meals(six_meals, 50, 7)
  expect sample_meals(six_meals, 50, 7).shares != sample_meals(six_meals, 50, 8).shares
}

// What a diner adds is their meal, give or take 600. So over 10,000 orders the standard error is at
// most 6 cents, and this allows four times that.
test "sampled shares come close to the exact ones" {
  estimates = sample_meals(six_meals, 10_000, u64(each(1..=3))).shares
  for diner, share in split_meals(six_meals).shares {
    expect (estimates[diner] - share).abs() <= 24
  }
}

test "with no fees or deals, a large group's sampled shares are just their meals" {
  meals = List.filled_by(70, diner => 3000 + diner)
  expect sample_meals(meals, 3, 1).shares == meals
}

// A hundred meals of 1200, with a tenth off from 100,000 of food. Exactly, each diner pays 1080.
fn split_with_discount(options: Options) -> Split {
  split(100, 108_000, options, group => {
    food = 1200 * group.count(is_in => is_in)
    if food >= 100_000 { food - food / 10 } else { food }
  })
}

test "a jump in the price makes sampling as inaccurate as the README says" {
  result = split_with_discount(Options {})
  expect result.shares.min() == 1004 and result.shares.max() == 1121
  expect result.breakaways.size == 14_167 and result.breakaways[0].saving == 289
  expect result.breakaways.count(breakaway => breakaway.saving >= 50) == 5911
}

test "more orders reduce the error that a jump in the price makes" {
  result = split_with_discount(Options { orders: 8000 })
  expect result.shares.min() == 1052 and result.shares.max() == 1107
}

test "one label for all removes the error that a jump in the price makes" {
  result = split_with_discount(Options { labels: [5; 100] })
  expect result.shares == List.filled(100, 1080) and result.breakaways.is_empty()
}
