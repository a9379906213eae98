// What changes when diners are labelled as alike.

import ../breakaways { Breakaway }
import ../lunch { Options, Split, split }
import ./helpers {
  FewDiners, FewLabels, FewOrders, Mode, PriceList, labels_from, listed_price, record_split,
  split_meals, subgroup, thirty_meals, total_for, with_delivery,
}
import ./model { expected_breakaways, first_like }

test "alike diners needn't be numbered together, and only which labels are equal matters" {
  (a, b) = each((7, -2), (Int.max_value(), Int.min_value()))
  options = Options { labels: [a, b, a] }
  (result, asked) = record_split(3, 3300, options, group => with_delivery([1500, 300, 1500], group))
  expect result == Split { shares: [1400, 500, 1400], method: :exact, examined: 4, breakaways: [] }
  expect asked == [subgroup(3, [0]), subgroup(3, [0, 2]), subgroup(3, [1]), subgroup(3, [0, 1])]
}

test "a mix is listed once, as its first subgroup" {
  meals = [1600, 400, 1600, 400, 1600]
  result = split_meals(meals, Options { labels: meals })
  expect result.shares == [1520, 520, 1520, 520, 1520] and result.examined == 10
  expect result.breakaways
    == [Breakaway { members: subgroup(5, [0, 1, 2, 3]), price: 4000, saving: 80 }]

  apart = split_meals(meals, Options { labels: [4, 3, 2, 1, 0] })
  expect apart.shares == result.shares and apart.examined == 30 and apart.breakaways.size == 3
  expect apart == split_meals(meals)
}

test "a spare cent goes to the first of those who are alike, so a first subgroup saves most" {
  (least_saving, listed) = each((0, 2), (2, 0))
  options = Options { least_saving, labels: [5, 5, 5] }
  result = split(3, 2851, options, group => total_for([950, 950, 950], group))
  expect result.shares == [951, 950, 950]
  expect result.breakaways
    == [
      Breakaway { members: subgroup(3, [0]), price: 950, saving: 1 },
      Breakaway { members: subgroup(3, [0, 1]), price: 1900, saving: 1 },
    ][..listed]
}

test "thirty diners with three dishes are split exactly" {
  options = Options { exact_up_to: each(16, 11), tip: 5200, labels: thirty_meals }
  result = split_meals(thirty_meals, options)
  expect result.method == :exact and result.examined == 1329 and result.breakaways.size == 636
  expect result.shares == List.filled_by(30, diner => [1431, 1077, 612][diner % 3])

  cheapest = List.filled_by(30, diner => diner % 3 == 2)
  expect result.breakaways[0] == Breakaway { members: cheapest, price: 6000, saving: 120 }
}

test "with too many mixes they're sampled, and alike diners pool their averages" {
  result = split_meals(thirty_meals, Options { exact_up_to: 10, tip: 5200, labels: thirty_meals })
  expect result.method == :sampled and result.examined == 961 and result.breakaways.size == 463
  expect result.shares == List.filled_by(30, diner => [1432, 1077, 611][diner % 3])
}

test "forty diners' shares are exact at the largest prices" {
  labels = List.filled_by(40, diner => min(diner, 1))
  result = split(40, Int.max_value(), Options { labels }, group => {
    if group[0] and group[1..].has(true) { Int.max_value() } else { 0 }
  })

  expect result.method == :exact and result.examined == 78
  expect result.shares == [8992787735933406412] + List.filled(39, 5912417972342805)
}

test "any labelled split keeps the rules" (
  diners: FewDiners,
  drawn_labels: [FewLabels; 5],
  subtotal: u16,
  tip: u8,
  least_saving: u8,
  prices: PriceList,
  mode: Mode,
) {
  labels = labels_from(diners, drawn_labels)
  bill = Int(subtotal) + tip
  options = Options { ..mode.options(), tip, least_saving, labels }
  (result, asked) = record_split(diners, bill, options, group => listed_price(prices, group))

  expect result.shares.sum() == bill and result.examined == asked.size
  expect result.breakaways == expected_breakaways(asked, result.shares, bill, options, prices)
  for a in 0..diners {
    for b in a..diners {
      if labels[a] == labels[b] { expect 0 <= result.shares[a] - result.shares[b] <= 1 }
    }
  }

  // Without the labels, a tool that keeps their promise is asked about the same mixes.
  (unlabelled, groups_asked) = record_split(
    diners,
    bill,
    Options { ..options, labels: [] },
    group => { listed_price(prices, first_like(labels, group)) },
  )

  mixes = Set.of(groups_asked.map(group => first_like(labels, group)))
  expect asked.sorted() == mixes.keys().sorted()
  if mode.is_exact { expect result.shares == unlabelled.shares }
}

// With a few diners, some splits are within this limit and some aren't.
type SmallLimit = Int where 1 <= it <= 5

test "labels that are all different change no result and no question" (
  diners: FewDiners,
  first_label: i32,
  bill: u16,
  prices: PriceList,
  exact_up_to: SmallLimit,
  orders: FewOrders,
  seed: u64,
) {
  outcomes = [[], List.filled_by(diners, diner => Int(first_label) ^ diner)].map(labels => {
    options = Options { exact_up_to, orders, seed, labels }
    record_split(diners, bill, options, group => listed_price(prices, group))
  })

  expect outcomes[0] == outcomes[1]
}
