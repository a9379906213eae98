// The menus, recorders and generated values that the tests of several rules share.

import ../lunch { Options, Split, split }
import ../problem { Problem }

pub fn subgroup(diners: Int, members: [Int]) -> List<Bool> {
  List.filled_by(diners, diner => members.has(diner))
}

pub fn subgroups(diners: Int, member_lists: [List<Int>]) -> List<List<Bool>> {
  member_lists.map(members => subgroup(diners, members))
}

// Adds up the members' amounts, which may be their meals or their shares.
pub fn total_for(amounts: [Int], group: [Bool]) -> Int {
  var total = 0
  for diner, is_in in group {
    if is_in { total += amounts[diner] }
  }

  total
}

// Delivery costs 600, and is free from 3000 of food.
pub fn with_delivery(meals: [Int], group: [Bool]) -> Int {
  food = total_for(meals, group)
  if food < 3000 { food + 600 } else { food }
}

// Splits what these meals cost with delivery, and with any tip that's in the options.
pub fn split_meals(meals: [Int], options: Options = Options {}) -> Split {
  bill = with_delivery(meals, List.filled(meals.size, true)) + options.tip
  split(meals.size, bill, options, group => with_delivery(meals, group))
}

pub const six_meals: List<Int> = [1450, 325, 900, 1200, 150, 775]

// Three dishes in turn, which come to 26,000.
pub const thirty_meals: List<Int> = List.filled_by(30, diner => [1200, 900, 500][diner % 3])

// The subgroups that the tool was asked about, in order.
pub type Questions = List<List<Bool>>

// Returns a split, and the questions that it asked.
pub fn record_split(
  diners: Int,
  bill: Int,
  options: Options,
  price: fn([Bool]) -> Int,
) -> (Split, Questions) {
  var asked = Questions()
  result = split(diners, bill, options, group => record(edit asked, group, price))
  (result, asked)
}

// Returns the problem of a split that has to fail, and the questions that it asked first.
pub fn record_failure(
  diners: Int,
  bill: Int,
  options: Options,
  price: fn([Bool]) -> Int,
) -> (Problem, Questions) {
  var asked = Questions()
  _ = split(diners, bill, options, group => record(edit asked, group, price)) catch problem {
    return (problem, asked)
  }

  panic("the split should have failed")
}

fn record(edit asked: Questions, group: [Bool], price: fn([Bool]) -> Int) -> Int {
  asked.push(group)
  price(group)
}

pub type FewDiners = Int where 1 <= it <= 5
pub type FewOrders = Int where 1 <= it <= 12
pub type FewLabels = Int where 0 <= it <= 3

// A generated menu, which has a price for each subgroup of up to five diners.
pub type PriceList = [u16; 32]

pub fn listed_price(prices: PriceList, group: [Bool]) -> Int {
  var at = 0
  for is_in in group {
    at = at * 2 + if is_in { 1 } else { 0 }
  }

  prices[at]
}

// A generated choice between an exact split and a small sample.
pub data Mode { is_exact: Bool, orders: FewOrders, seed: u64 }

pub fn Mode.options(self) -> Options {
  Options { exact_up_to: if @is_exact { 20 } else { 0 }, orders: @orders, seed: @seed }
}

// Gives each diner their drawn label, or else one of their own.
pub fn labels_from(diners: Int, drawn: [FewLabels; 5]?) -> List<Int> {
  List.filled_by(diners, diner => if drawn is some(labels) { Int(labels[diner]) } else { diner })
}
