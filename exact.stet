// Works out Shapley values exactly, from the price of every subgroup.
//
// There are n! joining orders, which is too many to walk through. So this uses Hart and
// Mas-Colell's potential, which takes n steps for each of the 2^n subgroups. A subgroup's potential
// is its price plus the potentials it would have without each member in turn, all over its size. A
// diner's Shapley value is how far the whole group's potential falls when that diner leaves.

import ./book { Book, Cents }
import ./problem { Problem }
import ./rounding { Fractions }

// 20! is the largest factorial that fits in an Int, and 20 diners already need a million prices.
pub const max_diners = 20

pub type Headcount = Int where 1 <= it <= max_diners
type Diner = Int where 0 <= it < max_diners

// A subgroup, with bit `d` set if diner `d` is in it.
type Mask = u32

fn everyone(diners: Headcount) -> Mask { (u32(1) << diners) - 1 }

fn has(group: Mask, diner: Diner) -> Bool { (group >> diner) & 1 == 1 }

fn without(group: Mask, diner: Diner) -> Mask { group & ~(u32(1) << diner) }

// Returns the table that `shapley_values` needs.
pub fn price_every_group(
  diners: Headcount,
  bill: Cents,
  edit book: Book,
  price: fn([Bool]) -> Int,
) -> List<Int> fails Problem {
  var prices: List<Int> = [0]
  for group in 1..everyone(diners) {
    prices.push(book.look_up(List.filled_by(diners, diner => has(group, diner)), price))
  }

  prices.push(bill)
  prices
}

// `prices` has the price of each subgroup, at the index that's its mask.
pub fn shapley_values(prices: [Int], diners: Headcount) -> Fractions {
  require prices.size == everyone(diners) + 1 and prices[0] == 0

  potentials = scaled_potentials(prices, diners)
  all = everyone(diners)
  Fractions {
    numerators: List.filled_by(diners, diner => {
      potentials[all] - diners * potentials[without(all, diner)]
    }),
    denominator: factorial(diners),
  }
}

// Returns each subgroup's potential times the factorial of its size, which is a whole number. Even
// if every price is the largest Int, that's under 2^126.
fn scaled_potentials(prices: [Int], diners: Headcount) -> List<i128> {
  require prices.size == everyone(diners) + 1

  var potentials: List<i128> = [0]
  for group in 1..everyone(diners) + 1 {
    var size = 0, smaller = i128(0)
    for diner in 0..diners {
      if has(group, diner) {
        size += 1
        smaller += potentials[without(group, diner)]
      }
    }

    potentials.push(i128(factorial(size - 1)) * prices[group] + smaller)
  }

  potentials
}

fn factorial(n: Int) -> Int {
  var product = 1
  for factor in 1..n + 1 { product *= factor }
  product
}
