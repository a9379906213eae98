// Works out Shapley values exactly, from the price of every subgroup.
//
// There are n! joining orders, which is too many to walk through. So this uses Hart and
// Mas-Colell's potential, which takes n steps for each of the 2^n subgroups. A subgroup's potential
// is its price plus the potentials it would have without each member in turn, all over its size. A
// diner's Shapley value is how far the whole group's potential falls when that diner leaves.

part fairness, proofs/exact, proofs/sizes

import ./alike { Kinds }
import ./book { Book, Cents, Menu }
import ./bounds
import ./problem { Problem }
import ./rounding { Fractions }
import ./tipping { TipRate }

// 20! is the largest factorial that fits in an Int, and 20 diners already need a million prices.
pub const max_diners = 20

pub type Headcount = Int where 1 <= it <= max_diners
type Diner = Int where 0 <= it < max_diners

// A subgroup, with bit `d` set if diner `d` is in it.
type Mask = u32

fn everyone(diners: Headcount) -> Mask {
  claim result + 1 == 1 << diners

  (u32(1) << diners) - 1
}

fn has(group: Mask, diner: Diner) -> Bool {
  claim result == (group / (1 << diner) % 2 == 1)

  (group >> diner) & 1 == 1
}

fn without(group: Mask, diner: Diner) -> Mask {
  claim result == if has(group, diner) { group - (1 << diner) } else { group }
  claim result <= group and (result < group) == has(group, diner)

  group & ~(u32(1) << diner)
}

// Returns the table that `fair_shares` needs.
pub fn price_every_group(
  diners: Headcount,
  bill: Cents,
  edit answers: Book,
  price: fn([Bool]) -> Int,
) -> List<Int> fails Problem {
  proved require answers.prices.is_empty()

  claim before book.ask(group, _) { book.ask(group) never called }
  claim before book.ask(group, _) { book.is_subgroup(group, diners) and not book.was_refused() }
  claim before book.ask(_, _) { not book.was_too_large(old answers.rate) }
  claim if succeeds { answers.is_up_to_date() and answers.is_for(diners) }
  claim if succeeds { answers.prices.size == (1 << diners) - 2 }
  claim if succeeds {
    is_price_table(result, diners, bill, answers.rate) and are_cents(result)
  }

  claim answers.rate == old answers.rate
  claim succeeds or fails :unpriced or fails :too_large
  claim (fails :unpriced) == book.was_refused()
  claim (fails :too_large) == book.was_too_large(answers.rate)

  var prices: List<Int> = [0]
  for group in 1..everyone(diners) {
    invariant prices.size == group and prices[0] == 0 and are_cents(prices)
    invariant answers.is_up_to_date()
      and answers.is_for(diners)
      and answers.prices.size == group - 1
    invariant every done in 1..group {
      answers.prices.get(members_of(done, diners)) == prices[done]
    }

    invariant every later in group..everyone(diners) {
      not answers.prices.has(members_of(later, diners))
    }

    members = List.filled_by(diners, diner => has(group, diner))
    prove members == members_of(group, diners)
    proof is_a_subgroup(diners, group)
    prove every later in group + 1..everyone(diners) { members_of(later, diners) != members } by {
      masks_differ(diners, group, later)
    }

    prices.push(answers.look_up(members, price))
  }

  prices.push(bill)
  prices
}

// `prices` has the price of each subgroup, at the index that's its mask.
pub fn fair_shares(prices: [Int], diners: Headcount) -> List<Int> {
  require prices.size == everyone(diners) + 1 and prices[0] == 0
  proved require are_cents(prices)

  claim never panics
  claim result.size == diners and result.sum() == prices[everyone(diners)]
  claim are_fair(result, prices)
  claim every menu: Menu {
    if is_table_of(prices, diners, menu) { bounds.are_kept(result, menu, prices[everyone(diners)]) }
  } by {
    fair_shares_keep_the_bounds(result, prices, menu, prices[everyone(diners)])
  }

  rounding.to_cents(shapley_values(prices, diners), Kinds.new(diners, []), prices[everyone(diners)])
}

fn shapley_values(prices: [Int], diners: Headcount) -> Fractions {
  require prices.size == everyone(diners) + 1 and prices[0] == 0
  proved require are_cents(prices)

  claim never panics
  claim result.fit_in_ints()
  claim result.numerators.size == diners and result.denominator == order_count(diners)
  claim every diner in 0..diners {
    result.numerators[diner] == added(prices, diners, everyone(diners), diner)
  }

  claim every a in 0..diners {
    every b in 0..diners {
      if are_twins(prices, diners, a, b) { result.numerators[a] == result.numerators[b] }
    }
  }

  claim result.numerators.sum() == prices[everyone(diners)] * result.denominator

  potentials = scaled_potentials(prices, diners)
  all = everyone(diners)
  proof everyone_is_in(diners)
  proof potentials_fit(prices, diners, all)

  numerators =
    List.filled_by(diners, diner => potentials[all] - diners * potentials[without(all, diner)])

  proof falls_add_up(prices, diners, numerators)
  prove every diner in 0..diners { numerators[diner] == added(prices, diners, all, diner) } by {
    fall_is_added(prices, diners, all, diner)
  }

  prove every a in 0..diners {
    every b in 0..diners {
      if are_twins(prices, diners, a, b) { numerators[a] == numerators[b] }
    }
  } by {
    twins_have_equal_potentials(prices, diners, all, a, b)
  }

  prove every diner in 0..diners {
    -Int.max_value() * order_count(diners)
      <= numerators[diner]
      <= Int.max_value() * order_count(diners)
  } by {
    // One price less another always fits in an Int, so an average of those does too.
    added_is_bounded(prices, diners, all, diner, -Int.max_value(), Int.max_value())
  }

  Fractions { numerators, denominator: factorial(diners) }
}

// Returns each subgroup's potential times the factorial of its size, which is a whole number. Even
// if every price is the largest Int, that's under 2^126.
fn scaled_potentials(prices: [Int], diners: Headcount) -> List<i128> {
  require prices.size == everyone(diners) + 1
  proved require are_cents(prices)

  claim never panics
  claim result.size == prices.size
  claim every group in 0..everyone(diners) + 1 { result[group] == potential(prices, diners, group) }

  var potentials: List<i128> = [0]
  for group in 1..everyone(diners) + 1 {
    invariant potentials.size == group
    invariant every done in 0..group { potentials[done] == potential(prices, diners, done) }

    proof potentials_fit(prices, diners, group)
    var size = 0, smaller = i128(0)
    for diner in 0..diners {
      invariant size == range_list(0, diner).count(member => has(group, member))
      invariant smaller == one_short(prices, diners, group, diner)

      if has(group, diner) {
        prove 0 <= one_short(prices, diners, group, diner + 1) < 1 << 126
        size += 1
        smaller += potentials[without(group, diner)]
      }
    }

    potentials.push(i128(factorial(size - 1)) * prices[group] + smaller)
  }

  potentials
}

fn factorial(n: Int) -> Int {
  proved require n <= max_diners

  claim never panics
  claim result == order_count(n)

  var product = 1
  for factor in 1..n + 1 {
    invariant product == order_count(factor - 1)

    proof weights_fit(factor)
    product *= factor
  }

  product
}
