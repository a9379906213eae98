// Works out Shapley values exactly, from the price of every mix.
//
// There are n! joining orders, which is too many to walk through. So this uses Hart and
// Mas-Colell's potential. A subgroup's potential is its price plus the potentials it would have
// without each member in turn, all over its size. A diner's Shapley value is how far the whole
// group's potential falls when that diner leaves. Subgroups with the same mix have the same
// potential, so that takes n steps for each mix.

part fairness

import ./alike { Kinds, Mix }
import ./book { Book, Cents, Menu }
import ./bounds
import ./problem { Problem }
import ./rounding { Fractions }
import ./tipping { TipRate }

pub const max_diners = 40

// The largest `exact_up_to`, which already needs a million prices.
pub const max_limit = 20

// The least number that everything from 1 to `max_diners` goes into. Every potential is a whole
// number of these parts of a cent, as proofs/exact.stet shows.
const parts_per_cent = 5_342_931_457_063_200

pub fn can_split(kinds: Kinds, exact_up_to: Int) -> Bool {
  proved require 0 <= exact_up_to <= max_limit

  diners = kinds.of.size
  diners <= max_diners and count_mixes(kinds, diners) <= 1 << exact_up_to
}

// Counts the mixes of the kinds below `end`. That's also how far apart two mixes are in the table,
// if one has one more diner of the kind `end`.
fn count_mixes(kinds: Kinds, end: Int) -> Int {
  proved require 0 <= end <= kinds.of.size <= max_diners

  claim never panics
  claim result == alike.mixes_below(kinds.of, end)

  var count = 1
  for kind in 0..end { count *= kinds.members[kind].size + 1 }
  count
}

// Returns the table that `fair_shares` needs.
pub fn price_every_mix(
  kinds: Kinds,
  bill: Cents,
  edit answers: Book,
  price: fn([Bool]) -> Int,
) -> List<Int> fails Problem {
  spec diners = kinds.of.size
  proved require answers.prices.is_empty(), diners <= max_diners

  claim before book.ask(group, _) { book.ask(group) never called }
  claim before book.ask(group, _) { book.is_subgroup(group, diners) and not book.was_refused() }
  claim before book.ask(_, _) { not book.was_too_large(old answers.rate) }
  claim if succeeds { answers.is_up_to_date() and answers.is_for(diners) }
  claim if succeeds { answers.prices.size == alike.mix_count(kinds.of) - 2 }
  claim if succeeds {
    is_price_table(result, kinds.of, bill, answers.rate) and are_cents(result)
  }

  claim answers.rate == old answers.rate
  claim succeeds or fails :unpriced or fails :too_large
  claim (fails :unpriced) == book.was_refused()
  claim (fails :too_large) == book.was_too_large(answers.rate)

  var prices: List<Int> = [0], mix = Mix.empty(kinds)
  for _ in 1..count_mixes(kinds, kinds.of.size) - 1 {
    mix.advance(kinds)
    prices.push(answers.look_up(mix.first, price))
  }

  prices.push(bill)
  prices
}

// `prices` has the price of each mix, in the order that `Mix.advance` follows.
pub fn fair_shares(prices: [Int], kinds: Kinds) -> List<Int> {
  proved require is_table(prices, kinds.of)

  spec bill = prices[prices.size - 1]
  claim never panics
  claim result.size == kinds.of.size and result.sum() == bill
  claim are_fair(result, prices, kinds.of)
  claim every menu: Menu {
    if is_table_of(prices, kinds.of, menu) { bounds.are_kept(result, menu, kinds.of, bill) }
  }

  rounding.to_cents(shapley_values(prices, kinds), kinds, prices[prices.size - 1])
}

fn shapley_values(prices: [Int], kinds: Kinds) -> Fractions {
  proved require is_table(prices, kinds.of)

  claim never panics
  claim result.fit_in_ints()
  claim result.numerators.size == kinds.of.size and result.denominator == parts_per_cent
  claim every diner, numerator in result.numerators {
    numerator * order_count(kinds.of.size)
      == added(prices, kinds.of, everyone(kinds.of), diner) * parts_per_cent
  }

  claim result.numerators.sum() == prices[prices.size - 1] * result.denominator

  // How far back in the table a mix is without each diner.
  strides = kinds.of.map(kind => count_mixes(kinds, kind))
  potentials = scaled_potentials(prices, kinds, strides)
  all = prices.size - 1
  numerators = strides.map(stride => potentials[all] - potentials[all - stride])
  Fractions { numerators, denominator: parts_per_cent }
}

// Returns each mix's potential, in parts of a cent. Even if every price is the largest Int, no sum
// here reaches 2^126.
fn scaled_potentials(prices: [Int], kinds: Kinds, strides: [Int]) -> List<i128> {
  proved require is_table(prices, kinds.of)

  claim never panics
  claim result.size == prices.size

  var potentials: List<i128> = [0], mix = Mix.empty(kinds)
  for place in 1..prices.size {
    mix.advance(kinds)
    var size = 0, total = i128(parts_per_cent) * prices[place]
    for diner, is_in in mix.first {
      if is_in {
        size += 1
        total += potentials[place - strides[diner]]
      }
    }

    potentials.push(total / size)
  }

  potentials
}
