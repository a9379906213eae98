// Works out Shapley values exactly, from the price of every mix.
//
// There are n! joining orders, which is too many to walk through. So this uses Hart and
// Mas-Colell's potential. A subgroup's potential is its price plus the potentials it would have
// without each member in turn, all over its size. A diner's Shapley value is how far the whole
// group's potential falls when that diner leaves. Subgroups with the same mix have the same
// potential, so that takes n steps for each mix.

part fairness, proofs/exact, proofs/exact_tips, proofs/table, proofs/whole

import ./alike { Kinds, Mix }
import ./pricing { Book, Cents, Menu }
import ./bounds
import ./pooling
import ./problem { Problem }
import ./rounding { Fractions }
import ./tipping { TipRate }

pub const max_diners = 40

// The largest `exact_up_to`, which already needs a million prices.
pub const max_limit = 20

// The least number that everything from 1 to `max_diners` goes into. Every potential is a whole
// number of these parts of a cent, as proofs/whole.stet shows.
const parts_per_cent = 5_342_931_457_063_200

pub fn can_split(kinds: Kinds, exact_up_to: Int) -> Bool {
  proved require 0 <= exact_up_to <= max_limit

  claim never panics
  claim result == (kinds.of.size <= max_diners and alike.mix_count(kinds.of) <= 1 << exact_up_to)

  diners = kinds.of.size
  diners <= max_diners and count_mixes(kinds, diners) <= 1 << exact_up_to
}

// Counts the mixes of the kinds below `end`. That's also how far apart two mixes are in the table,
// if one has one more diner of the kind `end`.
fn count_mixes(kinds: Kinds, end: Int) -> Int {
  proved require 0 <= end <= kinds.of.size <= max_diners

  claim never panics
  claim result == alike.mixes_below(kinds.of, end)

  var count = 1
  for kind in 0..end {
    invariant count == alike.mixes_below(kinds.of, kind)

    proof mixes_are_few(kinds.of, kind + 1)
    count *= kinds.members[kind].size + 1
  }

  count
}

// Returns the table that `fair_shares` needs.
pub fn price_every_mix(
  kinds: Kinds,
  bill: Cents,
  edit book: Book,
  price: fn([Bool]) -> Int,
) -> List<Int> fails Problem {
  spec diners = kinds.of.size
  proved require book.prices.is_empty(), diners <= max_diners

  claim before pricing.ask(group, _) { pricing.ask(group) never called }
  claim before pricing.ask(group, _) {
    pricing.is_subgroup(group, diners) and not pricing.was_refused()
  }

  claim before pricing.ask(group, _) { group == alike.first_like(kinds.of, group) }
  claim before pricing.ask(_, _) { not pricing.was_too_large(old book.rate) }
  claim if succeeds { book.is_up_to_date() and book.is_for(diners) }
  claim if succeeds { book.prices.size == alike.mix_count(kinds.of) - 2 }
  claim if succeeds {
    is_price_table(result, kinds.of, bill, book.rate) and is_table(result, kinds.of)
  }

  claim if succeeds {
    result.last() == bill and is_table_of(result, kinds.of, book.prices)
  }

  claim book.rate == old book.rate
  claim succeeds or fails :unpriced or fails :too_large
  claim (fails :unpriced) == pricing.was_refused()
  claim (fails :too_large) == pricing.was_too_large(book.rate)

  var prices: List<Int> = [0], mix = Mix.empty(kinds)
  proof alike.group_has_a_place(kinds.of, everyone(kinds.of))
  prove everyone(kinds.of)[0] and alike.mix_count(kinds.of) >= 2
  for place in 1..count_mixes(kinds, kinds.of.size) - 1 {
    invariant prices.size == place and prices[0] == 0 and are_cents(prices)
    invariant mix.is_for(kinds.of) and alike.place_of(kinds.of, mix.counts) == place - 1
    invariant book.is_up_to_date() and book.is_for(diners) and book.prices.size == place - 1
    invariant every group, _ in book.prices { alike.place_of_group(kinds.of, group) < place }
    invariant are_from(prices, kinds.of, book.prices)

    mix.advance(kinds)
    proof first_has_the_place(kinds.of, mix.counts)
    prove not book.prices.has(mix.first)
    spec earlier = book.prices
    cents = book.look_up(mix.first, price)
    proof prices_grow(prices, kinds.of, earlier, book.prices, mix.counts, cents)
    prices.push(cents)
  }

  proof table_is_complete(prices, kinds.of, book.prices, bill)
  prices.push(bill)
  prices
}

// `prices` has the price of each mix, in the order that `Mix.advance` follows.
pub fn fair_shares(prices: [Int], kinds: Kinds) -> List<Int> {
  proved require is_table(prices, kinds.of)

  spec bill = prices[prices.size - 1]
  claim never panics
  claim result.size == kinds.of.size and result.sum() == bill
  claim are_fair(result, prices, kinds.of) and alike.are_even(kinds.of, result)
  claim every menu: Menu {
    if is_table_of(prices, kinds.of, menu) { bounds.are_kept(result, menu, kinds.of, bill) }
  } by {
    fair_shares_keep_the_bounds(result, prices, kinds.of, menu)
  }

  values = shapley_values(prices, kinds)
  shares = rounding.to_cents(values, kinds, prices[prices.size - 1])
  proof rounded_averages_are_fair(shares, pooling.unbounded(values.numerators), prices, kinds.of)
  shares
}

fn shapley_values(prices: [Int], kinds: Kinds) -> Fractions {
  proved require is_table(prices, kinds.of)

  claim never panics
  claim result.fit_in_ints()
  claim result.numerators.size == kinds.of.size and result.denominator == parts_per_cent
  claim are_averages(pooling.unbounded(result.numerators), prices, kinds.of)
  claim result.numerators.sum() == prices[prices.size - 1] * result.denominator

  // How far back in the table a mix is without each diner.
  strides = kinds.of.map(kind => count_mixes(kinds, kind))
  potentials = scaled_potentials(prices, kinds, strides)
  all = prices.size - 1
  spec group = everyone(kinds.of)
  proof everyone_is_in(prices, kinds.of)
  prove every diner, stride in strides {
    0 <= all - stride < all
      and potentials[all] - potentials[all - stride] == fall_of(prices, kinds.of, group, diner)
      and -most_each() <= fall_of(prices, kinds.of, group, diner) <= most_each()
  } by {
    table_has_one_short(potentials, prices, kinds.of, strides, group, diner)
    fall_fits(prices, kinds.of, diner)
  }

  numerators = strides.map(stride => potentials[all] - potentials[all - stride])
  proof falls_add_up(prices, kinds.of, numerators)
  proof falls_are_averages(pooling.unbounded(numerators), prices, kinds.of)
  Fractions { numerators, denominator: parts_per_cent }
}

// Returns each mix's potential, in parts of a cent. Even if every price is the largest Int, no sum
// here reaches 2^126.
fn scaled_potentials(prices: [Int], kinds: Kinds, strides: [Int]) -> List<i128> {
  proved require is_table(prices, kinds.of), are_strides(strides, kinds.of)

  claim never panics
  claim result.size == prices.size and are_potentials(result, prices, kinds.of)

  var potentials: List<i128> = [0], mix = Mix.empty(kinds)
  proof table_begins(prices, kinds.of)
  for place in 1..prices.size {
    invariant potentials.size == place and are_potentials(potentials, prices, kinds.of)
    invariant mix.is_for(kinds.of) and alike.place_of(kinds.of, mix.counts) == place - 1

    mix.advance(kinds)
    proof first_has_the_place(kinds.of, mix.counts)
    var size = 0, total = i128(parts_per_cent) * prices[place]
    for diner, is_in in mix.first {
      invariant size == members_below(mix.first, diner) and size <= diner
      invariant total
        == parts_per_cent * prices[place] + one_short(prices, kinds.of, mix.first, diner)
      invariant 0 <= total <= (1 + diner * (max_diners - 1)) * most_each()

      if is_in {
        proof table_has_one_short(potentials, prices, kinds.of, strides, mix.first, diner)
        size += 1
        total += potentials[place - strides[diner]]
      }
    }

    proof all_are_below(mix.first)
    proof potential_divides(prices, kinds.of, mix.first)
    prove size > 0 and total == size * potential(prices, kinds.of, mix.first)
    next = total / size
    proof table_grows(potentials, prices, kinds.of, strides, mix.counts, next)
    potentials.push(next)
  }

  potentials
}
