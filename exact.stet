// Works out Shapley values exactly, from the price of every mix.
//
// There are n! joining orders, which is too many to walk through. So this uses Hart and
// Mas-Colell's potential. A subgroup's potential is its price plus the potentials it would have
// without each member in turn, all over its size. A diner's Shapley value is how far the whole
// group's potential falls when that diner leaves. Subgroups with the same mix have the same
// potential, so that takes n steps for each mix.

part fairness, proofs/exact, proofs/exact_tips, proofs/table, proofs/whole

import ./alike { Mix, Roster }
import ./bounds
import ./pooling
import ./pricing { Book, Cents, Menu }
import ./problem { Problem }
import ./rounding { Fractions }
import ./tipping { TipRate }

pub const max_diners = 40

// The largest `exact_up_to`, which already needs a million prices.
pub const max_limit = 20

// The least number that everything from 1 to `max_diners` goes into. Every potential is a whole
// number of these parts of a cent, as proofs/whole.stet shows.
const parts_per_cent = 5_342_931_457_063_200

pub fn can_split(roster: Roster, exact_up_to: Int) -> Bool {
  proved require 0 <= exact_up_to <= max_limit

  claim never panics
  claim result
    == (roster.kinds.size <= max_diners and alike.mix_count(roster.kinds) <= 1 << exact_up_to)

  diners = roster.kinds.size
  diners <= max_diners and count_mixes(roster, diners) <= 1 << exact_up_to
}

// Counts the mixes of the kinds below `end`. That's also how far apart two mixes are in the table,
// if one has one more diner of the kind `end`.
fn count_mixes(roster: Roster, end: Int) -> Int {
  proved require 0 <= end <= roster.kinds.size <= max_diners

  claim never panics
  claim result == alike.mixes_below(roster.kinds, end)

  var count = 1
  for kind in 0..end {
    invariant count == alike.mixes_below(roster.kinds, kind)

    proof mixes_are_few(roster.kinds, kind + 1)
    count *= roster.members[kind].size + 1
  }

  count
}

// Asks about every mix, and returns each diner's share in cents.
pub fn share_out(
  roster: Roster,
  bill: Cents,
  edit book: Book,
  price: fn([Bool]) -> Int,
) -> List<Int> fails Problem {
  proved require book.prices.is_empty(), roster.kinds.size <= max_diners

  prices = price_every_mix(roster, bill, edit book, price)
  fair_shares(prices, roster)
}

// Returns the table that `fair_shares` needs.
fn price_every_mix(
  roster: Roster,
  bill: Cents,
  edit book: Book,
  price: fn([Bool]) -> Int,
) -> List<Int> fails Problem {
  spec diners = roster.kinds.size
  proved require book.prices.is_empty(), diners <= max_diners

  claim before pricing.ask(group, _) { (old book).may_ask(group, roster.kinds) }
  claim if succeeds { book.is_update_of(old book, diners) }
  claim if fails problem { pricing.was_stopped_by(problem, old book.rate) }
  claim if succeeds { book.prices.size == alike.mix_count(roster.kinds) - 2 }
  claim if succeeds {
    matches_answers(result, roster.kinds, bill, book.rate) and is_valid_table(result, roster.kinds)
  }

  claim if succeeds {
    result.last() == bill and matches_menu(result, roster.kinds, book.prices)
  }

  var prices: List<Int> = [0], mix = Mix.empty(roster)
  proof alike.group_has_a_place(roster.kinds, everyone(roster.kinds))
  prove everyone(roster.kinds)[0] and alike.mix_count(roster.kinds) >= 2
  for place in 1..count_mixes(roster, roster.kinds.size) - 1 {
    invariant prices.size == place and prices[0] == 0 and are_cents(prices)
    invariant mix.is_for(roster.kinds) and alike.place_of(roster.kinds, mix.counts) == place - 1
    invariant book.is_update_of(old book, diners) and book.prices.size == place - 1
    invariant every group, _ in book.prices { alike.place_of_group(roster.kinds, group) < place }
    invariant are_from(prices, roster.kinds, book.prices)

    mix.advance(roster)
    proof first_has_the_place(roster.kinds, mix.counts)
    prove not book.prices.has(mix.first)
    spec earlier = book.prices
    cents = book.look_up(mix.first, price)
    proof prices_grow(prices, roster.kinds, earlier, book.prices, mix.counts, cents)
    prices.push(cents)
  }

  proof table_is_complete(prices, roster.kinds, book.prices, bill)
  prices.push(bill)
  prices
}

// `prices` has the price of each mix, in the order that `Mix.advance` follows.
fn fair_shares(prices: [Int], roster: Roster) -> List<Int> {
  proved require is_valid_table(prices, roster.kinds)

  spec bill = prices[prices.size - 1]
  claim never panics
  claim result.size == roster.kinds.size and result.sum() == bill
  claim are_fair(result, prices, roster.kinds) and alike.are_even(roster.kinds, result)

  // A tip moves no share by more than itself and a cent.
  claim every tip: Int {
    every untipped: List<Int> {
      every untipped_shares: List<Int> {
        if is_tipped_by(prices, untipped, roster.kinds, tip)
            and are_fair(untipped_shares, untipped, roster.kinds) {
          bounds.are_near(result, untipped_shares, tip + 1)
        }
      }
    }
  } by {
    fair_shares_move_little(result, prices, untipped_shares, untipped, roster.kinds, tip)
  }

  // The shares keep the bounds on any menu that has the table's prices.
  claim every menu: Menu {
    if matches_menu(prices, roster.kinds, menu) {
      bounds.are_kept(result, menu, roster.kinds, bill)
    }
  } by {
    fair_shares_keep_the_bounds(result, prices, roster.kinds, menu)
  }

  values = shapley_values(prices, roster)
  shares = rounding.to_cents(values, roster, prices[prices.size - 1])
  proof rounded_averages_are_fair(
    shares,
    pooling.unbounded(values.numerators),
    prices,
    roster.kinds,
  )
  shares
}

fn shapley_values(prices: [Int], roster: Roster) -> Fractions {
  proved require is_valid_table(prices, roster.kinds)

  claim never panics
  claim result.fit_in_ints()
  claim result.numerators.size == roster.kinds.size and result.denominator == parts_per_cent
  claim are_shapley_values(pooling.unbounded(result.numerators), prices, roster.kinds)
  claim result.numerators.sum() == prices[prices.size - 1] * result.denominator

  // How far back in the table a mix is without each diner.
  strides = roster.kinds.map(kind => count_mixes(roster, kind))
  potentials = scaled_potentials(prices, roster, strides)
  all = prices.size - 1
  spec group = everyone(roster.kinds)
  proof everyone_is_in(prices, roster.kinds)
  prove every diner, stride in strides {
    0 <= all - stride < all
      and potentials[all] - potentials[all - stride] == fall_of(prices, roster.kinds, group, diner)
      and -most_each() <= fall_of(prices, roster.kinds, group, diner) <= most_each()
  } by {
    table_has_one_short(potentials, prices, roster.kinds, strides, group, diner)
    fall_fits(prices, roster.kinds, diner)
  }

  numerators = strides.map(stride => potentials[all] - potentials[all - stride])
  proof falls_add_up(prices, roster.kinds, numerators)
  proof falls_are_averages(pooling.unbounded(numerators), prices, roster.kinds)
  Fractions { numerators, denominator: parts_per_cent }
}

// Returns each mix's potential, in parts of a cent. Even if every price is the largest Int, no sum
// here reaches 2^126.
fn scaled_potentials(prices: [Int], roster: Roster, strides: [Int]) -> List<i128> {
  proved require is_valid_table(prices, roster.kinds), are_strides(strides, roster.kinds)

  claim never panics
  claim result.size == prices.size and are_potentials(result, prices, roster.kinds)

  var potentials: List<i128> = [0], mix = Mix.empty(roster)
  proof table_begins(prices, roster.kinds)
  for place in 1..prices.size {
    invariant potentials.size == place and are_potentials(potentials, prices, roster.kinds)
    invariant mix.is_for(roster.kinds) and alike.place_of(roster.kinds, mix.counts) == place - 1

    mix.advance(roster)
    proof first_has_the_place(roster.kinds, mix.counts)
    var size = 0, total = i128(parts_per_cent) * prices[place]
    for diner, is_in in mix.first {
      invariant size == members_below(mix.first, diner) and size <= diner
      invariant total
        == parts_per_cent * prices[place] + one_short(prices, roster.kinds, mix.first, diner)
      invariant 0 <= total <= (1 + diner * (max_diners - 1)) * most_each()

      if is_in {
        proof table_has_one_short(potentials, prices, roster.kinds, strides, mix.first, diner)
        size += 1
        total += potentials[place - strides[diner]]
      }
    }

    proof all_are_below(mix.first)
    proof potential_divides(prices, roster.kinds, mix.first)
    prove size > 0 and total == size * potential(prices, roster.kinds, mix.first)
    next = total / size
    proof table_grows(potentials, prices, roster.kinds, strides, mix.counts, next)
    potentials.push(next)
  }

  potentials
}
