// Estimates Shapley values from a random sample of the joining orders.

part averages, proofs/sampled, proofs/sampled_tips, proofs/walk

import random
import ./alike { Mix, Roster }
import ./bounds
import ./pooling
import ./pricing { Book, Cents, Menu }
import ./problem { Problem }
import ./rounding { Fractions }

// Asks about the mixes that form in the seed's orders, and returns each diner's share in cents.
pub fn share_out(
  roster: Roster,
  bill: Cents,
  orders: Int,
  seed: u64,
  edit book: Book,
  price: fn([Bool]) -> Int,
) -> List<Int> fails Problem {
  spec kinds = roster.kinds
  proved require orders >= 1, book.prices.is_empty()

  // The shares are the averages on any menu that has the book's prices, and so keep the bounds.
  claim if succeeds {
    every menu: Menu {
      if pricing.is_part_of(book.prices, menu) {
        are_averages(result, menu, kinds, bill, orders, seed)
          and bounds.are_kept(result, menu, kinds, bill)
      }
    }
  }

  // A tip moves no share by more than itself and a cent.
  spec tip = old book.rate.tip
  claim if succeeds {
    every untipped: Menu {
      every untipped_shares: List<Int> {
        if is_tipped_by(book.prices, untipped, tip)
            and are_averages(untipped_shares, untipped, kinds, bill - tip, orders, seed) {
          bounds.are_near(result, untipped_shares, tip + 1)
        }
      }
    }
  } by {
    averages_move_little(
      result, book.prices, untipped_shares, untipped, kinds, bill, tip, orders, seed,
    )
  }

  values = shapley_values(roster, bill, orders, seed, edit book, price)
  shares = rounding.to_cents(values, roster, bill)
  proof rounded_totals_are_averages(
    shares, values.numerators, book.prices, kinds, bill, orders, seed,
  )
  proof averages_keep_the_bounds(shares, kinds, bill, orders, seed)
  shares
}

// Averages what each diner adds over the seed's orders. In any one order, what the diners add comes
// to the bill, so the estimates do too.
fn shapley_values(
  roster: Roster,
  bill: Cents,
  orders: Int,
  seed: u64,
  edit book: Book,
  price: fn([Bool]) -> Int,
) -> Fractions fails Problem {
  spec kinds = roster.kinds
  require orders >= 1
  proved require book.prices.is_empty()

  claim never panics
  claim before pricing.ask(group, _) { (old book).may_ask(group, kinds) }
  claim if succeeds { book.is_update_of(old book, kinds.size) }
  claim if fails problem { pricing.was_stopped_by(problem, old book.rate) }
  claim if succeeds { book.prices.size <= orders * (kinds.size - 1) }
  claim if succeeds {
    are_totals(result.numerators, book.prices, kinds, bill, seed, orders)
  }

  claim if succeeds {
    result.denominator == orders
      and result.numerators.sum() == bill * orders
      and result.fit_in_ints()
  }

  diners = roster.kinds.size
  var rng = random.new(seed), order = List.filled_by(diners, diner => diner)
  var totals = List.filled(diners, i128(0)), mix = Mix.empty(roster)
  for done in 0..orders {
    invariant rng == draw(seed, diners, done).rng and order == draw(seed, diners, done).order
    invariant book.is_update_of(old book, diners) and book.prices.size <= done * (diners - 1)
    invariant are_totals(totals, book.prices, kinds, bill, seed, done) and mix.is_for(kinds)
    invariant totals.sum() == bill * done and are_within(totals, Int.max_value() * done)

    spec earlier_totals = totals
    spec earlier_prices = book.prices
    rng.shuffle(edit order)
    prove order == draw(seed, diners, done + 1).order
    walk_order(order, roster, bill, edit totals, edit mix, edit book, price)
    proof totals_stay(earlier_totals, earlier_prices, book.prices, kinds, bill, seed, done)
  }

  Fractions { numerators: totals, denominator: orders }
}

// Has the diners join in this order, and adds to each one's total what they add to the price. `mix`
// is only room to work in, which saves allocating it for each order.
fn walk_order(
  order: [Int],
  roster: Roster,
  bill: Cents,
  edit totals: List<i128>,
  edit mix: Mix,
  edit book: Book,
  price: fn([Bool]) -> Int,
) fails Problem {
  spec kinds = roster.kinds
  spec diners = kinds.size
  proved require is_order(order, diners), mix.is_for(kinds), book.is_for(diners)
  proved require totals.size == diners, pooling.are_in_range(totals)

  claim never panics
  claim before pricing.ask(group, _) { (old book).may_ask(group, kinds) }
  claim if succeeds { book.is_update_of(old book, diners) }
  claim if fails problem { pricing.was_stopped_by(problem, old book.rate) }
  claim if succeeds {
    book.prices.size < old book.prices.size + diners and mix.is_for(kinds)
  }

  claim if succeeds {
    have_joined(totals, old totals, book.prices, kinds, bill, order, diners)
  }

  claim if succeeds { totals.sum() == (old totals).sum() + bill }

  mix.clear()
  var so_far = 0
  proof alike.nobody_comes_first(kinds, mix.counts, first_to_join(order, 0))
  for place, diner in order {
    // `mix` is that of those who have joined, and `so_far` is their price.
    invariant mix.is_for(kinds) and mix.counts == alike.mix_of(kinds, first_to_join(order, place))
    invariant so_far == cost(book.prices, kinds, bill, order, place)
    invariant have_joined(totals, old totals, book.prices, kinds, bill, order, place)
    invariant totals.sum() == (old totals).sum() + so_far
    invariant book.is_update_of(old book, diners)
    invariant book.prices.size <= old book.prices.size + min(place, diners - 1)

    spec earlier_prices = book.prices
    proof next_joins(kinds, order, place)
    mix.add(roster, roster.kinds[diner])
    cents = if place == order.size - 1 { bill } else { book.look_up(mix.first, price) }
    proof joined_stay(totals, old totals, earlier_prices, book.prices, kinds, bill, order, place)
    totals[diner] += cents - so_far
    so_far = cents
  }
}
