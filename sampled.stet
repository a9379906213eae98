// Estimates Shapley values from a random sample of the joining orders.

part averages, proofs/sampled, proofs/sampled_tips

import random
import ./alike { Roster, Mix }
import ./pricing { Book, Cents, Menu }
import ./bounds
import ./pooling
import ./problem { Problem }
import ./rounding { Fractions }

// In any one order, what the diners add comes to the bill. So the estimates do too.
pub fn shapley_values(
  roster: Roster,
  bill: Cents,
  orders: Int,
  seed: u64,
  edit book: Book,
  price: fn([Bool]) -> Int,
) -> Fractions fails Problem {
  require orders >= 1
  proved require book.prices.is_empty()

  claim never panics
  claim before pricing.ask(group, _) { (old book).may_ask(group, roster.kinds) }
  claim if succeeds { book.is_update_of(old book, roster.kinds.size) }
  claim if fails problem { pricing.was_stopped_by(problem, old book.rate) }
  claim if succeeds {
    result.numerators.size == roster.kinds.size and result.denominator == orders
  }

  claim if succeeds {
    result.numerators.sum() == bill * orders and result.fit_in_ints()
  }

  claim if succeeds {
    every menu: Menu {
      if pricing.has_every_answer(menu, book.rate) {
        are_priced(menu, roster.kinds, seed, result.numerators.size, orders)
          and every diner, total in result.numerators {
            total
              == total_added(menu, roster.kinds, bill, seed, result.numerators.size, orders, diner)
          }
      }
    }
  }

  claim if succeeds { book.prices.size <= orders * (roster.kinds.size - 1) }

  diners = roster.kinds.size
  var rng = random.new(seed)
  var order = List.filled_by(diners, diner => diner)
  var totals = List.filled(diners, i128(0)), mix = Mix.empty(roster)
  for done in 0..orders {
    invariant order.size == diners and totals.size == diners and totals.sum() == bill * done
    invariant book.is_update_of(old book, diners)
    invariant book.prices.size <= done * (diners - 1)
    invariant mix.counts.size == diners and mix.first.size == diners
    invariant every total in totals { -Int.max_value() * done <= total <= Int.max_value() * done }

    // The totals are what each diner has added in the orders that are done.
    invariant rng == draw(seed, diners, done).rng and order == draw(seed, diners, done).order
    invariant every menu: Menu {
      if pricing.has_every_answer(menu, book.rate) {
        are_priced(menu, roster.kinds, seed, diners, done) and every diner in 0..diners {
          totals[diner] == total_added(menu, roster.kinds, bill, seed, diners, done, diner)
        }
      }
    }

    rng.shuffle(edit order)
    prove order == draw(seed, diners, done + 1).order
    proof has_each_diner_once(order)

    mix.clear()
    var so_far = 0
    spec var group = List.filled(diners, false)
    proof alike.nobody_comes_first(roster.kinds, mix.counts, group)
    for place, diner in order {
      invariant totals.size == diners and totals.sum() == bill * done + so_far
      invariant if place == diners { so_far == bill }
      invariant book.is_update_of(old book, diners)
      invariant book.prices.size <= done * (diners - 1) + min(place, diners - 1)
      invariant group.size == diners and group.count_of(false) >= diners - place
      invariant mix.is_for(roster.kinds) and mix.counts == alike.mix_of(roster.kinds, group)

      // An order moves each total by at most the largest price, so none overflows.
      invariant so_far >= 0 and every other, total in totals {
        spec most = Int.max_value() * if group[other] { done + 1 } else { done }
        -most <= total <= most
      }

      // `group` is those who have joined, and `so_far` is their price.
      invariant group == first_to_join(order, place)
      invariant every menu: Menu {
        if pricing.has_every_answer(menu, book.rate) {
          so_far == cost(menu, roster.kinds, bill, order, place)
            and are_priced(menu, roster.kinds, seed, diners, done)
            and every count in 1..min(place + 1, diners) {
              menu.has(alike.first_like(roster.kinds, first_to_join(order, count)))
            }
        }
      }

      // Only their totals count this order yet.
      invariant every menu: Menu {
        if pricing.has_every_answer(menu, book.rate) {
          every other in 0..diners {
            totals[other]
              == total_added(menu, roster.kinds, bill, seed, diners, done, other)
                + if group[other] { added(menu, roster.kinds, bill, order, other) } else { 0 }
          }
        }
      }

      prove order.find(diner) == place and not group[diner]
      proof alike.joining(roster.kinds, group, diner)
      mix.add(roster, roster.kinds[diner])
      spec group = group.with_item_at(diner, true)
      prove group == first_to_join(order, place + 1)
      prove mix.first == alike.first_like(roster.kinds, group)
      proof alike.first_is_like(roster.kinds, group)
      prove place == diners - 1 or pricing.is_subgroup(group, diners)
      cents = if place == diners - 1 { bill } else { book.look_up(mix.first, price) }

      // The proof only just finds this by itself.
      prove every menu: Menu {
        if pricing.has_every_answer(menu, book.rate) {
          cents == cost(menu, roster.kinds, bill, order, place + 1)
            and cents - so_far == added(menu, roster.kinds, bill, order, diner)
        }
      }

      totals[diner] += cents - so_far
      so_far = cents
    }
  }

  Fractions { numerators: totals, denominator: orders }
}
