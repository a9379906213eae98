// Estimates Shapley values from a random sample of the joining orders.

import random
import ./book { Book, Cents }
import ./problem { Problem }
import ./rounding { Fractions }

// In any one order, what the diners add comes to the bill. So the estimates do too.
pub fn shapley_values(
  diners: Int,
  bill: Cents,
  orders: Int,
  seed: u64,
  edit answers: Book,
  price: fn([Bool]) -> Int,
) -> Fractions fails Problem {
  require diners >= 1, orders >= 1
  proved require answers.prices.is_empty()

  claim before book.ask(group, _) { book.ask(group) never called }
  claim before book.ask(group, _) { book.is_subgroup(group, diners) and not book.was_refused() }
  claim if succeeds { answers.is_up_to_date() }
  claim if succeeds {
    result.numerators.size == diners and result.denominator == orders
  }

  claim if succeeds { result.numerators.sum() == bill * orders }
  claim if fails { fails :unpriced and book.was_refused() }

  var rng = random.new(seed)
  var order = List.filled_by(diners, diner => diner)
  var totals = List.filled(diners, i128(0))
  for done in 0..orders {
    invariant order.size == diners and totals.size == diners and totals.sum() == bill * done
    invariant answers.is_up_to_date()

    rng.shuffle(edit order)

    var group = List.filled(diners, false), so_far = 0
    for place, diner in order {
      invariant totals.size == diners and totals.sum() == bill * done + so_far
      invariant if place == diners { so_far == bill }
      invariant answers.is_up_to_date()
      invariant group.size == diners and group.count_of(false) >= diners - place

      group[diner] = true
      cents = if place == diners - 1 { bill } else { answers.look_up(group, price) }
      totals[diner] += cents - so_far
      so_far = cents
    }
  }

  Fractions { numerators: totals, denominator: orders }
}
