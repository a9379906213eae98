// Splits a group order's bill by Shapley value: each diner pays what they add to the bill, averaged
// over the orders in which the diners could have joined.

import ./book { Book }
import ./exact
import ./problem { Problem }
import ./rounding

pub data Split {
  // What each diner pays, in cents. A share is negative if that diner saves the others more than
  // their own food costs.
  shares: List<Int>,
  // How many subgroups were priced.
  examined: Size,
}

// Splits a bill of `bill` cents among diners who are numbered from 0.
//
// `price` is given an item for each diner, which is true if they're in the subgroup, and returns
// the cents that those diners would pay if they ordered by themselves. If it can't say, it returns
// a negative number, and the split fails without asking again. It's never asked about the empty
// group, which costs nothing, or the whole group, which costs `bill`.
export fn split(diners: Int, bill: Int, price: fn([Bool]) -> Int) -> Split fails Problem {
  require diners <= exact.max_diners

  if diners < 1 { fail :no_diners }
  if bill < 0 { fail :negative_bill }

  var book = Book.new()
  prices = exact.price_every_group(diners, bill, edit book, price)
  shares = rounding.to_cents(exact.shapley_values(prices, diners), bill)
  Split { shares, examined: book.prices.size }
}
