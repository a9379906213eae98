fn rounded(numerators: [i128], denominator: Int, bill: Int) -> List<Int> {
  to_cents(Fractions { numerators, denominator }, bill)
}

test "whole shares are left alone" {
  expect rounded([300, 0, -30, 60], 3, 110) == [100, 0, -10, 20]
}

test "spare cents go to the largest remainders" {
  expect rounded([103, 209, 308], 10, 62) == [10, 21, 31]
}

test "in a tie, the earlier diner pays the spare cent" {
  expect rounded([1000, 1000, 1000], 3, 1000) == [334, 333, 333]
  expect rounded([2, 2, 2], 3, 2) == [1, 1, 0]
}

test "a negative share is rounded like any other" {
  expect rounded([-17, 117], 10, 10) == [-2, 12]
  expect rounded([-13, 113], 10, 10) == [-1, 11]
}

test "nobody pays more than someone whose exact share is larger" (others: List<i16>, bill: u16) {
  var numerators = others.map(numerator => i128(numerator))
  numerators.push(i128(bill) * 24 - numerators.sum())
  shares = rounded(numerators, 24, bill)

  expect shares.sum() == bill
  for a, numerator in numerators {
    for b, larger in numerators {
      if numerator < larger { expect shares[a] <= shares[b] }
    }
  }
}
