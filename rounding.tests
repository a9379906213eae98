fn rounded(numerators: [i128], denominator: Int, bill: Int, labels: [Int] = []) -> List<Int> {
  to_cents(Fractions { numerators, denominator }, Roster.new(numerators.size, labels), bill)
}

test "whole shares are left alone" {
  expect rounded([300, 0, -30, 60], 3, 110) == [100, 0, -10, 20]
}

test "spare cents go to the largest remainders" {
  expect rounded([103, 209, 308], 10, 62) == [10, 21, 31]
}

test "in a tie, the earlier diner pays the spare cent" {
  expect rounded([1000, 1000, 1000], 3, 1000) == [334, 333, 333]
  expect rounded([2, 2, 2], 3, 2) == [1, 1, 0]
}

test "a negative share is rounded like any other" {
  expect rounded([-17, 117], 10, 10) == [-2, 12]
  expect rounded([-13, 113], 10, 10) == [-1, 11]
}

test "nobody pays more than someone whose exact share is larger" (others: List<i16>, bill: u16) {
  var numerators = others.map(numerator => i128(numerator))
  numerators.push(i128(bill) * 24 - numerators.sum())
  shares = rounded(numerators, 24, bill)

  expect shares.sum() == bill
  for a, numerator in numerators {
    for b, larger in numerators {
      if numerator < larger { expect shares[a] <= shares[b] }
    }
  }
}

test "alike diners get the mean of their shares, and the earlier one pays a spare cent" {
  expect rounded([100, 500, 300], 10, 90, [7, 9, 7]) == [20, 50, 20]
  expect rounded([-100, 500, 310], 10, 71, [7, 9, 7]) == [11, 50, 10]
}

test "a mean isn't rounded before its remainder is compared" {
  // The means are a third and a half of a cent.
  expect rounded([1, 0, 0, 1, 0], 1, 2, [7, 7, 7, 9, 9]) == [0, 0, 0, 1, 1]

  // These are both a half, so the labels' sizes make no difference.
  expect rounded([2, 1, 0, 0, 0, 0], 1, 3, [7, 9, 7, 9, 7, 7]) == [1, 1, 1, 0, 0, 0]
}

test "means are exact even if their totals don't fit in an i128" {
  most = i128(Int.max_value()) * Int.max_value()
  expect rounded([most, most, most, -most, -most, -most], Int.max_value(), 0, [7, 7, 7, 9, 9, 9])
    == List.filled(3, Int.max_value()) + List.filled(3, -Int.max_value())
}

test "means are exact even if the labels' sizes have no common multiple that fits" {
  sizes =
    List.filled_by(102, n => n + 2).filter(n => not [2, 3, 5, 7].any(p => p < n and n % p == 0))
  labels = sizes.flat_map(size => List.filled(size, size))

  // Each label shares one cent, so the spare cents go to those with the fewest diners.
  numerators =
    List.filled_by(labels.size, at => i128(if labels.find(labels[at]) == at { 1 } else { 0 }))
  expect rounded(numerators, 1, sizes.size, labels)
    == List.filled_by(labels.size, at => if at < sizes.size { 1 } else { 0 })
}

type FewLabels = Int where 0 <= it <= 2

test "pooling is like rounding the means over a common denominator" (
  others: [i8; 5],
  labels: [FewLabels; 6],
  bill: u8,
) {
  var numerators = others.map(numerator => i128(numerator))
  numerators.push(i128(bill) * 4 - numerators.sum())

  // Every size from 1 to 6 goes into 60.
  means = labels.map(label => {
    members = List.filled_by(6, diner => diner).filter(diner => labels[diner] == label)
    members.map(diner => numerators[diner]).sum() * 60 / members.size
  })

  expect rounded(numerators, 4, bill, labels.map(label => Int(label)))
    == rounded(means, 4 * 60, bill)
}
