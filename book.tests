test "a subgroup is only asked about once" {
  var book = Book.new(), asked = 0
  for group in [[true, false], [false, true], [true, false]] {
    _ = book.look_up(group, _ => {
      asked += 1
      asked * 100
    })
  }

  expect asked == 2
  expect book.look_up([true, false], _ => 999) == 100
}

test "a free order has a price, and a negative answer isn't one" {
  var book = Book.new()
  expect book.look_up([true, false], _ => 0) == 0
  expect book.look_up([false, true], _ => -1) fails :unpriced
  expect book.prices.size == 1
}
