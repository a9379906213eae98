const no_tip = TipRate { tip: 0, bill: 1000 }

test "a subgroup is only asked about once" {
  var book = Book.new(no_tip), asked = 0
  for group in [[true, false], [false, true], [true, false]] {
    _ = book.look_up(group, _ => {
      asked += 1
      asked * 100
    })
  }

  expect asked == 2
  expect book.look_up([true, false], _ => 999) == 100
}

test "a free order has a price, and a negative answer isn't one" {
  var book = Book.new(no_tip)
  expect book.look_up([true, false], _ => 0) == 0
  expect book.look_up([false, true], _ => -1) fails :unpriced
  expect book.prices.size == 1
}

test "a price is tipped once, however often it's looked up" {
  var book = Book.new(TipRate { tip: 200, bill: 1200 })
  for _ in 0..2 { expect book.look_up([true, false], _ => 500) == 600 }
}
