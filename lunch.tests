// Delivery costs 600, and is free from 3000 of food.
fn with_delivery(meals: [Int], group: [Bool]) -> Int {
  var food = 0
  for diner, is_in in group {
    if is_in { food += meals[diner] }
  }

  if food < 3000 { food + 600 } else { food }
}

fn split_meals(meals: [Int]) -> Split {
  bill = with_delivery(meals, List.filled(meals.size, true))
  split(meals.size, bill, group => with_delivery(meals, group))
}

test "a delivery fee is shared evenly" {
  expect split_meals([500, 700, 900]).shares == [700, 900, 1100]
}

test "those who earn the free delivery get the benefit" {
  expect split_meals([1500, 1500, 300]).shares == [1400, 1400, 500]
}

test "a diner who saves the others more than they cost gets a negative share" {
  // The second diner's cookie costs 50 to pick up, and earns the first one free delivery.
  expect split(2, 3000, group => if group[0] { 3550 } else { 50 }).shares == [3250, -250]
}

test "a tip falls evenly on everyone" {
  expect split(3, 2700 + 301, group => with_delivery([500, 700, 900], group)).shares
    == [801, 1000, 1200]
}

test "one diner pays the bill, and nothing is priced" {
  alone = split(1, 950, _ => panic("nothing should be priced"))
  expect alone.shares == [950] and alone.examined == 0
}

test "exact mode prices each smaller group once" {
  var asked = List<List<Bool>>()
  result = split(5, 1000, group => {
    asked.push(group)
    500
  })

  expect asked.size == 30 and Set.of(asked).size == 30 and result.examined == 30
  expect asked.all(group => group.size == 5 and group.has(true) and group.has(false))
}

test "a price that's refused ends the split at once" {
  var asked = 0
  expect split(4, 1000, _ => {
    asked += 1
    if asked == 3 { -1 } else { 500 }
  }) fails :unpriced

  expect asked == 3
}

test "bad arguments are refused before anything is priced" {
  expect split(each(0, -1), 100, _ => panic("priced")) fails :no_diners
  expect split(2, -1, _ => panic("priced")) fails :negative_bill
}
