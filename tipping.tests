test "a tipped price is rounded to the nearest cent, and a half goes up" {
  a_tenth = TipRate { tip: 30, bill: 330 }
  expect a_tenth.add_to(0) == 0
  expect a_tenth.add_to(104) == 114
  expect a_tenth.add_to(105) == 116
  expect a_tenth.add_to(115) == 127
}

test "no tip leaves a price alone, even on a bill of 0" {
  untipped = each(0, 950, Int.max_value())
  expect TipRate { tip: 0, bill: each(0, 1000) }.add_to(untipped) == untipped
}

test "a tipped price is only too large if it's too large once it's rounded" {
  most = Int.max_value()

  // These come to a fifth of a cent and half a cent over the largest Int.
  expect TipRate { tip: 1, bill: 6 }.add_to(7686143364045646506) == most
  expect TipRate { tip: 1, bill: 3 }.add_to(6148914691236517205) is none

  steepest = TipRate { tip: most - 1, bill: most }
  expect steepest.add_to(1) == most
  expect steepest.add_to(each(2, most)) is none
}
