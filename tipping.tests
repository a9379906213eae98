test "a tipped price is rounded to the nearest cent, and a half goes up" {
  a_tenth = TipRate { tip: 30, bill: 330 }
  expect a_tenth.add_to(0) == 0
  expect a_tenth.add_to(104) == 114
  expect a_tenth.add_to(105) == 116
  expect a_tenth.add_to(115) == 127
}

test "no tip leaves a price alone, even on a bill of 0" {
  untipped = each(0, 950, Int.max_value())
  expect TipRate { tip: 0, bill: each(0, 1000) }.add_to(untipped) == untipped
}

test "from the whole group's price up, the tip is the whole group's" {
  double = TipRate { tip: 100, bill: 200 }
  expect [99, 100, 101, 5000].map(untipped => double.add_to(untipped)) == [198, 200, 201, 5100]
}

test "a tipped price is only too large if it has no room for the whole group's tip" {
  most = Int.max_value()
  a_fifth = TipRate { tip: 1, bill: 6 }
  expect a_fifth.add_to(most - 1) == most
  expect a_fifth.add_to(most) is none

  steepest = TipRate { tip: most - 1, bill: most }
  expect steepest.add_to(1) == most
  expect steepest.add_to(each(2, most)) is none

  all_tip = TipRate { tip: most, bill: most }
  expect all_tip.add_to(0) == most
  expect all_tip.add_to(1) is none
}

test "the largest bill's rate is rounded to the nearest cent too" {
  most = Int.max_value()
  expect TipRate { tip: 1, bill: most }.add_to(most - 2) == most - 1

  // These have a tip of just under half a cent, and of exactly half.
  expect TipRate { tip: 1, bill: most }.add_to(most / 2 - 1) == most / 2 - 1
  expect TipRate { tip: 1, bill: most }.add_to(most / 2) == most / 2 + 1
}
