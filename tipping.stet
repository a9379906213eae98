// Adds a tip to a subgroup's price, at the rate that the whole group tipped.

// The whole group paid `bill` cents, and `tip` of those were tip.
pub data TipRate { tip: Int, bill: Int }

// A tip needs something to have been paid on, unless there's no tip at all.
pub fn TipRate.is_valid(self) -> Bool { @tip == 0 or 0 < @tip < @bill }

// Returns the price with its tip, or none if that doesn't fit in an Int.
pub fn TipRate.add_to(self, untipped: Int) -> Int? {
  proved require @is_valid(), untipped >= 0

  // The bill may be 0 here, which leaves nothing to divide by.
  if @tip == 0 { return untipped }
  untipped.mul_div(@bill, @bill - @tip, :half_up)
}
