// Adds a tip to a subgroup's price. It tips at the whole group's rate, up to the whole group's tip.

// The whole group paid `bill` cents, and `tip` of those were tip.
pub data TipRate { tip: Int, bill: Int }

pub fn TipRate.is_valid(self) -> Bool { 0 <= @tip <= @bill }

// Returns the price with its tip, or none if that doesn't fit in an Int.
pub fn TipRate.add_to(self, untipped: Int) -> Int? {
  proved require @is_valid(), untipped >= 0

  claim never panics
  claim (result is none) == (@tipped(untipped) > Int.max_value())
  claim if result is some(cents) { cents == @tipped(untipped) and cents >= untipped }

  if @tip == 0 { return untipped }
  subtotal = @bill - @tip
  if untipped >= subtotal { return untipped.checked_add(@tip) }
  untipped.mul_div(@bill, subtotal, :half_up)
}

// What the claims mean by a tipped price, which has no limit on its size. From bill − tip up, it's
// untipped + tip. Below that, it's half a cent more than untipped × bill ÷ (bill − tip), rounded
// down. A refusal is left as it is.
pub spec fn TipRate.tipped(self, untipped: Int) -> Int {
  claim if 0 <= @tip <= @bill { untipped <= result <= untipped + @tip }

  if @tip == 0 or untipped < 0 { return untipped }
  subtotal = @bill - @tip
  if untipped >= subtotal { return untipped + @tip }
  (2 * untipped * @bill + subtotal).floor_div(2 * subtotal)
}

// Says what a tip should never do to a subgroup, without looking at how it's worked out.
pub proof fn tips_are_in_proportion(rate: TipRate, cheaper: Int, dearer: Int) {
  require rate.is_valid(), 0 <= cheaper <= dearer

  // An order that's free has no tip, unless the whole group's was free too.
  claim rate.tipped(0) == if rate.tip < rate.bill { 0 } else { rate.tip }

  // A dearer one never has a smaller tip.
  claim rate.tipped(cheaper) - cheaper <= rate.tipped(dearer) - dearer

  // No subgroup tips more than the whole group did, however much it costs.
  claim rate.tipped(dearer) - dearer <= rate.tip

  // One that costs the same as the whole group's has the same tip.
  claim rate.tipped(rate.bill - rate.tip) == rate.bill
}
