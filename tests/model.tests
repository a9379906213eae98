// A slow model of tips, mixes and breakaways, which shares no code with the library.

import ../breakaways { Breakaway }
import ../lunch { Options }
import ./helpers { PriceList, Questions, listed_price, total_for }

pub fn with_tip(answer: Int, tip: Int, bill: Int) -> Int {
  subtotal = bill - tip
  if answer >= subtotal { return answer + tip }
  scaled = answer * bill
  scaled / subtotal + if 2 * (scaled % subtotal) >= subtotal { 1 } else { 0 }
}

// The subgroup that has the same mix, with the lowest-numbered diners of each label.
pub fn first_like(labels: [Int], group: [Bool]) -> List<Bool> {
  if labels.is_empty() { return group }

  var first = List.filled(group.size, false)
  for diner, is_in in group {
    if not is_in { continue }
    var stand_in = 0
    while first[stand_in] or labels[stand_in] != labels[diner] { stand_in += 1 }
    first[stand_in] = true
  }

  first
}

// What a split with these questions and shares should list. Each mix that was asked about is listed
// with the most that any of its subgroups would save, if that's enough.
pub fn expected_breakaways(
  asked: Questions,
  shares: [Int],
  bill: Int,
  options: Options,
  prices: PriceList,
) -> List<Breakaway> {
  diners = shares.size
  groups = List.filled_by(1 << diners, mask => List.filled_by(diners, i => (mask >> i) & 1 == 1))
  var expected = List<Breakaway>()
  for members in asked {
    price = with_tip(listed_price(prices, members), options.tip, bill)
    same_mix = groups.filter(group => first_like(options.labels, group) == members)
    paid = same_mix.map(group => total_for(shares, group)).max() else panic("not a first subgroup")
    if paid - price >= max(options.least_saving, 1) {
      expected.push(Breakaway { members, price, saving: paid - price })
    }
  }

  expected.sorted_by(breakaway => -breakaway.saving)
}
