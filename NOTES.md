# Notes

## Rules that must always hold
README.md explains the terms. A subgroup's price here is its tipped price, and the whole group's is
the real bill.

1. With any labels, and any tip from nothing to the whole bill, our shares add up to the real bill, to
   the cent.
2. I pay what I add to the bill on average, give or take less than a cent. In exact mode, that's over
   every order in which we could have joined. In sampled mode, it's over the seed's joining orders,
   and then over those of us with my label.
3. Two of us with the same label pay within a cent of each other. In exact mode, with any tip, so do
   any two who have the same effect on every order.
4. In either mode, I never pay more than the most that I add to any group's price, or less than the
   least.
5. The same prices, options and seed always give us the same shares.
6. The ordering tool is never asked about two subgroups with the same mix in one split, or anything
   more once it has refused or a tipped price hasn't fit in 64 bits. It's only shown a mix's first
   subgroup, and its answer stands for every subgroup with that mix.
7. We're told of every examined mix in which some subgroup would save something by ordering
   separately, and at least our least saving, and of no other. My team's mix is always examined,
   unless the team is everyone. A mix is listed once, as its first subgroup, and no other subgroup of
   the mix saves more.
8. Neither the least saving nor the teams change anybody's share.
9. No subgroup tips more than the whole group did. If the tool's answer is bill − tip or more, the
   subgroup's price is the answer plus the tip. Otherwise it's the answer × bill ÷ (bill − tip), to
   the nearest cent, with a half going up. A tipped price that fits in 64 bits is never refused.
10. In either mode, a tip never moves my share by more than the tip itself, give or take a cent, from
    what I'd pay had we left no tip.
11. Labels that are all different give the same result and the same questions as none. Where a split
    is exact both with true labels and without, the shares are the same.

## Other rules
- Any difference between the bill and the menu that isn't given as `tip` falls evenly on all the
  diners in exact mode, even one who ordered nothing. In sampled mode it falls on whoever joins last
  in each order, which is only roughly even.
- Subgroups with equal savings are listed in the order in which they were priced.
- An exact split counts through the mixes like an odometer. Diner 0's label turns fastest, and the
  others follow in the order in which they first appear, so the labels' values don't affect it.
- A problem keeps its number in C when others are added, and its message is true of every way in
  which it can arise.
