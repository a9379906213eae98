# Notes

## Rules that must always hold
A subgroup's price here is its tipped price, which rule 9 gives. The whole group's is the real bill.
Diners with equal labels are *alike*, and with no labels nobody is alike. A subgroup's *mix* is how
many diners of each label it has, and the mix's *first subgroup* has the lowest-numbered of each.
Diners with equal team numbers are one *team*, and with no team numbers there are no teams.

1. With any labels, and any tip from nothing to the whole bill, our shares add up to the real bill, to
   the cent.
2. In exact mode, I pay what I add to the bill, averaged over every order in which we could have
   joined, give or take less than a cent.
3. In exact mode, with any tip, two of us who have the same effect on every order pay within a cent
   of each other.
4. In sampled mode, I pay what I add to the bill, averaged over the seed's joining orders and then
   over those of us with my label, give or take less than a cent.
5. In either mode, I never pay more than the most that I add to any group's price, or less than the
   least.
6. The ordering tool is never asked about two subgroups with the same mix in one split, or anything
   more once it has refused or a tipped price hasn't fit in 64 bits. It's only shown a mix's first
   subgroup, and its answer stands for every subgroup with that mix.
7. We're told of every examined mix in which some subgroup would save something by ordering
   separately, and at least our least saving, and of no other. It's listed once, as its first
   subgroup, and no other subgroup of the mix saves more.
8. The same prices, options and seed always give us the same shares.
9. No subgroup tips more than the whole group did. If the tool's answer is bill − tip or more, the
   subgroup's price is the answer plus the tip. Otherwise it's the answer × bill ÷ (bill − tip), to
   the nearest cent, with a half going up. A tipped price that fits in 64 bits is never refused.
10. The least saving changes nobody's share.
11. With the tip and the least saving at 0, every result and every question to the tool is as it was
    before those options were added.
12. Two of us with the same label pay within a cent of each other, in either mode.
13. With no labels, or with all different ones, every result and every question to the tool is as it
    was before labels were added.
14. Where a split is exact both with true labels and without, the shares are the same.
15. If my team would save something by ordering separately, and at least our least saving, we're told
    of it. By rule 7, that's as the first subgroup with its mix.
16. Teams change nobody's share.
17. With no teams, every result and every question to the tool is as it was before teams were added.
18. In either mode, a tip never moves my share by more than the tip itself, give or take a cent, from
    what I'd pay had we left no tip.
19. If the tip is less than the bill, and the tool prices no subgroup above bill − tip, the result is
    as it would be if every subgroup tipped at the whole group's rate.

## Other rules
- Any difference between the bill and the menu that isn't given as `tip` falls evenly on all the
  diners in exact mode, even one who ordered nothing. In sampled mode it falls on whoever joins last
  in each order, which is only roughly even.
- A subgroup's saving is measured against the rounded shares, so one cent of rounding can be enough
  to list it, unless the least saving is more than that.
- Subgroups with equal savings are listed in the order in which they were priced.
- Every option is checked on every call, even one that the group's size leaves unused. The problem
  names the first that's bad of `diners`, `bill`, `exact_up_to`, `orders`, `tip`, `least_saving`,
  `labels` and `teams`.
- An exact split counts through the mixes like an odometer. Diner 0's label turns fastest, and the
  others follow in the order in which they first appear, so the labels' values don't affect it.
- Teams are examined after the split's usual questions, in the order of their lowest-numbered diners.
  Rule 6 holds for them too, so a team takes no question if its mix has been priced. Nor does a team
  of everyone, whose price is the bill.
- A problem keeps its number in C when others are added, and its message is true of every way in
  which it can arise.
