# Notes

## Open questions
- **May a share be negative?** Someone whose 50¢ cookie earns the group free delivery can take more
  off the bill than they add, and their Shapley value is then below zero. Stopping at zero would
  charge the others less than their fair shares, so the library returns the negative share: the
  others owe that diner money.
- **What if the real bill isn't the menu's price for the whole group,** as with a tip? The caller
  passes the real bill, and it stands for the whole group's price. In exact mode the difference
  therefore falls evenly on all the diners, even one who ordered nothing. In sampled mode it falls
  on whoever joins last in each order, which is only roughly even. A tip also counts as something
  that a subgroup would save by leaving.
- **Should a saving that may just be sampling error be pointed out?** The spec asks for any examined
  subgroup that would do better, and the shares are what people really pay, so every one is listed.
- **What about a subgroup that can't order at all,** being below a minimum? An average needs its
  price, so the tool has to give one, or else the whole split fails.

## Rules that must always hold
1. Our shares add up to the real bill, to the cent.
2. In exact mode, I pay what I add to the bill, averaged over every order in which we could have
   joined, give or take less than a cent.
3. In exact mode, two of us who have the same effect on every order pay within a cent of each other.
4. In sampled mode, I pay what I add to the bill, averaged over the seed's joining orders, give or
   take less than a cent.
5. In either mode, I never pay more than the most that I add to any group's price, or less than the
   least.
6. The ordering tool is never asked to price the same subgroup twice in one split, or anything more
   once it has refused.
7. We're told of every examined subgroup that would pay less by ordering separately, and of no
   other.
8. The same prices, options and seed always give us the same shares.

## Other rules
- A subgroup's saving is measured against the rounded shares, so one cent of rounding can be enough
  to list it. A subgroup that would pay just the same isn't listed.
- Subgroups with equal savings are listed in the order in which they were priced.
- Every option is checked on every call, even one that the group's size leaves unused.
