# Fair shares of lunch
This is a library for C programs that splits the bill for a group's food order. Delivery fees, bundles
and discounts depend on who else is ordering, so the menu can't say what each diner owes.

Imagine that the diners join the order one at a time, and that each pays what they add to its price.
That depends on the *joining order*, so the library averages it over the joining orders. The average
is known as the Shapley value, and it's the diner's *share*. The shares add up to the bill, to the
cent. The library also points out any *subgroup*, which is some of the diners but not all, that would
do better by ordering separately.

## Splitting a bill
Call `lunch_split` with the number of diners, the bill, some options and a function of yours, `price`.
That says what a subgroup would have paid by itself. All amounts are in cents, and diners are numbered
from 0.
```c
#include <inttypes.h>
#include <stdio.h>
#include "lunch.h"

// The group has an item for each diner, which is true if they're in it.
// Delivery is $6, or free from $30 of food.
static int64_t price(void *meals, lunch_BoolSlice group) {
  int64_t food = 0;
  for (size_t diner = 0; diner < group.size; diner++) {
    if (group.data[diner]) food += ((int64_t *)meals)[diner];
  }
  return food < 3000 ? food + 600 : food;
}

int main(void) {
  int64_t meals[] = {3000, 1500, 1500}, bill = 6000;
  lunch_Options options = lunch_default_options();
  lunch_SplitOrProblem result = lunch_split(3, bill, &options, price, meals);
  if (result.kind == lunch_SplitOrProblem_failed) {
    lunch_Str message = lunch_Problem_message(result.failed);
    fprintf(stderr, "%.*s\n", (int)message.size, message.data);
    return 1;
  }

  for (size_t diner = 0; diner < result.ok.shares.size; diner++) {
    printf("Diner %zu pays %" PRId64 ".\n", diner, result.ok.shares.data[diner]);
  }

  for (size_t i = 0; i < result.ok.breakaways.size; i++) {
    const lunch_Breakaway *breakaway = &result.ok.breakaways.data[i];
    printf("Diners");
    for (size_t diner = 0; diner < breakaway->members.size; diner++) {
      if (breakaway->members.data[diner]) printf(" %zu", diner);
    }
    printf(" would save %" PRId64 " by themselves.\n", breakaway->saving);
  }
  lunch_drop_Split(&result.ok);
}
```
Save that as example.c, and then build and run it.
```sh
stet release lunch.stet --lib c -o out
cc -O2 -iquote out example.c out/lunch_rt.c out/liblunch.a -pthread -o out/example && out/example
```
It prints this:
```text
Diner 0 pays 2800.
Diner 1 pays 1600.
Diner 2 pays 1600.
Diners 1 2 would save 200 by themselves.
```

### Reading the result
A split that succeeds has four fields in `result.ok`, which you free with `lunch_drop_Split`.
- `shares` has what each diner pays. A share can be negative, if that diner saves the others more than
  their own food costs.
- `method` says how the shares were found. An *exact* split averages over every joining order. A larger
  group has too many of those, so a *sampled* split estimates the shares from a random sample of them.
- `examined` is the number of subgroups that `price` was asked about.
- `breakaways` lists the examined subgroups that would pay less by themselves, with the largest saving
  first. Each *breakaway* has its `members`, its `price`, and its `saving` against their shares.
  Shares are rounded to whole cents, which can be enough to list a subgroup for a few cents.

A split that fails has a problem in `result.failed`, and nothing to free.

| Problem | Why it happens |
|-|-|
| `no_diners`, `negative_bill` | There's less than one diner, or the bill is below 0. |
| `bad_exact_limit`, `no_orders`, `bad_tip`, `bad_least_saving`, `bad_labels`, `bad_teams` | An option has a value that the next table doesn't allow. |
| `unpriced` | `price` refused a subgroup, by returning a negative number. |
| `too_large` | A subgroup's saving, or its price with a tip, doesn't fit in an int64_t. |

Each argument is checked on every call, even an option that goes unused. The problem names the first
bad one of the diners, the bill and then the options, in the order below.

### The options
| Option | Default | What it sets |
|-|-|-|
| `exact_up_to` | 16 | This is the largest group that's split exactly, from 0 to 20. |
| `orders` | 2000 | This is how many joining orders a sample has, which is at least 1. |
| `seed` | 0 | This chooses those orders. |
| `tip` | 0 | This much of the bill is tip, from 0 to all of it. |
| `least_saving` | 0 | A breakaway is only listed if it saves at least this much. It can't be negative. |
| `labels` | none | These say which diners ordered alike. Give an int64_t for each diner, or none at all. |
| `teams` | none | These say who might order together. Give an int64_t for each diner, or none at all. |

The header, out/lunch.h, describes every field too. For a fuller example, hosts/c/ has a small ordering
tool with bundles and a discount, and a demo that uses it.
```sh
cc -O2 -iquote out hosts/c/demo.c hosts/c/menu.c out/lunch_rt.c out/liblunch.a -pthread -o out/demo && out/demo
```

## What else you may need

### Giving prices
- The bill is all that was really paid, and it stands for the whole group's price.
- For a subgroup that's below a minimum order, return what it would pay to reach the minimum. A refusal
  fails the whole split, and a huge number such as INT64_MAX is taken as a real price, and gives huge
  shares.
- A voucher belongs in `price`. Take it off for each subgroup that could have used it, down to no less
  than 0. One that's only in the bill goes to everyone, even a diner who ordered nothing, so it can
  make a share negative.
- A gift card that keeps its unused balance isn't a voucher, but a way of paying. What it paid belongs
  in the bill, and isn't taken off any price.

### Tips
If the bill has a tip, set `tip`, and have `price` leave it out. The library adds a tip to each answer,
which gives the subgroup's *tipped price*. Shares and breakaways use tipped prices.

A subgroup whose answer is bill − tip or more tips just what the whole group did. So if the bill is all
tip, even a subgroup whose order is free tips all of it. Any other subgroup tips at the whole group's
rate. Its tipped price is the answer × bill ÷ (bill − tip), to the nearest cent, with a half going up.

The prices can't say what each subgroup would really have tipped, so **after a large voucher the tip
may fall unevenly.** With three $14 meals and a $40 voucher, an $8 tip costs the other two diners about
$5.33 each, and the voucher's owner gets $2.67 more back.

### Labels
Diners with equal labels are *alike*, which is your promise that swapping them never changes a price.
Labels save questions to `price`, and let a larger group be split exactly. Only which labels are equal
matters, and the array is only read during the call.
```c
int64_t dishes[] = {7, 2, 7, 2, 7};  // Diners 0, 2 and 4 ordered the very same thing, as did 1 and 3.
options.labels = (lunch_IntSlice){dishes, 5};
```
**A wrong label gives wrong shares,** and nothing checks it. Someone with a voucher of their own needs
a label of their own, even if they ordered the same dish. So do two dishes that cost the same, if only
one of them is in a bundle.

A subgroup's *mix* is how many diners of each label it has, and a mix's *first subgroup* has the
lowest-numbered diners of each label. `price` is only shown first subgroups, and its answer stands for
every subgroup with that mix. With no labels, each subgroup is a mix of its own.
- A split is exact if it has at most 2^`exact_up_to` mixes, and at most 40 diners. To count the mixes,
  multiply together one more than each label's number of diners. So 30 diners who chose three dishes
  equally have 11 × 11 × 11 mixes, and are split exactly with 1,329 questions.
- Any other split samples the same joining orders as it would without labels, and alike diners get the
  mean of their averages.
- A breakaway lists a mix once, as its first subgroup. With the labels above, the members {0, 1, 2, 3}
  mean any two of the three diners labelled 7, with both of those labelled 2. Cents that are left over
  from rounding go to lower numbers, so the other such subgroups may save up to a cent a member less,
  or nothing.

### Teams
A sampled split only finds the breakaways that it happens on, and it hardly ever meets one of the
office's teams. With 30 diners in six teams of five, it met 2 teams of 240 over 40 seeds. So give teams
whenever a split may be sampled, and some of the diners really might order by themselves. An exact
split examines every mix anyway, so there teams change nothing.
```c
int64_t teams[] = {9, -4, -4, 9, 9, -4};  // Diners 0, 3 and 4 are one team, and 1, 2 and 5 another.
options.teams = (lunch_IntSlice){teams, 6};
```
Diners with equal numbers are one *team*, so give someone who has no team a number of their own. The
array is only read during the call, and has no say in whether a split is exact.
- The teams are examined after the split's usual questions, in the order of their lowest-numbered
  diners. A team takes no question if it has been priced already, or has everyone in it.
- **One team can fail a split** that would have succeeded without teams, as `unpriced` or `too_large`.
- A team is tipped and listed like any other subgroup, and isn't marked. To pick the teams out of the
  breakaways, compare each one's `members` with your team numbers.
- With labels, a team is priced and listed as the first subgroup with its mix, which may have other
  diners in it. So compare how many of each label they have. The team's own saving is its members'
  shares less the listed price, and may be below the listed saving.

### How accurate a sample is
Sampled shares are estimates, so without labels two diners with the same meal may pay different
amounts. Savings are measured against those estimates, so a sample can list subgroups that would have
no reason to leave under the exact shares.

**The error grows with the largest jump that one diner can make in a price.** These figures are for the
default number of orders.
- Small jumps give small errors. With the demo's menu and 18 diners, a share was 5 cents from the
  exact one on average, and 26 at worst over 50 seeds. With the example's $6 delivery fee, 17 equal
  meals list 9,041 subgroups, and none with a least saving of 50 cents.
- A volume discount makes a large one. Take 100 meals of $12, with a tenth off from $1,000 of food, so
  that the 84th diner to join takes $88.80 off the price. Each should pay $10.80, and nobody should
  leave. They pay from $10.04 to $11.21, and 14,167 subgroups are listed, saving up to $2.89. A least
  saving of 50 cents still lists 5,911.

Four things help.
- Give labels, where diners really are alike. With one label for those 100, everyone pays $10.80 and
  nothing is listed.
- Raise `exact_up_to`, if that makes the split exact.
- Sample more `orders`. Four times as many halve the error, and take four times the time and memory.
  With 8,000, those 100 pay from $10.52 to $11.07. More subgroups are examined, so more may be listed.
- Raise `least_saving` to shorten the list. That mends nobody's share, and hides real savings that are
  below it. Those 100 need $2.90 to clear the list.

### Time and memory
Without labels, each diner doubles the work of an exact split. With the demo's menu, 16 diners take
0.04 s, and 20 take 0.6 s and 110 MB. At the limit of about a million mixes, 40 labelled diners take
under a second and 160 MB.

A sample keeps about orders × diners² bytes. At the default, 200 diners take 0.6 s and 110 MB, and
1,000 take 11 s and 2 GB. With either method, the memory can double if most subgroups are breakaways.

### Running out of memory
A split that runs out of memory aborts the program. To survive that, make the call inside `lunch_TRY`,
with a heap that has a `limit`. **The result then has to be freed inside `lunch_TRY` too, with the same
heap.** A bare `lunch_drop_Split`, as in the first example, would crash.
```c
#include <inttypes.h>
#include <stdio.h>
#include "lunch.h"

// Prices with delivery, for any number of diners who order three meals in turn.
static int64_t price(void *meals, lunch_BoolSlice group) {
  int64_t food = 0;
  for (size_t diner = 0; diner < group.size; diner++) {
    if (group.data[diner]) food += ((int64_t *)meals)[diner % 3];
  }
  return food < 3000 ? food + 600 : food;
}

static void print_shares(int64_t diners, int64_t bill, int64_t tip) {
  int64_t meals[] = {1500, 1500, 300};
  lunch_Options options = lunch_default_options();
  options.tip = tip;

  // A heap can't be used again once it has run out, so each split gets a new one.
  lunch_Heap heap = {.limit = 64 << 20};  // 64 MB
  lunch_SplitOrProblem result;
  lunch_TryStatus status =
      lunch_TRY(&heap, result = lunch_split(diners, bill, &options, price, meals));
  if (status != lunch_RETURNED) {
    // The heap has been freed already. There's no result to read or to drop.
    printf("Couldn't split the bill: %s.\n",
           status == lunch_OUT_OF_MEMORY ? "memory ran out" : lunch_stopped());
    return;
  }

  if (result.kind == lunch_SplitOrProblem_failed) {
    // A problem holds nothing to free.
    lunch_Str message = lunch_Problem_message(result.failed);
    printf("Couldn't split the bill: %.*s.\n", (int)message.size, message.data);
    return;
  }

  for (size_t diner = 0; diner < result.ok.shares.size; diner++) {
    printf("%" PRId64 "\n", result.ok.shares.data[diner]);
  }
  lunch_TRY(&heap, lunch_drop_Split(&result.ok));  // This leaves the heap empty.
}

int main(void) {
  print_shares(3, 3960, 660);              // 1680, 1680 and 600
  print_shares(1000000000000, 3960, 660);  // Memory runs out,
  print_shares(3, 3960, 660);              // and the program carries on.
}
```
Build it like the first example. To keep a result for longer, keep its heap too, at the same address,
and don't split anything else with that heap. If it runs out, every result in it is lost.

## What's proved, and what's only tested
The library is written in Stet, whose compiler proves the claims on `split` in lunch.stet, for any
arguments and any answers from `price`. Below, a subgroup's price is the tipped price of the first
subgroup with its mix.

These are proved of the shares, with either method unless one is named.
- They add up to the bill, and the split is exact just when the section on labels says so.
- Each is less than a cent from what that diner adds on average. In an exact split, that's over all
  joining orders (as fairness.stet defines it). In a sampled one, it's over the seed's orders, and then
  over those with their label (as averages.stet defines it).
- The spare cents go to those whose averages have the largest remainders, and in a tie to the diner
  with the lower number.
- Alike diners pay within a cent of each other. In an exact split, so do any two who have the same
  effect on every subgroup's price.
- Nobody pays more than the most that they add to a price, or less than the least (as bounds.stet
  defines it). So a diner who always adds the same amount, even when they join last and bring the price
  up to the bill, pays exactly that.
- A share is within the tip and a cent of any share that these rules would allow for the same answers
  from `price`, had there been no tip.

These are proved of the tipped prices, in tipping.stet.
- No subgroup tips more than the whole group did, and a dearer order never has a smaller tip.
- An order that costs the same as the whole group's has the same tip. A free one has none, unless the
  bill was all tip.

These are proved of the questions to `price`, and proved.stet ties them to the callback itself.
- Only first subgroups are asked about, and none of them twice. The whole group and the empty one never
  are.
- `examined` counts the questions. That's all the mixes but two in an exact split, and otherwise at most
  orders × (diners − 1), plus one for each team.
- A refusal fails the split as `unpriced`, and nothing else does. A tipped price that doesn't fit fails
  it as `too_large`. Nothing more is asked after either.

These are proved of the breakaways.
- Every examined subgroup that would save something, and at least the least saving, is listed once with
  its price and saving, and no other is. They go from the largest saving to the smallest.
- No subgroup's shares come to more than those of the first with its mix. So an examined mix is listed
  if any of its subgroups would save enough.
- Every team's mix is examined, unless the team is everyone. If the team itself would save enough, its
  mix is listed with at least that saving.

These are proved of the failures.
- Bad arguments fail before anything is asked, with the problem for the first of them. Good ones only
  fail as `unpriced` or `too_large`.
- Nothing in `split` overflows, indexes out of range or otherwise panics.

The compiler also checks that `split` reaches nothing outside but `price`, so it can't read a clock or
the system's random numbers. The same arguments and prices therefore give the same result.

### Where the proofs stop
- They're about a call that ends. Nothing proves that it does, or limits its time or memory.
- They assume the claims of Stet's standard library and its `random` package, which are proved
  separately. The seed's orders are whichever ones `random` shuffles out.
- They take the labels on trust. With a wrong one, they hold of the first subgroups' prices, and not of
  what other subgroups would really pay. So a team that would save can be missed, as when it has its
  own voucher but shares its labels with other diners.
- They don't cover the generated C, or a C program that breaks the header's rules.

### What's only tested
tests/ has a file for each topic, and test/hosts.sh runs the C programs.
- Sampled shares come close to the exact ones on menus with small jumps, and some recorded samples
  haven't changed. Nothing proves how close they come.
- No claim compares two splits, so these four rules are only tested.
  - The least saving changes nobody's share.
  - Teams change nobody's share, and add no questions or breakaways but their own.
  - Labels that are all different change no result or question, and true labels change no exact share.
  - A second split, with no tip, really does give shares that are within the tip and a cent.
- A `too_large` failure is proved to come from a tipped price or a saving that doesn't fit. That such a
  saving was measured against the right shares is only tested.
- The order of the questions and of equal savings is tested, as are the default options, and the
  problems' messages and their numbers in C.
- The C interface is tested with the largest exact splits, the largest prices, an office's teams, and a
  `price` that splits another bill.
- A split leaves no memory behind once it's dropped, when it fails partway, or when it runs out inside
  `lunch_TRY` with a heap.
- The demo runs, and this page's two programs run as they're shown and leave no memory behind.
