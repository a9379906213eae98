# Fair shares of lunch
A library for C programs that splits a group order's bill by Shapley value. Each diner pays what they
add to the bill, averaged over the orders in which the diners could have joined, so fees, bundles and
discounts are shared fairly. Your program keeps the menus and says what any subgroup would have paid.
The library returns the shares, and the subgroups that would do better by ordering separately.

## Using it
```c
#include <inttypes.h>
#include <stdio.h>
#include "lunch.h"

// The cents that a subgroup would pay by itself, with no tip.
// Delivery is $6, or free from $30 of food.
static int64_t price(void *meals, lunch_BoolSlice group) {
  int64_t food = 0;
  for (size_t diner = 0; diner < group.size; diner++) {
    if (group.data[diner]) food += ((int64_t *)meals)[diner];
  }
  return food < 3000 ? food + 600 : food;
}

int main(void) {
  int64_t meals[] = {1500, 1500, 300}, bill = 3960;
  lunch_Options options = lunch_default_options();
  options.tip = 660;          // This much of the bill was tip.
  options.least_saving = 50;  // Only list subgroups that would save 50 cents or more.
  int64_t dishes[] = {7, 7, 2};  // Diners 0 and 1 ordered the very same thing.
  options.labels = (lunch_IntSlice){dishes, 3};
  lunch_SplitOrProblem result = lunch_split(3, bill, &options, price, meals);
  if (result.kind == lunch_SplitOrProblem_failed) {
    lunch_Str message = lunch_Problem_message(result.failed);
    fprintf(stderr, "%.*s\n", (int)message.size, message.data);
    return 1;
  }

  for (size_t diner = 0; diner < result.ok.shares.size; diner++) {
    printf("%" PRId64 "\n", result.ok.shares.data[diner]);  // 1680, 1680 and 600
  }
  lunch_drop_Split(&result.ok);
}
```
Save that as example.c, and build it. The header, out/lunch.h, describes every field.
```sh
stet release lunch.stet --lib c -o out
cc -O2 -iquote out example.c out/lunch_rt.c out/liblunch.a -pthread -o out/example && out/example
```
hosts/c/ has a small ordering tool with bundles and a discount, whose demo labels its diners by what
they ordered, and also prints `result.ok.breakaways`, the subgroups that would save by leaving:
```sh
cc -O2 -iquote out hosts/c/demo.c hosts/c/menu.c out/lunch_rt.c out/liblunch.a -pthread -o out/demo && out/demo
```

- `bill` is all that was really paid, and it stands for the whole group's price. `price` is never
  asked about the whole group or the empty one.
- If the bill has a tip, set `tip`, and have `price` leave it out. No subgroup tips more than the
  whole group did. If the answer is bill − tip or more, the subgroup's *tipped price* is the answer
  plus the tip. Any other subgroup tips at the whole group's rate, so its tipped price is the
  answer × bill ÷ (bill − tip), to the nearest cent, with a half going up. Shares and breakaways use
  tipped prices, and a breakaway reports its own. If one doesn't fit in an int64_t, the split stops
  and fails as `too_large`.
- A voucher belongs in `price`: take it off for each subgroup that could have used it, down to no
  less than 0. One that's only in the bill goes to everyone, even a diner who ordered nothing.
- A gift card that keeps its unused balance isn't a voucher, but a way of paying. What it paid
  belongs in `bill`, and isn't taken off any price.
- A tip never moves a share by more than the tip itself, give or take a cent. But the prices can't
  say what each subgroup would really have tipped, so after a large voucher the tip may still fall
  unevenly. With three $14 meals and a $40 voucher, an $8 tip costs the other two diners about $5.33
  each, and the voucher's owner gets $2.67 more back.
- If `price` can't say, it returns a negative number, and the split stops and fails as `unpriced`.
  For a subgroup that's below a minimum order, return what it would pay to reach the minimum. A huge
  number such as INT64_MAX is taken as a real price, and gives huge shares.
- A share can be negative, if that diner saves the others more than their own food costs. A voucher
  that's only in the bill can also make it so.

| Option | Default | What it sets |
|-|-|-|
| `exact_up_to` | 16 | The largest group that's split exactly, from 0 to 20. That prices all 2^diners - 2 subgroups. With labels, it limits the mixes instead (see below). |
| `orders` | 2000 | How many joining orders are sampled for a larger group. Each prices up to diners - 1 subgroups. |
| `seed` | 0 | Which orders those are. The same seed and prices give the same result. |
| `tip` | 0 | How many cents of the bill are tip. It can be from 0 to the whole bill, and anything else fails as `bad_tip`. If it's the whole bill, every subgroup tips all of it, even one whose order is free. |
| `least_saving` | 0 | A subgroup is listed if it would save something, and at least this many cents. It changes nobody's share. A negative value fails as `bad_least_saving`. |
| `labels` | none | Any int64_t for each diner, which is equal for those who ordered alike. Any count but 0 or `diners` fails as `bad_labels`. They're only read during the call. |
| `teams` | none | Any int64_t for each diner, which is equal for those in one team. Any count but 0 or `diners` fails as `bad_teams`. They're only read during the call. |

With the demo's menu, an exact split takes 0.04 s for 16 diners, and 0.6 s and 110 MB for 20.
Sampling keeps about orders × diners² bytes, so at the default 200 diners take 0.6 s and 110 MB, and
1,000 take 11 s and 2 GB. In either mode, the memory can double if most subgroups are breakaways.

## How accurate a sample is
Sampled shares are estimates, so without labels two diners with the same order may pay different
amounts. Savings are measured against those estimates, so a sample can list subgroups that would have
no reason to leave under the exact shares. Rounding can also list a subgroup for a few cents.

**The error grows with the largest jump that one diner can make in a price.** With the default orders:
- Small jumps give small errors. With the demo's menu and 18 diners, a share was 5 cents from the
  exact one on average, and 26 at worst over 50 seeds. With the example's $6 delivery fee, 17 equal
  meals list 9,041 subgroups, and none with a least saving of 50 cents.
- A volume discount makes a large one. Take 100 meals of $12, with a tenth off from $1,000 of food, so
  that the 84th diner to join takes $88.80 off the price. Each should pay $10.80, and nobody should
  leave. They pay from $10.04 to $11.21, and 14,167 subgroups are listed, saving up to $2.89. A least
  saving of 50 cents still lists 5,911.

What helps:
- **Labels,** where diners really are alike. With one label for those 100, everyone pays $10.80 and
  nothing is listed.
- **An exact split,** which has no sampling error. Raise `exact_up_to` for up to 20 diners, or give
  labels for up to 40.
- **More `orders`.** Four times as many halve the error, and take four times the time and memory. With
  8,000, those 100 pay from $10.52 to $11.07. More subgroups are examined, so more may be listed.
- **A larger `least_saving`** shortens the list, but mends nobody's share, and hides real savings that
  are below it. Those 100 need $2.90 to clear the list.

## Running out of memory
A split that runs out of memory aborts the program. To survive that, make the call inside `lunch_TRY`,
with a heap that has a `limit`. **The result then has to be freed inside `lunch_TRY` too, with the same
heap.** A bare `lunch_drop_Split`, as in the first example, would crash.
```c
#include <inttypes.h>
#include <stdio.h>
#include "lunch.h"

// The first example's prices, for any number of diners who order its three meals in turn.
static int64_t price(void *meals, lunch_BoolSlice group) {
  int64_t food = 0;
  for (size_t diner = 0; diner < group.size; diner++) {
    if (group.data[diner]) food += ((int64_t *)meals)[diner % 3];
  }
  return food < 3000 ? food + 600 : food;
}

static void print_shares(int64_t diners, int64_t bill, int64_t tip) {
  int64_t meals[] = {1500, 1500, 300};
  lunch_Options options = lunch_default_options();
  options.tip = tip;

  // A heap can't be used again once it has run out, so each split gets a new one.
  lunch_Heap heap = {.limit = 64 << 20};  // 64 MB
  lunch_SplitOrProblem result;
  lunch_TryStatus status =
      lunch_TRY(&heap, result = lunch_split(diners, bill, &options, price, meals));
  if (status != lunch_RETURNED) {
    // The heap has been freed already. There's no result to read or to drop.
    printf("Couldn't split the bill: %s.\n",
           status == lunch_OUT_OF_MEMORY ? "memory ran out" : lunch_stopped());
    return;
  }

  if (result.kind == lunch_SplitOrProblem_failed) {
    // A problem holds nothing to free.
    lunch_Str message = lunch_Problem_message(result.failed);
    printf("Couldn't split the bill: %.*s.\n", (int)message.size, message.data);
    return;
  }

  for (size_t diner = 0; diner < result.ok.shares.size; diner++) {
    printf("%" PRId64 "\n", result.ok.shares.data[diner]);
  }
  lunch_TRY(&heap, lunch_drop_Split(&result.ok));  // This leaves the heap empty.
}

int main(void) {
  print_shares(3, 3960, 660);              // 1680, 1680 and 600
  print_shares(1000000000000, 3960, 660);  // Memory runs out,
  print_shares(3, 3960, 660);              // and the program carries on.
}
```
Build it like the first example. To keep a result for longer, keep its heap too, at the same address,
and don't split anything else with that heap: if it runs out, every result in it is lost.

## Labels
Diners with equal labels are *alike*: you promise that swapping them never changes a price. They then
pay within a cent of each other, in either mode. Only which labels are equal matters.

**A wrong label gives wrong shares,** and nothing checks it. Someone with a voucher of their own needs
a label of their own, even if they ordered the same dish. So do two dishes that cost the same, if only
one of them is in a bundle.

- A subgroup's *mix* is how many diners of each label it has. `price` is asked about a mix at most
  once, and is shown its *first subgroup*, which has the lowest-numbered diners of each label. That
  answer stands for every subgroup with the mix.
- To count the mixes, multiply together one more than each label's number of diners. A split is exact
  if there are at most 2^`exact_up_to` mixes, and at most 40 diners. So 30 diners who chose three
  dishes equally have 11 × 11 × 11 mixes, and are split exactly with 1,329 questions. At the limit of
  about a million mixes, 40 diners take under a second and 160 MB.
- Any other split samples the same joining orders as it would without labels, and alike diners get
  the mean of their averages.
- A breakaway lists a mix once, as its first subgroup. Read it as "any so many of each label". With
  labels 7, 2, 7, 2 and 7, the members {0, 1, 2, 3} mean any two of the three diners labelled 7, with
  both of those labelled 2. Any such subgroup has the same price. Spare cents go to lower numbers, so
  the others may save up to a cent a member less, or nothing, but never more.

## Teams
A sampled split only finds the breakaways that it happens on, and it hardly ever meets one of the
office's teams: with 30 diners in six teams of five, it met 2 teams of 240 over 40 seeds. So give
teams whenever a split may be sampled, as it is above 16 diners by default, and some of the diners
really might order by themselves. An exact split examines them all anyway, so there teams change
nothing.
```c
int64_t teams[] = {9, -4, -4, 9, 9, -4};  // Diners 0, 3 and 4 are one team, and 1, 2 and 5 another.
options.teams = (lunch_IntSlice){teams, 6};
```
Every diner is in the team of those with the same number, so give someone who has no team a number
of their own. Teams change nobody's share, and have no say in whether a split is exact.

- Each team is examined after the split's usual questions, in the order of the teams' lowest-numbered
  diners. That takes at most one more question each, and none for a team that's been priced already
  or has everyone in it. `examined` counts those questions too.
- A team's price is tipped like any other. If `price` refuses it, or it's too large, the split fails,
  even though it would have succeeded without teams.
- A team is listed on the same terms as any other subgroup, and isn't marked. To pick the teams out of
  the breakaways, compare each one's `members` with your team numbers.
- With labels, a team is priced and listed as the first subgroup with its mix, which may have other
  diners in it. So compare how many of each label they have. The team's own saving is its members'
  shares less the listed price, and may be up to a cent a member below the listed saving.

## What's proved
These are claims on `split` in lunch.stet, for any arguments and any answers from `price`. Prices
here include the tip. The whole group's price is the bill, and a subgroup's is the tipped price of
the first subgroup with its mix. With no labels, or all different ones, that's the subgroup itself.

The shares:
- They add up to the bill, to the cent, in both modes and with any tip and labels.
- In both modes, two diners with the same label pay within a cent of each other.
- A split is exact if it has at most 40 diners and at most 2^`exact_up_to` mixes. Any other is sampled.
- In exact mode, a share is less than a cent from what that diner adds to the bill, averaged over all
  joining orders (as fairness.stet defines it). Two diners who have the same effect on every
  subgroup's price pay within a cent of each other.
- In sampled mode, a share is less than a cent from what that diner adds to the bill, averaged over the
  seed's orders and then over those with their label (as averages.stet defines it).
- In both modes, nobody pays more than the most that they add to a price, or less than the least (as
  bounds.stet defines it). So a diner who always adds the same amount, even when they join last and
  bring the price up to the bill, pays exactly that.
- In both modes, a share is within the tip and a cent of any share that these rules would allow for
  the same answers from `price`, had there been no tip.
- In both modes, the spare cents go to those whose averages have the largest remainders, and in a
  tie to the diner with the lower number.

The questions to `price` (proved.stet ties these claims to the callback itself):
- No subgroup is priced twice in one split, and the whole group and the empty one never are. Only a
  mix's first subgroup is priced, so no mix is priced twice either.
- `examined` is the number of subgroups that were priced. That's all the mixes but two in exact mode,
  and otherwise at most orders × (diners - 1), plus one for each team.
- If `price` refuses, the split fails as `unpriced` and asks nothing more. Nothing else fails that way.
- A tipped price that doesn't fit in 64 bits fails it as `too_large`, and nothing more is asked.

The breakaways and failures:
- Every subgroup that was priced below its members' shares, by at least the least saving, is listed
  with its price and saving, and no other is. None is listed twice, and they go from the largest
  saving to the smallest. A sample can still miss a subgroup that it never priced.
- No subgroup's shares come to more than those of the first with its mix. So an examined mix is listed
  if any of its subgroups would save enough.
- In both modes, every team's mix is priced, unless the team is everyone. If the team's own shares
  come to more than that price, by at least the least saving, the mix is listed, with at least that
  saving.
- Bad arguments fail before anything is priced, with a problem that names one of them. Good ones only
  fail if `price` refuses, or a tipped price or a saving doesn't fit in 64 bits.
- Nothing in `split` overflows, indexes out of range or otherwise panics. Running out of memory can
  still abort the program.

tipping.stet also proves that no subgroup tips more than the whole group did, that a dearer order never
has a smaller tip, and that one which costs the same as the whole group's has the same tip. A free
order has no tip, unless the bill was all tip.

The compiler also checks that `split` reaches nothing outside but `price`, so it can't read a clock
or the system's random numbers. The same arguments and prices therefore give the same result.

## Where the proofs stop
- They're about a call that ends. Nothing proves that it does, or limits its time or memory.
- They assume the claims of Stet's standard library and its `random` package, which are proved
  separately. The seed's orders are whichever ones `random` shuffles out.
- A `too_large` failure is proved to come from a tipped price or a saving that doesn't fit. That
  such a saving was measured against the right shares is only tested.
- They take the labels on trust. With a wrong one, they hold of the first subgroups' prices, and not
  of what other subgroups would really pay. So shares can be unfair, and a team that would save can
  be missed, as when it has its own voucher but shares its labels with other diners.
- They don't cover the generated C, or a C program that breaks the header's rules.

## What's only tested
- That sampled shares come close to the exact ones on menus with small jumps, and that some recorded
  samples haven't changed. Nothing proves how close they come.
- That the least saving changes nobody's share. The rules on shares above are proved for every least
  saving, but no claim compares two splits.
- That a second split, with no tip, really does give shares that are within the tip and a cent. The
  proof takes that split to have the first one's answers.
- That labels which are all different change no result or question, and that true labels change no
  exact share. Those compare two splits too.
- That teams change nobody's share, and add no questions or breakaways but their own. Those compare
  two splits as well. The rules on shares above are proved with any teams.
- The order of the questions and of equal savings, the default options, and the problems' numbers in C.
- The C interface and the demo, by test/hosts.sh. It splits bills among 20 diners at the largest
  64-bit prices, and at prices that swing between 0 and those. It does the same for 40 labelled
  diners with a million mixes. It also finds the 50 teams of 200 diners.
- That a split leaves no memory behind once it's dropped, when it fails partway, or when it runs out
  inside `lunch_TRY` with a heap. test/hosts.sh counts the library's blocks from C.
- That this page's two programs run as they're shown, and leave no memory behind.
