# Fair shares of lunch
A library for C programs that splits a group order's bill by Shapley value. Each diner pays what they
add to the bill, averaged over the orders in which the diners could have joined, so fees, bundles and
discounts are shared fairly. Your program keeps the menus and says what any subgroup would have paid.
The library returns the shares, and the subgroups that would do better by ordering separately.

## Using it
```c
#include <inttypes.h>
#include <stdio.h>
#include "lunch.h"

// The cents that a subgroup would pay by itself, with no tip.
// Delivery is $6, or free from $30 of food.
static int64_t price(void *meals, lunch_BoolSlice group) {
  int64_t food = 0;
  for (size_t diner = 0; diner < group.size; diner++) {
    if (group.data[diner]) food += ((int64_t *)meals)[diner];
  }
  return food < 3000 ? food + 600 : food;
}

int main(void) {
  int64_t meals[] = {1500, 1500, 300}, bill = 3960;
  lunch_Options options = lunch_default_options();
  options.tip = 660;          // This much of the bill was tip.
  options.least_saving = 50;  // Only list subgroups that would save 50 cents or more.
  lunch_SplitOrProblem result = lunch_split(3, bill, &options, price, meals);
  if (result.kind == lunch_SplitOrProblem_failed) {
    lunch_Str message = lunch_Problem_message(result.failed);
    fprintf(stderr, "%.*s\n", (int)message.size, message.data);
    return 1;
  }

  for (size_t diner = 0; diner < result.ok.shares.size; diner++) {
    printf("%" PRId64 "\n", result.ok.shares.data[diner]);  // 1680, 1680 and 600
  }
  lunch_drop_Split(&result.ok);
}
```
Save that as example.c, and build it. The header, out/lunch.h, describes every field.
```sh
stet release lunch.stet --lib c -o out
cc -O2 -iquote out example.c out/lunch_rt.c out/liblunch.a -pthread -o out/example && out/example
```
hosts/c/ has a small ordering tool with bundles and a discount, whose demo also prints
`result.ok.breakaways`, the subgroups that would save by leaving:
```sh
cc -O2 -iquote out hosts/c/demo.c hosts/c/menu.c out/lunch_rt.c out/liblunch.a -pthread -o out/demo && out/demo
```

- `bill` is all that was really paid, and it stands for the whole group's price. `price` is never
  asked about the whole group or the empty one.
- If the bill has a tip, set `tip`, and have `price` leave it out. Every subgroup is taken to tip at
  the whole group's rate, so its *tipped price* is the answer × bill ÷ (bill − tip), to the nearest
  cent, with a half going up. Shares and breakaways use tipped prices, and a breakaway reports its
  own. If one doesn't fit in an int64_t, the split stops and fails as `too_large`.
- A voucher belongs in `price`: take it off for each subgroup that could have used it, down to no
  less than 0. One that's only in the bill goes to everyone, even a diner who ordered nothing.
- If `price` can't say, it returns a negative number, and the split stops and fails as `unpriced`.
  For a subgroup that's below a minimum order, return what it would pay to reach the minimum. A huge
  number such as INT64_MAX is taken as a real price, and gives huge shares.
- A share can be negative, if that diner saves the others more than their own food costs. A voucher
  that's only in the bill can also make it so.

| Option | Default | What it sets |
|-|-|-|
| `exact_up_to` | 16 | The largest group that's split exactly, from 0 to 20. That prices all 2^diners - 2 subgroups. |
| `orders` | 2000 | How many joining orders are sampled for a larger group. Each prices up to diners - 1 subgroups. |
| `seed` | 0 | Which orders those are. The same seed and prices give the same result. |
| `tip` | 0 | How many cents of the bill are tip. Unless it's 0, or above 0 and below the bill, the split fails as `bad_tip`. |
| `least_saving` | 0 | A subgroup is listed if it would save something, and at least this many cents. It changes nobody's share. A negative value fails as `bad_least_saving`. |

Sampled shares are estimates, so two diners with the same order may pay different amounts. With the
demo's menu, 18 diners and the default orders, a share was 5 cents from the exact one on average, and
26 at worst over 50 seeds. Four times the orders halves the error. Savings are measured against those
estimates, so a sample can list subgroups that would have no reason to leave under the exact shares.
Rounding can also list a subgroup for a few cents. Set `least_saving` to leave those out: 17 equal
meals with the example's delivery fee list 9,041 subgroups by default, and none at 50 cents.

With the demo's menu, an exact split takes 0.04 s for 16 diners, and 0.6 s and 110 MB for 20.
Sampling keeps about orders × diners² bytes, so at the default 200 diners take 0.6 s and 110 MB, and
1,000 take 11 s and 2 GB. In either mode, the memory can double if most subgroups are breakaways.
Running out of it aborts the program. To survive that, make the call inside `lunch_TRY`, with a heap
that has a `limit` (see out/lunch_rt.h).

## What's proved
These are claims on `split` in lunch.stet, for any arguments and any answers from `price`. A
subgroup's price here is its tipped price, as tipping.stet defines it.

The shares:
- They add up to the bill, to the cent, in both modes and with any tip.
- In exact mode, each is less than a cent from what that diner adds to the bill, averaged over all
  joining orders (as fairness.stet defines it). Two diners who have the same effect on every
  subgroup's price pay within a cent of each other.
- In sampled mode, each is less than a cent from what that diner adds to the bill, averaged over the
  seed's orders (as averages.stet defines it).
- In both modes, nobody pays more than the most that they add, or less than the least, among the
  groups whose price is known both with and without them (as bounds.stet defines it). So a diner who
  always adds the same amount pays exactly that.
- In both modes, the spare cents go to those whose averages have the largest remainders, and in a
  tie to the diner with the lower number.

The questions, which the claims count at `ask` in book.stet. proved.stet shows that `price` gets just
those questions, once each, and that `ask` returns what it said.
- No subgroup is priced twice in one split, and the whole group and the empty one never are.
- `examined` is the number of subgroups that were priced. That's all 2^diners - 2 in exact mode, and
  otherwise at most orders × (diners - 1).
- A split fails as `unpriced` just when `price` has refused, and nothing is asked after a refusal.
- A tipped price that doesn't fit in 64 bits fails it as `too_large`, and nothing more is asked.

The breakaways and failures:
- Every subgroup that was priced below its members' shares, by at least the least saving, is listed
  with its price and saving, and no other is. None is listed twice, and they go from the largest
  saving to the smallest.
- Bad arguments fail before anything is priced, with a problem that names one of them. Good ones only
  fail if `price` refuses, or a tipped price or a saving doesn't fit in 64 bits.
- `split` never panics, so nothing overflows and every index is in range.

tipping.stet also proves that a free order has no tip, that a dearer one never has a smaller tip, and
that one which costs the same as the whole group's has the same tip.

The compiler also checks that `split` reaches nothing outside but `price`, so it can't read a clock
or the system's random numbers. The same arguments and prices therefore give the same result.

## Where the proofs stop
- They're about a call that ends. Nothing proves that it does, or limits its time or memory.
- They assume the claims of Stet's standard library and its `random` package, which are proved
  separately. The seed's orders are whichever ones `random` shuffles out.
- A `too_large` failure is proved to come from a tipped price or a saving that doesn't fit. That
  such a saving was measured against the right shares is only tested.
- They don't cover the generated C, or a C program that breaks the header's rules.

## What's only tested
- That sampled shares come close to the exact ones, and that one recorded seed's haven't changed.
- That the least saving changes nobody's share. The rules on shares above are proved for every least
  saving, but no claim compares two splits.
- The order of equal savings, the default options, and the problems' numbers in C.
- The C interface and the demo, by test/hosts.sh. It splits bills among 20 diners at the largest
  64-bit prices, and at prices that swing between 0 and those.
- That a split leaves no memory behind once it's dropped, when it fails partway, or when it runs out
  inside `lunch_TRY` with a heap. test/hosts.sh counts the library's blocks from C.
