# Reviews

## 2027-01-06: independent review
No bug was found in the code. One claim said too little, and the notes were wrong about tips.

### What was tried
- From C, 20,000 random splits of 1 to 8 diners, with many ties and with prices up to INT64_MAX.
  Exact shares matched the textbook formula in fractions. In both modes the total, the questions and
  the breakaways were right.
- Up to 20,000 diners and 2 million orders. Impossible numbers of diners, up to INT64_MAX, run out
  of memory cleanly inside `lunch_TRY` with a limit.
- A `price` that splits another bill, one that keeps state, and four threads splitting at once.
- Over 60,000 seeds, the six orders of three diners came up equally often.
- The README's example, and five minutes of generated tests.

### The claims
- **Spare cents, fixed.** A planted bug that charged a tie's cent to the wrong diner met every claim.
  The rule is now claimed of the real averages, and the prover refuses such a bug in each mode.
- **`too_large`, left open.** No claim says which shares the saving was measured against. It takes
  a saving of over 2^63 cents, it's tested, and README.md now names the gap.
- **The "weak" marks on `split` and `sampled.shapley_values` are false alarms.** Each was made to
  return a default, and the prover refused both with an example.

### For the owner to decide
SPEC.md allows each of these, so the code is unchanged and README.md warns of them.
The owner has since settled them: 1 and 2 by the `tip` option, 3 by `least_saving`, and the rest with
no change.
1. **A tip that's only in the bill is shared unevenly above 16 diners.** With $12 meals and a tip of
   $2 a head, 40 diners paid from $1.32 to $2.48 of it, and 200 paid from $0.60 to $3.80. NOTES.md
   had said that it falls evenly. Adding the tip to each price as a percentage gave all 40 the same
   share. The alternative is a `tip` argument, or rotating each sampled order so that everyone is
   last equally often. Rotating would change every seed's shares, and in a trial with the demo's
   menu it made them no more accurate.
2. **Such a tip also makes leaving look better than it is.** With no fees, 16 diners and a tip, all
   65,534 subgroups are listed, as if they wouldn't tip. A `tip` argument would cure this too.
3. **Sampling error lists subgroups that the exact shares wouldn't.** Take 17 diners with $12 meals,
   and $6 delivery that's free from $30. Exactly, each pays $12 and nobody would leave. By default
   they pay from $11.85 to $12.08, and 9,041 subgroups are listed, saving up to 42¢. The alternative
   is an option for the least saving worth listing. Raising the default `exact_up_to` to 20 would
   also help, for about half a second and 110 to 180 MB at 20 diners.
4. **One subgroup below a minimum order fails the whole split,** if the tool refuses to price it. If
   it answers INT64_MAX instead, a $50 bill among three gives shares of around 10^18 cents, with no
   failure. The alternative is a rule for subgroups that can't order, which the spec doesn't give.
5. **A diner can be paid to come.** One who ordered nothing gets $2.50 of a $5 voucher that's only in
   the bill, when there are two diners. The alternative is to stop shares at zero, which gives up
   the Shapley value. NOTES.md already asks about negative shares.
6. **Very large groups can use up the host's memory.** 1,000 diners take 2 GB, or 4 GB with a tip,
   and that grows with the square of the group. Storing subgroups as bits could save up to seven
   eighths of it. An office of 200 takes 100 to 200 MB.
