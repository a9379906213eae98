# Reviews

## 2027-01-06: independent review
No bug was found in the code. One claim said too little, and the notes were wrong about tips.

### What was tried
- From C, 20,000 random splits of 1 to 8 diners, with many ties and with prices up to INT64_MAX.
  Exact shares matched the textbook formula in fractions. In both modes the total, the questions and
  the breakaways were right.
- Up to 20,000 diners and 2 million orders. Impossible numbers of diners, up to INT64_MAX, run out
  of memory cleanly inside `lunch_TRY` with a limit.
- A `price` that splits another bill, one that keeps state, and four threads splitting at once.
- Over 60,000 seeds, the six orders of three diners came up equally often.
- The README's example, and five minutes of generated tests.

### The claims
- **Spare cents, fixed.** A planted bug that charged a tie's cent to the wrong diner met every claim.
  The rule is now claimed of the real averages, and the prover refuses such a bug in each mode.
- **`too_large`, left open.** No claim says which shares the saving was measured against. It takes
  a saving of over 2^63 cents, it's tested, and README.md now names the gap.
- **The "weak" marks on `split` and `sampled.shapley_values` are false alarms.** Each was made to
  return a default, and the prover refused both with an example.

### For the owner to decide
SPEC.md allows each of these, so the code is unchanged and README.md warns of them.
The owner has since settled them: 1 and 2 by the `tip` option, 3 by `least_saving`, and the rest with
no change.
1. **A tip that's only in the bill is shared unevenly above 16 diners.** With $12 meals and a tip of
   $2 a head, 40 diners paid from $1.32 to $2.48 of it, and 200 paid from $0.60 to $3.80. NOTES.md
   had said that it falls evenly. Adding the tip to each price as a percentage gave all 40 the same
   share. The alternative is a `tip` argument, or rotating each sampled order so that everyone is
   last equally often. Rotating would change every seed's shares, and in a trial with the demo's
   menu it made them no more accurate.
2. **Such a tip also makes leaving look better than it is.** With no fees, 16 diners and a tip, all
   65,534 subgroups are listed, as if they wouldn't tip. A `tip` argument would cure this too.
3. **Sampling error lists subgroups that the exact shares wouldn't.** Take 17 diners with $12 meals,
   and $6 delivery that's free from $30. Exactly, each pays $12 and nobody would leave. By default
   they pay from $11.85 to $12.08, and 9,041 subgroups are listed, saving up to 42¢. The alternative
   is an option for the least saving worth listing. Raising the default `exact_up_to` to 20 would
   also help, for about half a second and 110 to 180 MB at 20 diners.
4. **One subgroup below a minimum order fails the whole split,** if the tool refuses to price it. If
   it answers INT64_MAX instead, a $50 bill among three gives shares of around 10^18 cents, with no
   failure. The alternative is a rule for subgroups that can't order, which the spec doesn't give.
5. **A diner can be paid to come.** One who ordered nothing gets $2.50 of a $5 voucher that's only in
   the bill, when there are two diners. The alternative is to stop shares at zero, which gives up
   the Shapley value. NOTES.md already asks about negative shares.
6. **Very large groups can use up the host's memory.** 1,000 diners take 2 GB, or 4 GB with a tip,
   and that grows with the square of the group. Storing subgroups as bits could save up to seven
   eighths of it. An office of 200 takes 100 to 200 MB.

## 2027-01-07: review after tips, labels and teams
No bug was found.

### What was tried
All of it was through the released C library.
- 50,000 random splits of 1 to 70 diners, with tips, least savings, labels, teams, many ties, refusals
  and prices up to INT64_MAX. Every share, question, breakaway and failure matched a model in exact
  fractions, in order. No team that would save was missed, and teams changed no share.
- 5,000 random splits with no teams gave the same results and questions as the library before teams.
- The ticket's examples with delivery, the README's example and the demo.
- Four threads splitting at once, a `price` that splits another bill, and up to INT64_MAX diners
  inside `lunch_TRY`, which run out of memory cleanly.
- Time and memory, up to 20,000 diners in 20,000 teams and 2 million orders. The values of labels and
  team numbers make no difference. 1,000 diners took 8 s with or without 100 teams, and 3 GB, as half
  the subgroups were listed. Labels can save the memory, but time still grows with the square of the
  group: 5,000 diners with one label took 26 s for 4,999 questions.

### For the owner to decide
The tickets allow each of these, and README.md warns of them.
1. **Labels by dish can hide a team's saving.** Take 30 diners with $12 meals in six teams of five,
   and a $10 voucher that only the last team can use, by itself. With no labels, that team is listed
   as saving $10. With one label for all, which is wrong but is what labelling by dish gives, nothing
   is listed, since the tool is only asked about diners 0 to 4. The alternative is to ask about each
   team itself, which gives up one question for each mix.
2. **With labels, a listed mix may match a team that saves nothing.** With the same teams, one label,
   no voucher and a bill of $360.15, diners 0 to 4 are listed as saving 5¢. All six teams have that
   mix, and three of them save nothing. The alternative is to report each team's own saving.
3. **Sampling error can list a team.** With the same teams, no labels and $6 delivery under $30, two
   teams are listed, saving 12¢ and 9¢. Under exact shares, nobody would save. A team is likelier than
   a random subgroup to act on that. `least_saving` leaves them out.
4. **One team that the tool refuses costs everyone their shares,** though the shares don't depend on
   its price (the ticket's case 5). The alternative is to return the shares and name that team.

## 2027-01-07: second review, where the last didn't look
No bug was found.

### What was tried
All of it was through the released C library.
- Games with known answers: 600 airport games of up to 40 labelled diners with prices up to INT64_MAX,
  the UN Security Council's vote, and 1,500 menus built from bundles. Every share was right to the cent.
- One change at a time to those menus: renumbering the diners, adding one who ordered nothing, making
  every meal dearer, changing unused options, and tripling the prices by a tip. Each did what it should.
- The gap that README.md names. In 20,000 exact splits with huge prices, `too_large` came just when a
  saving passed INT64_MAX, including 75 splits where the largest was exactly that or one more.
- Bias in the sample, from 17 to 257 diners. No diner was favored for the first, second, middle or last
  two places, within one seed, over consecutive seeds, or over seeds that differ only in their top bits.
- Time and memory. A million breakaways that were tied, sorted, reversed or alternating each took under
  0.6 s and 200 MB. No group size up to 512 or pattern of labels that was tried stood out as slow.
- Other callers: C99 to C17, C++, a shared object, a `price` that throws, eight fibers that yield inside
  `price`, one read-only array as both labels and teams, and a result freed on another thread.
- Refusing each allocation in turn, and 20,000 splits on one heap. Nothing leaked, and valgrind was quiet.

### For the owner to decide
The tickets or the toolchain's rules allow each of these, but README.md gives no clear warning.
The owner has since settled them: 1 by letting no subgroup tip more than the whole group did, and 2 and
3 in README.md.
1. **A large voucher with a tip multiplies the shares.** Three diners have $14 meals, and diner 0 has a
   $40 gift card, which `price` takes off as README.md says. With no tip, the other two pay $7.67 and
   $7.66, and diner 0 gets $13.33. With an $8 tip, the bill is $10, the other two pay **$38.33 each**,
   and diner 0 gets $66.66. The tip is taken as 400% of the $2 that was left to pay. With a $42 card,
   the bill is all tip, and fails as `bad_tip`. The alternative is to share the tip by what the food
   cost before vouchers, which the tool would have to give.
2. **A volume discount makes sampling error dollars, where README.md's example has cents.** Take 100
   diners with $12 meals, no labels, and a tenth off from $1,000. Exactly, each pays $10.80 and nobody
   would leave. By default they pay from $10.04 to $11.21, and 14,167 subgroups are listed, saving up to
   $2.89. A least saving of 50¢ still lists 5,911. One label for all cures it, but only where the
   orders are alike. The alternative is to report an estimate of the error with the shares.
3. **README.md's way to survive a lack of memory has a trap.** Split inside `lunch_TRY` with a heap, as
   it advises, and then call `lunch_drop_Split` as its example does. The program aborts, with
   "munmap_chunk(): invalid pointer". The drop has to be inside `lunch_TRY` with the same heap, and then
   it works. Stet's manual says so, but lunch_rt.h, where README.md sends the reader, only says it of a
   call that "makes, edits or takes" a value. A sentence in README.md would do.
