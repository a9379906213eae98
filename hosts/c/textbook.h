// The last step of the tests' own working out of Shapley values, which shares no code with the
// library's.
#ifndef TEXTBOOK_H
#define TEXTBOOK_H

#include <stdint.h>

// Each diner owes their numerator over `denominator`. This rounds those down, and then hands out the
// spare cents to the largest remainders, and in a tie to the lower number.
static inline void round_to_cents(int diners, const __int128 *numerators, __int128 denominator,
                                  int64_t bill, int64_t *shares) {
  __int128 remainders[diners], missing = bill;
  for (int diner = 0; diner < diners; diner++) {
    remainders[diner] = (numerators[diner] % denominator + denominator) % denominator;
    shares[diner] = (int64_t)((numerators[diner] - remainders[diner]) / denominator);
    missing -= shares[diner];
  }

  for (int diner = 0; diner < diners; diner++) {
    int ahead = 0;  // How many are given a spare cent before this diner.
    for (int other = 0; other < diners; other++) {
      ahead += remainders[other] > remainders[diner] ||
               (remainders[other] == remainders[diner] && other < diner);
    }
    shares[diner] += ahead < missing;
  }
}

#endif
