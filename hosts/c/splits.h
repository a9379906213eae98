// How the C tests set a split up, and check how it ended.
#ifndef SPLITS_H
#define SPLITS_H

#include "expect.h"
#include "lunch.h"

// The default options, but for this limit.
static inline lunch_Options exact_up_to(int diners) {
  lunch_Options options = lunch_default_options();
  options.exact_up_to = diners;
  return options;
}

// Splits a bill, which has to succeed with a share for each diner, and shares that add up to it.
static inline lunch_Split split(int diners, int64_t bill, lunch_Options options,
                                lunch_split_price price, void *context) {
  lunch_SplitOrProblem result = lunch_split(diners, bill, &options, price, context);
  EXPECT(result.kind == lunch_SplitOrProblem_ok);
  EXPECT(result.ok.shares.size == (size_t)diners);

  __int128 total = 0;
  for (int diner = 0; diner < diners; diner++) total += result.ok.shares.data[diner];
  EXPECT(total == bill);
  return result.ok;
}

// Splits a bill, and returns true if that fails with this problem, which has a message.
static inline bool fails_as(lunch_Problem problem, int diners, int64_t bill, lunch_Options options,
                            lunch_split_price price, void *context) {
  lunch_SplitOrProblem result = lunch_split(diners, bill, &options, price, context);
  return result.kind == lunch_SplitOrProblem_failed && result.failed == problem &&
         lunch_Problem_message(problem).size > 0;
}

#endif
