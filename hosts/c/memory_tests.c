// Checks that a split leaves no memory behind, however it ends, by counting the library's blocks.
#include "blocks.h"
#include "expect.h"
#include "lunch.h"

static lunch_Options exact_up_to(int diners) {
  return (lunch_Options){.exact_up_to = diners, .orders = 40, .seed = 1};
}

// Gives as many answers as are left, and then refuses. At 100 cents, many subgroups would leave.
static int64_t price_until_refusal(void *answers_left, lunch_BoolSlice group) {
  (void)group;
  EXPECT(blocks_held > 0);  // So the library's memory really is being counted.
  return (*(int64_t *)answers_left)-- > 0 ? 100 : -1;
}

// Splits the bill once in full, and then again with a refusal at each question in turn.
static void test_dropping_and_refusing(int diners, lunch_Options options) {
  int64_t left = INT64_MAX;
  lunch_SplitOrProblem result = lunch_split(diners, 1000, &options, price_until_refusal, &left);
  EXPECT(result.kind == lunch_SplitOrProblem_ok && blocks_held > 0);
  EXPECT(diners == 1 || result.ok.breakaways.size > 0);
  int64_t questions = (int64_t)result.ok.examined;
  lunch_drop_Split(&result.ok);
  EXPECT(blocks_held == 0);

  for (int64_t answers = 0; answers < questions; answers++) {
    left = answers;
    result = lunch_split(diners, 1000, &options, price_until_refusal, &left);
    EXPECT(result.kind == lunch_SplitOrProblem_failed && result.failed == lunch_Problem_unpriced);
    EXPECT(left == -1 && blocks_held == 0);
  }
}

// Diners 3 and 4 would save more than INT64_MAX together. Diner 0 would save less than that alone,
// and is found before them in exact mode, so the split fails with a breakaway already in hand.
static int64_t price_too_large_a_saving(void *unused, lunch_BoolSlice group) {
  (void)unused;
  const bool *in = group.data;
  bool is_dear = in[3] != in[4] ? !in[1] : in[3] && (in[0] || in[1] || in[2]);
  return is_dear ? INT64_MAX : 0;
}

static void test_too_large_a_saving(lunch_Options options) {
  options.orders = 2000;
  lunch_SplitOrProblem result = lunch_split(5, INT64_MAX, &options, price_too_large_a_saving, NULL);
  EXPECT(result.kind == lunch_SplitOrProblem_failed && result.failed == lunch_Problem_too_large);
  EXPECT(blocks_held == 0);
}

// Gives as many small answers as are left, and then one that leaves no room for a tip.
static int64_t price_until_too_large(void *answers_left, lunch_BoolSlice group) {
  (void)group;
  return (*(int64_t *)answers_left)-- > 0 ? 100 : INT64_MAX;
}

static void test_too_large_a_tipped_price(lunch_Options options) {
  int64_t left = 20;
  options.tip = 100;
  lunch_SplitOrProblem result = lunch_split(9, 1000, &options, price_until_too_large, &left);
  EXPECT(result.kind == lunch_SplitOrProblem_failed && result.failed == lunch_Problem_too_large);
  EXPECT(left == -1 && blocks_held == 0);
}

static bool fits_in(size_t limit, const lunch_Options *options) {
  int64_t left = INT64_MAX;
  lunch_Heap heap = {.limit = limit};
  static lunch_SplitOrProblem result;
  lunch_TryStatus status =
      lunch_TRY(&heap, result = lunch_split(6, 1000, options, price_until_refusal, &left));
  if (status == lunch_OUT_OF_MEMORY) return false;

  EXPECT(status == lunch_RETURNED && result.kind == lunch_SplitOrProblem_ok);
  EXPECT(lunch_TRY(&heap, lunch_drop_Split(&result.ok)) == lunch_RETURNED);
  return true;
}

// Raises a heap's limit until the split fits, so that it runs out at many places on the way.
static void test_running_out(lunch_Options options) {
  size_t limit = 64;
  for (; !fits_in(limit, &options); limit += 64) EXPECT(blocks_held == 0);
  EXPECT(limit > 64 && blocks_held == 0);
}

static void test_refusing_inside_a_heap(const lunch_Options *options) {
  int64_t left = 20;
  lunch_Heap heap = {.limit = 64 << 20};
  lunch_SplitOrProblem result;
  EXPECT(lunch_TRY(&heap, result = lunch_split(9, 1000, options, price_until_refusal, &left)) ==
         lunch_RETURNED);
  EXPECT(result.kind == lunch_SplitOrProblem_failed && result.failed == lunch_Problem_unpriced);
  EXPECT(blocks_held == 0);
}

int main(void) {
  lunch_Options modes[] = {exact_up_to(20), exact_up_to(0)};
  for (int mode = 0; mode < 2; mode++) {
    test_dropping_and_refusing(1, modes[mode]);
    test_dropping_and_refusing(9, modes[mode]);
    test_too_large_a_saving(modes[mode]);
    test_too_large_a_tipped_price(modes[mode]);
    test_refusing_inside_a_heap(&modes[mode]);
    test_running_out(modes[mode]);

    static const int64_t labels[] = {7, 9, 7, 5, 9, 7};
    modes[mode].labels = (lunch_IntSlice){labels, 6};
    test_dropping_and_refusing(6, modes[mode]);
    test_running_out(modes[mode]);

    // One order meets neither team's mix, so a sample's last two questions are about them.
    static const int64_t teams[] = {4, 8, 4, 8, 8, 4};
    modes[mode].teams = (lunch_IntSlice){teams, 6};
    modes[mode].orders = 1;
    test_dropping_and_refusing(6, modes[mode]);
    test_running_out(modes[mode]);
  }
  return 0;
}
