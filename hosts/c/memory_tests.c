// Checks that a split leaves no memory behind, however it ends, by counting the library's blocks.
#include "blocks.h"
#include "expect.h"
#include "lunch.h"
#include "splits.h"

// A sample has few orders here, since the split is made again for each of its questions.
static lunch_Options with_few_orders(lunch_Options options) {
  options.orders = 40;
  options.seed = 1;
  return options;
}

// Gives as many answers as are left, and then refuses. At 100 cents, many subgroups would leave.
static int64_t price_until_refusal(void *answers_left, lunch_BoolSlice group) {
  (void)group;
  EXPECT(blocks_held > 0);  // So the library's memory really is being counted.
  return (*(int64_t *)answers_left)-- > 0 ? 100 : -1;
}

// Splits the bill once in full, and then again with a refusal at each question in turn.
static void test_dropping_and_refusing(int diners, lunch_Options options) {
  int64_t left = INT64_MAX;
  lunch_Split result = split(diners, 1000, options, price_until_refusal, &left);
  EXPECT(blocks_held > 0);
  EXPECT(diners == 1 || result.breakaways.size > 0);
  int64_t questions = result.examined;
  lunch_drop_Split(&result);
  EXPECT(blocks_held == 0);

  for (int64_t answers = 0; answers < questions; answers++) {
    left = answers;
    EXPECT(fails_as(lunch_Problem_unpriced, diners, 1000, options, price_until_refusal, &left));
    EXPECT(left == -1 && blocks_held == 0);
  }
}

// Diners 3 and 4 would save more than INT64_MAX together. Diner 0 would save less than that alone,
// and is found before them in exact mode, so the split fails with a breakaway already in hand.
static int64_t price_too_large_a_saving(void *unused, lunch_BoolSlice group) {
  (void)unused;
  const bool *in = group.data;
  bool is_dear = in[3] != in[4] ? !in[1] : in[3] && (in[0] || in[1] || in[2]);
  return is_dear ? INT64_MAX : 0;
}

static void test_too_large_a_saving(lunch_Options options) {
  options.orders = 2000;
  EXPECT(fails_as(lunch_Problem_too_large, 5, INT64_MAX, options, price_too_large_a_saving, NULL));
  EXPECT(blocks_held == 0);
}

// Gives as many small answers as are left, and then one that leaves no room for a tip.
static int64_t price_until_too_large(void *answers_left, lunch_BoolSlice group) {
  (void)group;
  return (*(int64_t *)answers_left)-- > 0 ? 100 : INT64_MAX;
}

static void test_too_large_a_tipped_price(lunch_Options options) {
  int64_t left = 20;
  options.tip = 100;
  EXPECT(fails_as(lunch_Problem_too_large, 9, 1000, options, price_until_too_large, &left));
  EXPECT(left == -1 && blocks_held == 0);
}

static bool fits_in(size_t limit, lunch_Options options) {
  int64_t left = INT64_MAX;
  lunch_Heap heap = {.limit = limit};
  static lunch_Split result;
  lunch_TryStatus status =
      lunch_TRY(&heap, result = split(6, 1000, options, price_until_refusal, &left));
  if (status == lunch_OUT_OF_MEMORY) return false;

  EXPECT(status == lunch_RETURNED);
  EXPECT(lunch_TRY(&heap, lunch_drop_Split(&result)) == lunch_RETURNED);
  return true;
}

// Raises a heap's limit until the split fits, so that it runs out at many places on the way.
static void test_running_out(lunch_Options options) {
  size_t limit = 64;
  for (; !fits_in(limit, options); limit += 64) EXPECT(blocks_held == 0);
  EXPECT(limit > 64 && blocks_held == 0);
}

static void test_refusing_inside_a_heap(lunch_Options options) {
  int64_t left = 20;
  lunch_Heap heap = {.limit = 64 << 20};
  static bool was_refused;
  lunch_TryStatus status = lunch_TRY(
      &heap,
      was_refused = fails_as(lunch_Problem_unpriced, 9, 1000, options, price_until_refusal, &left));
  EXPECT(status == lunch_RETURNED && was_refused && blocks_held == 0);
}

int main(void) {
  lunch_Options modes[] = {with_few_orders(exact_up_to(20)), with_few_orders(exact_up_to(0))};
  for (int mode = 0; mode < 2; mode++) {
    test_dropping_and_refusing(1, modes[mode]);
    test_dropping_and_refusing(9, modes[mode]);
    test_too_large_a_saving(modes[mode]);
    test_too_large_a_tipped_price(modes[mode]);
    test_refusing_inside_a_heap(modes[mode]);
    test_running_out(modes[mode]);

    static const int64_t labels[] = {7, 9, 7, 5, 9, 7};
    modes[mode].labels = (lunch_IntSlice){labels, 6};
    test_dropping_and_refusing(6, modes[mode]);
    test_running_out(modes[mode]);

    // One order meets neither team's mix, so a sample's last two questions are about them.
    static const int64_t teams[] = {4, 8, 4, 8, 8, 4};
    modes[mode].teams = (lunch_IntSlice){teams, 6};
    modes[mode].orders = 1;
    test_dropping_and_refusing(6, modes[mode]);
    test_running_out(modes[mode]);
  }
  return 0;
}
