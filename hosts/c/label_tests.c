// Tests labelled splits from C at their largest. Exact shares are compared with the textbook's
// formula, which has nothing in common with the library's potentials.
#include "expect.h"
#include "lunch.h"
#include "menu.h"
#include "splits.h"
#include "textbook.h"

enum { DINERS = 40, MIXES = 1 << 20 };

// Labels are numbered from 0, and a mix's number has a digit for each.
static int label_count, sizes[DINERS], strides[DINERS + 1];
static int64_t labels[DINERS], prices[MIXES];
static bool was_asked[MIXES];

// Deals the labels out in turn, so that alike diners aren't numbered together.
static void deal_labels(const int *wanted) {
  strides[0] = 1;
  for (label_count = 0; wanted[label_count]; label_count++) {
    sizes[label_count] = wanted[label_count];
    strides[label_count + 1] = strides[label_count] * (sizes[label_count] + 1);
  }

  for (int diner = 0, round = 0; diner < DINERS; round++) {
    for (int label = label_count - 1; label >= 0; label--) {
      if (round < sizes[label]) labels[diner++] = label;
    }
  }
}

static int count_in(int mix, int label) { return mix / strides[label] % (sizes[label] + 1); }

// Checks that the subgroup is the first with its mix, and returns that mix.
static int mix_of(const bool *members) {
  bool has_skipped[DINERS] = {0};
  int mix = 0;
  for (int diner = 0; diner < DINERS; diner++) {
    EXPECT(!(members[diner] && has_skipped[labels[diner]]));
    has_skipped[labels[diner]] |= !members[diner];
    mix += members[diner] * strides[labels[diner]];
  }
  return mix;
}

static int64_t price_once(void *unused, lunch_BoolSlice group) {
  (void)unused;
  int mix = mix_of(group.data);
  EXPECT(mix > 0 && mix < strides[label_count] - 1 && !was_asked[mix]);
  was_asked[mix] = true;
  return prices[mix];
}

// A diner joins a given subgroup of size k in 1 of every 40 * C(39, k) orders.
static void work_out_shares(int64_t shares[DINERS], int64_t bill) {
  int64_t choose[DINERS + 1][DINERS + 1] = {{1}}, common = 1;
  for (int n = 1; n <= DINERS; n++) {
    choose[n][0] = 1;
    for (int k = 1; k <= n; k++) choose[n][k] = choose[n - 1][k - 1] + choose[n - 1][k];
    for (int64_t step = common; common % n;) common += step;
  }

  __int128 by_label[DINERS] = {0}, added[DINERS];
  for (int mix = 1; mix < strides[label_count]; mix++) {
    int size = 0;
    int64_t subgroups = 1;
    for (int label = 0; label < label_count; label++) {
      size += count_in(mix, label);
      subgroups *= choose[sizes[label]][count_in(mix, label)];
    }

    int64_t weight = common / (DINERS * choose[DINERS - 1][size - 1]);
    for (int label = 0; label < label_count; label++) {
      int64_t with_me = subgroups * count_in(mix, label) / sizes[label];
      if (with_me == 0) continue;
      by_label[label] +=
          (__int128)(with_me * weight) * (prices[mix] - prices[mix - strides[label]]);
    }
  }

  for (int diner = 0; diner < DINERS; diner++) added[diner] = by_label[labels[diner]];
  round_to_cents(DINERS, added, common, bill, shares);
}

static int64_t the_largest(int mix) { return mix ? INT64_MAX : 0; }

static int64_t swinging(int mix) {
  return (uint64_t)mix * mix * 0x9e3779b97f4a7c15 >> 63 ? INT64_MAX : 0;
}

static void test_exactly(const int *wanted, int64_t price_of(int mix), int64_t bill) {
  deal_labels(wanted);
  int mixes = strides[label_count];
  for (int mix = 0; mix < mixes; mix++) {
    prices[mix] = mix == mixes - 1 ? bill : price_of(mix);
    was_asked[mix] = false;
  }

  lunch_Options options = exact_up_to(20);
  options.labels = (lunch_IntSlice){labels, DINERS};
  lunch_Split result = split(DINERS, bill, options, price_once, NULL);
  EXPECT(result.method == lunch_Method_exact);
  EXPECT(result.examined == mixes - 2);

  int64_t shares[DINERS];
  work_out_shares(shares, bill);
  for (int diner = 0; diner < DINERS; diner++) {
    EXPECT(result.shares.data[diner] == shares[diner]);
  }
  lunch_drop_Split(&result);
}

// The labels' sizes are the primes up to 59, whose least common multiple is over 2^70.
static void test_a_sampled_office(void) {
  enum { OFFICE = 440 };
  static const int primes[] = {2, 3, 5, 7, 11, 13, 17, 19, 23, 29, 31, 37, 41, 43, 47, 53, 59};
  static Order orders[OFFICE];
  for (int diner = 0, dish = 0; diner < OFFICE; dish++) {
    for (int i = 0; i < primes[dish]; i++) {
      orders[diner++] =
          (Order){"", .sandwiches = dish % 3, .soups = dish / 3 % 3, .drinks = dish / 9};
    }
  }

  int64_t dishes[OFFICE], bill = menu_bill(orders, OFFICE);
  menu_label(orders, OFFICE, dishes);
  lunch_Options options = lunch_default_options();
  options.orders = 200;
  options.labels = (lunch_IntSlice){dishes, OFFICE};
  lunch_Split result = split(OFFICE, bill, options, menu_price, orders);
  EXPECT(result.method == lunch_Method_sampled);

  const int64_t *shares = result.shares.data;
  for (int diner = 0; diner < OFFICE; diner++) {
    int64_t less = shares[dishes[diner]] - shares[diner];  // Than the first with this dish.
    EXPECT(less == 0 || less == 1);
  }
  EXPECT(shares[0] == 0);
  lunch_drop_Split(&result);
}

int main(void) {
  static const int at_the_limit[] = {15, 7, 7, 3, 1, 1, 1, 1, 1, 1, 1, 1, 0};  // 2^20 mixes
  static const int uneven[] = {12, 10, 6, 5, 4, 2, 1, 0};
  test_exactly(at_the_limit, the_largest, INT64_MAX);
  test_exactly(at_the_limit, swinging, 0);
  test_exactly(uneven, swinging, 1000);
  test_a_sampled_office();
  return 0;
}
