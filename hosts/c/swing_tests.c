// Splits bills among 20 diners whose prices swing between 0 and the largest, and compares each
// result with the textbook's formula, which has nothing in common with the library's potentials.
#include "expect.h"
#include "lunch.h"
#include "splits.h"
#include "textbook.h"

enum { DINERS = 20, EVERYONE = (1 << DINERS) - 1 };

// Says whether a subgroup costs INT64_MAX, or else nothing. Bit d is set if diner d is in it.
typedef bool IsDear(uint32_t group);

static bool with_diner_0(uint32_t group) { return group & 1; }
static bool without_diner_0(uint32_t group) { return !(group & 1); }
static bool if_odd(uint32_t group) { return __builtin_parity(group); }
static bool if_even(uint32_t group) { return !__builtin_parity(group); }
static bool at_random(uint32_t group) { return (uint64_t)group * group * 0x9e3779b97f4a7c15 >> 63; }

// Diners 0 and 1 each pay over half of INT64_MAX, though the two of them alone would pay nothing.
static bool with_0_or_1_but_not_just_both(uint32_t group) {
  if ((group & 3) == 3) return group != 3;
  return (group & 3) && !(group >> 2 & 1);
}

static int64_t prices[EVERYONE + 1];

static void write_prices(IsDear *is_dear, int64_t bill) {
  for (uint32_t group = 1; group < EVERYONE; group++) prices[group] = is_dear(group) * INT64_MAX;
  prices[EVERYONE] = bill;
}

static uint32_t mask_of(const bool *members) {
  uint32_t group = 0;
  for (int diner = 0; diner < DINERS; diner++) group |= (uint32_t)members[diner] << diner;
  return group;
}

static int64_t listed_price(void *unused, lunch_BoolSlice group) {
  (void)unused;
  return prices[mask_of(group.data)];
}

// A diner joins a given subgroup of size k in k! * (19 - k)! of the 20! orders.
static void work_out_shares(int64_t shares[DINERS]) {
  __int128 factorials[DINERS + 1] = {1}, added[DINERS] = {0};
  for (int n = 1; n <= DINERS; n++) factorials[n] = n * factorials[n - 1];

  for (int diner = 0; diner < DINERS; diner++) {
    for (uint32_t group = 0; group < EVERYONE; group++) {
      int size = __builtin_popcount(group);
      added[diner] += factorials[size] * factorials[DINERS - 1 - size] *
                      (prices[group | 1 << diner] - prices[group]);
    }
  }
  round_to_cents(DINERS, added, factorials[DINERS], prices[EVERYONE], shares);
}

static __int128 saving_of(uint32_t group, const int64_t shares[DINERS]) {
  __int128 paid = 0;
  for (int diner = 0; diner < DINERS; diner++) paid += (group >> diner & 1) * shares[diner];
  return paid - prices[group];
}

static void test_exactly(IsDear *is_dear, int64_t bill) {
  int64_t shares[DINERS];
  write_prices(is_dear, bill);
  work_out_shares(shares);

  lunch_Split result = split(DINERS, bill, exact_up_to(DINERS), listed_price, NULL);
  for (int diner = 0; diner < DINERS; diner++) EXPECT(result.shares.data[diner] == shares[diner]);

  size_t would_leave = 0;
  for (uint32_t group = 1; group < EVERYONE; group++) would_leave += saving_of(group, shares) > 0;
  EXPECT(result.breakaways.size == would_leave);
  for (size_t i = 0; i < would_leave; i++) {
    const lunch_Breakaway *breakaway = &result.breakaways.data[i];
    EXPECT(breakaway->saving == saving_of(mask_of(breakaway->members.data), shares));
  }
  lunch_drop_Split(&result);
}

static void test_a_saving_that_is_too_large(void) {
  int64_t shares[DINERS];
  write_prices(with_0_or_1_but_not_just_both, INT64_MAX);
  work_out_shares(shares);
  EXPECT(saving_of(3, shares) > INT64_MAX);
  EXPECT(fails_as(lunch_Problem_too_large, DINERS, INT64_MAX, exact_up_to(DINERS), listed_price,
                  NULL));
}

// Diner 0 adds INT64_MAX in every order, so a sample's totals are as large as they can be.
static void test_sampling(void) {
  write_prices(with_diner_0, INT64_MAX);
  lunch_Split result = split(DINERS, INT64_MAX, exact_up_to(0), listed_price, NULL);
  EXPECT(result.breakaways.size == 0);
  for (int diner = 0; diner < DINERS; diner++) {
    EXPECT(result.shares.data[diner] == (diner == 0 ? INT64_MAX : 0));
  }
  lunch_drop_Split(&result);
}

int main(void) {
  test_exactly(with_diner_0, INT64_MAX);  // This gives the largest share that there can be,
  test_exactly(without_diner_0, 0);       // and this the most negative.
  test_exactly(if_odd, 0);
  test_exactly(if_even, INT64_MAX);
  test_exactly(at_random, 0);
  test_a_saving_that_is_too_large();
  test_sampling();
  return 0;
}
