// Tests the built library from C, including at the sizes that are too slow for its own tests.
#include <stdlib.h>
#include <string.h>

#include "expect.h"
#include "lunch.h"
#include "menu.h"
#include "splits.h"

enum { MOST_DINERS = 200 };

// The orders repeat, so that diners who are KINDS apart are twins.
enum { KINDS = 7 };
static Order orders[MOST_DINERS];

static void take_orders(void) {
  for (int diner = 0; diner < MOST_DINERS; diner++) {
    int kind = diner % KINDS;
    orders[diner] = (Order){"", .sandwiches = kind & 1, .soups = kind >> 1 & 1, .drinks = kind >> 2};
  }
}

static lunch_Options with_tip(int64_t tip) {
  lunch_Options options = lunch_default_options();
  options.tip = tip;
  return options;
}

// Prices a subgroup from the menu, and marks it in `was_asked`, which has a bool for each one.
static int64_t price_once(void *was_asked, lunch_BoolSlice group) {
  size_t at = 0;
  for (size_t diner = 0; diner < group.size; diner++) at |= (size_t)group.data[diner] << diner;
  EXPECT(!((bool *)was_asked)[at]);
  ((bool *)was_asked)[at] = true;
  return menu_price(orders, group);
}

static int64_t saving_of(const lunch_Split *result, lunch_BoolSlice group) {
  int64_t paid = 0;
  for (size_t diner = 0; diner < group.size; diner++) {
    if (group.data[diner]) paid += result->shares.data[diner];
  }
  return paid - menu_price(orders, group);
}

static void test_the_largest_exact_split(void) {
  static bool was_asked[1 << 20];
  lunch_Split result = split(20, menu_bill(orders, 20), exact_up_to(20), price_once, was_asked);
  EXPECT(result.method == lunch_Method_exact && result.examined == (1 << 20) - 2);
  EXPECT(result.shares.data[0] == 0);  // This diner ordered nothing.
  for (int a = 0; a < 20; a++) {
    for (int b = a; b < 20; b += KINDS) {
      EXPECT(llabs(result.shares.data[a] - result.shares.data[b]) <= 1);
    }
  }

  size_t would_leave = 0;
  for (int mask = 1; mask < (1 << 20) - 1; mask++) {
    bool group[20];
    for (int diner = 0; diner < 20; diner++) group[diner] = mask >> diner & 1;
    would_leave += saving_of(&result, (lunch_BoolSlice){group, 20}) > 0;
  }
  EXPECT(would_leave > 0 && result.breakaways.size == would_leave);

  for (size_t i = 0; i < result.breakaways.size; i++) {
    const lunch_Breakaway *breakaway = &result.breakaways.data[i];
    lunch_BoolSlice members = {breakaway->members.data, breakaway->members.size};
    EXPECT(breakaway->price == menu_price(orders, members));
    EXPECT(breakaway->saving > 0 && breakaway->saving == saving_of(&result, members));
  }
  lunch_drop_Split(&result);
}

static int64_t fixed_price(void *cents, lunch_BoolSlice group) {
  (void)group;
  return *(int64_t *)cents;
}

// No other prices make the library's potentials as large as these do.
static void test_the_largest_prices(void) {
  int64_t most = INT64_MAX;
  lunch_Split result = split(20, most, exact_up_to(20), fixed_price, &most);
  for (int diner = 0; diner < 20; diner++) {
    EXPECT(result.shares.data[diner] == most / 20 + (diner < most % 20));
  }
  lunch_drop_Split(&result);

  result = split(3, most, exact_up_to(0), fixed_price, &most);
  lunch_drop_Split(&result);
}

static void test_the_largest_tipped_prices(void) {
  int64_t answer = INT64_MAX - 1;
  lunch_Options options = with_tip(1);
  options.exact_up_to = 20;
  lunch_Split result = split(20, INT64_MAX, options, fixed_price, &answer);
  for (int diner = 0; diner < 20; diner++) {
    EXPECT(result.shares.data[diner] == INT64_MAX / 20 + (diner < INT64_MAX % 20));
  }
  lunch_drop_Split(&result);

  answer++;
  EXPECT(fails_as(lunch_Problem_too_large, 20, INT64_MAX, options, fixed_price, &answer));
}

static void test_sampling_against_the_exact_shares(void) {
  static bool was_asked[1 << 14];
  int64_t bill = menu_bill(orders, 14);
  lunch_Split exact = split(14, bill, lunch_default_options(), menu_price, orders);
  lunch_Split sampled = split(14, bill, exact_up_to(0), price_once, was_asked);
  EXPECT(exact.method == lunch_Method_exact && sampled.method == lunch_Method_sampled);
  for (int diner = 0; diner < 14; diner++) {
    EXPECT(llabs(sampled.shares.data[diner] - exact.shares.data[diner]) <= 25);
  }
  lunch_drop_Split(&exact);
  lunch_drop_Split(&sampled);
}

static void test_a_whole_office(void) {
  int64_t bill = menu_bill(orders, MOST_DINERS);
  lunch_Split first = split(MOST_DINERS, bill, lunch_default_options(), menu_price, orders);
  lunch_Split again = split(MOST_DINERS, bill, lunch_default_options(), menu_price, orders);
  EXPECT(first.method == lunch_Method_sampled && first.shares.data[0] == 0);
  EXPECT(memcmp(first.shares.data, again.shares.data, MOST_DINERS * sizeof(int64_t)) == 0);
  lunch_drop_Split(&first);
  lunch_drop_Split(&again);
}

// Meals are 1000, but four diners from one team get a platter for 3000 if they order by themselves.
static int64_t price_with_a_platter(void *teams, lunch_BoolSlice group) {
  int64_t size = 0, team = 0;
  bool is_one_team = true;
  for (size_t diner = 0; diner < group.size; diner++) {
    if (!group.data[diner]) continue;
    if (size++ == 0) team = ((int64_t *)teams)[diner];
    is_one_team &= ((int64_t *)teams)[diner] == team;
  }
  return is_one_team && size == 4 ? 3000 : 1000 * size;
}

static void test_the_teams_of_a_whole_office(void) {
  enum { TEAMS = MOST_DINERS / 4 };
  int64_t teams[MOST_DINERS], bill = 1000 * MOST_DINERS;
  for (int diner = 0; diner < MOST_DINERS; diner++) teams[diner] = INT64_MAX - diner % TEAMS;

  lunch_Options options = lunch_default_options();
  options.orders = 100;
  lunch_Split without = split(MOST_DINERS, bill, options, price_with_a_platter, teams);
  options.teams = (lunch_IntSlice){teams, MOST_DINERS};
  lunch_Split with = split(MOST_DINERS, bill, options, price_with_a_platter, teams);
  EXPECT(memcmp(with.shares.data, without.shares.data, MOST_DINERS * sizeof(int64_t)) == 0);
  EXPECT(with.examined == without.examined + TEAMS);
  EXPECT(without.breakaways.size == 0 && with.breakaways.size == TEAMS);

  for (int team = 0; team < TEAMS; team++) {
    const lunch_Breakaway *breakaway = &with.breakaways.data[team];
    EXPECT(breakaway->price == 3000 && breakaway->saving == 1000);
    for (int diner = 0; diner < MOST_DINERS; diner++) {
      EXPECT(breakaway->members.data[diner] == (diner % TEAMS == team));
    }
  }
  lunch_drop_Split(&without);
  lunch_drop_Split(&with);
}

// Each of two diners pays 165, and would pay 116 alone, with the tip.
static void test_a_least_saving(int64_t least_saving, size_t listed) {
  int64_t alone = 105;
  lunch_Options options = with_tip(30);
  options.least_saving = least_saving;
  lunch_Split result = split(2, 330, options, fixed_price, &alone);
  EXPECT(result.breakaways.size == listed);
  for (size_t i = 0; i < listed; i++) {
    EXPECT(result.breakaways.data[i].price == 116 && result.breakaways.data[i].saving == 49);
  }
  lunch_drop_Split(&result);
}

// Delivery costs 600, and is free from 3000 of food.
static int64_t price_with_delivery(void *meals, lunch_BoolSlice group) {
  int64_t food = 0;
  for (size_t diner = 0; diner < group.size; diner++) {
    if (group.data[diner]) food += ((int64_t *)meals)[diner];
  }
  return food < 3000 ? food + 600 : food;
}

// Splits another bill before each answer, and counts those splits.
static int64_t price_after_another_split(void *splits, lunch_BoolSlice group) {
  int64_t meals[] = {1500, 1500, 300}, shares[] = {1400, 1400, 500};
  lunch_Split inner = split(3, 3300, lunch_default_options(), price_with_delivery, meals);
  EXPECT(memcmp(inner.shares.data, shares, sizeof shares) == 0);
  lunch_drop_Split(&inner);

  ++*(int *)splits;
  return price_with_delivery((int64_t[]){3000, 1500, 1500}, group);
}

static void test_a_tool_that_splits_another_bill(void) {
  int splits = 0;
  int64_t shares[] = {2800, 1600, 1600};
  lunch_Split outer = split(3, 6000, lunch_default_options(), price_after_another_split, &splits);
  EXPECT(splits == 6 && memcmp(outer.shares.data, shares, sizeof shares) == 0);
  EXPECT(outer.breakaways.size == 1);

  const lunch_Breakaway *pair = &outer.breakaways.data[0];
  EXPECT(!pair->members.data[0] && pair->members.data[1] && pair->members.data[2]);
  EXPECT(pair->price == 3000 && pair->saving == 200);
  lunch_drop_Split(&outer);
}

// Any question is refused, so good arguments fail too.
static bool fails(lunch_Problem problem, int diners, int64_t bill, lunch_Options options) {
  int64_t refusal = -1;
  return fails_as(problem, diners, bill, options, fixed_price, &refusal);
}

static void test_that_problems_do_not_abort(void) {
  EXPECT(fails(lunch_Problem_no_diners, -1, 100, exact_up_to(16)));
  EXPECT(fails(lunch_Problem_negative_bill, 3, -1, exact_up_to(16)));
  EXPECT(fails(lunch_Problem_bad_exact_limit, 3, 100, exact_up_to(21)));
  EXPECT(fails(lunch_Problem_no_orders, 3, 100, (lunch_Options){0}));
  EXPECT(fails(lunch_Problem_unpriced, 3, 100, exact_up_to(16)));
  EXPECT(fails(lunch_Problem_unpriced, 3, 100, exact_up_to(0)));
  EXPECT(fails(lunch_Problem_bad_tip, 3, 100, with_tip(101)));
  EXPECT(fails(lunch_Problem_bad_least_saving, 3, 100,
               (lunch_Options){.orders = 1, .least_saving = -1}));
  EXPECT(fails(lunch_Problem_bad_labels, 3, 100,
               (lunch_Options){.orders = 1, .labels = {(int64_t[]){7, 7}, 2}}));
  EXPECT(fails(lunch_Problem_bad_teams, 3, 100,
               (lunch_Options){.orders = 1, .teams = {(int64_t[]){7, 7}, 2}}));
}

static void test_that_problems_keep_their_numbers(void) {
  EXPECT(lunch_Problem_no_diners == 0);
  EXPECT(lunch_Problem_negative_bill == 1);
  EXPECT(lunch_Problem_bad_exact_limit == 2);
  EXPECT(lunch_Problem_no_orders == 3);
  EXPECT(lunch_Problem_unpriced == 4);
  EXPECT(lunch_Problem_too_large == 5);
  EXPECT(lunch_Problem_bad_tip == 6);
  EXPECT(lunch_Problem_bad_least_saving == 7);
  EXPECT(lunch_Problem_bad_labels == 8);
  EXPECT(lunch_Problem_bad_teams == 9);
}

int main(void) {
  take_orders();
  test_the_largest_exact_split();
  test_the_largest_prices();
  test_the_largest_tipped_prices();
  test_sampling_against_the_exact_shares();
  test_a_whole_office();
  test_the_teams_of_a_whole_office();
  test_a_least_saving(49, 2);
  test_a_least_saving(50, 0);
  test_a_tool_that_splits_another_bill();
  test_that_problems_do_not_abort();
  test_that_problems_keep_their_numbers();
  return 0;
}
