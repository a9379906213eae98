// Splits one lunch order, and prints who pays what.
#include <stdio.h>

#include "lunch.h"
#include "menu.h"

static Order orders[] = {
  {"Ann", .sandwiches = 1, .drinks = 1},
  {"Bo", .sandwiches = 1, .drinks = 1},
  {"Cy", .soups = 2},
  {"Dee", .sandwiches = 1},
  {"Eli", .drinks = 1},
};

enum { DINERS = sizeof orders / sizeof *orders };

static double dollars(int64_t cents) { return (double)cents / 100; }

// Others who ordered alike could take a member's place, so this names them too.
static void print_breakaway(const lunch_Breakaway *breakaway, const int64_t *labels) {
  const bool *is_member = breakaway->members.data;
  const char *separator = "";
  for (size_t diner = 0; diner < DINERS; diner++) {
    if (!is_member[diner]) continue;
    printf("%s%s", separator, orders[diner].name);
    for (size_t other = 0; other < DINERS; other++) {
      if (!is_member[other] && labels[other] == labels[diner]) printf(" or %s", orders[other].name);
    }
    separator = ", ";
  }
  printf(" would save $%.2f by ordering separately.\n", dollars(breakaway->saving));
}

int main(void) {
  int64_t bill = menu_bill(orders, DINERS);
  int64_t labels[DINERS];
  menu_label(orders, DINERS, labels);

  lunch_Options options = lunch_default_options();
  options.labels = (lunch_IntSlice){labels, DINERS};
  lunch_SplitOrProblem result = lunch_split(DINERS, bill, &options, menu_price, orders);
  if (result.kind == lunch_SplitOrProblem_failed) {
    lunch_Str message = lunch_Problem_message(result.failed);
    fprintf(stderr, "Can't split the bill: %.*s\n", (int)message.size, message.data);
    return 1;
  }

  for (size_t diner = 0; diner < DINERS; diner++) {
    printf("%-5s %6.2f\n", orders[diner].name, dollars(result.ok.shares.data[diner]));
  }
  printf("%-5s %6.2f\n", "Total", dollars(bill));

  for (size_t i = 0; i < result.ok.breakaways.size; i++) {
    print_breakaway(&result.ok.breakaways.data[i], labels);
  }

  lunch_drop_Split(&result.ok);
  return 0;
}
