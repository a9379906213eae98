#include "menu.h"

// All in cents.
enum {
  SANDWICH = 950,
  SOUP = 600,
  DRINK = 250,
  BUNDLE_SAVING = 300,  // For each sandwich, soup and drink together, whoever they're for.
  DELIVERY = 599,
  FREE_DELIVERY_FROM = 3000,
  TENTH_OFF_FROM = 6000,
};

typedef struct {
  int64_t sandwiches, soups, drinks;
} Basket;

static void add(Basket *basket, const Order *order) {
  basket->sandwiches += order->sandwiches;
  basket->soups += order->soups;
  basket->drinks += order->drinks;
}

static int64_t smaller(int64_t a, int64_t b) { return a < b ? a : b; }

static int64_t check_out(Basket basket) {
  int64_t bundles = smaller(basket.sandwiches, smaller(basket.soups, basket.drinks));
  int64_t food = basket.sandwiches * SANDWICH + basket.soups * SOUP + basket.drinks * DRINK -
                 bundles * BUNDLE_SAVING;

  if (food == 0) return 0;  // There's nothing to deliver.
  if (food < FREE_DELIVERY_FROM) return food + DELIVERY;
  return food < TENTH_OFF_FROM ? food : food - food / 10;
}

int64_t menu_price(void *orders, lunch_BoolSlice group) {
  Basket basket = {0};
  for (size_t diner = 0; diner < group.size; diner++) {
    if (group.data[diner]) add(&basket, (const Order *)orders + diner);
  }
  return check_out(basket);
}

int64_t menu_bill(const Order *orders, size_t diners) {
  Basket basket = {0};
  for (size_t diner = 0; diner < diners; diner++) add(&basket, &orders[diner]);
  return check_out(basket);
}

static bool are_alike(const Order *a, const Order *b) {
  return a->sandwiches == b->sandwiches && a->soups == b->soups && a->drinks == b->drinks;
}

// A label is the number of the first diner with that order. Its price wouldn't do, since different
// orders can cost the same and still fill different bundles.
void menu_label(const Order *orders, size_t diners, int64_t *labels) {
  for (size_t diner = 0; diner < diners; diner++) {
    labels[diner] = 0;
    while (!are_alike(&orders[labels[diner]], &orders[diner])) labels[diner]++;
  }
}
