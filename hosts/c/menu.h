// A small ordering tool, which knows one restaurant's prices and what each diner wants.
#ifndef MENU_H
#define MENU_H

#include "lunch.h"

// What one diner has ordered.
typedef struct {
  const char *name;
  int sandwiches, soups, drinks;
} Order;

// Returns the cents that the diners in `group` would pay by themselves. `orders` is an array with an
// Order for each diner. This is the function to give lunch_split.
int64_t menu_price(void *orders, lunch_BoolSlice group);

// Gives each diner a label, which is the same for those who ordered the same things.
void menu_label(const Order *orders, size_t diners, int64_t *labels);

// Returns the bill for all the diners.
int64_t menu_bill(const Order *orders, size_t diners);

#endif
