// Facts about joining orders.

part of sampled

proof fn has_each_diner_once(order: [Int]) {
  require is_permutation(order, range_list(0, order.size))

  claim every place, diner in order { 0 <= diner < order.size and order.find(diner) == place }
  claim every diner in 0..order.size { order.find(diner) is not none }

  permutation_distinct(order, range_list(0, order.size), diner => diner)
  permutation_has_same_items(order, range_list(0, order.size))
}
