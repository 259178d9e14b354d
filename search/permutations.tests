test "each order has a number of its own" {
  (size, count) = each((0, 1), (1, 1), (2, 2), (5, 120), (8, 40_320))
  expect count_orders(size) == count
  expect Set.of(List.filled_by(count, number => numbered_order(size, number))).size == count
}
