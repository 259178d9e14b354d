import ../tests/samples { misleading_shop }

test "each order has a number of its own" {
  (job_count, count) = each((0, 1), (1, 1), (2, 2), (5, 120), (8, 40_320))
  expect count_orders(job_count) == count
  expect Set.of(List.filled_by(count, number => numbered_order(job_count, number))).size == count
}

test "every order is tried exactly when there are enough moves" {
  expect best_order(misleading_shop(0, 5), 0, 24) is not none
  expect best_order(misleading_shop(0, 5), 0, 23) is none
  expect best_order(misleading_shop(0, 30), 0, 1 << 56) is none
}
