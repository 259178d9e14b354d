import ../tests/samples { misleading_shop }

test "every order is tried exactly when there are enough moves" {
  expect best_order(misleading_shop(0, 5), 0, 24) is not none
  expect best_order(misleading_shop(0, 5), 0, 23) is none
  expect best_order(misleading_shop(0, 30), 0, 1 << 56) is none
}
