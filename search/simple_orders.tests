import ../core/shop { Job, Stage }
import ../tests/samples { with_rush }

test "jobs with no due time are sorted last, and ties stay as supplied" {
  dues: List<Int?> = [5, none, 5, Int.max_value(), none, 0]
  shop = Shop([Stage { name: "press" }], dues.map(due => Job { name: "job", times: [1], due }))
  expect by_due_time(shop, [4, 2, 1, 3, 0, 5]) == [5, 2, 0, 3, 4, 1]

  // The rush jobs are sorted in the same way, ahead of the others.
  expect by_due_time(with_rush(shop, [0, 1, 2]), [4, 2, 1, 3, 0, 5]) == [2, 0, 1, 5, 3, 4]
}
