test "a group is read and reordered by its members' numbers, and the other jobs stay put" {
  var lineup = Lineup([1, 4, 0, 3, 2])
  expect lineup.member_order([0, 3, 4]) == [2, 0, 1]

  lineup.set_member_order([0, 3, 4], [1, 2, 0], 1)
  expect lineup.member_order([0, 1, 2, 3, 4]) == [1, 3, 4, 0, 2]
}
