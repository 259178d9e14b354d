import ../tests/samples { taillard_shop }

test "best insertion gives the published finish for Taillard's first shop" {
  expect build(taillard_shop(873_654_221, 20, 5)).finish == 1286
}
