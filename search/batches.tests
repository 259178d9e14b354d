import ../core/shop { Job, Stage }

fn is_tried(stage: Stage, kind_count: Size, moves: Size) -> Bool {
  shop =
    Shop([stage], List.filled_by(14, at => Job { name: "job", times: [1], kind: at % kind_count }))
  best_order(shop, shop.listed_order(), 0, moves) is not none
}

test "batches are tried if there are at most six kinds, and a move for each of their orders" {
  stage = Stage { name: "press", changeovers: List.filled(7, List.filled(7, 1)) }
  expect is_tried(stage, 6, 720) and not is_tried(stage, 6, 719)
  expect not is_tried(stage, 7, 50_000)
}

test "neither setups nor a table of zeros count as changeovers" {
  stage = Stage { name: "press", changeovers: each([], [[0, 0], [0, 0]]), setups: [9, 1] }
  expect not is_tried(stage, 2, 50_000)
}
