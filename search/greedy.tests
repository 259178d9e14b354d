import ../tests/model
import ../tests/samples { JobCount, each_timing, mixed_shop, taillard_shop }

test "best insertion gives the published finish for Taillard's first shop" {
  expect build(taillard_shop(873_654_221, 20, 5)).finish == 1286
}

test "the search reaches the best order of most small shops, such as these" {
  for seed in 0..60 {
    shop = mixed_shop(seed, seed % 6)
    expect improve(shop, build(shop), 1000, 0).finish == model.best_finish(shop)
  }
}

test "the search knows its order's true finish, and never loses ground" (
  seed: Int,
  job_count: JobCount,
  moves: u8,
) {
  shop = each_timing(mixed_shop(seed, job_count), seed)
  built = build(shop)
  improved = improve(shop, built, Int(moves), seed)
  expect built.finish == model.run(shop, built.order).finish
  expect improved.finish == model.run(shop, improved.order).finish
  expect improved.finish <= built.finish
}
