import ../tests/model
import ../tests/samples { JobCount, each_timing, mixed_shop, taillard_shop }
import ./aim { score_of }

fn modeled(shop: Shop, order: [Int]) -> Candidate {
  Candidate { order, score: score_of(model.run(shop, order)) }
}

test "best insertion gives the published finish for Taillard's first shop" {
  shop = taillard_shop(873_654_221, 20, 5)
  expect model.run(shop, build(shop)).finish == 1286
}

test "the search reaches the best order of most small shops, such as these" {
  for seed in 0..60 {
    shop = mixed_shop(seed, seed % 6)
    built = modeled(shop, build(shop))
    expect improve(shop, built, built.score.finish, 1000, 0).score.finish == model.best_finish(shop)
  }
}

test "the search knows its order's true score, and never loses ground" (
  seed: Int,
  job_count: JobCount,
  moves: u8,
) {
  shop = each_timing(mixed_shop(seed, job_count), seed)
  built = modeled(shop, build(shop))
  cap = built.score.finish + each(0, 20)
  improved = improve(shop, built, cap, Int(moves), seed)
  expect improved == modeled(shop, improved.order) and improved.score.finish <= cap
  expect (improved.score.lateness, improved.score.finish)
    <= (built.score.lateness, built.score.finish)
}
