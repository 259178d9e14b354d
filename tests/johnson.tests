import flowshop { Job, Options, Shop, Stage, plan }
import random
import ./model
import ./samples { draw, shop_of }

const no_search = Options { moves: 0 }
const textbook: List<List<Int>> = [[4, 5], [4, 1], [30, 4], [6, 30], [2, 3]]

test "the example from Johnson's paper" {
  chosen = plan(shop_of(textbook), no_search)
  expect chosen.timetable.order() == [4, 0, 3, 2, 1]
  expect chosen.timetable.finish == 47 and chosen.is_optimal
}

test "no order beats Johnson's, for any three jobs with times up to 2" {
  shop = shop_of(List.filled_by(3, _ => [each(0..3), each(0..3)]))
  chosen = plan(shop, no_search)
  expect chosen.is_optimal and chosen.timetable.finish == model.best_finish(shop)
}

test "no order beats Johnson's, even if the room is only just large enough" (
  seed: Int,
  is_limited: Bool,
) {
  var rng = random.new(seed)
  job_count = rng.between(1, 5)
  times = List.filled_by(job_count, _ => draw(edit rng, 2, 9))
  shop = shop_of(times, if is_limited { job_count - 1 } else { none })
  chosen = plan(shop, no_search)
  expect chosen.is_optimal and chosen.timetable.finish == model.best_finish(shop)
}

test "only a plain two-stage plan is called optimal" {
  expect not plan(shop_of([[1, 2, 3], [3, 2, 1]]), no_search).is_optimal
  expect not plan(shop_of(textbook, 3), no_search).is_optimal

  shop = shop_of(textbook)
  var hurried = copy shop.jobs
  hurried[2].can_wait = false
  expect not plan(Shop(shop.stages, hurried), no_search).is_optimal
}

test "a shop is plain only if its changeovers and setups are all 0" {
  shop = shop_of(textbook)
  var stages = copy shop.stages
  at = each(0, 1)
  (changeover, setup) = each((0, 0), (0, 1), (1, 0))
  stages[at] = Stage { name: "press", changeovers: [[changeover]], setups: [setup] }
  jobs = shop.jobs.map(job => Job { ..job, kind: 0 })
  expect plan(Shop(stages, jobs), no_search).is_optimal == (changeover + setup == 0)
}
