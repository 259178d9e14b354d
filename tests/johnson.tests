import flowshop { Job, Shop, Stage, plan, plan_from }
import random
import ./fixtures { draw }
import ./model
import ./samples { JobCount, no_search, shop_of, shuffled, with_rush }

const textbook: List<List<Int>> = [[4, 5], [4, 1], [30, 4], [6, 30], [2, 3]]

test "the example from Johnson's paper" {
  chosen = plan(shop_of(textbook), no_search)
  expect chosen.timetable.order() == [4, 0, 3, 2, 1]
  expect chosen.timetable.finish == 47 and chosen.is_optimal
}

test "no order beats Johnson's, for any three jobs with times up to 2" {
  shop = shop_of(List.filled_by(3, _ => [each(0..3), each(0..3)]))
  chosen = plan(shop, no_search)
  expect chosen.is_optimal and chosen.timetable.finish == model.best_finish(shop)
}

test "no order beats Johnson's, even if the room is only just large enough" (
  seed: Int,
  is_limited: Bool,
) {
  var rng = random.new(seed)
  job_count = rng.between(1, 5)
  times = List.filled_by(job_count, _ => draw(edit rng, 2, 0, 9))
  shop = shop_of(times, if is_limited { job_count - 1 } else { none })
  chosen = plan(shop, no_search)
  expect chosen.is_optimal and chosen.timetable.finish == model.best_finish(shop)
}

test "no order of up to 12 jobs beats the plan, whichever order was supplied" (
  seed: Int,
  job_count: JobCount,
) {
  var rng = random.new(seed)
  times = List.filled_by(max(job_count, 1), _ => draw(edit rng, 2, 0, 30))
  chosen = plan_from(shop_of(times), shuffled(seed, times.size), no_search)
  expect chosen.is_optimal and chosen.timetable.finish == model.best_by_sets(times)
}

test "only a plain two-stage plan is called optimal" {
  expect not plan(shop_of([[1, 2, 3], [3, 2, 1]]), no_search).is_optimal
  expect not plan(shop_of(textbook, 3), no_search).is_optimal

  shop = shop_of(textbook)
  var hurried = copy shop.jobs
  hurried[2].can_wait = false
  expect not plan(Shop(shop.stages, hurried), no_search).is_optimal
}

test "a shop is plain only if its changeovers and setups are all 0" {
  shop = shop_of(textbook)
  var stages = copy shop.stages
  at = each(0, 1)
  (changeover, setup) = each((0, 0), (0, 1), (1, 0))
  stages[at] = Stage { name: "press", changeovers: [[changeover]], setups: [setup] }
  jobs = shop.jobs.map(job => Job { ..job, kind: 0 })
  expect plan(Shop(stages, jobs), no_search).is_optimal == (changeover + setup == 0)
}

test "a shop with a ready or free time above 0 isn't plain" {
  shop = shop_of(textbook)
  var stages = copy shop.stages, jobs = copy shop.jobs
  stages[each(0, 1)].free = 1
  jobs[2].ready = 1
  expect not plan(Shop(stages, shop.jobs), no_search).is_optimal
  expect not plan(Shop(shop.stages, jobs), no_search).is_optimal
}

test "a shop with any due time isn't plain" {
  shop = shop_of(textbook)
  var jobs = copy shop.jobs
  jobs[2].due = each(0, Int.max_value())
  expect not plan(Shop(shop.stages, jobs), no_search).is_optimal
}

test "a shop with any rush job isn't plain, even if all of its jobs are" {
  shop = with_rush(shop_of(textbook), each([4], [2], [0, 1, 2, 3, 4]))
  expect not plan(shop, no_search).is_optimal
}
