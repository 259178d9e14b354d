import flowshop { Job, Options, Shop, Stage, plan, plan_from, replay, report }
import ../search/every_order
import ./brute_force { best_outcome, outcome }
import ./judges { stands_up_to }
import ./model
import ./samples {
  JobCount, each_timing, misleading_shop, mixed_shop, no_search, shop_of, shuffled, taillard_shop,
  with_due_times, with_late_starts, with_some_rush,
}

test "a better order is found" {
  chosen = plan(shop_of([[9, 1, 1], [1, 1, 9], [1, 9, 1]]))
  expect chosen.supplied_finish == 21
  expect chosen.timetable.order() == [1, 2, 0] and chosen.timetable.finish == 13
}

test "the supplied order is kept if nothing beats it" {
  shop = shop_of([[2, 2, 2], [2, 2, 2], [2, 2, 2]])
  expect plan_from(shop, [1, 2, 0]).timetable.order() == [1, 2, 0]
}

test "a job that isn't ready yet lets another go first" {
  jobs = [Job { name: "A", times: [2, 6], ready: 10 }, Job { name: "B", times: [5, 3] }]
  shop = Shop([Stage { name: "first" }, Stage { name: "second" }], jobs)
  chosen = plan(shop)
  expect chosen.supplied_finish == 21 and not chosen.is_optimal
  expect report(shop, chosen.timetable) == """
    Job  first  second
    B    0-5    5-8
    A    10-12  12-18

    No job waits or blocks.

    Finished at 18.
    """
}

test "a shop with no jobs is finished at once" {
  timetable = plan(Shop([Stage { name: "idle", setups: [5], free: each(0, 9) }], [])).timetable
  expect timetable.rows.is_empty() and timetable.finish == 0
}

expect plan_from(shop_of([[1], [2]]), [1]) fails :missing_job(0)

test "a plan is what the model gives, and is never later" (
  seed: Int,
  job_count: JobCount,
  moves: u8,
) {
  shop = each_timing(mixed_shop(seed, job_count), seed)
  order = shuffled(seed, job_count)
  chosen = plan_from(shop, order, Options { moves: Int(moves), seed })
  expect chosen.timetable.order().sorted() == order.sorted()
  expect chosen.timetable == model.run(shop, chosen.timetable.order())
  expect chosen.supplied_finish == model.run(shop, order).finish
  expect chosen.timetable.finish <= chosen.supplied_finish
}

test "the search reaches the known optimum of Taillard's first shop, and a seed repeats" {
  shop = taillard_shop(873_654_221, 20, 5)
  expect plan(shop, no_search).timetable.finish == 1286
  chosen = plan(shop, Options { moves: 5000 })
  expect chosen.timetable.finish == 1278
  expect plan(shop, Options { moves: 5000 }) == chosen
}

test "another seed searches another way" {
  shop = taillard_shop(873_654_221, 20, 20)
  expect plan(shop, Options { moves: 200, seed: 1 }) != plan(shop, Options { moves: 200, seed: 2 })
}

test "a good order that's supplied is improved, and not just compared with a new one" {
  shop = taillard_shop(873_654_221, 50, 20)
  var order = plan(shop, Options { moves: 2000 }).timetable.order()
  order.swap(24, 25)

  few = Options { moves: 50 }
  chosen = plan_from(shop, order, few)
  expect chosen.timetable.finish < chosen.supplied_finish < plan(shop, few).timetable.finish
}

test "the search reaches the known optimum of Taillard's first shop when no job can wait" {
  shop = taillard_shop(873_654_221, 20, 5)
  hurried = Shop(shop.stages, shop.jobs.map(job => Job { ..job, can_wait: false }))
  expect plan(hurried).timetable.finish == 1486
}

test "small shops get the best of all their orders" {
  for seed in 0..60 {
    shop = mixed_shop(seed, seed % 6)
    expect plan(shop, Options { moves: 1000 }).timetable.finish == model.best_finish(shop)
  }
}

test "so do small shops with ready and free times" {
  for seed in 0..300 {
    shop = with_late_starts(mixed_shop(seed, seed % 6), seed)
    expect outcome(plan(shop, Options { moves: 1000 }).timetable) == best_outcome(shop)
  }
}

test "a best order is found even if best insertion can never build it" {
  timetable = plan(shop_of([[1, 9, 5, 5], [4, 9, 7, 8], [8, 1, 7, 7]])).timetable
  expect timetable.finish == 37
}

test "no order of a few jobs beats the plan, however misleading their changeovers are" {
  for seed in 0..1000 {
    shop = misleading_shop(seed, 2 + seed % 4)
    expect outcome(plan(shop, Options { moves: 500 }).timetable) == best_outcome(shop)
  }
}

test "the default moves are enough to try every order of nine jobs" {
  shop = misleading_shop(1, 9)
  chosen = plan(shop)
  best = every_order.best_order(shop, chosen.supplied_finish, Options {}.moves)
  expect chosen.timetable.order() == best
}

// All of a shop's times and changeovers, with each job's longest changeover at each stage.
fn total_time(shop: Shop) -> Int {
  shop.jobs.sum(job => {
    kind = job.kind else panic("a mixed shop's jobs have kinds")
    job.times.sum() + shop.stages.sum(stage => {
      max(stage.setups.get(kind) else 0, stage.changeovers.map(row => row[kind]).max() else 0)
    })
  })
}

test "nothing overflows when times are as large as they may be" (seed: Int, job_count: JobCount) {
  small = mixed_shop(seed, job_count)
  scale = Int.max_value() / max(total_time(small), 9)
  stages = small.stages.map(stage => Stage {
    ..stage,
    changeovers: stage.changeovers.map(row => row.map(time => time * scale)),
    setups: stage.setups.map(time => time * scale),
  })

  jobs = small.jobs.map(job => Job { ..job, times: job.times.map(time => time * scale) })
  timetable = plan(Shop(stages, jobs), Options { moves: 100 }).timetable
  expect timetable.finish == scale * model.run(small, timetable.order()).finish
}

test "equal jobs that arrive steadily run as they arrive" {
  (stage_count, finish) = each((1, 1000), (3, 1020))
  jobs = List.filled_by(100, at => Job {
    name: "job {at}",
    times: List.filled(stage_count, 10),
    ready: 10 * (37 * at % 100),
  })

  shop = Shop(List.filled(stage_count, Stage { name: "stage" }), jobs)
  timetable = plan(shop, each(Options {}, no_search)).timetable
  expect timetable.finish == finish
    and timetable.order() == model.as_they_arrive(shop, shop.listed_order())
}

test "running the jobs as they arrive never beats a plan" {
  seed = each(0..100)
  job_count = 10 + seed % 20
  arriving = with_late_starts(mixed_shop(seed, job_count), seed)
  unmarked = each(arriving, with_due_times(arriving, seed))
  shop = each(unmarked, with_some_rush(unmarked, seed))
  order = shuffled(seed, job_count)
  chosen = plan_from(shop, order, Options { moves: each(0, 30) })
  first_come = model.rush_moved_first(shop, model.as_they_arrive(shop, order))
  expect stands_up_to(shop, chosen, replay(shop, first_come))
}
