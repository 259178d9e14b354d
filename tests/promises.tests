import flowshop { Job, Options, Shop, Stage, plan, plan_from, report }
import ./brute_force { best_outcome, outcome }
import ./fixtures { hundred_equal_jobs }
import ./judges { is_within, stands_up_to, winner_of_tie }
import ./model
import ./samples {
  JobCount, each_timing, misleading_shop, mixed_shop, no_search, promised_print_shop, shuffled,
  taillard_shop, with_due_times, with_late_starts, with_some_rush,
}

test "a promise comes before an earlier finish, but never makes the finish later" {
  jobs = [Job { name: "A", times: [6, 1], due: 7 }, Job { name: "B", times: [1, 6] }]
  shop = Shop([Stage { name: "first" }, Stage { name: "second" }], jobs)

  kept = plan_from(shop, [0, 1])
  expect kept.timetable.order() == [0, 1] and outcome(kept.timetable) == (0, 13)
  expect report(shop, kept.timetable).contains("\n\nNo job is late.\n\n")

  missed = plan_from(shop, [1, 0])
  expect missed.timetable.order() == [1, 0] and outcome(missed.timetable) == (1, 8)
  expect not kept.is_optimal and not missed.is_optimal
}

test "a plan has the least lateness of the orders that finish in time" {
  chosen = plan(promised_print_shop())
  expect chosen.supplied_finish == 90 and chosen.supplied_lateness == 55
  expect outcome(chosen.timetable) == (15, 80)
  expect chosen.timetable.order() is [0, 2, 1] | [2, 0, 1]
}

test "supplying the jobs sorted by due time can add lateness" {
  jobs = [
    Job { name: "A", times: [4, 7, 5], due: 19 },
    Job { name: "B", times: [2, 8, 3], due: 40 },
    Job { name: "C", times: [3, 2, 4], due: 19 },
  ]

  shop = Shop(List.filled(3, Stage { name: "stage" }), jobs)
  listed = plan(shop).timetable
  expect listed.order() == [2, 0, 1] and outcome(listed) == (0, 25)

  sorted = plan_from(shop, [0, 2, 1]).timetable
  expect sorted.order() == [0, 2, 1] and outcome(sorted) == (1, 24) and sorted.rows[1].lateness == 1
}

test "a few jobs get the best of all the orders that finish no later than the supplied one" {
  for seed in 0..600 {
    job_count = 1 + seed % 5
    untimed = if seed % 2 == 0 {
      mixed_shop(seed, job_count)
    } else {
      misleading_shop(seed, job_count)
    }

    shop = with_due_times(with_late_starts(untimed, seed), seed)
    chosen = plan_from(shop, shuffled(seed, job_count))
    expect outcome(chosen.timetable) == best_outcome(shop, chosen.supplied_finish)
  }
}

test "the supplied order is kept if it ties on both lateness and finish" {
  order = each([0, 2, 1], [2, 0, 1])
  timetable = plan_from(promised_print_shop(), order).timetable
  expect timetable.order() == order and outcome(timetable) == (15, 80)
}

test "a hundred jobs that are listed latest due first are reversed" {
  shop = hundred_equal_jobs(is_promised: true, rush: [])
  chosen = plan(shop, each(no_search, Options { moves: 200 }))
  expect chosen.supplied_finish == 1040 and chosen.supplied_lateness == 25_000
  expect chosen.timetable.order() == shop.listed_order().reversed()
  expect outcome(chosen.timetable) == (0, 1040)
}

test "a plan is no worse than the supplied order, or than that order sorted by due time" (
  seed: Int,
  job_count: JobCount,
  moves: u8,
) {
  shop = each_timing(mixed_shop(seed, job_count), seed)
  order = shuffled(seed, job_count)
  options = each(no_search, Options { moves: Int(moves), seed })
  chosen = plan_from(shop, order, options)

  supplied = model.run(shop, order)
  expect chosen.supplied_lateness == supplied.total_lateness
  expect outcome(chosen.timetable) < outcome(supplied)
    or chosen.timetable == winner_of_tie(shop, supplied, options)

  sorted = model.run(shop, model.soonest_first(shop, order))
  expect sorted.finish > supplied.finish or outcome(chosen.timetable) <= outcome(sorted)
}

test "with rush jobs, it's no worse than moving them first, sorted by due time or not" (
  seed: Int,
  job_count: JobCount,
  moves: u8,
) {
  shop = with_some_rush(each_timing(mixed_shop(seed, job_count), seed), seed)
  order = shuffled(seed, job_count)
  chosen = plan_from(shop, order, each(no_search, Options { moves: Int(moves), seed }))
  supplied = model.run(shop, order)
  expect chosen.timetable == model.run(shop, chosen.timetable.order())
  expect (chosen.supplied_lateness, chosen.supplied_finish) == outcome(supplied)
  expect is_within(chosen.timetable, supplied)

  for simple in [order, model.soonest_first(shop, order)] {
    expect stands_up_to(shop, chosen, model.run(shop, model.rush_moved_first(shop, simple)))
  }
}

test "a shop gets the same order if its rush jobs hold all of it up" {
  seed = each(0..4)
  shop = with_some_rush(with_due_times(taillard_shop(873_654_221, 30, 20), seed), seed)
  jobs = shop.jobs.map(job => Job {
    ..job,
    ready: if job.is_rush { 1_000_000 } else { 0 },
    due: job.due.map(due => due + 1_000_000),
  })

  order = shop.listed_order().sorted_by(job => not shop.jobs[job].is_rush)
  few = Options { moves: 1500 }
  expect plan_from(Shop(shop.stages, jobs), order, few).timetable.order()
    == plan_from(shop, order, few).timetable.order()
}

test "a shop gets the same order if all of it happens later on the clock" {
  shop = with_due_times(taillard_shop(873_654_221, 30, 20), each(0..4))
  jobs =
    shop.jobs.map(job => Job { ..job, ready: 1_000_000, due: job.due.map(due => due + 1_000_000) })
  few = Options { moves: 1500 }
  expect plan(Shop(shop.stages, jobs), few).timetable.order() == plan(shop, few).timetable.order()
}

test "the search reaches the least lateness of twelve jobs on one stage, in these shops" {
  for seed in 1..=20 {
    shop = with_due_times(taillard_shop(seed, 12, 1), seed)
    expect plan(shop, Options { moves: 500 }).timetable.total_lateness == model.least_lateness(shop)
  }
}

// Trying every order of eight jobs takes 5,040 moves, so with fewer they're searched.
test "the search finds these shops' best orders, even with no time to spare for promises" {
  for seed in 1..=40 {
    untimed = taillard_shop(seed, 8, 4)
    quickest = plan(untimed).timetable.order()
    shop = with_due_times(untimed, seed)
    searched = plan_from(shop, quickest, Options { moves: 5000 }).timetable
    expect outcome(searched) == outcome(plan_from(shop, quickest).timetable)
  }
}

test "nothing overflows when the lateness is as large as it may be" (
  seed: Int,
  job_count: JobCount,
) {
  small = taillard_shop(1 + seed.floor_mod(1000), max(job_count, 1), 1)
  count = small.jobs.size
  ready = Int.max_value() / count - small.jobs.sum(job => job.times[0])
  shop = Shop(small.stages, small.jobs.map(job => Job { ..job, ready, due: 0 }))
  timetable = plan(shop, Options { moves: 100 }).timetable
  ends = model.run(small, timetable.order()).rows.sum(row => row.visits[0].end)
  expect timetable.total_lateness == count * ready + ends
}

test "times in Unix nanoseconds are refused at the sixth due time" {
  second = 1_000_000_000
  free = 1_799_400_000 * second
  stages = [Stage { name: "press", free }]
  job = Job { name: "job", times: [60 * second], due: free + 3600 * second }
  expect outcome(plan(Shop(stages, List.filled(5, job))).timetable) == (0, free + 300 * second)
  expect Shop(stages, List.filled(6, job)) fails :too_long
}
