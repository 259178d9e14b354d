import flowshop { Delay, Job, OrderError, Shop, Stage, Timetable, replay }
import ./model
import ./samples { JobCount, each_timing, mixed_shop, shop_of, shuffled }

// Each job's (arrive, start, end, leave) at one stage.
fn at_stage(timetable: Timetable, stage: Int) -> List<(Int, Int, Int, Int)> {
  timetable.rows.map(row => {
    visit = row.visits[stage]
    (visit.arrive, visit.start, visit.end, visit.leave)
  })
}

const slow_second: List<List<Int>> = [[1, 5], [1, 5], [1, 5]]

test "with no limit on room, jobs queue for a slow stage" {
  timetable = replay(shop_of(slow_second), [0, 1, 2])
  expect at_stage(timetable, 0) == [(0, 0, 1, 1), (1, 1, 2, 2), (2, 2, 3, 3)]
  expect at_stage(timetable, 1) == [(1, 1, 6, 6), (2, 6, 11, 11), (3, 11, 16, 16)]
  expect timetable.finish == 16
  expect replay(shop_of(slow_second, Int.max_value()), [0, 1, 2]) == timetable
}

test "a job blocks its stage while the next room is full" {
  timetable = replay(shop_of(slow_second, 1), [0, 1, 2])
  expect at_stage(timetable, 0) == [(0, 0, 1, 1), (1, 1, 2, 2), (2, 2, 3, 6)]
  expect at_stage(timetable, 1) == [(1, 1, 6, 6), (2, 6, 11, 11), (6, 11, 16, 16)]
}

test "with no room, a job blocks its stage until the next one is free" {
  timetable = replay(shop_of(slow_second, 0), [0, 1, 2])
  expect at_stage(timetable, 0) == [(0, 0, 1, 1), (1, 1, 2, 6), (6, 6, 7, 11)]
}

test "a job that can't wait starts late instead" {
  shop = shop_of(slow_second)
  var jobs = copy shop.jobs
  jobs[1].can_wait = false
  timetable = replay(Shop(shop.stages, jobs), [0, 1, 2])
  expect at_stage(timetable, 0) == [(0, 0, 1, 1), (5, 5, 6, 6), (6, 6, 7, 7)]
}

test "a stage is changed over while its next job is still on the way" {
  stages = [
    Stage { name: "plate" },
    Stage { name: "press", changeovers: [[0, 4], [9, 0]], setups: [3, 0] },
  ]
  jobs = [
    Job { name: "black", times: [1, 2], kind: 0 },
    Job { name: "red", times: [7, 1], kind: 1 },
  ]
  expect at_stage(replay(Shop(stages, jobs), [0, 1]), 1) == [(1, 3, 5, 5), (8, 9, 10, 10)]
}

test "a job takes its turn even where it needs no time" {
  expect at_stage(replay(shop_of([[1, 5], [1, 0]]), [0, 1]), 1) == [(1, 1, 6, 6), (2, 6, 6, 6)]
}

test "jobs wait, block and are held back for a stage that isn't free yet" {
  stages = [
    Stage { name: "first" },
    Stage { name: "second", room_before: 1, setups: [3], free: 10 },
  ]
  jobs = [
    Job { name: "A", times: [2, 4], kind: 0 },
    Job { name: "B", times: [3, 2], kind: 0 },
    Job { name: "C", times: [1, 1], kind: 0, ready: 4, can_wait: false },
  ]

  timetable = replay(Shop(stages, jobs), [0, 1, 2])
  expect at_stage(timetable, 0) == [(0, 0, 2, 2), (2, 2, 5, 13), (18, 18, 19, 19)]
  expect at_stage(timetable, 1) == [(2, 13, 17, 17), (13, 17, 19, 19), (19, 19, 20, 20)]
  expect timetable.delays() == [
    Delay { job: 0, stage: 1, kind: :waits, from: 2, to: 13 },
    Delay { job: 1, stage: 0, kind: :blocks, from: 5, to: 13 },
    Delay { job: 1, stage: 1, kind: :waits, from: 13, to: 17 },
  ]
}

test "a job starts once it's ready, which isn't a wait, and its setup is done meanwhile" {
  job = Job { name: "A", times: [2], kind: 0, ready: 8, can_wait: each(true, false) }
  timetable = replay(Shop([Stage { name: "press", setups: [5] }], [job]), [0])
  expect at_stage(timetable, 0) == [(8, 8, 10, 10)] and timetable.delays().is_empty()
}

test "a due time that can't be met shows as lateness" {
  (due, lateness) = each((3, 7), (9, 1), (10, 0), (Int.max_value(), 0))
  job = Job { name: "A", times: [2], kind: 0, ready: 8, due }
  timetable = replay(Shop([Stage { name: "press", setups: [5] }], [job]), [0])
  expect at_stage(timetable, 0) == [(8, 8, 10, 10)] and timetable.delays().is_empty()
  expect timetable.rows[0].lateness == lateness == timetable.total_lateness
}

test "jobs that are ready late can finish at the largest Int" {
  job = Job { name: "late", times: [1], ready: Int.max_value() - 2 }
  expect replay(Shop([Stage { name: "press" }], [job, job]), [0, 1]).finish == Int.max_value()
}

test "the finish can be the largest Int" {
  shop = shop_of([[Int.max_value() - 1, 0], [0, 1]], 0)
  expect replay(shop, [0, 1]).finish == Int.max_value()
}

test "an order has each job once" {
  shop = shop_of(slow_second)
  expect replay(shop, [0, 1, 3]) fails :unknown_job(3)
  expect replay(shop, [0, -1, 2]) fails :unknown_job(-1)
  expect replay(shop, [0, 1, 1]) fails :repeated_job(1)
  expect replay(shop, [2, 0]) fails :missing_job(1)
}

expect "{OrderError.unknown_job(3)}" == "the order has job 3, but the shop doesn't"
expect "{OrderError.repeated_job(1)}" == "the order has job 1 more than once"
expect "{OrderError.missing_job(2)}" == "the order leaves out job 2"

test "a replay matches a model that runs tick by tick" (seed: Int, job_count: JobCount) {
  shop = each_timing(mixed_shop(seed, job_count), seed)
  order = shuffled(seed, job_count)
  expect replay(shop, order) == model.run(shop, order)
}
