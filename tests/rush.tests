import flowshop { Job, Shop, Stage, replay, report }
import ./samples { JobCount, each_timing, mixed_shop, shuffled, with_rush, with_some_rush }

fn rush_manual_shop() -> Shop {
  stages = [Stage { name: "press" }, Stage { name: "bindery", room_before: 0 }]
  jobs = [
    Job { name: "Posters", times: [25, 5] },
    Job { name: "Manual", times: [20, 30], is_rush: true },
    Job { name: "Menus", times: [5, 15], can_wait: false },
  ]

  Shop(stages, jobs)
}

test "a replay runs a rush job where it's told to" {
  shop = rush_manual_shop()
  unmarked = with_rush(shop, [])
  timetable = replay(shop, [0, 1, 2])
  expect timetable.order() == [0, 1, 2] and timetable.finish == 90
  expect timetable == replay(unmarked, [0, 1, 2])
  expect report(shop, timetable) == report(unmarked, timetable)
}

test "no mark changes a replay or its report" (seed: Int, job_count: JobCount) {
  unmarked = each_timing(mixed_shop(seed, job_count), seed)
  shop = with_some_rush(unmarked, seed)
  order = shuffled(seed, job_count)
  timetable = replay(shop, order)
  expect timetable == replay(unmarked, order)
  expect report(shop, timetable) == report(unmarked, timetable)
}
