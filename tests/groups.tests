import flowshop { Job, Shop, Stage, Timetable, plan }

fn ends(timetable: Timetable) -> List<Int> {
  timetable.rows.map(row => row.visits[row.visits.size - 1].end)
}

test "a job that arrives tomorrow doesn't change today's plan" {
  stages = [Stage { name: "press" }, Stage { name: "bindery", room_before: 0 }]
  jobs = [
    Job { name: "Posters", times: [25, 5] },
    Job { name: "Manual", times: [20, 30] },
    Job { name: "Menus", times: [5, 15], can_wait: false },
    Job { name: "Cards", times: [5, 5], ready: 1440 },
  ]

  chosen = plan(Shop(stages, jobs))
  expect chosen.timetable.order() == [2, 1, 0, 3] and ends(chosen.timetable) == [20, 55, 60, 1450]
  expect chosen.supplied_finish == 1450
}

test "a job that's ready doesn't wait for one that isn't" {
  jobs = [0, 1440, 600].map(ready => Job { name: "job", times: [10], ready })
  timetable = plan(Shop([Stage { name: "press" }], jobs)).timetable
  expect timetable.order() == [0, 2, 1] and ends(timetable) == [10, 610, 1450]
}

test "the groups don't run in turn if that finishes later" {
  jobs =
    [(0, 0), (1, 0), (0, 30)].map(((kind, ready)) => Job { name: "job", times: [10], kind, ready })
  timetable = plan(Shop([Stage { name: "press", changeovers: [[0, 1], [50, 0]] }], jobs)).timetable
  expect timetable.order() == [0, 2, 1] and timetable.finish == 51
}
