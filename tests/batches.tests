import flowshop { Job, Shop, Stage, plan }
import ./samples { with_rush }

fn ten_of_each_kind(stage_count: Size, changeovers: List<List<Int>>, time: Int) -> Shop {
  jobs = List.filled_by(10 * changeovers.size, at => Job {
    name: "job {at}",
    times: List.filled(stage_count, time),
    kind: at / 10,
  })

  Shop(List.filled(stage_count, Stage { name: "stage", changeovers }), jobs)
}

test "three batches are put in their best order" {
  shop = ten_of_each_kind(1, [[0, 5, 60], [5, 0, 60], [5, 60, 0]], 1)
  timetable = plan(shop).timetable
  expect timetable.finish == 40
  expect timetable.order().map(job => job / 10) == [2, 0, 1].flat_map(kind => List.filled(10, kind))
}

test "a rush job goes first if reordering the batches allows that" {
  changeovers: List<List<Int>> = [
    [0, 30, 60, 50],
    [50, 0, 40, 50],
    [90, 10, 0, 20],
    [30, 60, 30, 0],
  ]
  chosen = plan(with_rush(ten_of_each_kind(2, changeovers, 10), [30]))
  expect chosen.timetable.order()[0] == 30
  expect chosen.timetable.finish == 500 and chosen.supplied_finish == 500
}
