// Why adding a row to a timetable keeps its rules.

part of replay

// If a job arrives at a room, the job that's `places` ahead of it has left that room.
spec fn finds_places(shop: Shop, ahead: [Row], row: Row) -> Bool {
  every stage, visit in row.visits {
    if shop.stages[stage].room_before is some(places) {
      if places == 0 {
        visit.start == visit.arrive
      } else {
        places > ahead.size or ahead[ahead.size - places].visits[stage].start <= visit.arrive
      }
    }
  }
}

spec fn are_sound(shop: Shop, rows: [Row]) -> Bool {
  (every row in rows {
    does_its_work(shop, row) and waits_until_available(shop, row)
  }) and holds_one_at_a_time(shop, rows)
}

// The job can be timed behind these rows, and none of its times will overflow.
spec fn can_run_next(shop: Shop, rows: [Row], job: Int) -> Bool {
  are_sound(shop, rows)
    and 0 <= job < shop.jobs.size
    and are_gone_by(rows, horizon(shop, jobs_of(rows)))
    and prepared_by(shop, rows, job) + work_budget(shop, job) <= Int.max_value()
}

// Every stage is prepared for the job by this time.
spec fn prepared_by(shop: Shop, rows: [Row], job: Int) -> Int {
  horizon(shop, jobs_of(rows)) + changeover_budget(shop, job)
}

spec fn are_gone_by(rows: [Row], time: Int) -> Bool {
  every row in rows {
    every visit in row.visits { visit.leave <= time }
  }
}

// Only the last `places - 1` of the jobs ahead can still be in a room when a job arrives there.
proof fn room_holds(shop: Shop, rows: [Row], row: Row, stage: Int, time: Int) {
  require are_sound(shop, rows), does_its_work(shop, row), finds_places(shop, rows, row)
  require 0 <= stage < shop.stages.size, room_fits(shop, rows, stage, time)
  claim room_fits(shop, rows + [row], stage, time)

  if shop.stages[stage].room_before is some(places)
      and is_waiting(row, stage, time)
      and places <= rows.size {
    gone = rows.size - places + 1

    prove waiting_count(rows[..gone], stage, time) == 0
  }
}

proof fn rooms_hold(shop: Shop, rows: [Row], row: Row) {
  require are_sound(shop, rows), does_its_work(shop, row), finds_places(shop, rows, row)
  require no_room_overflows(shop, rows)
  claim no_room_overflows(shop, rows + [row])

  prove every stage in 0..shop.stages.size {
    every time: Int { room_fits(shop, rows + [row], stage, time) }
  } by {
    room_holds(shop, rows, row, stage, time)
  }
}

proof fn stay_prompt(shop: Shop, rows: [Row], row: Row) {
  require are_sound(shop, rows), does_its_work(shop, row)
  require are_prompt(shop, rows), is_prompt(shop, rows, row)
  claim are_prompt(shop, rows + [row])
}

proof fn all_are_gone(shop: Shop, rows: [Row]) {
  require are_sound(shop, rows)
  claim every at in 0..rows.size {
    every stage in 0..shop.stages.size {
      rows[at].visits[stage].leave <= rows[rows.size - 1].visits[shop.stages.size - 1].leave
    }
  }
}
