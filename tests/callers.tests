// Code that callers wrote before there were ready, free and due times, which has to keep working.

import flowshop { Plan, Row, ShopError, Timetable, Visit, plan }
import ./samples { shop_of }

test "a plan and its timetable can be written without their lateness" {
  visit = Visit { changeover: 0, arrive: 0, start: 0, end: 3, leave: 3 }
  timetable = Timetable { rows: [Row { job: 0, visits: [visit] }], finish: 3 }
  expect plan(shop_of([[3]])) == Plan { timetable, supplied_finish: 3, is_optimal: false }
}

// This has no `else`, so a new case would stop it from compiling.
fn job_at_fault(error: ShopError) -> Int? {
  match error {
    :wrong_number_of_times(job) | :negative_time(job) | :unknown_kind(job, _) => job
    :negative_room(_) | :negative_changeover(_) | :changeovers_not_square(_) => none
    :no_stages | :room_before_first_stage | :too_long => none
  }
}

expect job_at_fault(:negative_time(2)) == 2
