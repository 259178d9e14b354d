// Exactly when a replay does each thing. Proofs use this to get from the code to the rules.

import ./rules { changeover_needed }
import ./shop { Shop }
import ./timetable { Row, Visit }

pub spec fn are_prompt(shop: Shop, rows: [Row]) -> Bool {
  every at, row in rows { is_prompt(shop, rows[..at], row) }
}

// The job starts as soon as it's ready and the first stage is prepared. If it can't wait, it either
// starts as soon as it's ready, or gets to some stage just as that one is prepared.
pub spec fn is_prompt(shop: Shop, ahead: [Row], row: Row) -> Bool {
  (every stage, visit in row.visits { moves_at_once(shop, ahead, row.job, stage, visit) })
    and if shop.jobs[row.job].can_wait {
      row.visits[0].start == max(shop.jobs[row.job].ready, prepared_at(shop, ahead, row.job, 0))
    } else {
      row.visits[0].start == shop.jobs[row.job].ready or any stage in 0..row.visits.size {
        row.visits[stage].start == prepared_at(shop, ahead, row.job, stage)
      }
    }
}

pub spec fn moves_at_once(shop: Shop, ahead: [Row], job: Int, stage: Int, visit: Visit) -> Bool {
  visit.start == max(visit.arrive, prepared_at(shop, ahead, job, stage))
    and visit.leave == max(visit.end, exit_at(shop, ahead, job, stage))
}

// When a stage is empty and has been changed over for a job.
pub spec fn prepared_at(shop: Shop, rows: [Row], job: Int, stage: Int) -> Int {
  free = if rows.last() is some(previous) {
    previous.visits[stage].leave
  } else {
    shop.stages[stage].free
  }

  free + changeover_needed(shop, stage, rows, job)
}

// When there's a place for a job at a stage, or in the room before it.
pub spec fn place_at(shop: Shop, rows: [Row], job: Int, stage: Int) -> Int {
  places = shop.stages[stage].room_before else return 0
  if places == 0 { return prepared_at(shop, rows, job, stage) }
  if places > rows.size { 0 } else { rows[rows.size - places].visits[stage].start }
}

pub spec fn exit_at(shop: Shop, rows: [Row], job: Int, stage: Int) -> Int {
  if stage + 1 == shop.stages.size { 0 } else { place_at(shop, rows, job, stage + 1) }
}
