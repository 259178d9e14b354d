// What a timetable must be like, in the terms of NOTES.md. These are only used in claims, and call
// none of the code that they judge.

import ./shop { Shop, Stage }
import ./timetable { Row, Timetable }

pub spec fn keeps_rules(shop: Shop, timetable: Timetable) -> Bool {
  (every row in timetable.rows { does_its_work(shop, row) and waits_only_if_it_can(shop, row) })
    and (every row in timetable.rows { waits_until_available(shop, row) })
    and holds_one_at_a_time(shop, timetable.rows)
    and no_room_overflows(shop, timetable.rows)
    and is_last_moment(timetable.finish, timetable.rows)
}

// There's no needless idle time: no timetable that keeps the rules, and has the jobs in the same
// order, does anything sooner.
pub spec fn is_earliest(shop: Shop, timetable: Timetable) -> Bool {
  every other: Timetable {
    if keeps_rules(shop, other) and have_same_order(timetable.rows, other.rows) {
      timetable.finish <= other.finish
        and every at, row in timetable.rows { is_no_later(row, other.rows[at]) }
    }
  }
}

pub spec fn have_same_order(rows: [Row], others: [Row]) -> Bool {
  rows.size == others.size and every at, row in rows { row.job == others[at].job }
}

pub spec fn is_no_later(row: Row, other: Row) -> Bool {
  row.visits.size == other.visits.size and every stage, visit in row.visits {
    visit.arrive <= other.visits[stage].arrive
      and visit.start <= other.visits[stage].start
      and visit.end <= other.visits[stage].end
      and visit.leave <= other.visits[stage].leave
  }
}

// No timetable that keeps the rules finishes sooner, whatever the order of its jobs.
pub spec fn is_unbeatable(shop: Shop, finish: Int) -> Bool {
  every other: Timetable {
    if keeps_rules(shop, other) and has_each_job_once(jobs_of(other.rows), shop.jobs.size) {
      finish <= other.finish
    }
  }
}

// Two stages, no changeovers or setups, no job that can't wait, and room for all jobs but one.
// Everything is available at 0, and nothing is due or a rush job.
pub spec fn is_plain_two_stage(shop: Shop) -> Bool {
  shop.stages.size == 2
    and (every stage in shop.stages { needs_no_changeover_or_setup(stage) and stage.free == 0 })
    and (every job in shop.jobs { job.can_wait and job.ready == 0 and job.due is none })
    and (every job in shop.jobs { not job.is_rush })
    and if shop.stages[1].room_before is some(places) { places >= shop.jobs.size - 1 }
}

pub spec fn needs_no_changeover_or_setup(stage: Stage) -> Bool {
  (every time in stage.setups { time == 0 }) and every row in stage.changeovers {
    every time in row { time == 0 }
  }
}

pub spec fn jobs_of(rows: [Row]) -> [Int] { rows.map(row => row.job) }

pub spec fn has_each_job_once(order: [Int], job_count: Int) -> Bool {
  (every job in order { 0 <= job < job_count })
    and every job in 0..job_count { order.count_of(job) == 1 }
}

// The job gets its full time at each stage in turn, and is always on a stage or in a room.
pub spec fn does_its_work(shop: Shop, row: Row) -> Bool {
  0 <= row.job < shop.jobs.size
    and row.visits.size == shop.stages.size
    and every stage, visit in row.visits {
      0 <= visit.arrive <= visit.start <= visit.end <= visit.leave
        and visit.end - visit.start == shop.jobs[row.job].times[stage]
        and visit.arrive == if stage == 0 { visit.start } else { row.visits[stage - 1].leave }
    }
}

pub spec fn waits_only_if_it_can(shop: Shop, row: Row) -> Bool {
  shop.jobs[row.job].can_wait
    or every visit in row.visits { visit.arrive == visit.start and visit.end == visit.leave }
}

// The job doesn't start before it's ready. Neither it nor its changeover uses a stage before that's
// free.
pub spec fn waits_until_available(shop: Shop, row: Row) -> Bool {
  shop.jobs[row.job].ready <= row.visits[0].start and every stage, visit in row.visits {
    shop.stages[stage].free + visit.changeover <= visit.start
  }
}

pub spec fn holds_one_at_a_time(shop: Shop, rows: [Row]) -> Bool {
  every at, row in rows { has_stages_to_itself(shop, rows[..at], row) }
}

// At each stage, there's time for the job's changeover after all the jobs ahead of it have left.
pub spec fn has_stages_to_itself(shop: Shop, ahead: [Row], row: Row) -> Bool {
  every stage, visit in row.visits {
    visit.changeover == changeover_needed(shop, stage, ahead, row.job)
      and 0 <= visit.changeover <= visit.start
      and every other in ahead { other.visits[stage].leave + visit.changeover <= visit.start }
  }
}

pub spec fn changeover_needed(shop: Shop, stage: Int, ahead: [Row], job: Int) -> Int {
  kind = shop.jobs[job].kind else return 0
  previous = ahead.last() else return shop.stages[stage].setups.get(kind) else 0
  previous_kind = shop.jobs[previous.job].kind else return 0
  times = shop.stages[stage].changeovers.get(previous_kind) else return 0
  times[kind]
}

pub spec fn no_room_overflows(shop: Shop, rows: [Row]) -> Bool {
  every stage in 0..shop.stages.size {
    every time: Int { room_fits(shop, rows, stage, time) }
  }
}

pub spec fn room_fits(shop: Shop, rows: [Row], stage: Int, time: Int) -> Bool {
  places = shop.stages[stage].room_before else return true
  waiting_count(rows, stage, time) <= places
}

pub spec fn waiting_count(rows: [Row], stage: Int, time: Int) -> Int {
  rows.count(row => is_waiting(row, stage, time))
}

pub spec fn is_waiting(row: Row, stage: Int, time: Int) -> Bool {
  row.visits.get(stage) is some(visit) and visit.arrive <= time < visit.start
}

// All jobs are gone by the finish, and it's when the last piece of work ends.
pub spec fn is_last_moment(finish: Int, rows: [Row]) -> Bool {
  (every row in rows {
    every visit in row.visits { visit.leave <= finish }
  })
    and if rows.last() is some(row) {
      finish == row.visits[row.visits.size - 1].end
    } else {
      finish == 0
    }
}

// Each job's lateness is true to its times, and the total is their sum.
pub spec fn tells_lateness(shop: Shop, timetable: Timetable) -> Bool {
  (every row in timetable.rows { tells_its_lateness(shop, row) })
    and timetable.total_lateness == timetable.rows.sum(row => row.lateness)
}

pub spec fn tells_its_lateness(shop: Shop, row: Row) -> Bool {
  job = shop.jobs.get(row.job) else return false
  last = row.visits.last() else return false
  row.lateness == if job.due is some(due) and last.end > due { last.end - due } else { 0 }
}

// It has less total lateness than the other, or as much and finishes no later.
pub spec fn is_no_worse(timetable: Timetable, other: Timetable) -> Bool {
  timetable.total_lateness < other.total_lateness
    or (timetable.total_lateness == other.total_lateness and timetable.finish <= other.finish)
}

// The rival is no better, unless it finishes after `cap`.
pub spec fn is_unbeaten_within(cap: Int, timetable: Timetable, rival: Timetable) -> Bool {
  rival.finish > cap or is_no_worse(timetable, rival)
}

// It finishes no later than the supplied timetable, and has no more total lateness.
pub spec fn is_allowed(timetable: Timetable, supplied: Timetable) -> Bool {
  timetable.finish <= supplied.finish and timetable.total_lateness <= supplied.total_lateness
}

// It's the supplied timetable, unless it's better.
pub spec fn keeps_on_a_tie(timetable: Timetable, supplied: Timetable) -> Bool {
  if is_no_worse(supplied, timetable) { timetable == supplied }
}

// No rush job runs after a job that isn't one.
pub spec fn has_rush_first(shop: Shop, order: [Int]) -> Bool {
  every later in 0..order.size {
    every earlier in 0..later { not is_more_urgent(shop, order[later], order[earlier]) }
  }
}

// Each rush job that was supplied ahead of every ordinary job is still ahead of them all.
pub spec fn keeps_the_lead(shop: Shop, order: [Int], supplied: [Int]) -> Bool {
  every at, job in supplied {
    if is_leading(shop, supplied, at) {
      every place, other in order {
        if other == job { is_leading(shop, order, place) }
      }
    }
  }
}

// The job at this position is a rush job, and so is each one ahead of it.
pub spec fn is_leading(shop: Shop, order: [Int], position: Int) -> Bool {
  every at, job in order {
    if at <= position { is_rush_job(shop, job) }
  }
}

pub spec fn is_more_urgent(shop: Shop, job: Int, other: Int) -> Bool {
  is_rush_job(shop, job) and not is_rush_job(shop, other)
}

pub spec fn is_rush_job(shop: Shop, job: Int) -> Bool { shop.jobs.get(job)?.is_rush else false }

// The rush jobs are first. Both they and the others are sorted by due time, with jobs that have
// none last, and ties as supplied.
pub spec fn is_sorted_by_due_time(shop: Shop, order: [Int], supplied: [Int]) -> Bool {
  (every later in 0..order.size {
    every earlier in 0..later { not sorts_before(shop, order[later], order[earlier]) }
  }) and keeps_ties(order, supplied, (job, other) => sorts_before(shop, job, other))
}

pub spec fn sorts_before(shop: Shop, job: Int, other: Int) -> Bool {
  is_more_urgent(shop, job, other)
    or (not is_more_urgent(shop, other, job) and is_due_sooner(shop, job, other))
}

pub spec fn is_due_sooner(shop: Shop, job: Int, other: Int) -> Bool {
  due = shop.jobs.get(job)?.due else return false
  other_due = shop.jobs.get(other)?.due else return true
  due < other_due
}

// Some job is ready only after the one ahead of it, and so all those ahead of it, have finished.
pub spec fn has_lull(shop: Shop, timetable: Timetable) -> Bool {
  any at in 1..timetable.rows.size {
    is_ready_after(shop, timetable.rows[at], timetable.rows[at - 1])
  }
}

spec fn is_ready_after(shop: Shop, row: Row, ahead: Row) -> Bool {
  job = shop.jobs.get(row.job) else return false
  last = ahead.visits.last() else return false
  job.ready > last.end
}

// The jobs are sorted by ready time, and those that tie are as supplied.
pub spec fn is_sorted_by_arrival(shop: Shop, order: [Int], supplied: [Int]) -> Bool {
  (every later in 0..order.size {
    every earlier in 0..later { not is_ready_sooner(shop, order[later], order[earlier]) }
  }) and keeps_ties(order, supplied, (job, other) => is_ready_sooner(shop, job, other))
}

pub spec fn is_ready_sooner(shop: Shop, job: Int, other: Int) -> Bool {
  (shop.jobs.get(job)?.ready else 0) < (shop.jobs.get(other)?.ready else 0)
}
