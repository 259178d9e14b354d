// Turns an order into a timetable, in which everything happens as early as the shop allows.

part earliest_proofs, replay_proofs

import ./budget {
  budget_fits, changeover_budget, horizon, lateness_budget, lateness_fits, work_budget,
}
import ./rules {
  does_its_work, has_each_job_once, has_stages_to_itself, holds_one_at_a_time, have_same_order,
  is_earliest, is_no_later, is_waiting, jobs_of, keeps_rules, no_room_overflows, room_fits,
  tells_its_lateness, tells_lateness, waiting_count, waits_only_if_it_can, waits_until_available,
}
import ./shop { Shop, changeover_time, lateness_at }
import ./timetable { Row, Timetable, Visit }
import ./timing { are_prompt, exit_at, is_prompt, moves_at_once, place_at, prepared_at }

pub type OrderError = unknown_job(job: Int) | repeated_job(job: Int) | missing_job(job: Int)

OrderError is Shown {
  fn text(self) -> Text {
    match self {
      :unknown_job(job) => "the order has job {job}, but the shop doesn't"
      :repeated_job(job) => "the order has job {job} more than once"
      :missing_job(job) => "the order leaves out job {job}"
    }
  }
}

pub fn replay(shop: Shop, order: [Int]) -> Timetable fails OrderError {
  claim succeeds == has_each_job_once(order, shop.jobs.size)
  claim if succeeds { result.order() == order and keeps_rules(shop, result) }
  claim if succeeds { is_earliest(shop, result) and are_prompt(shop, result.rows) }
  claim if succeeds { tells_lateness(shop, result) }
  claim if succeeds { result.finish >= 0 and result.total_lateness >= 0 }
  claim never panics
  claim terminates

  check_order(order, shop.jobs.size)
  proof budget_fits(shop, order)
  proof lateness_fits(shop, order)
  var rows = List<Row>(), total_lateness = 0
  for at, job in order {
    invariant rows.size == at and every i in 0..at { rows[i].job == order[i] }

    // The rows so far keep the rules, and each new row is shown to keep them too.
    invariant are_sound(shop, rows) and no_room_overflows(shop, rows)
    invariant are_prompt(shop, rows)
    invariant every row in rows { tells_its_lateness(shop, row) }
    invariant total_lateness == rows.sum(row => row.lateness)

    // This is why no time overflows.
    invariant are_gone_by(rows, horizon(shop, order[..at]))
    invariant 0 <= total_lateness <= lateness_budget(shop, order[..at])

    row = next_row(shop, rows, job)
    proof rooms_hold(shop, rows, row)
    proof stay_prompt(shop, rows, row)
    total_lateness += row.lateness
    rows.push(row)
  }

  proof all_are_gone(shop, rows)
  finish = if rows.last() is some(row) { row.visits[shop.stages.size - 1].end } else { 0 }
  timetable = Timetable { rows, finish, total_lateness }
  proof nothing_is_sooner(shop, timetable)
  timetable
}

pub spec fn is_replay(shop: Shop, timetable: Timetable) -> Bool fails OrderError {
  has_each_job_once(timetable.order(), shop.jobs.size)
    and timetable == replay(shop, timetable.order())
}

fn check_order(order: [Int], job_count: Size) fails OrderError {
  claim succeeds == has_each_job_once(order, job_count)

  var is_listed = List.filled(job_count, false)
  for at, job in order {
    invariant every other in 0..job_count { order[..at].count_of(other) == Int(is_listed[other]) }

    if job < 0 or job >= job_count { fail :unknown_job(job) }
    if is_listed[job] { fail :repeated_job(job) }
    is_listed[job] = true
  }

  if is_listed.find(false) is some(job) { fail :missing_job(job) }
}

// Runs a job through the shop, behind the jobs in `rows`.
fn next_row(shop: Shop, rows: [Row], job: Int) -> Row {
  proved require can_run_next(shop, rows, job)
  claim result.job == job and does_its_work(shop, result) and waits_only_if_it_can(shop, result)
  claim has_stages_to_itself(shop, rows, result) and waits_until_available(shop, result)
  claim finds_places(shop, rows, result)
  claim is_prompt(shop, rows, result)
  claim tells_its_lateness(shop, result)
  claim result.visits[shop.stages.size - 1].leave == result.visits[shop.stages.size - 1].end
  claim every visit in result.visits {
    visit.leave <= prepared_by(shop, rows, job) + work_budget(shop, job)
  }

  claim never panics

  var visits = List<Visit>(), arrive = release_time(shop, rows, job)
  spec release = arrive
  for stage, time in shop.jobs[job].times {
    invariant arrive == if stage == 0 { release } else { visits[stage - 1].leave }
    invariant shop.jobs[job].can_wait or arrive == release + shop.jobs[job].times[..stage].sum()
    invariant every done, visit in visits { moves_at_once(shop, rows, job, done, visit) }
    invariant stage == 0 or visits[0].start == release
    invariant shop.jobs[job].can_wait
      or every done, visit in visits { visit.start == release + shop.jobs[job].times[..done].sum() }

    // A job never leaves a stage until there's a place for it at the next.
    invariant stage == shop.stages.size or arrive >= place_at(shop, rows, job, stage)
    invariant if stage == shop.stages.size { visits[stage - 1].leave == visits[stage - 1].end }

    invariant arrive <= prepared_by(shop, rows, job) + shop.jobs[job].times[..stage].sum()

    start = max(arrive, prepared_time(shop, rows, job, stage))
    end = start + time
    leave = max(end, exit_time(shop, rows, job, stage))
    changeover = changeover_time(shop, stage, rows.last()?.job, job)
    visits.push(Visit { changeover, arrive, start, end, leave })
    arrive = leave
  }

  lateness = lateness_at(shop.jobs[job].due, visits[shop.stages.size - 1].end)
  Row { job, visits, lateness }
}

// When a job starts its first stage. One that can't wait is held back until every stage will be
// prepared by the time that it gets there.
fn release_time(shop: Shop, rows: [Row], job: Int) -> Int {
  proved require can_run_next(shop, rows, job)
  claim prepared_at(shop, rows, job, 0) <= result <= prepared_by(shop, rows, job)
  claim result >= shop.jobs[job].ready
  claim never panics
  claim shop.jobs[job].can_wait or every stage in 0..shop.stages.size {
    result + shop.jobs[job].times[..stage].sum() >= prepared_at(shop, rows, job, stage)
  }

  claim if shop.jobs[job].can_wait {
    result == max(shop.jobs[job].ready, prepared_at(shop, rows, job, 0))
  } else {
    result == shop.jobs[job].ready or any stage in 0..shop.stages.size {
      result + shop.jobs[job].times[..stage].sum() == prepared_at(shop, rows, job, stage)
    }
  }

  if shop.jobs[job].can_wait {
    return max(shop.jobs[job].ready, prepared_time(shop, rows, job, 0))
  }

  var release = shop.jobs[job].ready, lead = 0
  for stage, time in shop.jobs[job].times {
    invariant lead == shop.jobs[job].times[..stage].sum()
    invariant every done in 0..stage {
      release + shop.jobs[job].times[..done].sum() >= prepared_at(shop, rows, job, done)
    }

    prove shop.jobs[job].times[..stage + 1].sum() <= work_budget(shop, job)
    release = max(release, prepared_time(shop, rows, job, stage) - lead)
    lead += time
  }

  release
}

// When a stage is empty and has been changed over for a job.
fn prepared_time(shop: Shop, rows: [Row], job: Int, stage: Int) -> Int {
  proved require can_run_next(shop, rows, job), 0 <= stage < shop.stages.size
  claim result == prepared_at(shop, rows, job, stage)
    and 0 <= result <= prepared_by(shop, rows, job)
  claim never panics

  previous =
    rows.last() else return shop.stages[stage].free + changeover_time(shop, stage, none, job)

  previous.visits[stage].leave + changeover_time(shop, stage, previous.job, job)
}

// When a job has somewhere to go after a stage.
fn exit_time(shop: Shop, rows: [Row], job: Int, stage: Int) -> Int {
  proved require can_run_next(shop, rows, job), 0 <= stage < shop.stages.size
  claim result == exit_at(shop, rows, job, stage) and result <= prepared_by(shop, rows, job)
  claim never panics

  next = stage + 1
  if next == shop.stages.size { return 0 }
  places = shop.stages[next].room_before else return 0
  if places == 0 { return prepared_time(shop, rows, job, next) }

  // Jobs leave a room in order, so there's a place once the one that's `places` ahead has started.
  if places > rows.size { 0 } else { rows[rows.size - places].visits[next].start }
}
