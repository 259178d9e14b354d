// Turns an order into a timetable, in which everything happens as early as the shop allows.

import ./shop { Shop }
import ./timetable { Row, Timetable, Visit }

pub type OrderError = unknown_job(job: Int) | repeated_job(job: Int) | missing_job(job: Int)

OrderError is Shown {
  fn text(self) -> Text {
    match self {
      :unknown_job(job) => "the order has job {job}, but the shop doesn't"
      :repeated_job(job) => "the order has job {job} more than once"
      :missing_job(job) => "the order leaves out job {job}"
    }
  }
}

pub fn replay(shop: Shop, order: [Int]) -> Timetable fails OrderError {
  check_order(order, shop.jobs.size)
  var rows = List<Row>()
  for job in order { rows.push(next_row(shop, rows, job)) }

  finish = if rows.last() is some(row) { row.visits[shop.stages.size - 1].end } else { 0 }
  Timetable { rows, finish }
}

fn check_order(order: [Int], job_count: Size) fails OrderError {
  var is_listed = List.filled(job_count, false)
  for job in order {
    if job < 0 or job >= job_count { fail :unknown_job(job) }
    if is_listed[job] { fail :repeated_job(job) }
    is_listed[job] = true
  }

  if is_listed.find(false) is some(job) { fail :missing_job(job) }
}

// Runs a job through the shop, behind the jobs in `rows`.
fn next_row(shop: Shop, rows: [Row], job: Int) -> Row {
  var visits = List<Visit>(), arrive = release_time(shop, rows, job)
  for stage, time in shop.jobs[job].times {
    start = max(arrive, ready_time(shop, rows, job, stage))
    end = start + time
    leave = max(end, exit_time(shop, rows, job, stage))
    changeover = shop.changeover(stage, rows.last()?.job, job)
    visits.push(Visit { changeover, arrive, start, end, leave })
    arrive = leave
  }

  Row { job, visits }
}

// When a job starts its first stage. One that can't wait is held back until every stage will be
// ready by the time that it gets there.
fn release_time(shop: Shop, rows: [Row], job: Int) -> Int {
  if shop.jobs[job].can_wait { return ready_time(shop, rows, job, 0) }

  var release = 0, lead = 0
  for stage, time in shop.jobs[job].times {
    release = max(release, ready_time(shop, rows, job, stage) - lead)
    lead += time
  }

  release
}

// When a stage is empty and has been changed over for a job.
fn ready_time(shop: Shop, rows: [Row], job: Int, stage: Int) -> Int {
  previous = rows.last() else return shop.changeover(stage, none, job)
  previous.visits[stage].leave + shop.changeover(stage, previous.job, job)
}

// When a job has somewhere to go after a stage.
fn exit_time(shop: Shop, rows: [Row], job: Int, stage: Int) -> Int {
  next = stage + 1
  if next == shop.stages.size { return 0 }
  places = shop.stages[next].room_before else return 0
  if places == 0 { return ready_time(shop, rows, job, next) }

  // Jobs leave a room in order, so there's a place once the one that's `places` ahead has started.
  if places > rows.size { 0 } else { rows[rows.size - places].visits[next].start }
}
