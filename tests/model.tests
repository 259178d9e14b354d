// Slow models of a shop and of its orders. A run moves each job on one tick at a time, and counts
// who is in each room. They call none of the package's code.

import flowshop { Delay, DelayKind, Row, Shop, Timetable, Visit }
import ./brute_force { all_orders }

pub fn run(shop: Shop, order: [Int]) -> Timetable {
  var rows = List<Row>(), finish = 0
  for job in order {
    var release = shop.jobs[job].ready
    while not shop.jobs[job].can_wait and has_pause(walk(shop, rows, job, release)) { release += 1 }

    visits = walk(shop, rows, job, release)
    for visit in visits { finish = max(finish, visit.leave) }
    rows.push(Row { job, visits, lateness: overdue_ticks(shop.jobs[job].due, visits) })
  }

  Timetable { rows, finish, total_lateness: rows.sum(row => row.lateness) }
}

// Counts the ticks from a job's due time until it has no work left.
fn overdue_ticks(due: Int?, visits: [Visit]) -> Int {
  promised = due else return 0
  var ticks = 0
  while visits.any(visit => promised + ticks < visit.end) { ticks += 1 }

  ticks
}

// Counts the rush jobs, and looks at that many from the front.
pub fn has_rush_first(shop: Shop, order: [Int]) -> Bool {
  order[..order.count(job => shop.jobs[job].is_rush)].all(job => shop.jobs[job].is_rush)
}

pub fn rush_moved_first(shop: Shop, order: [Int]) -> List<Int> {
  order.filter(job => shop.jobs[job].is_rush) + order.filter(job => not shop.jobs[job].is_rush)
}

// The rush jobs that this order has ahead of every ordinary job.
pub fn leaders(shop: Shop, order: [Int]) -> List<Int> {
  copy order[..order.find_where(job => not shop.jobs[job].is_rush) else order.size]
}

// Every order that runs each kind as one batch, with each batch as supplied.
pub fn batch_orders(shop: Shop, order: [Int]) -> List<List<Int>> {
  if order.is_empty() { return [[]] }

  Set.of(order.map(job => shop.jobs[job].kind)).keys().flat_map(kind => {
    batch = order.filter(job => shop.jobs[job].kind == kind)
    batch_orders(shop, order.filter(job => not batch.has(job))).map(rest => batch + rest)
  })
}

// Takes the first of the jobs that are due soonest, again and again.
pub fn soonest_first(shop: Shop, order: [Int]) -> List<Int> {
  var promised = order.filter_map(job => shop.jobs[job].due.map(due => (job, due)))
  var sorted = List<Int>()
  while promised.find_min_by(((_, due)) => due) is some(at) { sorted.push(promised.remove(at).0) }

  sorted + order.filter(job => shop.jobs[job].due is none)
}

// Takes the first of the jobs that are ready soonest, again and again.
pub fn as_they_arrive(shop: Shop, order: [Int]) -> List<Int> {
  var waiting = copy order, sorted = List<Int>()
  while waiting.find_min_by(job => shop.jobs[job].ready) is some(at) {
    sorted.push(waiting.remove(at))
  }

  sorted
}

// Runs the jobs as they arrive, and begins a group at each one that's ready only after all those
// before it have finished.
pub fn groups(shop: Shop, order: [Int]) -> List<List<Int>> {
  var found = List<List<Int>>()
  rows = run(shop, as_they_arrive(shop, order)).rows
  for at, row in rows {
    ready = shop.jobs[row.job].ready
    if rows[..at].all(ahead => ahead.visits.all(visit => visit.end < ready)) { found.push([]) }
    found[found.size - 1].push(row.job)
  }

  found
}

// The earliest finish of any order.
pub fn best_finish(shop: Shop) -> Int {
  orders = all_orders(List.filled_by(shop.jobs.size, job => Int(job)))
  orders.map(order => run(shop, order).finish).min() else panic("there's always an order")
}

// The best finish of any order on two plain stages. For each set of jobs, it finds how soon the
// second stage can be done with them, by trying each of them last.
pub fn best_by_sets(times: [List<Int>]) -> Int {
  var best: List<Int> = [0]
  for set in 1..1 << times.size {
    members = List.filled_by(times.size, job => Int(job)).filter(job => (set >> job) & 1 == 1)
    first_stage = members.sum(job => times[job][0])
    ends = members.map(last => max(first_stage, best[set - (1 << last)]) + times[last][1])
    best.push(ends.min() else panic("the set has a job"))
  }

  best[best.size - 1]
}

// The least total lateness on one stage. For each set of jobs, it tries each of them last.
pub fn least_lateness(shop: Shop) -> Int {
  var best: List<Int> = [0]
  for set in 1..1 << shop.jobs.size {
    members = List.filled_by(shop.jobs.size, job => Int(job)).filter(job => (set >> job) & 1 == 1)
    end = members.sum(job => shop.jobs[job].times[0])
    totals =
      members.map(last => best[set - (1 << last)] + max(end - (shop.jobs[last].due else end), 0))
    best.push(totals.min() else panic("the set has a job"))
  }

  best[best.size - 1]
}

// Looks at where each job is at each tick, and joins the ticks in which it stands still into spans.
pub fn delays(timetable: Timetable) -> List<Delay> {
  var spans = List<Delay>()
  for now in 0..timetable.finish {
    for row in timetable.rows {
      (stage, kind) = standstill(row, now) else continue
      same = spans.find_where(span => (span.job, span.stage, span.kind) == (row.job, stage, kind))
      if same is some(at) {
        spans[at].to += 1
      } else {
        spans.push(Delay { job: row.job, stage, kind, from: now, to: now + 1 })
      }
    }
  }

  spans
}

// A job that's in the shop, and isn't being worked on, is either still on the last stage that it
// started or in the room before the next.
fn standstill(row: Row, now: Int) -> (Int, DelayKind)? {
  stage = try row.visits.find_last_where(visit => visit.start <= now)
  if now < row.visits[stage].end { return none }
  if now < row.visits[stage].leave { return (stage, :blocks) }
  if stage + 1 == row.visits.size { none } else { (stage + 1, :waits) }
}

fn walk(shop: Shop, ahead: [Row], job: Int, release: Int) -> List<Visit> {
  var visits = List<Visit>(), now = release
  for stage in 0..shop.stages.size {
    entered = now
    while not is_prepared(shop, ahead, job, stage, now) { now += 1 }

    start = now
    now += shop.jobs[job].times[stage]
    end = now
    while stage + 1 < shop.stages.size and not can_enter(shop, ahead, job, stage + 1, now) {
      now += 1
    }

    arrive = if stage == 0 { start } else { entered }
    changeover = changeover_time(shop, ahead, job, stage)
    visits.push(Visit { changeover, arrive, start, end, leave: now })
  }

  visits
}

fn has_pause(visits: [Visit]) -> Bool {
  visits.any(visit => visit.arrive < visit.start or visit.end < visit.leave)
}

fn can_enter(shop: Shop, ahead: [Row], job: Int, stage: Int, now: Int) -> Bool {
  places = shop.stages[stage].room_before else return true
  waiting = ahead.count(row => row.visits[stage].arrive <= now < row.visits[stage].start)
  waiting < places or is_prepared(shop, ahead, job, stage, now)
}

fn is_prepared(shop: Shop, ahead: [Row], job: Int, stage: Int, now: Int) -> Bool {
  began = now - changeover_time(shop, ahead, job, stage)
  began >= shop.stages[stage].free and ahead.all(row => row.visits[stage].leave <= began)
}

fn changeover_time(shop: Shop, ahead: [Row], job: Int, stage: Int) -> Int {
  kind = shop.jobs[job].kind else return 0
  last = ahead.last() else return shop.stages[stage].setups.get(kind) else 0
  from_last = shop.stages[stage].changeovers.get(shop.jobs[last.job].kind else 0) else return 0
  from_last[kind]
}
