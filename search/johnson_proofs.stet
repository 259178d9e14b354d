// Why no order beats Johnson's.
//
// Pick any job in an order. The shop can't finish before the first stage has done every job up to
// that one, and the second has then done every job from that one on. Call that the path through the
// job. In a plain shop, a replay's finish is the length of one of its paths. And for each path in
// Johnson's order, any other order has a path that's at least as long.

part of johnson

pub spec fn follows_rule(shop: Shop, order: [Int]) -> Bool {
  every later in 0..order.size {
    every earlier in 0..later { may_precede(shop, order[earlier], order[later]) }
  }
}

spec fn may_precede(shop: Shop, earlier: Int, later: Int) -> Bool {
  if goes_early(shop, later) {
    goes_early(shop, earlier) and time_at(shop, earlier, 0) <= time_at(shop, later, 0)
  } else {
    goes_early(shop, earlier) or time_at(shop, earlier, 1) >= time_at(shop, later, 1)
  }
}

spec fn goes_early(shop: Shop, job: Int) -> Bool { time_at(shop, job, 0) < time_at(shop, job, 1) }

spec fn time_at(shop: Shop, job: Int, stage: Int) -> Int {
  known = shop.jobs.get(job) else return 0
  known.times.get(stage) else 0
}

spec fn work(shop: Shop, jobs: [Int], stage: Int) -> Int {
  jobs.sum(job => time_at(shop, job, stage))
}

spec fn path(shop: Shop, order: [Int], at: Int) -> Int {
  work(shop, order[..at + 1], 0) + work(shop, order[at..], 1)
}

pub proof fn no_order_is_better(shop: Shop, timetable: Timetable) {
  require is_plain_two_stage(shop), keeps_rules(shop, timetable), are_prompt(shop, timetable.rows)
  require has_each_job_once(jobs_of(timetable.rows), shop.jobs.size)
  require follows_rule(shop, jobs_of(timetable.rows))
  claim is_unbeatable(shop, timetable.finish)

  prove every other: Timetable {
    if keeps_rules(shop, other) and has_each_job_once(jobs_of(other.rows), shop.jobs.size) {
      timetable.finish <= other.finish
    }
  } by {
    is_no_better(shop, timetable, other)
  }
}

proof fn is_no_better(shop: Shop, timetable: Timetable, other: Timetable) {
  require is_plain_two_stage(shop), keeps_rules(shop, timetable), are_prompt(shop, timetable.rows)
  require has_each_job_once(jobs_of(timetable.rows), shop.jobs.size)
  require follows_rule(shop, jobs_of(timetable.rows))
  require keeps_rules(shop, other), has_each_job_once(jobs_of(other.rows), shop.jobs.size)
  claim timetable.finish <= other.finish

  order = jobs_of(timetable.rows)
  rival = jobs_of(other.rows)
  orders.complete_order_size(order, shop.jobs.size)
  if order.size > 0 {
    at = last_unhindered(timetable.rows, order.size - 1)
    finish_is_a_path(shop, timetable, order.size - 1)

    // The rest shows that the rival has a path as long as this one, and has to take that long.
    prove timetable.finish == path(shop, order, at)
    if goes_early(shop, order[at]) {
      early_path_is_matched(shop, order, rival, at)
    } else {
      late_path_is_matched(shop, order, rival, at)
    }

    prove every place in 0..rival.size { path(shop, rival, place) <= other.finish } by {
      path_takes_its_time(shop, other, place, rival.size - 1)
    }
  }
}

// The last job, up to this one, that starts the second stage as soon as it has ended the first.
spec fn last_unhindered(rows: [Row], at: Int) -> Int {
  require 0 <= at < rows.size, every row in rows { row.visits.size == 2 }
  claim 0 <= result <= at

  if at == 0 or rows[at].visits[1].start == rows[at].visits[0].end { return at }
  last_unhindered(rows, at - 1)
}

// In a plain shop the first stage never stops, and the second doesn't after an unhindered job.
proof fn finish_is_a_path(shop: Shop, timetable: Timetable, at: Int) {
  require is_plain_two_stage(shop), keeps_rules(shop, timetable), are_prompt(shop, timetable.rows)
  require 0 <= at < timetable.rows.size, timetable.rows.size == shop.jobs.size

  spec order = jobs_of(timetable.rows)
  spec row = timetable.rows[at]
  spec turn = last_unhindered(timetable.rows, at)
  claim row.visits[0].leave == work(shop, order[..at + 1], 0)
  claim row.visits[1].end == work(shop, order[..turn + 1], 0) + work(shop, order[turn..at + 1], 1)

  ahead = timetable.rows[..at]
  prove is_prompt(shop, ahead, row)
  prove changeover_needed(shop, 0, ahead, row.job) == 0
  if at > 0 {
    finish_is_a_path(shop, timetable, at - 1)
    prove is_prompt(shop, timetable.rows[..0], timetable.rows[0])
    prove is_prompt(shop, timetable.rows[..at - 1], timetable.rows[at - 1])
  }

  prove row.visits[0].leave == row.visits[0].end
}

proof fn path_takes_its_time(shop: Shop, timetable: Timetable, turn: Int, at: Int) {
  require shop.stages.size == 2, keeps_rules(shop, timetable)
  require 0 <= turn <= at < timetable.rows.size

  spec order = jobs_of(timetable.rows)
  claim timetable.rows[at].visits[1].end
    >= work(shop, order[..turn + 1], 0) + work(shop, order[turn..at + 1], 1)

  if turn < at {
    path_takes_its_time(shop, timetable, turn, at - 1)
  } else {
    first_stage_takes_its_time(shop, timetable, at)
  }
}

proof fn first_stage_takes_its_time(shop: Shop, timetable: Timetable, at: Int) {
  require keeps_rules(shop, timetable), 0 <= at < timetable.rows.size
  claim timetable.rows[at].visits[0].end >= work(shop, jobs_of(timetable.rows)[..at + 1], 0)

  if at > 0 { first_stage_takes_its_time(shop, timetable, at - 1) }
}

// How much shorter a path is if this job is ahead of its turn than if it's behind.
spec fn gain(shop: Shop, job: Int) -> Int { time_at(shop, job, 1) - time_at(shop, job, 0) }

proof fn path_by_gains(shop: Shop, order: [Int], at: Int) {
  require 0 <= at < order.size
  claim path(shop, order, at)
    == work(shop, order, 1) + time_at(shop, order[at], 0) - order[..at].sum(job => gain(shop, job))
  claim path(shop, order, at)
    == work(shop, order, 0)
      + time_at(shop, order[at], 1)
      + order[at + 1..].sum(job => gain(shop, job))
}

spec fn early_gain(shop: Shop, job: Int, limit: Int) -> Int {
  if goes_early(shop, job) and time_at(shop, job, 0) < limit { gain(shop, job) } else { 0 }
}

spec fn late_gain(shop: Shop, job: Int, limit: Int) -> Int {
  if not goes_early(shop, job) and time_at(shop, job, 1) < limit { gain(shop, job) } else { 0 }
}

// The rival's path turns at its first early job that's no quicker at the first stage than ours.
// Only quicker early jobs can shorten that path, and all of those shorten ours.
proof fn early_path_is_matched(shop: Shop, order: [Int], rival: [Int], at: Int) {
  require follows_rule(shop, order), is_permutation(order, rival)
  require 0 <= at < order.size, goes_early(shop, order[at])
  claim any turn in 0..rival.size { path(shop, rival, turn) >= path(shop, order, at) }

  limit = time_at(shop, order[at], 0)
  prove rival.has(order[at])
  if rival.find_where(job => goes_early(shop, job) and time_at(shop, job, 0) >= limit)
      is some(turn) {
    path_by_gains(shop, order, at)
    path_by_gains(shop, rival, turn)
    permutation_sum(order, rival, job => time_at(shop, job, 1))
    permutation_sum(order, rival, job => early_gain(shop, job, limit))
    sum_le(rival[..turn], job => gain(shop, job), job => early_gain(shop, job, limit))
    prove rival[turn..].sum(job => early_gain(shop, job, limit)) >= 0
    prove order[at..].sum(job => early_gain(shop, job, limit)) == 0
    sum_le(order[..at], job => early_gain(shop, job, limit), job => gain(shop, job))
    prove path(shop, rival, turn) >= path(shop, order, at)
  }
}

// The same argument, from the other end.
proof fn late_path_is_matched(shop: Shop, order: [Int], rival: [Int], at: Int) {
  require follows_rule(shop, order), is_permutation(order, rival)
  require 0 <= at < order.size, not goes_early(shop, order[at])
  claim any turn in 0..rival.size { path(shop, rival, turn) >= path(shop, order, at) }

  limit = time_at(shop, order[at], 1)
  prove rival.has(order[at])
  if rival.find_last_where(job => not goes_early(shop, job) and time_at(shop, job, 1) >= limit)
      is some(turn) {
    path_by_gains(shop, order, at)
    path_by_gains(shop, rival, turn)
    permutation_sum(order, rival, job => time_at(shop, job, 0))
    permutation_sum(order, rival, job => late_gain(shop, job, limit))
    sum_le(rival[turn + 1..], job => late_gain(shop, job, limit), job => gain(shop, job))
    prove rival[..turn + 1].sum(job => late_gain(shop, job, limit)) <= 0
    prove order[..at + 1].sum(job => late_gain(shop, job, limit)) == 0
    sum_le(order[at + 1..], job => gain(shop, job), job => late_gain(shop, job, limit))
    prove path(shop, rival, turn) >= path(shop, order, at)
  }
}
