// Why marking a job as a rush job changes neither a shop's limits nor any of its timetables.

import ./budget { stage_total, totals_fit }
import ./orders
import ./replay { replay }
import ./rules {
  has_each_job_once, have_same_order, is_earliest, is_no_later, keeps_rules, tells_lateness,
}
import ./shop { Job, Shop, Stage }
import ./timetable { Timetable }

pub spec fn differ_only_in_marks(shop: Shop, other: Shop) -> Bool {
  shop.stages == other.stages and are_alike(shop.jobs, other.jobs)
}

// The jobs are the same, apart from their marks.
pub spec fn are_alike(jobs: [Job], others: [Job]) -> Bool {
  jobs.size == others.size
    and every at, job in jobs { job == Job { ..others[at], is_rush: job.is_rush } }
}

pub proof fn totals_still_fit(stages: [Stage], jobs: [Job], others: [Job]) {
  require are_alike(jobs, others), totals_fit(stages, others)
  claim totals_fit(stages, jobs)

  prove jobs.map(job => job.ready) == others.map(job => job.ready)

  prove every at in 0..stages.size {
    stage_total(stages, jobs, at) == stage_total(stages, others, at)
  }
}

pub proof fn replays_agree(shop: Shop, other: Shop, order: [Int]) {
  require differ_only_in_marks(shop, other), has_each_job_once(order, shop.jobs.size)
  claim replay(shop, order) == replay(other, order)

  // An importer's release can't tell without this that the order is short enough to pass to code.
  orders.complete_order_size(order, shop.jobs.size)
  timetables_agree(shop, other, replay(shop, order), replay(other, order))
}

// Each timetable keeps the other shop's rules too, so neither does anything sooner than the other.
proof fn timetables_agree(shop: Shop, other: Shop, ours: Timetable, theirs: Timetable) {
  require differ_only_in_marks(shop, other), have_same_order(ours.rows, theirs.rows)
  require keeps_rules(shop, ours), is_earliest(shop, ours), tells_lateness(shop, ours)
  require keeps_rules(other, theirs), is_earliest(other, theirs), tells_lateness(other, theirs)
  claim ours == theirs

  rules_agree(shop, other, ours)
  rules_agree(other, shop, theirs)
  prove have_same_order(theirs.rows, ours.rows)
  prove every at in 0..ours.rows.size { ours.rows[at] == theirs.rows[at] } by {
    prove is_no_later(ours.rows[at], theirs.rows[at])
      and is_no_later(theirs.rows[at], ours.rows[at])
    prove ours.rows[at].visits == theirs.rows[at].visits
  }
}

proof fn rules_agree(shop: Shop, other: Shop, timetable: Timetable) {
  require differ_only_in_marks(shop, other), keeps_rules(shop, timetable)
  claim keeps_rules(other, timetable)
}
