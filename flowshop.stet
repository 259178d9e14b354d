// Chooses a single order for jobs that all pass through the same stages, allowing for changeovers,
// limited waiting room, jobs that can't wait at all, rush jobs, and ready, free and due times.

pub module

// This covers each call, including any that's added later, and all the code that it reaches. It
// takes a `require` as given, so test/no_requires.sh checks that no public call has one.
must not panic

import ./core/marks { differ_only_in_marks }
import ./core/orders
import ./core/replay as replays
import ./core/report as reports
import ./core/rules {
  has_each_job_once, has_rush_first, is_earliest, is_no_worse, is_plain_two_stage, is_unbeatable,
  keeps_on_a_tie, keeps_rules, keeps_the_lead, tells_lateness,
}
import ./core/shop as shops
import ./core/timetable as timetables
import ./search/groups
import ./search/johnson
import ./search/options
import ./search/planner
import ./search/rush
import ./search/simple_orders { by_due_time, first_come }

pub type Stage = shops.Stage
pub type Job = shops.Job
pub type Shop = shops.Shop
pub type ShopError = shops.ShopError
pub type Timetable = timetables.Timetable
pub type Row = timetables.Row
pub type Visit = timetables.Visit
pub type Delay = timetables.Delay
pub type DelayKind = timetables.DelayKind
pub type OrderError = replays.OrderError
pub type ReportError = reports.ReportError
pub type Options = options.Options

pub data Plan {
  // The chosen order's timetable. Its `order()` and `finish` are the answer.
  timetable: Timetable,

  // When the order that was supplied would have finished, and its total lateness.
  supplied_finish: Int,
  supplied_lateness: Int = 0,

  // True if Johnson's rule applied, so that no order finishes sooner. False only means not known.
  is_optimal: Bool,
}

// Does what `plan_from` does, for the order in which the shop's jobs are listed.
pub fn plan(shop: Shop, options: Options = Options {}) -> Plan {
  claim is_sound(shop, result)
  claim is_measured_against(shop, result, replay(shop, shop.listed_order()))
  claim stands_up_to_simple_orders(shop, result, shop.listed_order())
  claim keeps_the_lead(shop, result.timetable.order(), shop.listed_order())
  claim never panics
  claim terminates

  plan_from(shop, shop.listed_order(), options) catch _ {
    panic("the listed order has each job once")
  }
}

// Among orders that finish no later than `order`, this seeks the least total lateness, and then the
// earliest finish. It keeps `order` unless that's beaten, or ties with running the jobs' groups in
// turn, each as it would be planned alone.
//
// The rush jobs go first, unless it finds no such order that finishes as early as `order` and has
// as little lateness. It then plans again as if the only rush jobs were those that `order` has
// ahead of every ordinary job. So to be sure that they go first, supply them first.
pub fn plan_from(shop: Shop, order: [Int], options: Options = Options {}) -> Plan fails OrderError {
  claim succeeds == has_each_job_once(order, shop.jobs.size)
  claim if succeeds { is_sound(shop, result) }
  claim if succeeds { is_measured_against(shop, result, replay(shop, order)) }
  claim if succeeds { stands_up_to_simple_orders(shop, result, order) }
  claim if succeeds { keeps_the_lead(shop, result.timetable.order(), order) }
  claim never panics
  claim terminates

  supplied = replay(shop, order)
  (supplied_finish, supplied_lateness) = (supplied.finish, supplied.total_lateness)
  timetable = planner.best_timetable(shop, order, supplied, options)
  Plan { timetable, supplied_finish, supplied_lateness, is_optimal: johnson.is_plain(shop) }
}

// Returns the timetable for an order, which has to have each job's number exactly once.
pub fn replay(shop: Shop, order: [Int]) -> Timetable fails OrderError {
  claim succeeds == has_each_job_once(order, shop.jobs.size)
  claim if succeeds { result.order() == order and keeps_rules(shop, result) }
  claim if succeeds { is_earliest(shop, result) and tells_lateness(shop, result) }
  claim if succeeds { result.finish >= 0 and result.total_lateness >= 0 }

  // Each changeover is the one that a caller can look up.
  claim if succeeds {
    every at, row in result.rows {
      every stage, visit in row.visits {
        shop.changeover(stage, order.get(at - 1), row.job) == visit.changeover
      }
    }
  }

  claim never panics
  claim terminates

  replays.replay(shop, order)
}

// Marking a job as a rush job never changes the timetable of an order that's replayed.
pub proof fn replay_ignores_marks(shop: Shop, other: Shop, order: [Int]) {
  claim if differ_only_in_marks(shop, other) and has_each_job_once(order, shop.jobs.size) {
    replay(shop, order) == replay(other, order)
  } by {
    marks.replays_agree(shop, other, order)
  }
}

// Lays out when each job is worked on and where jobs wait or block, with the shop's names. It
// refuses a timetable that isn't exactly what replaying its order in this shop gives.
pub fn report(shop: Shop, timetable: Timetable) -> Text fails ReportError {
  claim succeeds == is_replay(shop, timetable)
  claim never panics
  claim terminates

  reports.report(shop, timetable)
}

// What every plan promises.
pub spec fn is_sound(shop: Shop, chosen: Plan) -> Bool fails OrderError {
  is_replay(shop, chosen.timetable)
    and keeps_rules(shop, chosen.timetable)
    and is_earliest(shop, chosen.timetable)
    and tells_lateness(shop, chosen.timetable)
    and chosen.timetable.finish <= chosen.supplied_finish
    and chosen.timetable.total_lateness <= chosen.supplied_lateness
    and chosen.is_optimal == is_plain_two_stage(shop)
    and if chosen.is_optimal { is_unbeatable(shop, chosen.timetable.finish) }
}

// The plan tells the supplied order's finish and lateness. It keeps that order if it ties on both,
// unless only the plan has the rush jobs first, or the jobs arrive in several groups.
pub spec fn is_measured_against(shop: Shop, chosen: Plan, supplied: Timetable) -> Bool
    fails OrderError {
  is_hurried =
    has_rush_first(shop, chosen.timetable.order()) and not has_rush_first(shop, supplied.order())
  chosen.supplied_finish == supplied.finish
    and chosen.supplied_lateness == supplied.total_lateness
    and (is_hurried
      or groups.has_several(shop, supplied.order())
      or keeps_on_a_tie(chosen.timetable, supplied))
}

// Each simple order is the supplied one with its rush jobs first, and then sorted or not.
pub spec fn stands_up_to_simple_orders(shop: Shop, chosen: Plan, order: [Int]) -> Bool
    fails OrderError {
  has_each_job_once(order, shop.jobs.size)
    and stands_up_to(shop, chosen, replay(shop, rush.moved_first(shop, order)))
    and (not shop.has_due_times()
      or stands_up_to(shop, chosen, replay(shop, by_due_time(shop, order))))
    and (not shop.has_ready_times()
      or stands_up_to(shop, chosen, replay(shop, first_come(shop, order))))
}

// What README.md means by saying that a plan is compared with another order.
pub spec fn stands_up_to(shop: Shop, chosen: Plan, other: Timetable) -> Bool {
  is_not_beaten_by(chosen, other) and rushes_as_well_as(shop, chosen, other)
}

// The other timetable is no better than the plan's, unless it finishes after the supplied order.
pub spec fn is_not_beaten_by(chosen: Plan, other: Timetable) -> Bool {
  other.finish > chosen.supplied_finish or is_no_worse(chosen.timetable, other)
}

// If the plan could have used the other timetable, then it has the rush jobs first and is no worse.
pub spec fn rushes_as_well_as(shop: Shop, chosen: Plan, other: Timetable) -> Bool {
  if other.finish <= chosen.supplied_finish and other.total_lateness <= chosen.supplied_lateness {
    has_rush_first(shop, chosen.timetable.order()) and is_no_worse(chosen.timetable, other)
  }
}

// The timetable has each of the shop's jobs once, and is exactly what replaying its order gives.
pub spec fn is_replay(shop: Shop, timetable: Timetable) -> Bool fails OrderError {
  replays.is_replay(shop, timetable)
}
