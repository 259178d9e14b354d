// Chooses a single order for jobs that all pass through the same stages, allowing for changeovers,
// limited waiting room and jobs that can't wait at all.

pub module

// This covers each call, including any that's added later, and all the code that it reaches. It
// takes a `require` as given, so test/no_requires.sh checks that no public call has one.
must not panic

import ./core/orders
import ./core/replay as replays
import ./core/report as reports
import ./core/rules {
  has_each_job_once, is_earliest, is_plain_two_stage, is_unbeatable, jobs_of, keeps_rules,
  tells_lateness,
}
import ./core/shop as shops
import ./core/timetable as timetables
import ./search/every_order
import ./search/greedy { Candidate }
import ./search/johnson

pub type Stage = shops.Stage
pub type Job = shops.Job
pub type Shop = shops.Shop
pub type ShopError = shops.ShopError
pub type Timetable = timetables.Timetable
pub type Row = timetables.Row
pub type Visit = timetables.Visit
pub type Delay = timetables.Delay
pub type DelayKind = timetables.DelayKind
pub type OrderError = replays.OrderError
pub type ReportError = reports.ReportError

pub data Options {
  // How many times the search may take a job out and put it back. Each takes time in proportion to
  // jobs × stages. With 0, an order is built but not improved.
  moves: Size = 50_000,

  // The same shop, order and options always give the same plan. Another seed may find a better one.
  seed: Int = 0,
}

pub data Plan {
  // The chosen order's timetable. Its `order()` and `finish` are the answer.
  timetable: Timetable,

  // When the order that was supplied would have finished.
  supplied_finish: Int,

  // True if Johnson's rule applied, so that no order finishes sooner. False only means not known.
  is_optimal: Bool,
}

// Chooses an order that finishes no later than the one in which the shop's jobs are listed.
pub fn plan(shop: Shop, options: Options = Options {}) -> Plan {
  claim is_sound(shop, result)
  claim result.supplied_finish == replay(shop, shop.listed_order()).finish
  claim if result.timetable.finish == result.supplied_finish {
    result.timetable.order() == shop.listed_order()
  }

  claim never panics
  claim terminates

  plan_from(shop, shop.listed_order(), options) catch _ {
    panic("the listed order has each job once")
  }
}

// Chooses an order that finishes no later than `order`, and keeps that one unless it's beaten.
pub fn plan_from(shop: Shop, order: [Int], options: Options = Options {}) -> Plan fails OrderError {
  claim succeeds == has_each_job_once(order, shop.jobs.size)
  claim if succeeds { is_sound(shop, result) }
  claim if succeeds { result.supplied_finish == replay(shop, order).finish }
  claim if succeeds and result.timetable.finish == result.supplied_finish {
    result.timetable.order() == order
  }

  claim never panics
  claim terminates

  supplied = replay(shop, order)
  exact = johnson.best_order(shop)
  is_optimal = exact is not none
  proposal = exact else search(shop, supplied, options)
  proposed = replay(shop, proposal) catch e { panic("the search lost track of its jobs: {e}") }
  prove jobs_of(proposed.rows) == proposal
  prove if is_optimal { is_unbeatable(shop, proposed.finish) } by {
    johnson.no_order_is_better(shop, proposed)
  }

  supplied_finish = supplied.finish
  timetable = if proposed.finish < supplied_finish { proposed } else { supplied }
  Plan { timetable, supplied_finish, is_optimal }
}

// Returns the timetable for an order, which has to have each job's number exactly once.
pub fn replay(shop: Shop, order: [Int]) -> Timetable fails OrderError {
  claim succeeds == has_each_job_once(order, shop.jobs.size)
  claim if succeeds { result.order() == order and keeps_rules(shop, result) }
  claim if succeeds { is_earliest(shop, result) and tells_lateness(shop, result) }

  // Each changeover is the one that a caller can look up.
  claim if succeeds {
    every at, row in result.rows {
      every stage, visit in row.visits {
        shop.changeover(stage, order.get(at - 1), row.job) == visit.changeover
      }
    }
  }

  claim never panics
  claim terminates

  replays.replay(shop, order)
}

// Lays out when each job is worked on and where jobs wait or block, with the shop's names. It
// refuses a timetable that isn't exactly what replaying its order in this shop gives.
pub fn report(shop: Shop, timetable: Timetable) -> Text fails ReportError {
  claim succeeds == is_replay(shop, timetable)
  claim never panics
  claim terminates

  reports.report(shop, timetable)
}

// Tries every order if there are enough moves. Otherwise it improves whichever is better of the
// supplied order and one that's built afresh.
fn search(shop: Shop, supplied: Timetable, options: Options) -> List<Int> {
  proved require has_each_job_once(supplied.order(), shop.jobs.size), supplied.finish >= 0
  claim has_each_job_once(result, shop.jobs.size)

  if every_order.best_order(shop, options.moves) is some(best) { return best }

  var start = greedy.build(shop)
  if supplied.finish <= start.finish {
    start = Candidate { order: supplied.order(), finish: supplied.finish }
  }

  greedy.improve(shop, start, options.moves, options.seed).order
}

// What every plan promises.
pub spec fn is_sound(shop: Shop, chosen: Plan) -> Bool fails OrderError {
  is_replay(shop, chosen.timetable)
    and keeps_rules(shop, chosen.timetable)
    and is_earliest(shop, chosen.timetable)
    and tells_lateness(shop, chosen.timetable)
    and chosen.timetable.finish <= chosen.supplied_finish
    and chosen.is_optimal == is_plain_two_stage(shop)
    and if chosen.is_optimal { is_unbeatable(shop, chosen.timetable.finish) }
}

// The timetable has each of the shop's jobs once, and is exactly what replaying its order gives.
pub spec fn is_replay(shop: Shop, timetable: Timetable) -> Bool fails OrderError {
  has_each_job_once(timetable.order(), shop.jobs.size)
    and timetable == replay(shop, timetable.order())
}
