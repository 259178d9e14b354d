// Jobs that arrive in groups, with a lull between them. When the last group sets the finish, every
// order of the others ties, so a search of the whole shop has no reason to run them promptly.

import ../core/marks { differ_only_in_marks }
import ../core/orders
import ../core/replay { OrderError, replay }
import ../core/rules { has_each_job_once, has_lull, is_ready_sooner }
import ../core/shop { Shop, take_jobs }
import ./lineup { Lineup }
import ./nesting { Group, find_levels, innermost_first }
import ./simple_orders { as_they_arrive }

// An order that runs a shop's groups in turn. `depth` is 1 if none of them splits again when it's
// alone, and one more for each level of that.
pub data InTurn { order: List<Int>, depth: Size }

// Runs the groups in turn, each in the order that `order_alone` chooses for a shop of just its
// jobs. That's given the group's part of the supplied order, and what this function would return
// for it. Returns none unless there are several groups, and they could have the rush jobs first.
pub fn run_in_turn(
  shop: Shop,
  order: [Int],
  order_alone: fn(Shop, [Int], InTurn?) -> List<Int> fails OrderError,
) -> InTurn? fails OrderError {
  proved require has_each_job_once(order, shop.jobs.size)
  claim succeeds
  claim if succeeds { is_complete(result, shop) }
  claim if succeeds and result is not none { has_several(shop, order) }
  claim never panics
  claim terminates

  if not shop.has_ready_times() { return none }
  arrivals = as_they_arrive(shop, order)
  levels = find_levels(shop, arrivals)
  if levels.is_empty() { return none }

  proof orders.complete_order_size(order, shop.jobs.size)
  supplied = Lineup(order)

  // Each group finds those within it already running in turn. One shop serves for them all, since
  // its changeover tables may be large.
  var running = Lineup(arrivals), alone = copy shop
  for Group { span, depth } in innermost_first(levels, proof_only(arrivals.size)) {
    invariant running.position_of.size == shop.jobs.size and alone.stages == shop.stages

    // They're sorted so that the group's shop lists them in the same order as the whole shop does.
    jobs = arrivals[span.from..span.to].sorted()
    proof orders.part_has_no_job_twice(arrivals, span.from, span.to, shop.jobs.size)
    take_jobs(edit alone, shop, jobs)
    inner = if depth == 0 {
      none
    } else {
      some(InTurn { order: running.member_order(jobs), depth })
    }

    chosen = order_alone(alone, supplied.member_order(jobs), inner)
    running.set_member_order(jobs, chosen, span.from)
  }

  // In the whole shop, each job is its own member.
  InTurn { order: running.member_order(shop.listed_order()), depth: levels.size }
}

pub spec fn has_several(shop: Shop, order: [Int]) -> Bool fails OrderError {
  has_each_job_once(order, shop.jobs.size)
    and has_lull(shop, replay(shop, as_they_arrive(shop, order)))
}

pub spec fn is_complete(in_turn: InTurn?, shop: Shop) -> Bool {
  if in_turn is some(known) { has_each_job_once(known.order, shop.jobs.size) }
}

pub proof fn marks_are_ignored(shop: Shop, other: Shop, order: [Int]) {
  require differ_only_in_marks(shop, other), has_each_job_once(order, shop.jobs.size)
  claim has_several(shop, order) == has_several(other, order)

  // An importer's release can't tell without this that the order is short enough to pass to code.
  orders.complete_order_size(order, shop.jobs.size)
  arrivals = as_they_arrive(shop, order)
  prove every job in order {
    every rival in order {
      is_ready_sooner(shop, job, rival) == is_ready_sooner(other, job, rival)
    }
  }

  stable_sorts_agree(
    arrivals,
    as_they_arrive(other, order),
    order,
    (job, rival) => is_ready_sooner(shop, job, rival),
  )
  marks.replays_agree(shop, other, arrivals)
}
