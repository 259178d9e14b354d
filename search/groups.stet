// Jobs that arrive in groups, with a lull between them. When the last group sets the finish, every
// order of the others ties, so a search of the whole shop has no reason to run them promptly.

import ../core/marks { differ_only_in_marks }
import ../core/orders { has_no_job_twice }
import ../core/replay { OrderError, replay }
import ../core/rules { has_each_job_once, has_lull, is_ready_sooner }
import ../core/shop { Shop, take_jobs }
import ./greedy { jobs_per_round }
import ./nesting { Span, find_levels, innermost_first }
import ./simple_orders { as_they_arrive }

// 300 jobs in as many levels of groups took about five times as long as one search with this, and
// 100 times with a full search at each level. Their orders were about as good.
const levels_per_share = 4

// An order that runs a shop's groups in turn. `depth` is 1 if none of them splits again when it's
// alone, and one more for each level of that.
pub data Turns { order: List<Int>, depth: Size }

// Groups can nest about as deep as there are jobs, and each level has had a search. So that the
// time doesn't multiply, the search of a deep shop carries on from this order with a share of the
// moves. Returns none if it needs a search of its own, as it does if that share is too small to
// help.
pub fn Turns.share_of(self, moves: Size) -> Size? {
  share = moves / (1 + @depth / levels_per_share)
  if @depth >= levels_per_share and share >= jobs_per_round { share } else { none }
}

// Runs the groups in turn, each in the order that `order_alone` chooses for a shop of just its
// jobs. That's given the group's part of the supplied order, and what this function would return
// for it. Returns none unless there are several groups, and they could have the rush jobs first.
pub fn in_turn(
  shop: Shop,
  order: [Int],
  order_alone: fn(Shop, [Int], Turns?) -> List<Int> fails OrderError,
) -> Turns? fails OrderError {
  proved require has_each_job_once(order, shop.jobs.size)
  claim succeeds
  claim if succeeds { are_complete(result, shop) }
  claim if succeeds and result is not none { has_several(shop, order) }
  claim never panics
  claim terminates

  if not shop.has_ready_times() { return none }
  var running = as_they_arrive(shop, order)
  levels = find_levels(shop, running)
  if levels.is_empty() { return none }

  // The smallest groups are planned first, so each finds its own groups already running in turn.
  // One shop serves for them all, since its changeover tables may be large.
  proof orders.complete_order_size(order, shop.jobs.size)
  supplied_at = positions_by_value(order)
  var alone = copy shop
  for group in innermost_first(levels, proof_only(running.size)) {
    invariant is_permutation(running, order) and alone.stages == shop.stages

    (span, depth) = (group.span, group.depth)
    jobs = running[span.from..span.to]

    // The jobs get new numbers, but are listed in the same order as in the whole shop.
    members = jobs.sorted()
    proof orders.part_has_no_job_twice(running, span.from, span.to, shop.jobs.size)
    take_jobs(edit alone, shop, members)
    turns = if depth == 0 { none } else { some(Turns { order: ranks(jobs), depth }) }
    chosen = order_alone(alone, positions_by_value(members.map(job => supplied_at[job])), turns)
    put_back(edit running, span, members, chosen)
  }

  Turns { order: running, depth: levels.size }
}

// Reorders a group's jobs, where `chosen` has their positions in `members`.
fn put_back(edit running: List<Int>, span: Span, members: [Int], chosen: [Int]) {
  proved require span.to <= running.size, is_permutation(members, running[span.from..span.to])
  proved require has_each_job_once(chosen, members.size)
  claim is_permutation(running, old running)
  claim never panics

  proof orders.part_is_reordered(running, span.from, span.to, members, chosen)
  running.replace_range(span.from, span.to, chosen.map(at => members[at]))
}

// Where the smallest value is, then the next smallest, and so on.
fn positions_by_value(values: [Int]) -> List<Int> {
  claim has_each_job_once(result, values.size) and result.size == values.size
  claim never panics

  positions = List.filled_by(values.size, at => Int(at))
  prove positions == range_list(0, values.size)
  positions.sorted_by(at => values[at])
}

// Where each value would be if they were sorted.
fn ranks(values: [Int]) -> List<Int> { positions_by_value(positions_by_value(values)) }

pub spec fn has_several(shop: Shop, order: [Int]) -> Bool fails OrderError {
  has_each_job_once(order, shop.jobs.size)
    and has_lull(shop, replay(shop, as_they_arrive(shop, order)))
}

pub spec fn are_complete(turns: Turns?, shop: Shop) -> Bool {
  if turns is some(known) { has_each_job_once(known.order, shop.jobs.size) }
}

pub proof fn marks_are_ignored(shop: Shop, other: Shop, order: [Int]) {
  require differ_only_in_marks(shop, other), has_each_job_once(order, shop.jobs.size)
  claim has_several(shop, order) == has_several(other, order)

  arrivals = as_they_arrive(shop, order)
  prove every job in order {
    every rival in order {
      is_ready_sooner(shop, job, rival) == is_ready_sooner(other, job, rival)
    }
  }

  stable_sorts_agree(
    arrivals,
    as_they_arrive(other, order),
    order,
    (job, rival) => is_ready_sooner(shop, job, rival),
  )
  marks.timetables_agree(shop, other, replay(shop, arrivals), replay(other, arrivals))
}
