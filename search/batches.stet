// Orders that run each kind of job as one batch. The greedy search may never reach the best of
// them, since it moves a few jobs at a time, and splitting a batch adds changeovers.

import ../core/replay { OrderError, replay }
import ../core/rules { has_each_job_once, has_rush_first }
import ../core/shop { Shop, has_changeovers }
import ./aim { score_of, worst_score }
import ./kinds { Kinds }
import ./permutations { count_orders, numbered_order }

const most_kinds = 6

// Tries every order of the batches, with each batch as supplied and the rush jobs then moved to the
// front. Returns none unless the shop has changeovers, few kinds, and a move for each such order.
pub fn best_order(shop: Shop, order: [Int], cap: Int, moves: Size) -> List<Int>? fails OrderError {
  proved require has_each_job_once(order, shop.jobs.size)
  claim succeeds
  claim if succeeds and result is some(best) {
    has_each_job_once(best, shop.jobs.size) and has_rush_first(shop, best)
  }

  claim never panics
  claim terminates

  if not shop.stages.any(stage => has_changeovers(stage)) { return none }

  kinds = Kinds.in_use(shop)
  kind_count = kinds.examples.size
  count = try count_orders(kind_count)
  if kind_count > most_kinds or count > moves { return none }

  var best: List<Int>? = none, best_score = worst_score
  for number in 0..count {
    place_of = numbered_order(kind_count, number)
    batched = order.sorted_by(job => (not shop.jobs[job].is_rush, place_of[kinds.of_job[job]]))
    score = score_of(replay(shop, batched))
    if score.beats(best_score, cap) { (best, best_score) = (batched, score) }
  }

  best
}
