// For a few jobs, there are enough moves to try every order. The greedy search can't stand in for
// this, since it may never reach an order whose parts look poor by themselves.

import ../core/orders
import ../core/rules { has_each_job_once, has_rush_first }
import ../core/shop { Shop }
import ./aim { worst_score }
import ./permutations { count_orders, numbered_order }
import ./rush
import ./sequence { Sequence }

// Reinserts the last job in each order of the others that has the rush jobs first. Returns none
// unless there's a move for every order of the others.
pub fn best_order(shop: Shop, cap: Int, moves: Size) -> List<Int>? {
  claim if result is some(order) {
    has_each_job_once(order, shop.jobs.size) and has_rush_first(shop, order)
  }

  claim never panics
  claim terminates

  if shop.jobs.is_empty() { return none }
  last = shop.jobs.size - 1
  count = try count_orders(last)
  if count > moves { return none }

  proof orders.listed_order_is_complete(shop.jobs.size)
  var sequence = Sequence(shop, cap)
  var best = rush.moved_first(shop, shop.listed_order()), best_score = worst_score
  for number in 0..count {
    others = numbered_order(last, number)
    if not rush.are_first(shop, others) { continue }

    sequence.set_order(others)
    score = sequence.insert_best(last)
    if score.beats(best_score, cap) { (best, best_score) = (sequence.order, score) }
  }

  best
}
