// Orders in which the rush jobs run before all the others.

import ../core/rules { has_rush_first, is_more_urgent }
import ../core/shop { Shop }

pub fn are_first(shop: Shop, order: [Int]) -> Bool {
  proved require every job in order { 0 <= job < shop.jobs.size }
  claim result == has_rush_first(shop, order)
  claim never panics

  first_other = order.find_where(job => not shop.jobs[job].is_rush) else return true
  not order[first_other..].any(job => shop.jobs[job].is_rush)
}

// The rush jobs stay in their order, and so do the others.
pub fn moved_first(shop: Shop, order: [Int]) -> List<Int> {
  proved require every job in order { 0 <= job < shop.jobs.size }
  claim is_permutation(result, order) and has_rush_first(shop, result)
  claim keeps_ties(result, order, (job, other) => is_more_urgent(shop, job, other))
  claim never panics

  order.sorted_by(job => not shop.jobs[job].is_rush)
}
