// Orders that anyone could make by sorting the supplied one.

import ../core/rules { has_rush_first, is_sorted_by_arrival, is_sorted_by_due_time }
import ../core/shop { Shop }
import ./rush

pub fn by_due_time(shop: Shop, order: [Int]) -> List<Int> {
  proved require every job in order { 0 <= job < shop.jobs.size }
  claim is_permutation(result, order) and is_sorted_by_due_time(shop, result, order)
  claim has_rush_first(shop, result)
  claim never panics

  order.sorted_by(job => {
    known = shop.jobs[job]
    (not known.is_rush, known.due is none, known.due else 0)
  })
}

pub fn as_they_arrive(shop: Shop, order: [Int]) -> List<Int> {
  proved require every job in order { 0 <= job < shop.jobs.size }
  claim is_permutation(result, order) and is_sorted_by_arrival(shop, result, order)
  claim never panics

  order.sorted_by(job => shop.jobs[job].ready)
}

// First come, first served, with the rush jobs then moved to the front.
pub fn first_come(shop: Shop, order: [Int]) -> List<Int> {
  proved require every job in order { 0 <= job < shop.jobs.size }
  claim is_permutation(result, order) and has_rush_first(shop, result)
  claim never panics

  rush.moved_first(shop, as_they_arrive(shop, order))
}
