// Orders in which the rush jobs run before all the others.

import ../core/rules {
  has_each_job_once, has_rush_first, is_leading, is_more_urgent, is_rush_job, keeps_the_lead,
}
import ../core/shop { Shop }

pub fn are_first(shop: Shop, order: [Int]) -> Bool {
  proved require every job in order { 0 <= job < shop.jobs.size }
  claim result == has_rush_first(shop, order)
  claim never panics

  not order[count_leaders(shop, order)..].any(job => shop.jobs[job].is_rush)
}

// How many rush jobs are ahead of every ordinary job.
pub fn count_leaders(shop: Shop, order: [Int]) -> Size {
  proved require every job in order { 0 <= job < shop.jobs.size }
  claim result <= order.size
  claim every at in 0..order.size { is_leading(shop, order, at) == (at < result) }
  claim never panics

  order.find_where(job => not shop.jobs[job].is_rush) else order.size
}

// The rush jobs stay in their order, and so do the others.
pub fn moved_first(shop: Shop, order: [Int]) -> List<Int> {
  proved require every job in order { 0 <= job < shop.jobs.size }
  claim is_permutation(result, order) and has_rush_first(shop, result)
  claim keeps_ties(result, order, (job, other) => is_more_urgent(shop, job, other))
  claim never panics

  order.sorted_by(job => not shop.jobs[job].is_rush)
}

// The order has these jobs ahead of all the others.
pub spec fn are_ahead(jobs: [Int], order: [Int]) -> Bool {
  every later in 0..order.size {
    every earlier in 0..later { jobs.has(order[earlier]) or not jobs.has(order[later]) }
  }
}

pub proof fn marked_are_first(shop: Shop, order: [Int], count: Int) {
  require has_each_job_once(order, shop.jobs.size), 0 <= count <= order.size
  require every at, job in shop.jobs { job.is_rush == order[..count].has(at) }
  claim has_rush_first(shop, order)

  prove every at, job in order { is_rush_job(shop, job) == (at < count) } by {
    prove order.count_of(job) == order[..count].count_of(job) + order[count..].count_of(job)
  }
}

pub proof fn leaders_stay(shop: Shop, order: [Int], supplied: [Int], count: Int) {
  require 0 <= count <= supplied.size, are_ahead(supplied[..count], order)
  require every at in 0..supplied.size { is_leading(shop, supplied, at) == (at < count) }
  claim keeps_the_lead(shop, order, supplied)
}
