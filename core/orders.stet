// Lemmas about lists of job numbers.

import ./rules { has_each_job_once }

pub spec fn has_no_job_twice(jobs: [Int], job_count: Int) -> Bool {
  (every job in jobs { 0 <= job < job_count })
    and every job in 0..job_count { jobs.count_of(job) <= 1 }
}

pub proof fn listed_order_is_complete(job_count: Int) {
  require job_count >= 0
  claim has_each_job_once(range_list(0, job_count), job_count)

  if job_count > 0 { listed_order_is_complete(job_count - 1) }
}

pub proof fn complete_orders_match(order: [Int], other: [Int], job_count: Int) {
  require has_each_job_once(order, job_count), has_each_job_once(other, job_count)
  claim is_permutation(order, other)
}

pub proof fn complete_order_size(order: [Int], job_count: Int) {
  require job_count >= 0, has_each_job_once(order, job_count)
  claim order.size == job_count

  complete_orders_match(order, range_list(0, job_count), job_count)
}

pub proof fn partial_order_size(jobs: [Int], job_count: Int) {
  require job_count >= 0, has_no_job_twice(jobs, job_count)
  claim jobs.size <= job_count

  prove every later in 0..jobs.size {
    every earlier in 0..later { jobs[earlier] != jobs[later] }
  } by {
    prove jobs[..later].count_of(jobs[earlier]) >= 1
  }

  pigeonhole_in_range(jobs, job => job, 0, job_count)
}

pub proof fn part_has_no_job_twice(order: [Int], from: Int, to: Int, job_count: Int) {
  require has_each_job_once(order, job_count), 0 <= from <= to <= order.size
  claim has_no_job_twice(order[from..to], job_count)
}

pub proof fn picks_each_once<T: Exact>(items: [T], positions: [Int]) {
  require has_each_job_once(positions, items.size)
  claim is_permutation(positions.map(at => items[at]), items)

  if items.first() is some(first) {
    listed_order_is_complete(items.size)
    permutation_map(positions, range_list(0, items.size), at => items.get(at) else first)
    prove identical(range_list(0, items.size).map(at => items.get(at) else first), items)
    prove identical(positions.map(at => items.get(at) else first), positions.map(at => items[at]))
  }
}
