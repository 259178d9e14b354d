// Numbers all the orders of a few things, so that a loop can try each of them.

import ../core/rules { has_each_job_once }

// Returns none if there are more than an Int holds.
pub fn count_orders(size: Size) -> Int? {
  var count = 1
  for places in 1..=size { count = try count.checked_mul(places) }

  count
}

// Each number below `count_orders(size)` gives a different order. Its digits say where each
// item goes among those before it.
pub fn numbered_order(size: Size, number: Int) -> List<Int> {
  proved require number >= 0
  claim has_each_job_once(result, size) and result.size == size
  claim never panics

  var order = List<Int>(), rest = number
  for item in 0..size {
    order.insert(item - rest % (item + 1), item)
    rest /= item + 1
  }

  order
}
