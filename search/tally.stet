// The total lateness of an order with one more job in it. A finish can be found by joining two
// sides, but lateness needs every job's end, so all those behind the new job are timed again.

part of sequence

// `order` is the last one that was tried. Its times are kept for as far as the next one agrees.
type Tally { side: Side, order: List<Int>, dues: List<Int?> }
  claim @side.line.direction is :forward and is_within_budget(@side, @order)
  claim @dues == @side.line.shop.jobs.map(job => job.due)

fn Tally.new(shop: Shop) -> Tally {
  claim result.side.line.shop == shop
  claim never panics

  Tally { side: Side(shop, :forward), order: [], dues: shop.jobs.map(job => job.due) }
}

fn Tally.lateness_with(edit self, order: [Int], job: Int, position: Size) -> Int {
  proved require has_no_job_twice(order, @dues.size), position <= order.size
  proved require 0 <= job < @dues.size, not order.has(job)
  claim @side.line == old @side.line and result >= 0
  claim never panics

  @side.known = min(@side.known, @order.common_prefix(order[..position]).size)
  @order.clear()
  @order.extend(order)
  @order.insert(position, job)
  @side.catch_up(@order)
  @total()
}

fn Tally.total(self) -> Int {
  proved require has_no_job_twice(@order, @dues.size), @side.known == @order.size
  claim result >= 0
  claim never panics

  proof lateness_fits(@side.line.shop, @order)
  proof budget_fits(@side.line.shop, @order)
  prove begins_within(
    @side.leaves,
    @order.size * @side.line.stage_count,
    horizon(@side.line.shop, @order),
  )
  var total = 0
  for at, job in @order {
    invariant 0 <= total <= lateness_budget(@side.line.shop, @order[..at])

    proof row_fits(at, @order.size, @side.line.stage_count)
    prove lateness_budget(@side.line.shop, @order[..at + 1]) <= Int.max_value()
    total += lateness_at(@dues[job], @side.leaves[(at + 1) * @side.line.stage_count - 1])
  }

  total
}
