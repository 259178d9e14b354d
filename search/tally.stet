// The total lateness of an order with one more job in it. A finish can be found by joining two
// sides, but lateness needs every job's end, so those behind the new job are timed again, as far
// as the last one with a due time.

part of sequence

// `order` is the last one that was tried. Its times are kept for as far as the next one agrees.
type Tally { side: Side, order: List<Int>, dues: List<Int?>, unavoidable: List<Int> }
  claim @side.line.direction is :forward and is_within_budget(@side, @order)
  claim @dues == @side.line.shop.jobs.map(job => job.due)
  claim @unavoidable.size == @dues.size
  claim every job, lateness in @unavoidable {
    0 <= lateness <= worst_lateness(@side.line.shop, job)
  }

// The least lateness that an order can have with one more job in it. No job from position `settled`
// on has a due time, so putting the new one there leaves the others' lateness as it is.
data Floor { anywhere: Int = 0, settled: Size = 0, once_settled: Int = 0 }

fn Floor.at(self, position: Size) -> Int {
  if position < @settled { @anywhere } else { @once_settled }
}

fn Tally.new(shop: Shop) -> Tally {
  claim result.side.line.shop == shop
  claim never panics

  Tally {
    side: Side(shop, :forward),
    order: [],
    dues: shop.jobs.map(job => job.due),
    unavoidable: shop.listed_order().map(job => unavoidable_lateness(shop, job)),
  }
}

// How late a job is even with no other job, setup or changeover in its way. Running it first might
// not be that quick, since a setup can take longer than another job and a changeover.
fn unavoidable_lateness(shop: Shop, job: Int) -> Int {
  proved require 0 <= job < shop.jobs.size
  claim 0 <= result <= worst_lateness(shop, job)
  claim never panics

  proof budget_fits(shop, [job])
  times = shop.jobs[job].times
  var end = shop.jobs[job].ready
  for stage, time in times {
    invariant 0 <= end <= horizon(shop, []) + times[..stage].sum()

    prove times[..stage + 1].sum() <= work_budget(shop, job)
    end = max(end, shop.stages[stage].free) + time
  }

  lateness_at(shop.jobs[job].due, end)
}

// `front` has the order's times.
fn Tally.floor(self, front: Side, order: [Int], job: Int) -> Floor {
  proved require has_no_job_twice(order + [job], @dues.size),
    is_timed(front, @side.line.shop, order)
  claim result.settled <= order.size
  claim never panics

  proof lateness_fits(@side.line.shop, order + [job])
  var floor = Floor { anywhere: @unavoidable[job] }
  for at, other in order {
    invariant 0
      <= floor.anywhere
      <= worst_lateness(@side.line.shop, job) + lateness_budget(@side.line.shop, order[..at])

    floor.anywhere += @unavoidable[other]
    if @dues[other] is not none { floor.settled = at + 1 }
  }

  floor.once_settled = @total(front, order) + @unavoidable[job]
  floor
}

fn Tally.lateness_with(edit self, order: [Int], job: Int, position: Size) -> Int {
  proved require has_no_job_twice(order, @dues.size), position <= order.size
  proved require 0 <= job < @dues.size, not order.has(job)
  claim @side.line == old @side.line and result >= 0
  claim never panics

  @side.known = min(@side.known, @order.common_prefix(order[..position]).size)
  @order.clear()
  @order.extend(order)
  @order.insert(position, job)
  @side.catch_up(@order)
  @total(@side, @order)
}

fn Tally.total(self, side: Side, order: [Int]) -> Int {
  proved require has_no_job_twice(order, @dues.size), is_timed(side, @side.line.shop, order)
  claim 0 <= result <= lateness_budget(side.line.shop, order)
  claim never panics

  proof lateness_fits(side.line.shop, order)
  proof budget_fits(side.line.shop, order)
  prove begins_within(
    side.leaves,
    order.size * side.line.stage_count,
    horizon(side.line.shop, order),
  )
  var total = 0
  for at, job in order {
    invariant 0 <= total <= lateness_budget(side.line.shop, order[..at])

    proof row_fits(at, order.size, side.line.stage_count)
    prove lateness_budget(side.line.shop, order[..at + 1]) <= Int.max_value()
    total += lateness_at(@dues[job], side.leaves[(at + 1) * side.line.stage_count - 1])
  }

  total
}

spec fn is_timed(side: Side, shop: Shop, order: [Int]) -> Bool {
  side.line.shop == shop
    and side.line.direction is :forward
    and side.known == order.size
    and is_within_budget(side, order)
}
