// A shop laid out in flat lists, so that the search can time jobs without allocating.
//
// A shop's rules read the same backward. So if its stages and its order are both reversed, the same
// step that says how early each thing can happen says how long it takes from there to the finish.
// Ready and free times are the exception, so only a forward line has them.

part line_proofs

import ../core/budget { available_by, changeover_budget, work_budget }
import ../core/shop { Shop, changeover_time }
import ./kinds { Kinds, are_in_range, match_examples }

pub type Direction = forward | backward

// No order has this many jobs, so a room of this size never fills.
const unlimited = Int.max_value()

pub type Line {
  pub readonly shop: ProofOnly<Shop>,
  pub readonly direction: Direction,
  pub readonly stage_count: Size,
  pub readonly rooms_after: List<Int>,
  free: List<Int>,
  can_wait: List<Bool>,
  pub readonly ready: List<Int>,

  // These have a row for each job, with an item for each stage.
  times: List<Int>,
  setups: List<Int>,

  // `changeovers` has a row for each pair of kinds, and `columns` says where in it each stage is.
  // The stages that have no changeovers share column 0, which is all zeros.
  changeovers: List<Int>,
  pub readonly columns: List<Int>,
  pub readonly column_count: Size,
  kinds: List<Int>,
  kind_count: Size,
}
  claim @stage_count == @shop.stages.size == @rooms_after.size == @columns.size == @free.size
  claim @can_wait.size == @shop.jobs.size == @kinds.size == @ready.size
  claim are_within(@free, head_start(@shop, @direction))
  claim are_within(@ready, head_start(@shop, @direction))
  claim @rooms_after.last() == unlimited and every places in @rooms_after { places >= 0 }
  claim every column in @columns { 0 <= column < @column_count }
  claim every kind in @kinds { 0 <= kind < @kind_count }
  claim holds_times(@shop, @times, @shop.jobs.size)
  claim holds_setups(@shop, @direction, @setups, @shop.jobs.size)
  claim holds_changeovers(@shop, @direction, @changeovers, @kinds, @kind_count, @column_count)

pub fn Line.new(shop: Shop, direction: Direction) -> Line {
  claim result.shop == shop and result.direction == direction
  claim never panics

  var stages = List.filled_by(shop.stages.size, stage => Int(stage))
  if direction is :backward { stages.reverse() }

  var rooms_after = List.filled(stages.size, unlimited)
  for at in 1..stages.size {
    rooms_after[at - 1] = shop.stages[max(stages[at - 1], stages[at])].room_before else unlimited
  }

  changing = stages.filter(stage => not shop.stages[stage].changeovers.is_empty())
  var columns = List.filled(stages.size, 0)
  for at, stage in changing {
    invariant are_within(columns, changing.size)

    columns[stage] = at + 1
  }

  // Without changeovers the kinds don't matter, and the table needs only one row.
  Kinds { of_job: kinds, examples } = if changing.is_empty() {
    Kinds.ignored(shop)
  } else {
    Kinds.in_use(shop)
  }

  changeovers = flat_changeovers(shop, direction, changing, examples)
  proof examples_stand_for_kinds(shop, direction, changing.size + 1, changeovers, kinds, examples)
  Line {
    shop: proof_only(shop),
    direction,
    stage_count: stages.size,
    rooms_after,
    free: shop.stages.map(stage => if direction is :forward { stage.free } else { 0 }),
    can_wait: shop.jobs.map(job => job.can_wait),
    ready: shop.jobs.map(job => if direction is :forward { job.ready } else { 0 }),
    times: flat_times(shop, stages),
    setups: flat_setups(shop, direction, stages),
    changeovers,
    columns: stages.map(stage => columns[stage]),
    column_count: changing.size + 1,
    kinds,
    kind_count: examples.size,
  }
}

fn flat_times(shop: Shop, stages: [Int]) -> List<Int> {
  proved require is_permutation(stages, range_list(0, shop.stages.size))
  proved require stages.size == shop.stages.size, are_all_below(stages, shop.stages.size)
  claim holds_times(shop, result, shop.jobs.size)
  claim never panics

  var times = List<Int>()
  for index, job in shop.jobs {
    invariant holds_times(shop, times, index)

    spec before = times
    for at, stage in stages {
      invariant times == before + stages[..at].map(done => job.times.get(done) else 0)

      times.push(job.times[stage])
    }

    proof row_is_added(before, times, stages.size, index)
    proof times_add_up(job.times, stages)
  }

  times
}

fn flat_setups(shop: Shop, direction: Direction, stages: [Int]) -> List<Int> {
  proved require stages.size == shop.stages.size, are_all_below(stages, shop.stages.size)
  claim holds_setups(shop, direction, result, shop.jobs.size)
  claim never panics

  var setups = List<Int>()
  for job in 0..shop.jobs.size {
    spec before = setups
    for at, stage in stages {
      invariant setups.size == before.size + at and before.is_prefix_of(setups)
      invariant are_within(setups[before.size..], gap_budget(shop, direction, none, job))

      setups.push(if direction is :forward { changeover_time(shop, stage, none, job) } else { 0 })
    }
  }

  setups
}

// A row for each pair of examples, with a 0 and then the changeover at each of the changing stages.
fn flat_changeovers(
  shop: Shop,
  direction: Direction,
  changing: [Int],
  examples: [Int],
) -> List<Int> {
  proved require are_all_below(changing, shop.stages.size), are_all_below(examples, shop.jobs.size)
  spec width = changing.size + 1
  claim holds_pairs(shop, direction, result, width, examples, examples.size, 0)
  claim never panics

  var changeovers = List<Int>()
  for row, first in examples {
    for column, second in examples {
      (previous, job) = if direction is :forward { (first, second) } else { (second, first) }
      spec before = changeovers
      changeovers.push(0)
      for stage in changing {
        changeovers.push(changeover_time(shop, stage, previous, job))
      }

      proof pair_is_added(shop, direction, before, changeovers, width, examples, row, column)
    }
  }

  changeovers
}

// The changeovers between two jobs, to be read through `columns`.
pub fn Line.changeovers_between(self, previous: Int, job: Int) -> [Int] {
  proved require 0 <= previous < @shop.jobs.size, 0 <= job < @shop.jobs.size
  claim result.size == @column_count
  claim are_within(result, gap_budget(@shop, @direction, previous, job))
  claim never panics

  proof row_fits(0, @column_count, @kind_count * @kind_count)
  at = (@kinds[previous] * @kind_count + @kinds[job]) * @column_count
  @changeovers[at..at + @column_count]
}

// Works out when a job starts and leaves each stage. `starts` and `leaves` have a row for each of
// the jobs ahead of it, the last of which is `previous`. All of them are gone by `limit`. It's
// inline because most of a search's time is spent here.
pub inline fn Line.time_job(
  self,
  job: Int,
  previous: Int?,
  position: Size,
  starts: [Int],
  leaves: [Int],
  limit: ProofOnly<Int>,
  edit start: [Int],
  edit leave: [Int],
) {
  require start.size == @stage_count, leave.size == @stage_count
  spec prepared_by = limit + gap_budget(@shop, @direction, previous, job)
  spec done_by = prepared_by + work_budget(@shop, job)
  proved require 0 <= job < @shop.jobs.size
  proved require limit >= head_start(@shop, @direction), done_by <= Int.max_value()
  proved require if previous is some(other) { 0 <= other < @shop.jobs.size and position > 0 }
  proved require begins_within(starts, position * @stage_count, limit)
  proved require begins_within(leaves, position * @stage_count, limit)
  claim are_within(start, done_by) and are_within(leave, done_by)
  claim never panics

  width = @stage_count
  times = @times[job * width..][..width]
  prove times == row_at(@times, width, job)
  rooms = @rooms_after[..width]

  // Until a stage is reached below, `start` holds the time at which it's prepared.
  if previous is some(other) {
    changeovers = @changeovers_between(other, job)
    free = leaves[(position - 1) * width..][..width]
    columns = @columns[..width]
    for stage in 0..width {
      invariant every done in 0..stage { 0 <= start[done] <= prepared_by }

      start[stage] = free[stage] + changeovers[columns[stage]]
    }
  } else {
    setups = @setups[job * width..][..width]
    for stage in 0..width {
      invariant every done in 0..stage { 0 <= start[done] <= prepared_by }

      start[stage] = @free[stage] + setups[stage]
    }
  }

  var now = @ready[job]
  if not @can_wait[job] { now = max(now, release_time(start, times)) }
  for stage in 0..width {
    invariant 0 <= now <= prepared_by + times[..stage].sum()
    invariant every done in 0..stage { 0 <= start[done] <= done_by and 0 <= leave[done] <= done_by }
    invariant every later in stage..width { 0 <= start[later] <= prepared_by }

    prove 0 <= times[..stage].sum() <= times[..stage + 1].sum() <= work_budget(@shop, job)
    now = max(now, start[stage])
    start[stage] = now
    now += times[stage]
    places = rooms[stage]
    if places == 0 {
      now = max(now, start[stage + 1])
    } else if places <= position {
      proof row_fits(position - places, position, width)
      now = max(now, starts[(position - places) * width + stage + 1])
    }

    leave[stage] = now
  }
}

// The first time from which a job would find every stage prepared.
fn release_time(prepared: [Int], times: [Int]) -> Int {
  require prepared.size == times.size
  proved require every time in prepared + times { time >= 0 }
  proved require times.sum() <= Int.max_value()
  claim result == 0 or (result > 0 and any time in prepared { result <= time })
  claim never panics

  var release = 0, lead = 0
  for stage, time in times {
    release = max(release, prepared[stage] - lead)
    lead += time
  }

  release
}
