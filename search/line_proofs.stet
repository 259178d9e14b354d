// Why a line's indexes are in range, and its times within their budgets.

part of line

// The most that can be needed between two jobs. Going backward, that's the changeover of the one
// that was timed first, and there's no setup.
pub spec fn gap_budget(shop: Shop, direction: Direction, previous: Int?, job: Int) -> Int {
  claim result >= 0

  if direction is :forward { return changeover_budget(shop, job) }
  if previous is some(other) { changeover_budget(shop, other) } else { 0 }
}

// The longest that a line can stand idle for a ready or free time.
pub spec fn head_start(shop: Shop, direction: Direction) -> Int {
  claim result >= 0

  if direction is :forward { available_by(shop.stages, shop.jobs) } else { 0 }
}

pub spec fn are_within(times: [Int], limit: Int) -> Bool {
  every time in times { 0 <= time <= limit }
}

pub spec fn begins_within(times: [Int], count: Int, limit: Int) -> Bool {
  count <= times.size and every at in 0..count { 0 <= times[at] <= limit }
}

spec fn are_all_below(numbers: [Int], count: Int) -> Bool {
  every number in numbers { 0 <= number < count }
}

spec fn row_at(cells: [Int], width: Int, at: Int) -> [Int] {
  from = at * width
  if 0 <= from <= from + width <= cells.size { cells[from..from + width] } else { [] }
}

pub proof fn row_fits(at: Int, count: Int, width: Int) {
  require 0 <= at < count, width >= 0
  claim 0 <= at * width and at * width + width <= count * width
}

proof fn row_is_added(before: [Int], after: [Int], width: Int, count: Int) {
  require width >= 0, count >= 0, before.size == count * width
  require before.is_prefix_of(after), after.size == before.size + width
  claim after.size == (count + 1) * width and row_at(after, width, count) == after[before.size..]
  claim every at in 0..count { row_at(after, width, at) == row_at(before, width, at) }
}

spec fn holds_times(shop: Shop, times: [Int], job_count: Int) -> Bool {
  times.size == job_count * shop.stages.size and every job in 0..job_count {
    is_shared_out(row_at(times, shop.stages.size, job), work_budget(shop, job))
  }
}

spec fn is_shared_out(times: [Int], total: Int) -> Bool {
  times.sum() == total and every time in times { time >= 0 }
}

proof fn times_add_up(times: [Int], stages: [Int]) {
  require is_permutation(stages, range_list(0, times.size)), every time in times { time >= 0 }
  claim is_shared_out(stages.map(stage => times.get(stage) else 0), times.sum())
}

spec fn holds_setups(shop: Shop, direction: Direction, setups: [Int], job_count: Int) -> Bool {
  setups.size == job_count * shop.stages.size and every job in 0..job_count {
    are_within(row_at(setups, shop.stages.size, job), gap_budget(shop, direction, none, job))
  }
}

spec fn holds_changeovers(
  shop: Shop,
  direction: Direction,
  changeovers: [Int],
  kinds: [Int],
  kind_count: Int,
  width: Int,
) -> Bool {
  changeovers.size == kind_count * kind_count * width and every previous in 0..kinds.size {
    every job in 0..kinds.size {
      are_within(
        row_at(changeovers, width, kinds[previous] * kind_count + kinds[job]),
        gap_budget(shop, direction, previous, job),
      )
    }
  }
}

// The table has all the pairs of examples that come before this row and column.
spec fn holds_pairs(
  shop: Shop,
  direction: Direction,
  changeovers: [Int],
  width: Int,
  examples: [Int],
  row: Int,
  column: Int,
) -> Bool {
  changeovers.size == (row * examples.size + column) * width and every first in 0..examples.size {
    every second in 0..examples.size {
      if first < row or (first == row and second < column) {
        is_pair(
          row_at(changeovers, width, first * examples.size + second),
          gap_budget(shop, direction, examples[first], examples[second]),
        )
      }
    }
  }
}

spec fn is_pair(row: [Int], limit: Int) -> Bool { row.first() == 0 and are_within(row, limit) }

proof fn pair_is_added(
  shop: Shop,
  direction: Direction,
  before: [Int],
  after: [Int],
  width: Int,
  examples: [Int],
  row: Int,
  column: Int,
) {
  require 0 <= row < examples.size, 0 <= column < examples.size, width > 0
  require holds_pairs(shop, direction, before, width, examples, row, column)
  require before.is_prefix_of(after), after.size == before.size + width
  require is_pair(
    after[before.size..],
    gap_budget(shop, direction, examples[row], examples[column]),
  )
  claim holds_pairs(shop, direction, after, width, examples, row, column + 1)

  row_is_added(before, after, width, row * examples.size + column)
}

// Jobs of one kind have the same budget. If kinds don't matter, the table only has its zeros.
proof fn examples_stand_for_kinds(
  shop: Shop,
  direction: Direction,
  width: Int,
  changeovers: [Int],
  kinds: [Int],
  examples: [Int],
) {
  require width > 0, are_in_range(shop, kinds, examples)
  require width == 1 or match_examples(shop, kinds, examples)
  require holds_pairs(shop, direction, changeovers, width, examples, examples.size, 0)
  claim holds_changeovers(shop, direction, changeovers, kinds, examples.size, width)

  if width == 1 {
    prove every previous in 0..kinds.size {
      every job in 0..kinds.size {
        row_at(changeovers, width, kinds[previous] * examples.size + kinds[job]) == [0]
      }
    } by {
      row = row_at(changeovers, width, kinds[previous] * examples.size + kinds[job])
      prove is_pair(
        row,
        gap_budget(shop, direction, examples[kinds[previous]], examples[kinds[job]]),
      )
    }
  }
}
