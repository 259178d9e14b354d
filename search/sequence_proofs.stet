// Why joining a sequence's two sides never overflows. Each side's times are within the budget of
// the jobs that it has timed, and no job is on both sides.

part of sequence

spec fn is_within_budget(side: Side, order: [Int]) -> Bool {
  side.known <= order.size
    and rows_are_within(side.line, side.starts, order, side.known)
    and rows_are_within(side.line, side.leaves, order, side.known)
}

spec fn rows_are_within(line: Line, cells: [Int], order: [Int], known: Int) -> Bool {
  every count in 0..=known {
    begins_within(cells, count * line.stage_count, limit_after(line, order, count))
  }
}

// No time in a side's first rows is later than this. Going backward, the changeover before the job
// that was timed last hasn't been counted yet.
spec fn limit_after(line: Line, order: [Int], count: Int) -> Int {
  if count <= 0 or count > order.size { return head_start(line.shop, line.direction) }
  if line.direction is :forward { return horizon(line.shop, order[..count]) }
  from = order.size - count
  budget(line.shop, order[from..]) - changeover_budget(line.shop, order[from])
}

proof fn limit_grows(line: Line, order: [Int], position: Int) {
  require has_no_job_twice(order, line.shop.jobs.size), 0 <= position < order.size

  spec at = if line.direction is :forward { position } else { order.size - 1 - position }
  spec previous = order.get(if line.direction is :forward { at - 1 } else { at + 1 })
  claim limit_after(line, order, position + 1)
    == limit_after(line, order, position)
      + gap_budget(line.shop, line.direction, previous, order[at])
      + work_budget(line.shop, order[at])
  claim head_start(line.shop, line.direction) <= limit_after(line, order, position)
  claim limit_after(line, order, position + 1) <= Int.max_value()

  budget_fits(line.shop, order)
  prove budget(line.shop, order)
    == budget(line.shop, order[..at])
      + budget(line.shop, [order[at]])
      + budget(line.shop, order[at + 1..])
}

// The known times still hold for an order that has the same jobs at each end.
proof fn ends_are_kept(front: Side, back: Side, before: [Int], after: [Int]) {
  require front.line.direction is :forward, is_within_budget(front, before)
  require back.line.direction is :backward, is_within_budget(back, before)
  require front.known <= after.size, after[..front.known] == before[..front.known]
  require back.known <= after.size,
    after[after.size - back.known..] == before[before.size - back.known..]
  claim is_within_budget(front, after) and is_within_budget(back, after)
}

spec fn are_caught_up(front: Side, back: Side, order: [Int]) -> Bool {
  front.line.direction is :forward
    and back.line.direction is :backward
    and front.line.shop == back.line.shop
    and has_no_job_twice(order, front.line.shop.jobs.size)
    and front.known == order.size == back.known
    and is_within_budget(front, order)
    and is_within_budget(back, order)
}

proof fn splits_at(front: Side, back: Side, order: [Int], position: Int) {
  require are_caught_up(front, back, order), 0 <= position <= order.size
  claim are_split(front, back, order, position)
}

// The budget is shared between the jobs ahead of a place and those behind it.
spec fn are_split(front: Side, back: Side, order: [Int], position: Int) -> Bool {
  if position < 0 or position > order.size { return false }
  shop = front.line.shop
  ahead = horizon(shop, order[..position])
  behind = limit_after(back.line, order, order.size - position)
  gap = if order.get(position) is some(next) { changeover_budget(shop, next) } else { 0 }
  ahead + gap + behind == horizon(shop, order)
    and behind >= 0
    and begins_within(front.starts, position * front.line.stage_count, ahead)
    and begins_within(front.leaves, position * front.line.stage_count, ahead)
    and begins_within(back.starts, (order.size - position) * back.line.stage_count, behind)
    and begins_within(back.leaves, (order.size - position) * back.line.stage_count, behind)
}

spec fn is_tried_at(sequence: Sequence, job: Int, position: Int) -> Bool {
  if not are_split(sequence.front, sequence.back, sequence.order, position) { return false }
  done_by = horizon(sequence.shop, sequence.order[..position]) + budget(sequence.shop, [job])
  horizon(sequence.shop, sequence.order) + budget(sequence.shop, [job]) <= Int.max_value()
    and are_within(sequence.start, done_by)
    and are_within(sequence.leave, done_by)
}
