// Finds the groups that a shop's jobs arrive in, and the groups within those. `arrivals` is always
// the jobs as they arrive, and a group is a span of positions in it.

import ../core/orders
import ../core/replay { OrderError, replay }
import ../core/rules { has_each_job_once, has_lull }
import ../core/shop { Shop, take_jobs }
import ./rush

pub data Span { from: Size, to: Size } where from <= to

// `depth` is how many levels of groups it has within it, which is 0 if it doesn't split again.
pub data Group { span: Span, depth: Size }

// The first level has the shop's groups. One of those may split again when it's alone, with no
// changeover from the group before, and such parts make the next level. There are no levels unless
// the shop's own groups can run in turn.
pub fn find_levels(shop: Shop, arrivals: [Int]) -> List<List<Span>> fails OrderError {
  proved require has_each_job_once(arrivals, shop.jobs.size)
  claim succeeds
  claim if succeeds {
    every spans in result { all_end_by(spans, arrivals.size) }
  }

  claim if succeeds and not result.is_empty() { has_lull(shop, replay(shop, arrivals)) }
  claim never panics
  claim terminates

  lulls = find_lulls(shop, arrivals)
  if not can_run_in_turn(shop, arrivals, lulls) { return [] }

  // One shop serves for every group, since its changeover tables may be large.
  var levels = List<List<Span>>(), alone = copy shop
  var spans = Span { from: 0, to: arrivals.size }.cut_at(lulls)

  // The groups get smaller at each level, so there are fewer levels than jobs.
  for _ in 0..arrivals.size {
    invariant alone.stages == shop.stages and all_end_by(spans, arrivals.size)

    var parts = List<Span>()
    for span in spans {
      take_jobs(edit alone, shop, arrivals[span.from..span.to])
      proof orders.listed_order_is_complete(alone.jobs.size)
      listed = alone.listed_order()
      inner_lulls = find_lulls(alone, listed)
      if can_run_in_turn(alone, listed, inner_lulls) { parts.append(span.cut_at(inner_lulls)) }
    }

    levels.push(replace(edit spans, parts))
    if spans.is_empty() { break }
  }

  levels
}

// The groups that have more than one job to put in order, each after all the groups within it.
pub fn innermost_first(levels: [List<Span>], job_count: ProofOnly<Int>) -> List<Group> {
  proved require every spans in levels { all_end_by(spans, job_count) }
  claim every group in result { group.span.to <= job_count }
  claim never panics

  var groups = List<Group>()
  for level, spans in reverse levels {
    for span in spans {
      if span.size() == 1 { continue }

      depth =
        levels[level + 1..].count(parts => parts.any(part => span.from <= part.from < span.to))
      groups.push(Group { span, depth })
    }
  }

  groups
}

// The positions of the jobs that are ready only after all those before them have finished. Each
// begins a new group.
fn find_lulls(shop: Shop, arrivals: [Int]) -> List<Size> fails OrderError {
  proved require has_each_job_once(arrivals, shop.jobs.size)
  claim succeeds
  claim if succeeds { rise_below(result, arrivals.size) }
  claim if succeeds and not result.is_empty() { has_lull(shop, replay(shop, arrivals)) }
  claim never panics

  timetable = replay(shop, arrivals)
  var lulls = List<Size>()
  for at in 1..arrivals.size {
    invariant rise_below(lulls, at)
    invariant lulls.is_empty() or has_lull(shop, timetable)

    finish = timetable.rows[at - 1].visits[shop.stages.size - 1].end
    if shop.jobs[arrivals[at]].ready > finish { lulls.push(at) }
  }

  lulls
}

// There are several groups, and running them in turn could have the rush jobs first.
fn can_run_in_turn(shop: Shop, arrivals: [Int], lulls: [Size]) -> Bool {
  proved require every job in arrivals { 0 <= job < shop.jobs.size }

  not lulls.is_empty() and not holds_back_a_rush_job(shop, arrivals, lulls)
}

// Some rush job is in a later group than an ordinary job.
fn holds_back_a_rush_job(shop: Shop, arrivals: [Int], lulls: [Size]) -> Bool {
  proved require every job in arrivals { 0 <= job < shop.jobs.size }

  last_rush = arrivals.find_last_where(job => shop.jobs[job].is_rush) else return false
  first_ordinary = rush.count_leaders(shop, arrivals)
  lulls.any(lull => first_ordinary < lull <= last_rush)
}

fn Span.size(self) -> Size { @to - @from }

// The lulls are counted from the start of this span.
fn Span.cut_at(self, lulls: [Size]) -> List<Span> {
  proved require rise_below(lulls, @to - @from)
  claim all_end_by(result, @to)
  claim never panics

  var parts = List<Span>(), from = @from
  for lull in lulls {
    parts.push(Span { from, to: @from + lull })
    from = @from + lull
  }

  parts.push(Span { from, to: @to })
  parts
}

spec fn rise_below(positions: [Size], end: Int) -> Bool {
  (every position in positions { position < end })
    and every at in 1..positions.size { positions[at - 1] < positions[at] }
}

spec fn all_end_by(spans: [Span], end: Int) -> Bool {
  every span in spans { span.to <= end }
}
