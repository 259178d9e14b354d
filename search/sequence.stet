// An order of some of a shop's jobs, which can find the best place for one more. It always keeps
// the rush jobs ahead of the others.
//
// This is Taillard's method, extended to changeovers, rooms, ready times and jobs that can't wait.
// The jobs ahead of a place are timed forward and those behind it backward, so trying the place
// only means timing the new job and joining the two sides.

part sequence_proofs, tally

import ../core/budget {
  budget, budget_fits, changeover_budget, horizon, lateness_budget, lateness_fits, work_budget,
  worst_lateness,
}
import ../core/orders { has_no_job_twice }
import ../core/rules { has_rush_first, is_more_urgent }
import ../core/shop { Shop, lateness_at }
import ./aim { Score, worst_score }
import ./line { Direction, Line, are_within, begins_within, gap_budget, head_start, row_fits }
import ./window { Window }

pub data Place { position: Size, score: Score }

pub type Sequence {
  pub readonly shop: ProofOnly<Shop>,
  pub readonly order: List<Int>,
  is_rush: List<Bool>,
  front: Side,
  back: Side,

  // The times of the job that's being tried.
  start: List<Int>,
  leave: List<Int>,

  // For the room after each stage, the finishes that are forced by the jobs ahead of the tried one.
  windows: List<Window>,

  // The finishes that are forced by the ready times of the jobs behind it, if any is above 0.
  arrivals: Window?,

  // Without a tally, lateness counts as 0. With one, it comes before the finish, up to `cap`.
  tally: Tally?,
  pub readonly cap: Int,
}
  claim if @tally is some(tally) { tally.side.line.shop == @shop }
  claim has_no_job_twice(@order, @shop.jobs.size) and has_rush_first(@shop, @order)
  claim @is_rush == @shop.jobs.map(job => job.is_rush)
  claim @front.line.shop == @shop and @front.line.direction is :forward
  claim @back.line.shop == @shop and @back.line.direction is :backward
  claim @start.size == @shop.stages.size == @leave.size == @windows.size
  claim is_within_budget(@front, @order) and is_within_budget(@back, @order)

// The order's times as seen from one end, with a row for each job. The first `known` are up to
// date. From the back, a job's `starts` say how long it is from its leaving a stage to the finish,
// and its `leaves` how long from its starting one.
type Side { line: Line, starts: List<Int>, leaves: List<Int>, known: Size }
  claim @starts.size == @line.shop.jobs.size * @line.stage_count == @leaves.size

// With a cap, this seeks the least lateness that finishes by then. Without, only the earliest
// finish.
pub fn Sequence.new(shop: Shop, cap: Int? = none) -> Sequence {
  claim result.shop == shop and result.order.is_empty()
  claim never panics

  Sequence {
    shop: proof_only(shop),
    order: [],
    is_rush: shop.jobs.map(job => job.is_rush),
    front: Side(shop, :forward),
    back: Side(shop, :backward),
    start: List.filled(shop.stages.size, 0),
    leave: List.filled(shop.stages.size, 0),
    windows: List.filled(shop.stages.size, Window()),
    arrivals: if shop.has_ready_times() { Window() } else { none },
    tally: if cap is not none and shop.has_due_times() { Tally(shop) } else { none },
    cap: cap else 0,
  }
}

// Of the places that keep the rush jobs first, this puts a job in the first one that gives the best
// score, and returns that score.
pub fn Sequence.insert_best(edit self, job: Int) -> Score {
  proved require 0 <= job < @shop.jobs.size, not @order.has(job)
  claim @shop == old @shop and is_permutation(@order, old @order + [job])
  claim never panics

  place = @best_place(job)
  @forget_beyond(place.position, @order.size - place.position)
  spec before = @order
  @order.insert(place.position, job)
  proof ends_are_kept(@front, @back, before, @order)
  place.score
}

pub fn Sequence.remove_at(edit self, position: Size) -> Int {
  proved require position < @order.size
  claim @shop == old @shop
  claim result == (old @order)[position] and @order == (old @order).without(position)
  claim never panics

  @forget_beyond(position, @order.size - 1 - position)
  @order.remove(position)
}

pub fn Sequence.set_order(edit self, order: [Int]) {
  proved require has_no_job_twice(order, @shop.jobs.size), has_rush_first(@shop, order)
  claim @shop == old @shop and @order == order
  claim never panics

  @forget_beyond(0, 0)
  @order.clear()
  @order.extend(order)
}

// Keeps the times of only this many jobs at each end.
fn Sequence.forget_beyond(edit self, ahead: Size, behind: Size) {
  @front.known = min(@front.known, ahead)
  @back.known = min(@back.known, behind)
}

fn Sequence.best_place(edit self, job: Int) -> Place {
  proved require 0 <= job < @shop.jobs.size, not @order.has(job)
  claim @shop == old @shop and @order == old @order
  claim result.position <= @order.size and keeps_rush_first(@shop, @order, job, result.position)
  claim never panics

  @front.catch_up(@order)
  @back.catch_up(@order)
  for edit window in @windows { window.clear() }
  if edit @arrivals is some(window) { window.clear() }

  proof budget_fits(@shop, @order + [job])

  floor = if @tally is some(tally) { tally.floor(@front, @order, job) } else { Floor {} }
  (first, last) = @places_for(job)
  var best = Place { position: first, score: worst_score }
  for position in first..=last {
    proof splits_at(@front, @back, @order, position)
    previous = @order.get(position - 1)
    @front.line.time_job(
      job,
      previous,
      position,
      @front.starts,
      @front.leaves,
      proof_only(horizon(@shop, @order[..position])),
      edit @start,
      edit @leave,
    )

    // The cheaper checks come first, since the finish alone can rule a place out.
    latest = best.score.latest_rival(@cap, floor.at(position))
    var finish = @finish_by_stages(job, position)
    if finish > latest { continue }

    finish = max(finish, @finish_by_rooms(position, latest))
    finish = max(finish, @finish_by_arrivals(position))
    if finish > latest { continue }

    lateness = if edit @tally is some(tally) {
      tally.lateness_with(@order[..max(position, floor.settled)], job, position)
    } else {
      0
    }

    score = Score { lateness, finish }
    if score.beats(best.score, @cap) { best = Place { position, score } }
  }

  best
}

// The first and last positions that a job may take.
fn Sequence.places_for(self, job: Int) -> (Size, Size) {
  proved require 0 <= job < @shop.jobs.size
  claim result.0 <= result.1 <= @order.size
  claim every position in result.0..=result.1 { keeps_rush_first(@shop, @order, job, position) }
  claim never panics

  rush_count = @order.partition_point(other => @is_rush[other])
  if @is_rush[job] { (0, rush_count) } else { (rush_count, @order.size) }
}

// The earliest finish, given that the next job can't start a stage until the tried job has left it.
fn Sequence.finish_by_stages(self, job: Int, position: Size) -> Int {
  proved require 0 <= job < @shop.jobs.size, is_tried_at(self, job, position)
  claim result >= 0
  claim never panics

  width = @leave.size
  next = @order.get(position) else return @leave[width - 1]
  changeovers = @front.line.changeovers_between(job, next)
  columns = @front.line.columns[..width]
  proof row_fits(@order.size - 1 - position, @order.size - position, width)
  remaining = @back.leaves[(@order.size - 1 - position) * width..][..width]

  var finish = 0
  for stage, leave in @leave {
    finish = max(finish, leave + changeovers[columns[stage]] + remaining[width - 1 - stage])
  }

  finish
}

// The earliest finish, given that each job behind the tried one needs a place in each room. It gets
// that when a job further ahead starts the next stage. This stops early once it passes `limit`.
// Positions have to be tried in order, since the windows only slide forward.
fn Sequence.finish_by_rooms(edit self, position: Size, limit: Int) -> Int {
  proved require are_caught_up(@front, @back, @order)
  proved require any job: Int { is_tried_at(self, job, position) }
  claim never panics

  width = @start.size
  var finish = 0
  for stage, places in @front.line.rooms_after {
    if places == 0 or places > @order.size { continue }

    // Counting the tried job, the one at `ahead` makes way for the one at `ahead + places`.
    last = @order.size - places
    first = max(position + 1 - places, 0)
    forced = @windows[stage].slide(first, min(position, last + 1), ahead => {
      finish_across(@front, @back, @order, stage, ahead, places)
    })

    finish = max(finish, forced)

    // The tried job makes way for one too.
    if position <= last {
      proof row_fits(last - position, @order.size - position, width)
      remaining = @back.starts[(last - position) * width + width - 1 - stage]
      finish = max(finish, @start[stage + 1] + remaining)
    }

    if finish > limit { return finish }
  }

  finish
}

// The earliest finish, if the job at `ahead` has to start the next stage before the one that's
// `places` behind it can leave this one. That counts a tried job, anywhere between the two.
fn finish_across(
  front: Side,
  back: Side,
  order: [Int],
  stage: Int,
  ahead: Int,
  places: Int,
) -> Int {
  proved require are_caught_up(front, back, order), 0 <= stage < front.line.stage_count - 1
  proved require 0 <= ahead <= order.size - places, places >= 2
  claim never panics

  width = front.line.stage_count
  behind = order.size - places - ahead
  proof splits_at(front, back, order, ahead + 1)
  proof budget_fits(front.line.shop, order)
  front.starts[ahead * width + stage + 1] + back.starts[behind * width + width - 1 - stage]
}

// The earliest finish, given that no job behind the tried one can start before it's ready.
fn Sequence.finish_by_arrivals(edit self, position: Size) -> Int {
  proved require are_caught_up(@front, @back, @order)
  claim never panics

  edit window = @arrivals else return 0
  window.slide(position, @order.size, at => finish_from_ready(@front, @back, @order, at))
}

// The earliest finish, if the job at this position starts as soon as it's ready.
fn finish_from_ready(front: Side, back: Side, order: [Int], at: Int) -> Int {
  proved require are_caught_up(front, back, order), 0 <= at < order.size
  claim never panics

  proof splits_at(front, back, order, at)
  proof budget_fits(front.line.shop, order)
  front.line.ready[order[at]] + back.leaves[(order.size - at) * back.line.stage_count - 1]
}

fn Side.new(shop: Shop, direction: Direction) -> Side {
  claim result.line.shop == shop and result.line.direction == direction and result.known == 0
  claim never panics

  line = Line(shop, direction)
  cells = List.filled(shop.jobs.size * shop.stages.size, 0)
  Side { line, starts: cells, leaves: cells, known: 0 }
}

fn Side.catch_up(edit self, order: [Int]) {
  proved require has_no_job_twice(order, @line.shop.jobs.size), is_within_budget(self, order)
  claim @line == old @line and @known == order.size and is_within_budget(self, order)
  claim never panics

  proof orders.partial_order_size(order, @line.shop.jobs.size)
  for position in @known..order.size {
    previous = if position == 0 { none } else { some(job_at(@line.direction, order, position - 1)) }
    proof limit_grows(@line, order, position)
    from = position * @line.stage_count
    to = from + @line.stage_count
    @line.time_job(
      job_at(@line.direction, order, position),
      previous,
      position,
      @starts[..from],
      @leaves[..from],
      proof_only(limit_after(@line, order, position)),
      edit @starts[from..to],
      edit @leaves[from..to],
    )
  }

  @known = order.size
}

// The job that's this far from the end at which a side begins.
fn job_at(direction: Direction, order: [Int], position: Int) -> Int {
  order[if direction is :forward { position } else { order.size - 1 - position }]
}

// With the job at this position, no rush job would be behind one that isn't.
spec fn keeps_rush_first(shop: Shop, order: [Int], job: Int, position: Int) -> Bool {
  every at, other in order {
    if at < position {
      not is_more_urgent(shop, job, other)
    } else {
      not is_more_urgent(shop, other, job)
    }
  }
}
