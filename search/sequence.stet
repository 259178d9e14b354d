// An order of some of a shop's jobs, which can find the best place for one more.
//
// This is Taillard's method, extended to changeovers, rooms and jobs that can't wait. The jobs
// ahead of a place are timed forward and those behind it backward, so trying the place only means
// timing the new job and joining the two sides.

import ../core/shop { Shop }
import ./line { Direction, Line }

pub data Place { position: Size, finish: Int }

pub type Sequence {
  pub readonly order: List<Int>,
  front: Side,
  back: Side,

  // The times of the job that's being tried.
  start: List<Int>,
  leave: List<Int>,
}

// The order's times as seen from one end, with a row for each job. The first `known` are up to
// date. From the back, a job's `starts` say how long it is from its leaving a stage to the finish,
// and its `leaves` how long from its starting one.
type Side { line: Line, starts: List<Int>, leaves: List<Int>, known: Size }

pub fn Sequence.new(shop: Shop) -> Sequence {
  claim result.order.is_empty()

  Sequence {
    order: [],
    front: Side(shop, :forward),
    back: Side(shop, :backward),
    start: List.filled(shop.stages.size, 0),
    leave: List.filled(shop.stages.size, 0),
  }
}

// Puts a job in the first of the places that give the earliest finish, and returns that finish.
pub fn Sequence.insert_best(edit self, job: Int) -> Int {
  claim is_permutation(@order, old @order + [job])

  place = @best_place(job)
  @forget_beyond(place.position, @order.size - place.position)
  @order.insert(place.position, job)
  place.finish
}

pub fn Sequence.remove_at(edit self, position: Size) -> Int {
  claim result == (old @order)[position] and @order == (old @order).without(position)

  @forget_beyond(position, @order.size - 1 - position)
  @order.remove(position)
}

pub fn Sequence.set_order(edit self, order: [Int]) {
  claim @order == order

  @forget_beyond(0, 0)
  @order.clear()
  @order.extend(order)
}

// Keeps the times of only this many jobs at each end.
fn Sequence.forget_beyond(edit self, ahead: Size, behind: Size) {
  @front.known = min(@front.known, ahead)
  @back.known = min(@back.known, behind)
}

fn Sequence.best_place(edit self, job: Int) -> Place {
  @front.catch_up(position => @order[position], @order.size)
  @back.catch_up(position => @order[@order.size - 1 - position], @order.size)

  var best = Place { position: 0, finish: Int.max_value() }
  for position in 0..=@order.size {
    previous = @order.get(position - 1)
    @front.line.time_job(
      job,
      previous,
      position,
      @front.starts,
      @front.leaves,
      edit @start,
      edit @leave,
    )
    var finish = @finish_by_stages(job, position)
    if finish < best.finish {
      finish = max(finish, @finish_by_rooms(position, best.finish))
    }

    if finish < best.finish { best = Place { position, finish } }
  }

  best
}

// The earliest finish, given that the next job can't start a stage until the tried job has left it.
fn Sequence.finish_by_stages(self, job: Int, position: Size) -> Int {
  width = @leave.size
  next = @order.get(position) else return @leave[width - 1]
  changeovers = @front.line.changeovers_between(job, next)
  columns = @front.line.columns[..width]
  remaining = @back.leaves[(@order.size - 1 - position) * width..][..width]

  var finish = 0
  for stage, leave in @leave {
    finish = max(finish, leave + changeovers[columns[stage]] + remaining[width - 1 - stage])
  }

  finish
}

// The earliest finish, given that each job behind the tried one needs a place in each room. It gets
// that when a job further ahead starts the next stage. This stops early once it reaches `limit`.
fn Sequence.finish_by_rooms(self, position: Size, limit: Int) -> Int {
  width = @start.size
  var finish = 0
  for stage, places in @front.line.rooms_after {
    if places == 0 or places > @order.size { continue }

    // Counting the tried job, the one at `ahead` makes way for the one at `ahead + places`.
    for ahead in max(position + 1 - places, 0)..=min(position, @order.size - places) {
      start = if ahead == position {
        @start[stage + 1]
      } else {
        @front.starts[ahead * width + stage + 1]
      }

      remaining = @back.starts[(@order.size - ahead - places) * width + width - 1 - stage]
      finish = max(finish, start + remaining)
      if finish >= limit { return finish }
    }
  }

  finish
}

fn Side.new(shop: Shop, direction: Direction) -> Side {
  cells = List.filled(shop.jobs.size * shop.stages.size, 0)
  Side { line: Line(shop, direction), starts: cells, leaves: cells, known: 0 }
}

fn Side.catch_up(edit self, job_at: fn(Int) -> Int, job_count: Size) {
  for position in @known..job_count {
    previous = if position == 0 { none } else { some(job_at(position - 1)) }
    from = position * @line.stage_count
    to = from + @line.stage_count
    @line.time_job(
      job_at(position),
      previous,
      position,
      @starts[..from],
      @leaves[..from],
      edit @starts[from..to],
      edit @leaves[from..to],
    )
  }

  @known = job_count
}
