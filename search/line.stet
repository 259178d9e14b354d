// A shop laid out in flat lists, so that the search can time jobs without allocating.
//
// A shop's rules read the same backward. So if its stages and its order are both reversed, the same
// step that says how early each thing can happen says how long it takes from there to the finish.

import ../core/shop { Shop }

pub type Direction = forward | backward

// No order has this many jobs, so a room of this size never fills.
const unlimited = Int.max_value()

pub type Line {
  pub readonly stage_count: Size,
  pub readonly rooms_after: List<Int>,
  can_wait: List<Bool>,

  // These have a row for each job, with an item for each stage.
  times: List<Int>,
  setups: List<Int>,

  // `changeovers` has a row for each pair of kinds, and `columns` says where in it each stage is.
  // The stages that have no changeovers share column 0, which is all zeros.
  changeovers: List<Int>,
  pub readonly columns: List<Int>,
  column_count: Size,
  kinds: List<Int>,
  kind_count: Size,
}

pub fn Line.new(shop: Shop, direction: Direction) -> Line {
  var stages = List.filled_by(shop.stages.size, stage => Int(stage))
  if direction is :backward { stages.reverse() }

  var times = List<Int>(), setups = List<Int>()
  for index, job in shop.jobs {
    for stage in stages {
      times.push(job.times[stage])
      setups.push(if direction is :forward { shop.changeover(stage, none, index) } else { 0 })
    }
  }

  var rooms_after = List.filled(stages.size, unlimited)
  for at in 1..stages.size {
    rooms_after[at - 1] = shop.stages[max(stages[at - 1], stages[at])].room_before else unlimited
  }

  changing = stages.filter(stage => not shop.stages[stage].changeovers.is_empty())
  (kinds, examples) = number_kinds(shop, not changing.is_empty())
  var changeovers = List<Int>()
  for first in examples {
    for second in examples {
      (previous, job) = if direction is :forward { (first, second) } else { (second, first) }
      changeovers.push(0)
      for stage in changing { changeovers.push(shop.changeover(stage, previous, job)) }
    }
  }

  Line {
    stage_count: stages.size,
    rooms_after,
    can_wait: shop.jobs.map(job => job.can_wait),
    times,
    setups,
    changeovers,
    columns: stages.map(stage => if changing.find(stage) is some(at) { at + 1 } else { 0 }),
    column_count: changing.size + 1,
    kinds,
    kind_count: examples.size,
  }
}

// Numbers just the kinds that are in use. Returns each job's number, and a job of each kind.
fn number_kinds(shop: Shop, kinds_matter: Bool) -> (List<Int>, List<Int>) {
  var numbers = Map<Int?, Int>(), kinds = List<Int>(), examples = List<Int>()
  for index, job in shop.jobs {
    number = numbers.get_or_insert(if kinds_matter { job.kind } else { none }, examples.size)
    if number == examples.size { examples.push(index) }
    kinds.push(number)
  }

  (kinds, examples)
}

// The changeovers between two jobs, to be read through `columns`.
pub fn Line.changeovers_between(self, previous: Int, job: Int) -> [Int] {
  at = (@kinds[previous] * @kind_count + @kinds[job]) * @column_count
  @changeovers[at..at + @column_count]
}

// Works out when a job starts and leaves each stage. `starts` and `leaves` have a row for each of
// the jobs ahead of it, the last of which is `previous`.
pub fn Line.time_job(
  self,
  job: Int,
  previous: Int?,
  position: Size,
  starts: [Int],
  leaves: [Int],
  edit start: [Int],
  edit leave: [Int],
) {
  require start.size == @stage_count, leave.size == @stage_count

  width = @stage_count
  times = @times[job * width..][..width]
  rooms = @rooms_after[..width]

  // Until a stage is reached below, `start` holds the time at which it's ready.
  if previous is some(other) {
    changeovers = @changeovers_between(other, job)
    free = leaves[(position - 1) * width..][..width]
    columns = @columns[..width]
    for stage in 0..width { start[stage] = free[stage] + changeovers[columns[stage]] }
  } else {
    start.copy_from(@setups[job * width..][..width])
  }

  var now = if @can_wait[job] { 0 } else { release_time(start, times) }
  for stage in 0..width {
    now = max(now, start[stage])
    start[stage] = now
    now += times[stage]
    places = rooms[stage]
    if places == 0 {
      now = max(now, start[stage + 1])
    } else if places <= position {
      now = max(now, starts[(position - places) * width + stage + 1])
    }

    leave[stage] = now
  }
}

// The first time from which a job would find every stage ready.
fn release_time(ready: [Int], times: [Int]) -> Int {
  require ready.size == times.size

  var release = 0, lead = 0
  for stage, time in times {
    release = max(release, ready[stage] - lead)
    lead += time
  }

  release
}
