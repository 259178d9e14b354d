// Shops for tests to run on.

import flowshop { Job, Options, Shop, Stage }
import random
import ./fixtures { draw }

pub type JobCount = Int where 0 <= it <= 12

pub const no_search = Options { moves: 0 }

// A shop with some mix of rooms, changeovers and jobs that can't wait. Its times are small, so that
// ties and zeros are common.
pub fn mixed_shop(seed: Int, job_count: Size) -> Shop {
  var rng = random.new(seed), stages = List<Stage>(), jobs = List<Job>()
  stage_count = rng.between(1, 5)
  kinds = rng.between(1, 4)
  for at in 0..stage_count {
    var stage = Stage { name: "stage {at}" }
    if at > 0 and rng.chance(0.8) { stage.room_before = rng.below(5) }
    if rng.chance(0.3) { stage.setups = draw(edit rng, kinds, 0, 9) }
    if rng.chance(0.4) {
      for _ in 0..kinds { stage.changeovers.push(draw(edit rng, kinds, 0, 9)) }
    }

    stages.push(stage)
  }

  // Large rooms only fill up if some stages are much slower than others.
  longest = draw(edit rng, stage_count, 0, 4).map(n => 1 + n * n)
  hurry = F64(rng.below(4)).powi(2) / 12.0
  for at in 0..job_count {
    times = longest.map(limit => rng.between(0, limit))
    jobs.push(Job {
      name: "job {at}",
      times,
      kind: rng.below(kinds),
      can_wait: not rng.chance(hurry),
    })
  }

  Shop(stages, jobs) catch e { panic("{e}") }
}

// The same shop, but some jobs may be ready late and some stages may be busy at first.
pub fn with_late_starts(shop: Shop, seed: Int) -> Shop {
  var rng = random.stream(seed, 2), stages = copy shop.stages, jobs = copy shop.jobs
  span = rough_span(shop)
  (busy_share, late_share) = (F64(rng.below(3)) / 3.0, F64(rng.below(4)) / 3.0)
  for edit stage in stages {
    if rng.chance(busy_share) { stage.free = rng.between(0, span / 2) }
  }

  for edit job in jobs {
    if rng.chance(late_share) { job.ready = rng.between(0, span) }
  }

  Shop(stages, jobs) catch e { panic("{e}") }
}

// The same shop, but some or all of its jobs are promised.
pub fn with_due_times(shop: Shop, seed: Int) -> Shop {
  var rng = random.stream(seed, 3), jobs = copy shop.jobs
  span = rough_span(shop) * rng.between(1, 3)
  share = F64(rng.between(1, 3)) / 3.0
  for edit job in jobs {
    if rng.chance(share) { job.due = rng.between(0, span) }
  }

  Shop(shop.stages, jobs) catch e { panic("{e}") }
}

// The same shop, but just these are its rush jobs.
pub fn with_rush(shop: Shop, rush: List<Int>) -> Shop {
  jobs = List.filled_by(shop.jobs.size, at => Job { ..shop.jobs[at], is_rush: rush.has(at) })
  Shop(shop.stages, jobs) catch e { panic("{e}") }
}

// The same shop, but any number of its jobs may be rush jobs.
pub fn with_some_rush(shop: Shop, seed: Int) -> Shop {
  var rng = random.stream(seed, 4)
  share = F64(rng.between(1, 3)) / 4.0
  with_rush(shop, shop.listed_order().filter(_ => rng.chance(share)))
}

// About how long the jobs take, if none is held up.
fn rough_span(shop: Shop) -> Int { 5 + shop.jobs.sum(job => job.times.max() else 0) }

// Runs a test on this shop as it is, with late starts, with due times, and with both.
pub fn each_timing(shop: Shop, seed: Int) -> Shop {
  started = each(shop, with_late_starts(shop, seed))
  each(started, with_due_times(started, seed))
}

// Each pair of jobs has its own changeovers, which outweigh the work. So the best order of some of
// the jobs is a poor guide to the best order of them all.
pub fn misleading_shop(seed: Int, job_count: Size) -> Shop {
  var rng = random.new(seed)
  stages = List.filled_by(3, at => Stage {
    name: "stage {at}",
    room_before: if at == 0 { none } else { rng.below(3) },
    changeovers: List.filled_by(job_count, _ => draw(edit rng, job_count, 0, 99)),
  })

  jobs = List.filled_by(job_count, at => Job {
    name: "job {at}",
    times: draw(edit rng, 3, 0, 3),
    kind: at,
    can_wait: rng.chance(0.7),
  })

  Shop(stages, jobs) catch e { panic("{e}") }
}

// Two kinds of job, which are slow at alternate stages and take long to change between. So they run
// in batches, and even a large room fills up.
pub fn batched_shop(seed: Int, job_count: Size) -> Shop {
  var rng = random.new(seed)
  stages = List.filled_by(rng.between(2, 4), at => Stage {
    name: "stage {at}",
    room_before: if at == 0 { none } else { rng.between(0, job_count) / rng.between(1, 4) },
    changeovers: [[0, rng.below(200)], [rng.below(200), 0]],
    setups: draw(edit rng, 2, 0, if rng.chance(0.5) { 0 } else { 500 }),
  })

  jobs = List.filled_by(job_count, at => {
    kind = rng.below(2)
    times = List.filled_by(stages.size, stage => rng.below(if stage % 2 == kind { 3 } else { 40 }))
    Job { name: "job {at}", times, kind, can_wait: rng.chance(0.97) }
  })

  Shop(stages, jobs) catch e { panic("{e}") }
}

// A shop whose jobs are given by their times, with the same room between all of its stages.
pub fn shop_of(times: List<List<Int>>, room: Int? = none) -> Shop {
  stages = List.filled_by(times[0].size, at => Stage {
    name: "stage {at}",
    room_before: if at == 0 { none } else { room },
  })

  jobs = List.filled_by(times.size, at => Job { name: "job {at}", times: times[at] })
  Shop(stages, jobs) catch e { panic("{e}") }
}

// The example in README.md.
pub fn print_shop() -> Shop {
  stages = [Stage { name: "press" }, Stage { name: "bindery", room_before: 0 }]
  jobs = [
    Job { name: "Posters", times: [25, 5] },
    Job { name: "Manual", times: [20, 30] },
    Job { name: "Menus", times: [5, 15], can_wait: false },
  ]

  Shop(stages, jobs) catch e { panic("{e}") }
}

// The same three print runs, which can't all be on time.
pub fn promised_print_shop() -> Shop {
  shop = print_shop()
  dues = [30, 70, 40]
  jobs = List.filled_by(3, at => Job { ..shop.jobs[at], due: dues[at] })
  Shop(shop.stages, jobs) catch e { panic("{e}") }
}

pub fn shuffled(seed: Int, job_count: Size) -> List<Int> {
  var order = List.filled_by(job_count, job => Int(job)), rng = random.stream(seed, 1)
  rng.shuffle(edit order)
  order
}

// One of Taillard's benchmark shops, from the seed and the generator in his 1993 paper.
pub fn taillard_shop(seed: Int, job_count: Size, stage_count: Size) -> Shop {
  var times = List.filled(job_count, List<Int>()), state = seed
  for _ in 0..stage_count {
    for edit row in times {
      state = state * 16_807 % 2_147_483_647
      row.push(1 + state * 99 / 2_147_483_647)
    }
  }

  shop_of(times)
}
