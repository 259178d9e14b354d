// A plan's time should depend on how many jobs, stages and moves there are, and on little else. So
// this compares shops of one size.

import flowshop { Job, Options, Shop, Stage }
import random
import ./stopwatch { plan_in_time }

// Two batches, of which the first piles up before the second stage.
fn batches(room: Int?) -> Shop {
  var rng = random.new(1)
  changeovers: List<List<Int>> = [[0, 1_000_000], [1_000_000, 0]]
  stages = [
    Stage { name: "first", changeovers },
    Stage { name: "second", room_before: room, changeovers },
  ]

  jobs = List.filled_by(5000, at => {
    (kind, first, second) = if at < 3750 { (0, 5, 30) } else { (1, 120, 5) }
    Job { name: "job {at}", times: [first + rng.below(3), second + rng.below(3)], kind }
  })

  Shop(stages, jobs)
}

fn arriving_in_turn(shop: Shop) -> Shop {
  Shop(shop.stages, List.filled_by(shop.jobs.size, at => Job { ..shop.jobs[at], ready: 20 * at }))
}

fn long_line(changeovers: List<List<Int>>) -> Shop {
  stage_count = 150_000
  stage = Stage { name: "stage", changeovers }
  job = Job { name: "job", times: List.filled(stage_count, 1), kind: 0 }
  Shop(List.filled(stage_count, stage), [job, job])
}

fn many_kinds(kinds: Size) -> Shop {
  stage = Stage { name: "stage", changeovers: List.filled(kinds, List.filled(kinds, 1)) }
  jobs = List.filled_by(1000, at => Job { name: "job {at}", times: [1, 2, 3], kind: at % kinds })
  Shop([stage, stage, stage], jobs)
}

// Each job is done before the next is ready, unless changeovers hold it up. So the first job is a
// group, and the rest are another that splits in the same way when it's alone.
fn arriving_steadily(gap: Int) -> Shop {
  changeovers = List.filled_by(8, from => List.filled_by(8, to => if from == to { 0 } else { 50 }))
  jobs =
    List.filled_by(200, at => Job { name: "job {at}", times: [10], kind: at % 8, ready: gap * at })
  Shop([Stage { name: "stage", changeovers }], jobs)
}

fn compare(what: Str, shop: Shop, simpler: Shop, ratio: Int = 4, moves: Size = 1000) {
  _ = plan_in_time(what, shop, simpler, ratio, Options { moves })
}

fn main() {
  compare("changeovers at every stage", long_line([[1]]), long_line([]))
  for room in [0, 1, 50, 500, 2000] { compare("a room for {room}", batches(room), batches(none)) }
  compare("ready times", arriving_in_turn(batches(none)), batches(none))
  compare(
    "groups within groups",
    arriving_steadily(20),
    arriving_steadily(10),
    ratio: 10,
    moves: 50_000,
  )

  // A large table doesn't fit in the cache, which costs up to about 7 times, however large it is.
  compare("a kind for each job", many_kinds(1000), many_kinds(1), ratio: 25)
}
