// Plans shops that are too large for the model, and checks what can be checked without it.

import flowshop { Job, Options, Shop, Stage }
import random
import ../tests/brute_force { best_outcome, outcome }
import ../tests/fixtures { draw, hundred_equal_jobs }

data Wrong { what: Text }

fn check(shop: Shop, options: Options, expect_optimal: Bool) {
  plan = flowshop.plan(shop, options)
  if plan.timetable.finish >= plan.supplied_finish { fail Wrong { what: "nothing was gained" } }
  if plan.is_optimal != expect_optimal { fail Wrong { what: "the wrong method was used" } }
  if flowshop.replay(shop, plan.timetable.order()) != plan.timetable {
    fail Wrong { what: "the replay differs" }
  }
}

// With the default options, a hundred jobs that are listed latest due first are reversed.
fn check_promises() {
  shop = hundred_equal_jobs(is_promised: true, rush: [])
  timetable = flowshop.plan(shop).timetable
  if timetable.order() != shop.listed_order().reversed() { fail Wrong { what: "a job is late" } }
}

// With the default options, two rush jobs in a hundred go first.
fn check_rush(is_promised: Bool, lateness: Int) {
  timetable = flowshop.plan(hundred_equal_jobs(is_promised, rush: [20, 70])).timetable
  if timetable.order()[..2].sorted() != [20, 70] { fail Wrong { what: "a rush job isn't first" } }
  if outcome(timetable) != (lateness, 1040) {
    fail Wrong { what: "not the best order behind the rush jobs" }
  }
}

fn check_nine_jobs(rush: [Int]) {
  var rng = random.new(9)
  stages = List.filled_by(3, at => Stage {
    name: "stage {at}",
    room_before: if at == 0 { none } else { at - 1 },
    changeovers: List.filled_by(9, _ => draw(edit rng, 9, 1, 99)),
    free: rng.below(200),
  })

  jobs = List.filled_by(9, at => Job {
    name: "job {at}",
    times: draw(edit rng, 3, 1, 99),
    kind: at,
    ready: rng.below(400),
    due: rng.below(1000),
    is_rush: rush.has(at),
  })

  shop = Shop(stages, jobs)
  plan = flowshop.plan(shop)
  if outcome(plan.timetable) != best_outcome(shop, plan.supplied_finish) {
    fail Wrong { what: "not the best order" }
  }
}

fn main() {
  check_promises()
  check_rush(is_promised: false, lateness: 0)
  check_rush(is_promised: true, lateness: 1070)
  check_nine_jobs(rush: [])
  check_nine_jobs(rush: [2, 5, 8])
  check_nine_jobs(rush: [4])

  var rng = random.new(7)

  // Each job is a kind of its own, so every pair has its own changeover at every stage.
  stages = List.filled_by(20, at => Stage {
    name: "stage {at}",
    room_before: if at % 5 == 0 { none } else { (at % 5 - 1).pow(2) },
    changeovers: List.filled_by(500, _ => draw(edit rng, 500, 1, 99)),
  })

  jobs = List.filled_by(500, at => Job {
    name: "job {at}",
    times: draw(edit rng, 20, 1, 99),
    kind: at,
    can_wait: at % 10 != 0,
  })

  check(Shop(stages, jobs), Options { moves: 2000 }, false)

  pairs = List.filled_by(200_000, at => Job { name: "job {at}", times: draw(edit rng, 2, 1, 99) })
  check(Shop([Stage { name: "first" }, Stage { name: "second" }], pairs), Options {}, true)
}
