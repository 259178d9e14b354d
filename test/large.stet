// Plans shops that are too large for the model, and checks what can be checked without it.

import flowshop { Job, Options, Shop, Stage }
import random

data Wrong { what: Text }

fn draw(edit rng: random.Rng, count: Size) -> List<Int> {
  List.filled_by(count, _ => rng.between(1, 99))
}

fn check(shop: Shop, options: Options, expect_optimal: Bool) {
  plan = flowshop.plan(shop, options)
  if plan.timetable.finish >= plan.supplied_finish { fail Wrong { what: "nothing was gained" } }
  if plan.is_optimal != expect_optimal { fail Wrong { what: "the wrong method was used" } }
  if flowshop.replay(shop, plan.timetable.order()) != plan.timetable {
    fail Wrong { what: "the replay differs" }
  }
}

// With the default options, a hundred jobs that are listed latest due first are reversed.
fn check_promises() {
  jobs = List.filled_by(100, at => Job {
    name: "job {at}",
    times: List.filled(5, 10),
    due: 1040 - 10 * at,
  })

  shop = Shop(List.filled(5, Stage { name: "stage" }), jobs)
  timetable = flowshop.plan(shop).timetable
  if timetable.order() != shop.listed_order().reversed() { fail Wrong { what: "a job is late" } }
}

fn main() {
  check_promises()

  var rng = random.new(7)

  // Each job is a kind of its own, so every pair has its own changeover at every stage.
  stages = List.filled_by(20, at => Stage {
    name: "stage {at}",
    room_before: if at % 5 == 0 { none } else { (at % 5 - 1).pow(2) },
    changeovers: List.filled_by(500, _ => draw(edit rng, 500)),
  })

  jobs = List.filled_by(500, at => Job {
    name: "job {at}",
    times: draw(edit rng, 20),
    kind: at,
    can_wait: at % 10 != 0,
  })

  check(Shop(stages, jobs), Options { moves: 2000 }, false)

  pairs = List.filled_by(200_000, at => Job { name: "job {at}", times: draw(edit rng, 2) })
  check(Shop([Stage { name: "first" }, Stage { name: "second" }], pairs), Options {}, true)
}
