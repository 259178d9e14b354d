import flowshop { Job, Options, Shop, Stage, Timetable, plan, plan_from, replay }
import random
import ../search/aim { score_of }
import ../search/greedy { Candidate }
import ./brute_force { outcome }
import ./judges { groups_in_turn, stands_up_to }
import ./model
import ./samples {
  misleading_shop, mixed_shop, print_shop, shuffled, with_due_times, with_late_starts, with_rush,
  with_some_rush,
}

fn ends(timetable: Timetable) -> List<Int> {
  timetable.rows.map(row => row.visits[row.visits.size - 1].end)
}

test "a job that arrives tomorrow doesn't change today's plan" {
  today = print_shop()
  cards = Job { name: "Cards", times: [5, 5], ready: 1440 }
  chosen = plan(Shop(today.stages, today.jobs + [cards]))
  expect chosen.timetable.order() == [2, 1, 0, 3] and ends(chosen.timetable) == [20, 55, 60, 1450]
  expect chosen.supplied_finish == 1450
}

test "a job that's ready doesn't wait for one that isn't" {
  jobs = [0, 1440, 600].map(ready => Job { name: "job", times: [10], ready })
  timetable = plan(Shop([Stage { name: "press" }], jobs)).timetable
  expect timetable.order() == [0, 2, 1] and ends(timetable) == [10, 610, 1450]
}

test "the groups don't run in turn if that finishes later" {
  jobs =
    [(0, 0), (1, 0), (0, 30)].map(((kind, ready)) => Job { name: "job", times: [10], kind, ready })
  timetable = plan(Shop([Stage { name: "press", changeovers: [[0, 1], [50, 0]] }], jobs)).timetable
  expect timetable.order() == [0, 2, 1] and timetable.finish == 51
}

// The first two jobs finish at 13 as they're listed, and at 8 the other way round.
fn with_third_job(ready: Int) -> Shop {
  jobs = [
    Job { name: "A", times: [6, 1] },
    Job { name: "B", times: [1, 6] },
    Job { name: "C", times: [1, 1], ready },
  ]

  Shop([Stage { name: "first" }, Stage { name: "second" }], jobs)
}

test "a job that's ready just as the others finish doesn't begin a group" {
  (ready, order, finish) = each((13, [0, 1, 2], 15), (14, [1, 0, 2], 16))
  chosen = plan(with_third_job(ready))
  expect chosen.timetable.order() == order
  expect chosen.timetable.finish == finish == chosen.supplied_finish
}

test "a rush job in a later group goes first only if the supplied order leaves time for that" {
  shop = with_rush(with_third_job(14), [2])
  listed = plan(shop).timetable
  expect listed.order() == [1, 0, 2] and listed.finish == 16

  led = plan_from(shop, [2, 0, 1])
  expect led.supplied_finish == 28
  expect led.timetable.order() == [2, 1, 0] and led.timetable.finish == 23
}

test "a group that a changeover holds together splits again when it's alone" {
  stages = [Stage { name: "first", changeovers: [[0, 50], [50, 0]] }, Stage { name: "second" }]
  jobs = [
    Job { name: "A", times: [1, 1], kind: 0 },
    Job { name: "B", times: [6, 1], kind: 1, ready: 20 },
    Job { name: "C", times: [1, 6], kind: 1, ready: 20 },
    Job { name: "D", times: [1, 1], kind: 1, ready: 40 },
    Job { name: "E", times: [1, 1], kind: 1, ready: 1000 },
  ]

  chosen = plan(Shop(stages, jobs))
  expect chosen.timetable.order() == [0, 2, 1, 3, 4]
  expect chosen.timetable.finish == 1002 == chosen.supplied_finish
}

test "a plan that keeps only the leading rush jobs first still runs its groups in turn" {
  jobs = [
    Job { name: "A", times: [6, 1], is_rush: true },
    Job { name: "B", times: [1, 6], is_rush: true },
    Job { name: "C", times: [5, 1] },
    Job { name: "D", times: [1, 5] },
    Job { name: "E", times: [1, 1], ready: 30, is_rush: true },
  ]

  timetable = plan(Shop([Stage { name: "first" }, Stage { name: "second" }], jobs)).timetable
  expect timetable.order() == [1, 0, 3, 2, 4] and timetable.finish == 32
}

fn expect_groups_in_turn(shop: Shop, order: [Int], options: Options) {
  in_turn = groups_in_turn(shop, order, options) else return

  chosen = plan_from(shop, order, options)
  rival = replay(shop, in_turn)
  expect stands_up_to(shop, chosen, rival)
  if outcome(chosen.timetable) == outcome(rival) { expect chosen.timetable.order() == in_turn }
}

// The same shop, but its jobs arrive in a few waves, which may run into each other.
fn in_waves(shop: Shop, seed: Int) -> Shop {
  var rng = random.stream(seed, 5)
  (waves, gap) = (rng.between(2, 5), rng.between(1, 150))
  Shop(shop.stages, shop.jobs.map(job => Job { ..job, ready: gap * rng.below(waves) }))
}

test "running the groups in turn never beats a plan, and wins a tie" {
  set_time_limit(120s)
  seed = each(0..120)
  job_count = 2 + seed % 23
  untimed = if seed % 3 == 0 {
    misleading_shop(seed, job_count)
  } else {
    mixed_shop(seed, job_count)
  }

  arriving = each(in_waves(untimed, seed), with_late_starts(untimed, seed))
  unmarked = each(arriving, with_due_times(arriving, seed))

  // The groups can only have the rush jobs first if those arrive early.
  order = shuffled(seed, job_count)
  early = model.as_they_arrive(unmarked, order).first_items(4).filter(job => (job + seed) % 3 != 0)
  shop = each(unmarked, with_rush(unmarked, early), with_some_rush(unmarked, seed))
  expect_groups_in_turn(shop, order, Options { moves: each(0, 40), seed })
}

// As they arrive, the first job is done before the second is ready, and then changeovers hold up
// all the rest. The same goes for the rest when they're alone, and so on.
test "a group that splits again when it's alone gets the order that it would then" {
  jobs = List.filled_by(each(2..=24), at => Job {
    name: "job",
    times: [10],
    kind: at % 2,
    ready: 20 * at,
  })

  unmarked = Shop([Stage { name: "press", changeovers: [[0, 50], [50, 0]] }], jobs)
  shop = with_rush(unmarked, each([], [0], [0, 1, 4]))
  expect_groups_in_turn(shop, shop.listed_order(), Options { moves: each(0, 100) })
}

test "groups that nest deeply do as well as one full search, in these shops" {
  var rng = random.new(each(0..4))
  changeovers = List.filled_by(20, from => {
    List.filled_by(20, to => if from == to { 0 } else { rng.between(40, 90) })
  })

  jobs =
    List.filled_by(100, at => Job { name: "job", times: [10], kind: rng.below(20), ready: 30 * at })
  shop = Shop([Stage { name: "press", changeovers }], jobs)
  moves = each(0, 10, 10_000)
  chosen = plan(shop, Options { moves })
  built = replay(shop, greedy.build(shop))
  start = Candidate { order: built.order(), score: score_of(built) }
  searched = greedy.improve(shop, start, chosen.supplied_finish, moves, 0)
  expect chosen.timetable.finish <= searched.score.finish
}
