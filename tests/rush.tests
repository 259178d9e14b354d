import flowshop { Job, Options, Shop, Stage, Timetable, plan, plan_from, replay, report }
import ./brute_force { all_orders, outcome }
import ./fixtures { hundred_equal_jobs }
import ./judges { is_within, winner_of_tie }
import ./model
import ./samples {
  JobCount, each_timing, misleading_shop, mixed_shop, no_search, print_shop, shop_of, shuffled,
  with_rush, with_some_rush,
}

fn spans(timetable: Timetable) -> List<Text> {
  timetable.rows.map(row => row.visits.map(visit => "{visit.start}-{visit.end}").join(", "))
}

fn rush_manual_shop() -> Shop { with_rush(print_shop(), [1]) }

test "a replay runs a rush job where it's told to" {
  shop = rush_manual_shop()
  unmarked = with_rush(shop, [])
  timetable = replay(shop, [0, 1, 2])
  expect timetable.order() == [0, 1, 2] and timetable.finish == 90
  expect timetable == replay(unmarked, [0, 1, 2])
  expect report(shop, timetable) == report(unmarked, timetable)
}

test "no mark changes a replay or its report" (seed: Int, job_count: JobCount) {
  unmarked = each_timing(mixed_shop(seed, job_count), seed)
  shop = with_some_rush(unmarked, seed)
  order = shuffled(seed, job_count)
  timetable = replay(shop, order)
  expect timetable == replay(unmarked, order)
  expect report(shop, timetable) == report(unmarked, timetable)
}

test "a plan runs a rush job first" {
  timetable = plan(rush_manual_shop()).timetable
  expect timetable.order() == [1, 0, 2] and timetable.finish == 70
  expect spans(timetable) == ["0-20, 20-50", "20-45, 50-55", "50-55, 55-70"]
}

test "a new mark does nothing to an earlier plan's order, unless that job is supplied first" {
  unmarked = print_shop()
  earlier = plan(unmarked).timetable
  expect earlier.order() == [2, 1, 0] and earlier.finish == 60

  shop = with_rush(unmarked, [0])
  expect plan_from(shop, earlier.order()).timetable == earlier

  led = plan_from(shop, [0, 2, 1]).timetable
  expect led.order() == [0, 2, 1] and led.finish == 80
}

test "a rush job comes before Johnson's rule" {
  chosen = plan(with_rush(shop_of([[6, 1], [1, 6], [4, 2]]), [2]))
  expect chosen.timetable.order() == [2, 1, 0] and chosen.timetable.finish == 13
  expect not chosen.is_optimal
}

test "both the rush jobs and the others are put in their best order" {
  timetable = plan(with_rush(shop_of([[7, 1], [5, 3], [1, 6], [3, 4]]), [1, 3])).timetable
  expect timetable.order() == [3, 1, 2, 0] and timetable.finish == 18
}

test "a tie goes to the rush job, and otherwise to the supplied order" {
  shop = shop_of([[3], [5]])
  timetable = plan(with_rush(shop, [1])).timetable
  expect timetable.order() == [1, 0] and timetable.finish == 8

  order = each([0, 1], [1, 0])
  expect plan_from(with_rush(shop, [0, 1]), order).timetable.order() == order
}

test "on a tie, the rush jobs and the others each stay as supplied" {
  shop = with_rush(shop_of([[1], [2], [3], [4], [5]]), [0, 3])
  chosen = plan_from(shop, [2, 3, 4, 0, 1], each(no_search, Options {}))
  expect chosen.timetable.order() == [3, 0, 2, 4, 1]
}

test "a rush job comes before a promise" {
  jobs = [
    Job { name: "A", times: [6] },
    Job { name: "B", times: [2], due: 3 },
    Job { name: "C", times: [4], is_rush: true },
  ]

  timetable = plan(Shop([Stage { name: "press" }], jobs)).timetable
  expect timetable.order() == [2, 1, 0] and timetable.finish == 12 and timetable.total_lateness == 3
}

test "the others wait for a rush job that isn't ready" {
  jobs = [
    Job { name: "A", times: [6, 1] },
    Job { name: "B", times: [1, 6], ready: 2, is_rush: true },
  ]
  timetable = plan(Shop([Stage { name: "first" }, Stage { name: "second" }], jobs)).timetable
  expect timetable.order() == [1, 0] and spans(timetable) == ["2-3, 3-9", "3-9, 9-10"]
}

test "two rush jobs in a hundred go first, even with no moves" {
  is_promised = each(false, true)
  shop = hundred_equal_jobs(is_promised, rush: [20, 70])
  timetable = plan(shop, each(no_search, Options { moves: 200 })).timetable
  expect timetable.order()[..2].sorted() == [20, 70] and timetable.finish == 1040
  expect timetable.total_lateness == if is_promised { 1070 } else { 0 }
}

test "a rush job never makes a plan finish later than the supplied order" {
  shop = with_rush(shop_of([[1, 6], [6, 1]]), [1])
  (order, finish) = each(([0, 1], 8), ([1, 0], 13))
  chosen = plan_from(shop, order, each(no_search, Options {}))
  expect chosen.timetable.order() == order and chosen.timetable.finish == finish
  expect not chosen.is_optimal
}

test "a rush job never gives a plan more lateness than the supplied order" {
  jobs = [Job { name: "A", times: [3], due: 3 }, Job { name: "B", times: [5], is_rush: true }]
  shop = Shop([Stage { name: "press" }], jobs)
  (order, lateness) = each(([0, 1], 0), ([1, 0], 5))
  timetable = plan_from(shop, order, each(no_search, Options {})).timetable
  expect timetable.order() == order and timetable.total_lateness == lateness
}

test "a rush job stays first even if the finish and the lateness are both the largest Int" {
  jobs = [
    Job { name: "A", times: [1], due: 0 },
    Job { name: "B", times: [Int.max_value() - 1], is_rush: true },
  ]

  shop = Shop([Stage { name: "press" }], jobs)
  expect plan_from(shop, [1, 0], each(no_search, Options {})).timetable.order() == [1, 0]
}

test "if a rush job can't go first, the supplied order is still improved" {
  chosen = plan(with_rush(shop_of([[2, 6], [1, 6], [9, 1]]), [2]))
  expect chosen.supplied_finish == 15 and not chosen.is_optimal
  expect chosen.timetable.order() == [1, 0, 2] and chosen.timetable.finish == 14
}

test "a few jobs get the best allowed order with the rush jobs first, or else with the leaders first" {
  seed = each(0..150)
  job_count = 1 + seed % 5
  untimed = each(mixed_shop(seed, job_count), misleading_shop(seed, job_count))
  shop = with_some_rush(each_timing(untimed, seed), seed)
  supplied = replay(shop, shuffled(seed, job_count))
  replays = all_orders(supplied.order()).map(order => replay(shop, order))
  allowed = replays.filter(other => is_within(other, supplied))
  rushed = allowed.filter(other => model.has_rush_first(shop, other.order()))
  leading = with_rush(shop, model.leaders(shop, supplied.order()))
  led = allowed.filter(other => model.has_rush_first(leading, other.order()))
  rivals = if rushed.is_empty() { led } else { rushed }

  timetable = plan_from(shop, supplied.order()).timetable
  expect rivals.has(timetable) and outcome(timetable) == rivals.map(outcome).min()
  if rivals.has(supplied) and outcome(supplied) == outcome(timetable) {
    expect timetable
      == winner_of_tie(if rushed.is_empty() { leading } else { shop }, supplied, Options {})
  }
}

test "a plan that gives up is the one with only the leaders marked, and no simple change would do" {
  seed = each(0..300)
  unmarked = each_timing(mixed_shop(seed, 12), seed)
  shop = with_some_rush(unmarked, seed)
  options = Options { moves: each(0, 30) }
  timetable = plan(shop, options).timetable
  if not model.has_rush_first(shop, timetable.order()) {
    leading = with_rush(shop, model.leaders(shop, shop.listed_order()))
    expect timetable == plan(leading, options).timetable
    for tried in [timetable, plan(unmarked, options).timetable] {
      moved = model.rush_moved_first(shop, tried.order())
      expect not is_within(replay(shop, moved), replay(shop, shop.listed_order()))
    }
  }
}

// The first shop needs its sorted order shortened, and the second needs the unmarked shop's plan.
test "with no moves, a rush job goes first even if no sorted or built order allows it" {
  rows = each(
    [(7, 4, 6), (4, 8, 25), (6, 6, 13), (3, 2, 18)],
    [(8, 8, 5), (3, 7, 18), (6, 5, 15), (8, 5, 20)],
  )

  jobs = rows.map(((first, second, due)) => Job { name: "job", times: [first, second], due })
  shop = with_rush(Shop([Stage { name: "first" }, Stage { name: "second" }], jobs), [3])
  timetable = plan(shop, no_search).timetable
  expect timetable.order()[0] == 3 and is_within(timetable, replay(shop, [0, 1, 2, 3]))
}

test "marking a second rush job doesn't send the first one back" {
  jobs = [
    Job { name: "A", times: [6, 1], is_rush: true },
    Job { name: "B", times: [1, 6] },
    Job { name: "C", times: [1, 1], ready: 7, is_rush: each(false, true) },
  ]

  timetable = plan(Shop([Stage { name: "first" }, Stage { name: "second" }], jobs)).timetable
  expect timetable.order() == [0, 1, 2] and timetable.finish == 14
}
