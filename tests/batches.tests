import flowshop { Job, Options, Shop, Stage, plan, plan_from, replay }
import random
import ./fixtures { draw }
import ./judges { stands_up_to }
import ./model
import ./samples { each_timing, shuffled, with_rush }

fn ten_of_each_kind(stage_count: Size, changeovers: List<List<Int>>, time: Int) -> Shop {
  jobs = List.filled_by(10 * changeovers.size, at => Job {
    name: "job {at}",
    times: List.filled(stage_count, time),
    kind: at / 10,
  })

  Shop(List.filled(stage_count, Stage { name: "stage", changeovers }), jobs)
}

test "three batches are put in their best order" {
  shop = ten_of_each_kind(1, [[0, 5, 60], [5, 0, 60], [5, 60, 0]], 1)
  timetable = plan(shop).timetable
  expect timetable.finish == 40
  expect timetable.order().map(job => job / 10) == [2, 0, 1].flat_map(kind => List.filled(10, kind))
}

test "three batches need a move for each of their six orders" {
  shop = ten_of_each_kind(1, [[0, 5, 60], [5, 0, 60], [5, 60, 0]], 1)
  listed = shop.listed_order()
  enough = plan(shop, Options { moves: 6 }).timetable
  expect enough.order() == listed[20..] + listed[..20] and enough.finish == 40

  too_few = plan(shop, Options { moves: 5 }).timetable
  expect too_few.order() == listed and too_few.finish == 95
}

test "a rush job goes first if reordering the batches allows that" {
  changeovers: List<List<Int>> = [
    [0, 30, 60, 50],
    [50, 0, 40, 50],
    [90, 10, 0, 20],
    [30, 60, 30, 0],
  ]
  chosen = plan(with_rush(ten_of_each_kind(2, changeovers, 10), [30]))
  expect chosen.timetable.order()[0] == 30
  expect chosen.timetable.finish == 500 and chosen.supplied_finish == 500
}

// The tables cover eight kinds, of which the jobs use only some. Changeovers outweigh the work.
fn shop_with_kinds(seed: Int, kind_count: Size, job_count: Size) -> Shop {
  var rng = random.new(seed)
  stages = List.filled_by(rng.between(1, 3), at => Stage {
    name: "stage {at}",
    room_before: if at > 0 and rng.chance(0.5) { rng.below(3) } else { none },
    changeovers: List.filled_by(8, from => {
      List.filled_by(8, to => if from == to { 0 } else { rng.between(10, 90) })
    }),
    setups: if rng.chance(0.3) { draw(edit rng, 8, 0, 90) } else { [] },
  })

  kinds = shuffled(seed, 8)
  jobs = List.filled_by(job_count, at => Job {
    name: "job {at}",
    times: draw(edit rng, stages.size, 0, 5),
    kind: kinds[at % kind_count],
    can_wait: rng.chance(0.9),
  })

  Shop(stages, jobs)
}

// Six kinds have 720 orders, so these are the fewest moves with which all of them are tried.
test "no order of up to six batches beats a plan" {
  seed = each(0..18)
  kind_count = 1 + seed % 6
  job_count = 10 * kind_count
  unmarked = each_timing(shop_with_kinds(seed, kind_count, job_count), seed)
  shop = each(unmarked, with_rush(unmarked, [seed % job_count, job_count - 1]))
  order = shuffled(seed, job_count)
  chosen = plan_from(shop, order, Options { moves: 720 })
  for batched in model.batch_orders(shop, order) {
    expect stands_up_to(shop, chosen, replay(shop, model.rush_moved_first(shop, batched)))
  }
}
