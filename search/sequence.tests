import random
import ../core/replay { replay }
import ../tests/model
import ../tests/samples {
  JobCount, batched_shop, each_timing, mixed_shop, shop_of, shuffled, with_late_starts,
}

fn places_for(job: Int, order: [Int]) -> List<List<Int>> {
  List.filled_by(order.size + 1, position => order[..position] + [job] + order[position..])
}

// Tries each place by running the whole order through the model.
fn plain_insert(shop: Shop, order: [Int], job: Int) -> (List<Int>, Int) {
  tries = places_for(job, order).map(longer => (longer, model.run(shop, longer).finish))
  tries.min_by(((_, finish)) => finish) else panic("there's always a place")
}

test "a job goes where trying every place would put it" (seed: Int, job_count: JobCount) {
  shop = each_timing(mixed_shop(seed, job_count), seed)
  var sequence = Sequence(shop)
  for job in shuffled(seed, job_count) {
    expected = plain_insert(shop, sequence.order, job)
    finish = sequence.insert_best(job)
    expect (sequence.order, finish) == expected
  }
}

test "no stale time is used after jobs are removed" (seed: Int, job_count: JobCount) {
  shop = each_timing(mixed_shop(seed, job_count), seed)
  var sequence = Sequence(shop), rng = random.new(seed)
  for round in 0..6 {
    if round % 3 == 0 { sequence.set_order(shuffled(seed +% round, job_count)) }

    count = min(rng.between(1, 3), job_count)
    for job in List.filled_by(count, _ => sequence.remove_at(rng.below(sequence.order.size))) {
      expected = plain_insert(shop, sequence.order, job)
      finish = sequence.insert_best(job)
      expect (sequence.order, finish) == expected
    }
  }
}

// The model is too slow for these shops. A replay needs all of a shop's jobs, so they're moved.
test "a job goes where replaying every place would put it, even if large rooms fill up" {
  starts_late = each(false, true)
  for seed in 0..400 {
    var shop = batched_shop(seed, 2 + seed % 60)
    if starts_late { shop = with_late_starts(shop, seed) }

    var sequence = Sequence(shop), rng = random.new(seed)
    sequence.set_order(shop.listed_order().sorted_by(job => shop.jobs[job].kind else 0))
    for _ in 0..10 {
      job = sequence.remove_at(rng.below(shop.jobs.size))
      tries = places_for(job, sequence.order).map(order => (order, replay(shop, order).finish))
      finish = sequence.insert_best(job)
      expect (sequence.order, finish) == tries.min_by(((_, tried)) => tried)
    }
  }
}

test "the best finish can be the largest Int" {
  var sequence = Sequence(shop_of([[Int.max_value() - 1, 0], [1, 0]], 1))
  expect sequence.insert_best(0) == Int.max_value() - 1
  expect sequence.insert_best(1) == Int.max_value()
}
