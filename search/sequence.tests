import random
import ../core/replay { replay }
import ../core/timetable { Timetable }
import ../tests/model
import ../tests/samples {
  JobCount, batched_shop, each_timing, mixed_shop, shop_of, shuffled, with_due_times,
  with_late_starts, with_some_rush,
}
import ./rush

fn places_for(job: Int, order: [Int]) -> List<List<Int>> {
  List.filled_by(order.size + 1, position => order[..position] + [job] + order[position..])
}

// The least late of those that finish by the cap, or else the one that finishes first.
fn best_of(tries: [Timetable], cap: Int) -> (List<Int>, Score) {
  in_time = tries.filter(tried => tried.finish <= cap)
  best = in_time.min_by(tried => (tried.total_lateness, tried.finish))
    else tries.min_by(tried => (tried.finish, tried.total_lateness))
    else panic("there's always a place")
  (best.order(), Score { lateness: best.total_lateness, finish: best.finish })
}

// Tries each place by running the whole order through the model.
fn plain_insert(shop: Shop, sequence: Sequence, job: Int) -> (List<Int>, Score) {
  best_of(places_for(job, sequence.order).map(longer => model.run(shop, longer)), sequence.cap)
}

fn capped_as_listed(shop: Shop) -> Sequence {
  Sequence(shop, replay(shop, shop.listed_order()).finish)
}

test "a job goes where trying every place would put it" (seed: Int, job_count: JobCount) {
  shop = each_timing(mixed_shop(seed, job_count), seed)
  var sequence = capped_as_listed(shop)
  for job in shuffled(seed, job_count) {
    expected = plain_insert(shop, sequence, job)
    score = sequence.insert_best(job)
    expect (sequence.order, score) == expected
  }
}

test "it goes there too if only one job has a due time, which may be long past" (
  seed: Int,
  job_count: JobCount,
  due: u8,
) {
  untimed = mixed_shop(seed, job_count)
  started = each(untimed, with_late_starts(untimed, seed))
  var jobs = copy started.jobs
  if edit jobs.first() is some(job) { job.due = each(0, Int(due)) }

  shop = Shop(started.stages, jobs)
  var sequence = capped_as_listed(shop)
  for job in shuffled(seed, job_count) {
    expected = plain_insert(shop, sequence, job)
    score = sequence.insert_best(job)
    expect (sequence.order, score) == expected
  }
}

test "no stale time is used after jobs are removed" (seed: Int, job_count: JobCount) {
  shop = each_timing(mixed_shop(seed, job_count), seed)
  var sequence = capped_as_listed(shop), rng = random.new(seed)
  for round in 0..6 {
    if round % 3 == 0 { sequence.set_order(shuffled(seed +% round, job_count)) }

    count = min(rng.between(1, 3), job_count)
    for job in List.filled_by(count, _ => sequence.remove_at(rng.below(sequence.order.size))) {
      expected = plain_insert(shop, sequence, job)
      score = sequence.insert_best(job)
      expect (sequence.order, score) == expected
    }
  }
}

// The model is too slow for these shops. A replay needs all of a shop's jobs, so they're moved.
test "a job goes where replaying every place would put it, even if large rooms fill up" {
  (starts_late, is_promised) = each((false, false), (true, false), (true, true))
  for seed in 0..400 {
    var shop = batched_shop(seed, 2 + seed % 60)
    if starts_late { shop = with_late_starts(shop, seed) }
    if is_promised { shop = with_due_times(shop, seed) }

    var sequence = capped_as_listed(shop), rng = random.new(seed)
    sequence.set_order(shop.listed_order().sorted_by(job => shop.jobs[job].kind else 0))
    for _ in 0..10 {
      job = sequence.remove_at(rng.below(shop.jobs.size))
      tries = places_for(job, sequence.order).map(order => replay(shop, order))
      score = sequence.insert_best(job)
      expect (sequence.order, score) == best_of(tries, sequence.cap)
    }
  }
}

test "a job goes in the best of the places that keep the rush jobs first" (
  seed: Int,
  job_count: JobCount,
) {
  unmarked = each_timing(each(mixed_shop(seed, job_count), batched_shop(seed, 2 * job_count)), seed)
  shop = with_some_rush(unmarked, seed)
  var sequence = capped_as_listed(shop)
  sequence.set_order(rush.moved_first(shop, shop.listed_order()))
  for position in shuffled(seed, shop.jobs.size) {
    job = sequence.remove_at(position)
    allowed = places_for(job, sequence.order).filter(order => model.has_rush_first(shop, order))
    score = sequence.insert_best(job)
    expect (sequence.order, score)
      == best_of(allowed.map(order => replay(shop, order)), sequence.cap)
  }
}

test "the best finish can be the largest Int" {
  var sequence = Sequence(shop_of([[Int.max_value() - 1, 0], [1, 0]], 1))
  expect sequence.insert_best(0).finish == Int.max_value() - 1
  expect sequence.insert_best(1).finish == Int.max_value()
}
