// The search for a good order. It's proved to keep each job once and the rush jobs first, but the
// scores that it works out aren't trusted: its answer is replayed.

import random
import ../core/budget { budget_fits, work_budget }
import ../core/orders
import ../core/rules { has_each_job_once, has_rush_first }
import ../core/shop { Shop }
import ./aim { Score }
import ./sequence { Sequence }

// How many jobs each round takes out, and the size of a typical accepted setback, as a share of one
// job's time at one stage. Ruiz and Stützle use 4 and 0.04, but on Taillard's shops these did
// better where there's no room or jobs can't wait, and about as well elsewhere.
pub const jobs_per_round = 8
const setback_share = 0.1

pub data Candidate { order: List<Int>, score: Score }

// Builds an order by best insertion, longest job first (Nawaz, Enscore and Ham). This only seeks an
// early finish, which leaves the most time to trade for less lateness afterward.
pub fn build(shop: Shop) -> List<Int> {
  claim has_each_job_once(result, shop.jobs.size) and has_rush_first(shop, result)
  claim never panics
  claim terminates

  var jobs = shop.listed_order()
  proof orders.listed_order_is_complete(shop.jobs.size)
  prove every job in 0..shop.jobs.size { work_budget(shop, job) <= Int.max_value() } by {
    budget_fits(shop, [job])
  }

  jobs.sort_by_int(job => -shop.jobs[job].times.sum())

  var sequence = Sequence(shop)
  for at, job in jobs {
    invariant sequence.shop == shop and is_permutation(sequence.order, jobs[..at])

    _ = sequence.insert_best(job)
  }

  sequence.order
}

// Reinserts each job for an early finish, last job first, and stops once the order finishes by
// `cap`. So an order that's sorted by due time keeps most of its promises.
pub fn shorten(shop: Shop, order: [Int], cap: Int) -> List<Int> {
  proved require has_each_job_once(order, shop.jobs.size), has_rush_first(shop, order)
  claim has_each_job_once(result, shop.jobs.size) and has_rush_first(shop, result)
  claim never panics
  claim terminates

  var sequence = Sequence(shop)
  sequence.set_order(order)
  for job in reverse order {
    invariant sequence.shop == shop and is_permutation(sequence.order, order)

    position = sequence.order.find(job) else panic("each job is in the order")
    if sequence.insert_best(sequence.remove_at(position)).finish <= cap { break }
  }

  sequence.order
}

// Improves an order by iterated greedy search (Ruiz and Stützle). Each round takes a few jobs out,
// puts each back in its best place, and then moves single jobs until that stops helping.
pub fn improve(shop: Shop, start: Candidate, cap: Int, moves: Size, seed: Int) -> Candidate {
  proved require has_each_job_once(start.order, shop.jobs.size), has_rush_first(shop, start.order)
  claim has_each_job_once(result.order, shop.jobs.size) and has_rush_first(shop, result.order)
  claim never panics
  claim terminates

  if shop.jobs.size < 2 { return start }

  var search = Search {
    sequence: Sequence(shop, cap),
    score: start.score,
    rng: random.new(seed),
    moves_left: moves,
  }

  proof orders.complete_order_size(start.order, shop.jobs.size)
  search.sequence.set_order(start.order)
  search.move_single_jobs()

  var current = search.candidate(), best = current
  span = best.score.finish - opening_time(shop)
  temperature = setback_share * F64(span) / F64(shop.jobs.size + shop.stages.size - 1)
  removals = min(jobs_per_round, shop.jobs.size)
  while search.moves_left >= removals {
    decreases search.moves_left
    invariant search.sequence.shop == shop and is_permutation(search.sequence.order, start.order)
    invariant is_permutation(current.order, start.order) and is_permutation(best.order, start.order)

    search.rebuild(removals)
    search.move_single_jobs()
    if search.score.beats(best.score, cap) { best = search.candidate() }

    // Sometimes going on from a worse order lets the search get out of a dead end.
    setback = search.score.setback(current.score, cap)
    if setback <= 0 or search.rng.float() < (-F64(setback) / temperature).exp() {
      current = search.candidate()
    } else {
      search.sequence.set_order(current.order)
      search.score = current.score
    }
  }

  best
}

// No job can start before this, if the rush jobs are first.
fn opening_time(shop: Shop) -> Int {
  claim result >= 0

  max(shop.stages[0].free, shop.jobs.min_by(job => (not job.is_rush, job.ready))?.ready else 0)
}

type Search { sequence: Sequence, score: Score, rng: random.Rng, moves_left: Size }

fn Search.candidate(self) -> Candidate { Candidate { order: @sequence.order, score: @score } }

fn Search.rebuild(edit self, removals: Size) {
  proved require removals <= @sequence.order.size, removals <= @moves_left
  claim @moves_left == old @moves_left - removals
  claim @sequence.shop == old @sequence.shop
    and is_permutation(@sequence.order, old @sequence.order)

  var removed = List<Int>()
  for _ in 0..removals {
    invariant @sequence.shop == old @sequence.shop
      and is_permutation(@sequence.order + removed, old @sequence.order)

    removed.push(@sequence.remove_at(@rng.below(@sequence.order.size)))
  }

  for at, job in removed {
    invariant @sequence.shop == old @sequence.shop
      and is_permutation(@sequence.order + removed[at..], old @sequence.order)

    @reinsert(job)
  }
}

// A job's old place is among those that are tried, so this never makes the score worse.
fn Search.move_single_jobs(edit self) {
  require not @sequence.order.is_empty()
  claim @moves_left <= old @moves_left
  claim @sequence.shop == old @sequence.shop
    and is_permutation(@sequence.order, old @sequence.order)

  var jobs = copy @sequence.order
  loop {
    decreases @moves_left
    invariant is_permutation(jobs, old @sequence.order)
    invariant @sequence.shop == old @sequence.shop
      and is_permutation(@sequence.order, old @sequence.order)

    before = @score
    @rng.shuffle(edit jobs)
    for job in jobs {
      invariant @sequence.shop == old @sequence.shop
        and is_permutation(@sequence.order, old @sequence.order)

      if @moves_left == 0 { return }
      prove @sequence.order.count_of(job) == jobs.count_of(job) and jobs.count_of(job) > 0
      position = @sequence.order.find(job) else panic("each job is in the order")
      @reinsert(@sequence.remove_at(position))
    }

    if not @score.beats(before, @sequence.cap) { return }
  }
}

fn Search.reinsert(edit self, job: Int) {
  proved require 0 <= job < @sequence.shop.jobs.size, not @sequence.order.has(job), @moves_left > 0

  @score = @sequence.insert_best(job)
  @moves_left -= 1
}
