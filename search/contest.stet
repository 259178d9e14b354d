// The contest among the orders that have the rush jobs first. `best_rush_first` lists them all.

import ../core/replay { OrderError, is_replay, replay }
import ../core/rules {
  has_each_job_once, has_rush_first, is_allowed, is_plain_two_stage, is_unbeatable,
  is_unbeaten_within, jobs_of, keeps_on_a_tie,
}
import ../core/shop { Shop }
import ../core/timetable { Timetable }
import ./aim { can_be_scored, score_of }
import ./batches
import ./every_order
import ./greedy { Candidate, jobs_per_round }
import ./groups { InTurn }
import ./johnson
import ./options { Options }
import ./rush
import ./simple_orders { by_due_time, first_come }

// The best timetable so far. `cap` is the supplied order's finish.
type Contest { leader: Timetable, cap: Int }

// Whether a rival takes the lead if it has the same finish and lateness as the leader.
type Tie = loses_a_tie | wins_a_tie

fn Contest.enter(edit self, take rival: Timetable, tie: Tie) {
  proved require can_be_scored(@leader), can_be_scored(rival)

  takes_the_lead = match tie {
    :loses_a_tie => score_of(rival).beats(score_of(@leader), @cap)
    :wins_a_tie => not score_of(@leader).beats(score_of(rival), @cap)
  }

  if takes_the_lead { @leader = rival }
}

// The best timetable that's found with the rush jobs first. `supplied` is the timetable of `order`.
// If that doesn't have them first, the result may finish later, or have more lateness.
pub fn best_rush_first(
  shop: Shop,
  order: [Int],
  take supplied: Timetable,
  in_turn: InTurn?,
  options: Options,
) -> Timetable fails OrderError {
  proved require has_each_job_once(order, shop.jobs.size), supplied == replay(shop, order)
  proved require groups.is_complete(in_turn, shop)
  claim succeeds and is_replay(shop, result) and has_rush_first(shop, result.order())
  claim if succeeds and has_rush_first(shop, order) { is_allowed(result, replay(shop, order)) }
  claim if succeeds and has_rush_first(shop, order) and in_turn is none {
    keeps_on_a_tie(result, replay(shop, order))
  }

  claim if succeeds {
    is_unbeaten_within(old supplied.finish, result, replay(shop, rush.moved_first(shop, order)))
  }

  claim if succeeds and shop.has_due_times() {
    is_unbeaten_within(old supplied.finish, result, replay(shop, by_due_time(shop, order)))
  }

  claim if succeeds and shop.has_ready_times() {
    is_unbeaten_within(old supplied.finish, result, replay(shop, first_come(shop, order)))
  }

  claim if succeeds and is_plain_two_stage(shop) { is_unbeatable(shop, result.finish) }
  claim never panics
  claim terminates

  cap = supplied.finish
  var contest = Contest { leader: supplied, cap }
  if not rush.are_first(shop, order) {
    contest.leader = replay(shop, rush.moved_first(shop, order))
  }

  if shop.has_due_times() {
    contest.enter(replay(shop, by_due_time(shop, order)), :loses_a_tie)
  }

  if solve_exactly(shop, cap, options.moves) is some(best) {
    contest.enter(best, :loses_a_tie)
  } else {
    contest.enter(replay(shop, search(shop, contest, in_turn, options)), :loses_a_tie)
    if batches.best_order(shop, order, cap, options.moves) is some(batched) {
      contest.enter(replay(shop, batched), :loses_a_tie)
    }
  }

  if shop.has_ready_times() {
    contest.enter(replay(shop, first_come(shop, order)), :loses_a_tie)
  }

  if in_turn is some(known) and rush.are_first(shop, known.order) {
    contest.enter(replay(shop, known.order), :wins_a_tie)
  }

  contest.leader
}

// Uses Johnson's rule, or else tries every order. Returns none if the shop isn't plain and there
// are too few moves.
fn solve_exactly(shop: Shop, cap: Int, moves: Size) -> Timetable? fails OrderError {
  claim succeeds
  claim if succeeds and result is some(best) {
    is_replay(shop, best) and has_rush_first(shop, best.order())
  }

  claim if succeeds and is_plain_two_stage(shop) {
    result is some(best) and is_unbeatable(shop, best.finish) and best.total_lateness == 0
  }

  claim never panics
  claim terminates

  order = johnson.best_order(shop) else try every_order.best_order(shop, cap, moves)
  best = replay(shop, order)
  prove jobs_of(best.rows) == order
  prove if is_plain_two_stage(shop) { is_unbeatable(shop, best.finish) } by {
    johnson.no_order_is_better(shop, best)
  }

  best
}

// Improves the contest's leader, or a fresh order if that's better. The fresh one is built by best
// insertion, unless the groups nest deeply enough to carry on from theirs.
fn search(shop: Shop, contest: Contest, in_turn: InTurn?, options: Options) -> List<Int>
    fails OrderError {
  proved require is_replay(shop, contest.leader), has_rush_first(shop, contest.leader.order())
  proved require groups.is_complete(in_turn, shop)
  claim succeeds and has_each_job_once(result, shop.jobs.size) and has_rush_first(shop, result)
  claim never panics
  claim terminates

  (fresh, moves) = if in_turn is some(known)
      and share_of_moves(options.moves, known.depth) is some(share)
      and rush.are_first(shop, known.order) {
    (copy known.order, share)
  } else {
    (greedy.build(shop), options.moves)
  }

  var start = Candidate { order: contest.leader.order(), score: score_of(contest.leader) }
  score = score_of(replay(shop, fresh))
  if score.beats(start.score, contest.cap) { start = Candidate { order: fresh, score } }

  greedy.improve(shop, start, contest.cap, moves, options.seed).order
}

// 300 jobs in as many levels of groups took about five times as long as one search with this, and
// 100 times with a full search at each level. Their orders were about as good.
const levels_per_share = 4

// Groups can nest about as deep as there are jobs, and each level has had a search. So that the
// time doesn't multiply, the search of a deep shop carries on from the groups' order with a share
// of the moves. Returns none if it needs a search of its own, as it does if that share is too small
// to help.
fn share_of_moves(moves: Size, depth: Size) -> Size? {
  share = moves / (1 + depth / levels_per_share)
  if depth >= levels_per_share and share >= jobs_per_round { share } else { none }
}
