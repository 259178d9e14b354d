// Chooses a plan's timetable. Each group of jobs is planned alone, and then the whole shop. Each of
// those gets the winner of the contest in contest.stet, unless its rush jobs can't all go first.

import ../core/marks
import ../core/replay { OrderError, is_replay, replay }
import ../core/rules {
  has_each_job_once, has_rush_first, is_allowed, is_plain_two_stage, is_unbeatable, keeps_on_a_tie,
  keeps_the_lead,
}
import ../core/shop { Shop, with_marks }
import ../core/timetable { Timetable }
import ./aim { Score, score_of }
import ./contest { best_rush_first }
import ./greedy
import ./groups { InTurn }
import ./options { Options }
import ./rush
import ./simple_orders { by_due_time }

// Here and below, `supplied` is the timetable of `order`.
pub fn best_timetable(
  shop: Shop,
  order: [Int],
  take supplied: Timetable,
  options: Options,
) -> Timetable fails OrderError {
  proved require has_each_job_once(order, shop.jobs.size), supplied == replay(shop, order)

  groups_then_whole(shop, order, supplied, options, best_allowed)
}

// Uses `choose` for each group alone, and then for the whole shop, given the groups in turn.
fn groups_then_whole(
  shop: Shop,
  order: [Int],
  take supplied: Timetable,
  options: Options,
  choose: fn(Shop, [Int], take Timetable, InTurn?, Options) -> Timetable fails OrderError,
) -> Timetable fails OrderError {
  proved require has_each_job_once(order, shop.jobs.size), supplied == replay(shop, order)

  in_turn = groups.run_in_turn(shop, order, (group, members, inner) => {
    choose(group, members, replay(group, members), inner, options).order()
  })

  choose(shop, order, supplied, in_turn, options)
}

// A plan never finishes later than the supplied order, or has more lateness, even for a rush job.
fn best_allowed(
  shop: Shop,
  order: [Int],
  take supplied: Timetable,
  in_turn: InTurn?,
  options: Options,
) -> Timetable fails OrderError {
  proved require has_each_job_once(order, shop.jobs.size), supplied == replay(shop, order)
  proved require groups.is_complete(in_turn, shop)

  limits = score_of(supplied)
  best = best_rush_first(shop, order, supplied, in_turn, options)
  if score_of(best).is_within(limits) { best } else { fall_back(shop, order, limits, options) }
}

// The contest may have missed a way to put the rush jobs first. So this tries three more orders,
// and returns the first that's within the supplied order's limits. Otherwise it settles for keeping
// the leading rush jobs first.
fn fall_back(shop: Shop, order: [Int], limits: Score, options: Options) -> Timetable
    fails OrderError {
  proved require has_each_job_once(order, shop.jobs.size), limits == score_of(replay(shop, order))
  claim succeeds and is_replay(shop, result) and is_allowed(result, replay(shop, order))
  claim if succeeds { keeps_the_lead(shop, result.order(), order) }
  claim if succeeds {
    has_rush_first(shop, result.order())
      or groups.has_several(shop, order)
      or keeps_on_a_tie(result, replay(shop, order))
  }

  claim never panics
  claim terminates

  // With few moves, the sorted order often finishes too late and the built one has too much
  // lateness, though an order between the two would do.
  shortened = replay(shop, greedy.shorten(shop, by_due_time(shop, order), limits.finish))
  if score_of(shortened).is_within(limits) { return shortened }

  unmarked = order_if_marked(shop, order, 0, options)
  if hurry(shop, unmarked, limits) is some(hurried) { return hurried }

  leaders = rush.count_leaders(shop, order)
  led = if leaders == 0 { unmarked } else { order_if_marked(shop, order, leaders, options) }
  proof rush.leaders_stay(shop, led, order, leaders)
  hurry(shop, led, limits) else replay(shop, led)
}

// Moves the rush jobs to the front. Returns none if that isn't within the limits.
fn hurry(shop: Shop, order: [Int], limits: Score) -> Timetable? fails OrderError {
  proved require has_each_job_once(order, shop.jobs.size)

  hurried = replay(shop, rush.moved_first(shop, order))
  if score_of(hurried).is_within(limits) { hurried } else { none }
}

// The order that the shop would get if its rush jobs were just the first `count` that are supplied.
fn order_if_marked(shop: Shop, order: [Int], count: Size, options: Options) -> List<Int>
    fails OrderError {
  proved require has_each_job_once(order, shop.jobs.size), count <= order.size
  claim if succeeds { rush.are_ahead(order[..count], result) }
  claim succeeds and has_each_job_once(result, shop.jobs.size)
  claim if succeeds { is_allowed(replay(shop, result), replay(shop, order)) }
  claim if succeeds and not groups.has_several(shop, order) {
    keeps_on_a_tie(replay(shop, result), replay(shop, order))
  }

  claim never panics
  claim terminates

  remarked = with_marks(shop, order[..count])
  proof rush.marked_are_first(remarked, order, count)

  // The rush jobs are supplied first, here and in each group, so there's no need to fall back.
  supplied = replay(remarked, order)
  chosen = groups_then_whole(remarked, order, supplied, options, best_rush_first).order()

  // Both orders get the same timetables in the real shop, so they compare the same way there.
  proof marks.replays_agree(remarked, shop, order)
  proof marks.replays_agree(remarked, shop, chosen)
  proof groups.marks_are_ignored(remarked, shop, order)
  chosen
}
