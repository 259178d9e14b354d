// Ways to judge a plan against the other orders that it could have chosen.

import flowshop { Options, Plan, Shop, Timetable, plan_from, replay }
import ./brute_force { outcome }
import ./model

// A plan may use this timetable in place of the supplied one.
pub fn is_within(timetable: Timetable, supplied: Timetable) -> Bool {
  timetable.finish <= supplied.finish and timetable.total_lateness <= supplied.total_lateness
}

// What README.md promises of a plan and an order that it's compared with.
pub fn stands_up_to(shop: Shop, chosen: Plan, rival: Timetable) -> Bool {
  if rival.finish > chosen.supplied_finish { return true }

  outcome(chosen.timetable) <= outcome(rival)
    and (rival.total_lateness > chosen.supplied_lateness
      or model.has_rush_first(shop, chosen.timetable.order()))
}

// The groups in turn, each as it's planned in a shop of its own. Returns none unless there are
// several, and that has the rush jobs first.
pub fn groups_in_turn(shop: Shop, order: [Int], options: Options) -> List<Int>? {
  groups = model.groups(shop, order)
  if groups.size < 2 { return none }

  var in_turn = List<Int>()
  for group in groups {
    members = group.sorted()
    alone = Shop(shop.stages, members.map(job => shop.jobs[job]))
    chosen = plan_from(alone, order.filter_map(job => members.find(job)), options)
    in_turn.append(chosen.timetable.order().map(job => members[job]))
  }

  if model.has_rush_first(shop, in_turn) { in_turn } else { none }
}

// The timetable that a plan has to have, if it ties with the supplied one.
pub fn winner_of_tie(shop: Shop, supplied: Timetable, options: Options) -> Timetable {
  in_turn = replay(shop, groups_in_turn(shop, supplied.order(), options) else return supplied)
  if outcome(in_turn) == outcome(supplied) { in_turn } else { supplied }
}
