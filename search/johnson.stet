// Johnson's rule (1954), which gives the best possible order for a plain two-stage shop.

part johnson_proofs

import ../core/orders
import ../core/rules {
  changeover_needed, does_its_work, has_each_job_once, is_plain_two_stage, is_unbeatable, jobs_of,
  keeps_rules, needs_no_changeover_or_setup,
}
import ../core/shop { Shop, has_changeovers, has_setups }
import ../core/timetable { Row, Timetable }
import ../core/timing { are_prompt, exit_at, is_prompt, prepared_at }

// Returns none unless the shop is plain, since the rule can be wrong for any other.
pub fn best_order(shop: Shop) -> List<Int>? {
  claim (result is not none) == is_plain_two_stage(shop)
  claim if result is some(order) {
    has_each_job_once(order, shop.jobs.size) and follows_rule(shop, order)
  }

  if not is_plain(shop) { return none }

  // Jobs that are quicker at the first stage go first, quickest there first, so that the second
  // stage gets busy soon. The rest follow, ending with the one that's quickest at the second.
  var order = shop.listed_order()
  proof orders.listed_order_is_complete(shop.jobs.size)
  order.sort_by(job => {
    times = shop.jobs[job].times
    if times[0] < times[1] { (0, times[0]) } else { (1, -times[1]) }
  })

  order
}

pub fn is_plain(shop: Shop) -> Bool {
  claim result == is_plain_two_stage(shop)

  [_, second] = shop.stages else return false

  // The first job never waits, so a room that holds all of the others is as good as unlimited.
  can_fill = second.room_before is some(places) and places < shop.jobs.size - 1
  not can_fill
    and shop.stages.all(
      stage => not has_changeovers(stage) and not has_setups(stage) and stage.free == 0
    )
    and shop.jobs.all(
      job => job.can_wait and job.ready == 0 and job.due is none and not job.is_rush
    )
}
