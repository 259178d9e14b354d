// Johnson's rule (1954), which gives the best possible order for a plain two-stage shop.

import ../core/shop { Shop, Stage }

// Returns none unless the shop is plain, since the rule can be wrong for any other.
pub fn best_order(shop: Shop) -> List<Int>? {
  if not is_plain(shop) { return none }

  // Jobs that are quicker at the first stage go first, quickest there first, so that the second
  // stage gets busy soon. The rest follow, ending with the one that's quickest at the second.
  var order = shop.listed_order()
  order.sort_by(job => {
    times = shop.jobs[job].times
    if times[0] < times[1] { (0, times[0]) } else { (1, -times[1]) }
  })

  order
}

fn is_plain(shop: Shop) -> Bool {
  [first, second] = shop.stages else return false

  // The first job never waits, so a room that holds all of the others is as good as unlimited.
  can_fill = second.room_before is some(places) and places < shop.jobs.size - 1
  not can_fill
    and not has_changeovers(first)
    and not has_changeovers(second)
    and shop.jobs.all(job => job.can_wait)
}

fn has_changeovers(stage: Stage) -> Bool {
  stage.setups.any(time => time > 0) or stage.changeovers.any(row => row.any(time => time > 0))
}
