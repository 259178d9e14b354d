// Tries every order of a few jobs. It isn't a .tests file, since test/large.stet uses it too.

import flowshop { Shop, Timetable, replay }

pub fn all_orders(jobs: [Int]) -> List<List<Int>> {
  max_depth 10

  if jobs.is_empty() { return [[]] }
  jobs.flat_map(first => all_orders(jobs.filter(job => job != first)).map(rest => [first] + rest))
}

// What a plan seeks to make least.
pub fn outcome(timetable: Timetable) -> (Int, Int) { (timetable.total_lateness, timetable.finish) }

// The best outcome of the orders that have the rush jobs first, and finish by `cap`.
pub fn best_outcome(shop: Shop, cap: Int = Int.max_value()) -> (Int, Int)? {
  fronts = all_orders(shop.listed_order().filter(job => shop.jobs[job].is_rush))
  backs = all_orders(shop.listed_order().filter(job => not shop.jobs[job].is_rush))
  outcomes = fronts.flat_map(front => backs.map(back => outcome(replay(shop, front[..] + back))))
  outcomes.filter(((_, finish)) => finish <= cap).min()
}

expect all_orders([]).size == 1 and Set.of(all_orders([3, 1, 4, 2])).size == 24
