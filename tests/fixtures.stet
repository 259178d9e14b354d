// Samples that the scripts in test/ and the benchmark need too. They can't import a .tests file.

import flowshop { Job, Shop, Stage }
import random

pub fn draw(edit rng: random.Rng, count: Size, least: Int, most: Int) -> List<Int> {
  List.filled_by(count, _ => rng.between(least, most))
}

// A hundred equal jobs, which finish at 1,040 in any order. If they're promised, they're listed
// latest due first, and only the reverse order has none late.
pub fn hundred_equal_jobs(is_promised: Bool, rush: [Int]) -> Shop {
  jobs = List.filled_by(100, at => Job {
    name: "job {at}",
    times: List.filled(5, 10),
    due: if is_promised { 1040 - 10 * at } else { none },
    is_rush: rush.has(at),
  })

  Shop(List.filled(5, Stage { name: "stage" }), jobs)
}
