// The search for a good order. Nothing that it says is trusted: its answer is replayed.

import ../core/shop { Shop }
import ./sequence { Sequence }

pub data Candidate { order: List<Int>, finish: Int }

// Builds an order by best insertion, longest job first (Nawaz, Enscore and Ham).
pub fn build(shop: Shop) -> Candidate {
  var jobs = shop.listed_order()
  jobs.sort_by_int(job => -shop.jobs[job].times.sum())

  var sequence = Sequence(shop), finish = 0
  for job in jobs { finish = sequence.insert_best(job) }

  Candidate { order: sequence.order, finish }
}
