// Numbers just the kinds that a shop's jobs have, since its tables may cover many more.

import ../core/shop { Shop }

// Each job's kind, by its new number, and a job of each kind.
pub data Kinds { of_job: List<Int>, examples: List<Int> }

pub fn Kinds.in_use(shop: Shop) -> Kinds {
  claim result.of_job.size == shop.jobs.size and are_in_range(shop, result.of_job, result.examples)
  claim match_examples(shop, result.of_job, result.examples)
  claim never panics

  var numbers = Map<Int?, Int>(), of_job = List<Int>(), examples = List<Int>()
  for index, job in shop.jobs {
    invariant of_job.size == index and are_in_range(shop, of_job, examples)
    invariant every kind, number in numbers {
      0 <= number < examples.size and shop.jobs[examples[number]].kind == kind
    }

    number = numbers.get_or_insert(job.kind, examples.size)
    if number == examples.size { examples.push(index) }
    of_job.push(number)
  }

  Kinds { of_job, examples }
}

// Counts all the jobs as one kind.
pub fn Kinds.ignored(shop: Shop) -> Kinds {
  claim result.of_job.size == shop.jobs.size and are_in_range(shop, result.of_job, result.examples)
  claim never panics

  Kinds {
    of_job: List.filled(shop.jobs.size, 0),
    examples: if shop.jobs.is_empty() { [] } else { [0] },
  }
}

pub spec fn are_in_range(shop: Shop, kinds: [Int], examples: [Int]) -> Bool {
  kinds.size <= shop.jobs.size
    and (every job in examples { 0 <= job < shop.jobs.size })
    and every kind in kinds { 0 <= kind < examples.size }
}

// Each job is of the same kind as the example that stands for it.
pub spec fn match_examples(shop: Shop, kinds: [Int], examples: [Int]) -> Bool {
  every job, kind in kinds { shop.jobs[examples[kind]].kind == shop.jobs[job].kind }
}
