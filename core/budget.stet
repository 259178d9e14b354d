// How much time a shop's jobs could ever need. Proofs use this to show that no sum overflows.

import ./shop { Job, Stage }

// How long it would take to do one thing at a time, with the longest changeover before each.
pub spec fn total_time(stages: [Stage], jobs: [Job]) -> Int {
  range_list(0, stages.size).sum(at => stage_total(stages, jobs, at))
}

pub spec fn stage_total(stages: [Stage], jobs: [Job], at: Int) -> Int {
  claim result >= 0

  jobs.sum(job => allowance(stages, job, at))
}

pub spec fn allowance(stages: [Stage], job: Job, at: Int) -> Int {
  claim result >= 0

  max(job.times.get(at) else 0, 0) + longest_changeover(stages, job, at)
}

pub spec fn longest_changeover(stages: [Stage], job: Job, at: Int) -> Int {
  claim result >= 0

  stage = stages.get(at) else return 0
  kind = job.kind else return 0
  longest_before(stage.setups, stage.changeovers, kind)
}

pub spec fn longest_before(setups: [Int], changeovers: [List<Int>], kind: Int) -> Int {
  claim result >= 0 and result >= (setups.get(kind) else 0)
  claim every row in changeovers { result >= (row.get(kind) else 0) }

  last = changeovers.last() else return max(setups.get(kind) else 0, 0)
  max(longest_before(setups, changeovers[..changeovers.size - 1], kind), last.get(kind) else 0)
}

pub proof fn total_covers_part(stages: [Stage], jobs: [Job], at: Int, count: Int) {
  require 0 <= at < stages.size, 0 <= count <= jobs.size
  claim range_list(0, at).sum(done => stage_total(stages, jobs, done))
      + stage_total(stages, jobs[..count], at)
    <= total_time(stages, jobs)

  prove stage_total(stages, jobs[..count], at) <= stage_total(stages, jobs, at)
  prove range_list(0, stages.size) == range_list(0, at) + [at] + range_list(at + 1, stages.size)
  prove range_list(at + 1, stages.size).sum(done => stage_total(stages, jobs, done)) >= 0
}
