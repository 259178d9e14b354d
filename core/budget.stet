// How much time a shop's jobs could ever need. Proofs use this to show that no sum overflows.

import ./orders { has_no_job_twice }
import ./shop { Job, Shop, Stage }

// An Int can hold any time, and any total lateness.
pub spec fn totals_fit(stages: [Stage], jobs: [Job]) -> Bool {
  total_time(stages, jobs) <= Int.max_value()
    and total_time(stages, jobs) * jobs.count(job => job.due is not none) <= Int.max_value()
}

// How long it would take to wait for every job and stage, and then do one thing at a time, with the
// longest changeover before each.
pub spec fn total_time(stages: [Stage], jobs: [Job]) -> Int {
  available_by(stages, jobs) + range_list(0, stages.size).sum(at => stage_total(stages, jobs, at))
}

// The one latest ready or free time.
pub spec fn available_by(stages: [Stage], jobs: [Job]) -> Int {
  claim result >= 0
  claim every job in jobs { job.ready <= result }
  claim every stage in stages { stage.free <= result }

  max(latest(jobs.map(job => job.ready)), latest(stages.map(stage => stage.free)))
}

spec fn latest(times: [Int]) -> Int {
  claim result >= 0 and every time in times { time <= result }
  claim result == 0 or any time in times { time == result }

  last = times.last() else return 0
  max(latest(times[..times.size - 1]), last)
}

pub spec fn stage_total(stages: [Stage], jobs: [Job], at: Int) -> Int {
  claim result >= 0

  jobs.sum(job => allowance(stages, job, at))
}

pub spec fn allowance(stages: [Stage], job: Job, at: Int) -> Int {
  claim result >= 0

  max(job.times.get(at) else 0, 0) + longest_changeover(stages, job, at)
}

pub spec fn longest_changeover(stages: [Stage], job: Job, at: Int) -> Int {
  claim result >= 0

  stage = stages.get(at) else return 0
  kind = job.kind else return 0
  longest_before(stage.setups, stage.changeovers, kind)
}

pub spec fn longest_before(setups: [Int], changeovers: [List<Int>], kind: Int) -> Int {
  claim result >= 0 and result >= (setups.get(kind) else 0)
  claim every row in changeovers { result >= (row.get(kind) else 0) }

  last = changeovers.last() else return max(setups.get(kind) else 0, 0)
  max(longest_before(setups, changeovers[..changeovers.size - 1], kind), last.get(kind) else 0)
}

pub proof fn total_covers_part(stages: [Stage], jobs: [Job], at: Int, count: Int) {
  require 0 <= at < stages.size, 0 <= count <= jobs.size
  claim available_by(stages, jobs)
      + range_list(0, at).sum(done => stage_total(stages, jobs, done))
      + stage_total(stages, jobs[..count], at)
    <= total_time(stages, jobs)

  prove stage_total(stages, jobs[..count], at) <= stage_total(stages, jobs, at)
}

// Nothing that happens to these jobs is later than this, if they're the first to run.
pub spec fn horizon(shop: Shop, jobs: [Int]) -> Int {
  available_by(shop.stages, shop.jobs) + budget(shop, jobs)
}

pub spec fn budget(shop: Shop, jobs: [Int]) -> Int {
  claim result >= 0

  jobs.sum(job => work_budget(shop, job) + changeover_budget(shop, job))
}

pub spec fn work_budget(shop: Shop, job: Int) -> Int {
  claim result >= 0

  known = shop.jobs.get(job) else return 0
  known.times.sum()
}

// The job's longest changeover at each stage, added up.
pub spec fn changeover_budget(shop: Shop, job: Int) -> Int {
  claim result >= 0

  known = shop.jobs.get(job) else return 0
  range_list(0, shop.stages.size).sum(at => longest_changeover(shop.stages, known, at))
}

pub proof fn changeover_is_budgeted(shop: Shop, stage: Int, job: Int) {
  require 0 <= stage < shop.stages.size, 0 <= job < shop.jobs.size
  claim longest_changeover(shop.stages, shop.jobs[job], stage) <= changeover_budget(shop, job)

  count = shop.stages.size
  prove range_list(0, count) == range_list(0, stage) + [stage] + range_list(stage + 1, count)
}

pub proof fn budget_fits(shop: Shop, jobs: [Int]) {
  require has_no_job_twice(jobs, shop.jobs.size)
  claim horizon(shop, jobs) <= total_time(shop.stages, shop.jobs) <= Int.max_value()

  lower_jobs_fit(shop, jobs, shop.jobs.size)
  sum_by_rows_or_columns(
    range_list(0, shop.stages.size),
    shop.jobs,
    (at, job) => allowance(shop.stages, job, at),
    at => stage_total(shop.stages, shop.jobs, at),
    job => job_total(shop.stages, job),
  )
}

spec fn job_total(stages: [Stage], job: Job) -> Int {
  range_list(0, stages.size).sum(at => allowance(stages, job, at))
}

proof fn lower_jobs_fit(shop: Shop, jobs: [Int], count: Int) {
  require has_no_job_twice(jobs, shop.jobs.size), 0 <= count <= shop.jobs.size
  claim budget(shop, jobs.filter(job => job < count))
    <= shop.jobs[..count].sum(job => job_total(shop.stages, job))

  if count > 0 {
    last = count - 1
    lower_jobs_fit(shop, jobs, last)
    one_more_job(shop, jobs, last)
    totals_agree(shop, last, shop.stages.size)
  }
}

proof fn one_more_job(shop: Shop, jobs: [Int], last: Int) {
  require jobs.count_of(last) <= 1
  claim budget(shop, jobs.filter(job => job < last + 1))
    == budget(shop, jobs.filter(job => job < last))
      + if jobs.count_of(last) == 0 { 0 } else { budget(shop, [last]) }

  if jobs.size > 0 { one_more_job(shop, jobs[..jobs.size - 1], last) }
}

proof fn totals_agree(shop: Shop, job: Int, count: Int) {
  require 0 <= job < shop.jobs.size, 0 <= count <= shop.stages.size

  spec known = shop.jobs[job]
  claim range_list(0, count).sum(at => allowance(shop.stages, known, at))
    == known.times[..count].sum()
      + range_list(0, count).sum(at => longest_changeover(shop.stages, known, at))

  if count > 0 { totals_agree(shop, job, count - 1) }
}

// The most that these jobs' lateness can add up to.
pub spec fn lateness_budget(shop: Shop, jobs: [Int]) -> Int {
  claim result >= 0

  jobs.sum(job => worst_lateness(shop, job))
}

pub spec fn worst_lateness(shop: Shop, job: Int) -> Int {
  claim result >= 0

  known = shop.jobs.get(job) else return 0
  if known.due is none { 0 } else { total_time(shop.stages, shop.jobs) }
}

pub proof fn lateness_fits(shop: Shop, jobs: [Int]) {
  require has_no_job_twice(jobs, shop.jobs.size)
  claim lateness_budget(shop, jobs) <= Int.max_value()

  lower_lateness_fits(shop, jobs, shop.jobs.size)
}

proof fn lower_lateness_fits(shop: Shop, jobs: [Int], count: Int) {
  require has_no_job_twice(jobs, shop.jobs.size), 0 <= count <= shop.jobs.size
  claim lateness_budget(shop, jobs.filter(job => job < count))
    <= total_time(shop.stages, shop.jobs) * shop.jobs[..count].count(job => job.due is not none)

  if count > 0 {
    lower_lateness_fits(shop, jobs, count - 1)
    one_more_late_job(shop, jobs, count - 1)
  }
}

proof fn one_more_late_job(shop: Shop, jobs: [Int], last: Int) {
  require jobs.count_of(last) <= 1
  claim lateness_budget(shop, jobs.filter(job => job < last + 1))
    == lateness_budget(shop, jobs.filter(job => job < last))
      + if jobs.count_of(last) == 0 { 0 } else { worst_lateness(shop, last) }

  if jobs.size > 0 { one_more_late_job(shop, jobs[..jobs.size - 1], last) }
}

// Some of a shop's jobs need no more time than all of them.
pub proof fn some_jobs_fit(shop: Shop, jobs: [Int]) {
  require has_no_job_twice(jobs, shop.jobs.size)
  claim totals_fit(shop.stages, jobs.map(job => shop.jobs[job]))

  all = range_list(0, shop.jobs.size)
  rest = all.filter(job => not jobs.has(job))
  orders.listed_order_is_complete(shop.jobs.size)
  prove is_permutation(jobs + rest, all)
  orders.picks_each_once(shop.jobs, jobs + rest)
  (picked, others) = (jobs.map(job => shop.jobs[job]), rest.map(job => shop.jobs[job]))
  prove (jobs + rest).map(job => shop.jobs[job]) == picked + others
  part_fits(shop.stages, picked, others, shop.jobs)
}

proof fn part_fits(stages: [Stage], jobs: [Job], others: [Job], all: [Job]) {
  require is_permutation(jobs + others, all), totals_fit(stages, all)
  claim totals_fit(stages, jobs)

  prove available_by(stages, jobs) <= available_by(stages, all)

  prove 0 <= total_time(stages, jobs) <= total_time(stages, all)
  prove jobs.count(job => job.due is not none) <= all.count(job => job.due is not none)
}
