// The stages and jobs that a caller describes, and the checks that they have to pass.
//
// Times are whole numbers in any one unit. Jobs, stages and kinds are numbered from 0.

import ./budget {
  allowance, available_by, changeover_budget, changeover_is_budgeted, longest_before, some_jobs_fit,
  stage_total, total_covers_part, total_time, totals_fit,
}
import ./marks { differ_only_in_marks }
import ./orders { has_no_job_twice }

pub data Stage {
  name: Text,

  // How many jobs can wait between the stage before and this one, or none for no limit.
  room_before: Int? = none,

  // changeovers[a][b] is the time between a job of kind a and one of kind b. Empty if none is
  // needed.
  changeovers: List<List<Int>> = [],

  // setups[b] is the time before the very first job, if that's of kind b. Empty if none is needed.
  setups: List<Int> = [],

  // When the stage is done with earlier work. Neither its setup nor a job begins there sooner.
  free: Int = 0,
}

pub data Job {
  name: Text,

  // The time that the job takes at each stage.
  times: List<Int>,

  // The job's position in the stages' changeovers and setups. It's needed if any stage has those.
  kind: Int? = none,

  // If this is false, the job goes straight from each stage to the next.
  can_wait: Bool = true,

  // The job can't start its first stage sooner than this.
  ready: Int = 0,

  // When the job was promised. It's late if it ends its last stage after this.
  due: Int? = none,

  // A plan runs rush jobs before all the others, unless it would then finish later or have more
  // lateness than the supplied order. A replay and a report ignore this.
  is_rush: Bool = false,
}

pub type Shop { pub readonly stages: List<Stage>, pub readonly jobs: List<Job> }
  claim is_well_formed(@stages, @jobs)
  claim totals_fit(@stages, @jobs)

// Callers may match on every case, so a new one would break them. That's why `negative_changeover`
// covers all of a stage's times, and `negative_time` all of a job's.
pub type ShopError =
  | no_stages
  | room_before_first_stage
  | negative_room(stage: Int)
  | negative_changeover(stage: Int)
  | changeovers_not_square(stage: Int)
  | wrong_number_of_times(job: Int)
  | negative_time(job: Int)
  | unknown_kind(job: Int, stage: Int)
  | too_long

ShopError is Shown {
  fn text(self) -> Text {
    match self {
      :no_stages => "a shop needs at least one stage"
      :room_before_first_stage => "rooms are between stages, so stage 0 can't have one before it"
      :negative_room(stage) => "the room before stage {stage} has a negative size"
      :negative_changeover(stage) => "stage {stage} has a negative changeover, setup or free time"
      :changeovers_not_square(stage) => "stage {stage}'s changeovers aren't a square table"
      :wrong_number_of_times(job) => "job {job} needs exactly one time for each stage"
      :negative_time(job) => "job {job} has a negative time"
      :unknown_kind(job, stage) => "job {job} needs a kind that stage {stage}'s tables cover"
      :too_long => "the times and changeovers add up to more than an Int holds"
    }
  }
}

pub fn Shop.new(take stages: List<Stage>, take jobs: List<Job>) -> Shop fails ShopError {
  claim if succeeds { result.stages == old stages and result.jobs == old jobs }
  claim if is_well_formed(old stages, old jobs) { succeeds or fails :too_long }
  claim succeeds == (is_well_formed(old stages, old jobs) and totals_fit(old stages, old jobs))
  claim never panics
  claim terminates

  first = stages.first() else fail :no_stages

  // This most likely means that every room was put on the stage before the one that was meant.
  if first.room_before is not none { fail :room_before_first_stage }

  for index, stage in stages { check_stage(stage, index) }
  for index, job in jobs { check_job(job, index, stages) }
  check_total(stages, jobs)
  Shop { stages, jobs }
}

// The jobs' numbers, in the order that they were given.
pub fn Shop.listed_order(self) -> List<Int> {
  claim result == range_list(0, @jobs.size)

  List.filled_by(@jobs.size, job => Int(job))
}

pub fn Shop.has_due_times(self) -> Bool {
  claim result == any job in @jobs { job.due is not none }

  @jobs.any(job => job.due is not none)
}

pub fn Shop.has_ready_times(self) -> Bool {
  claim result == any job in @jobs { job.ready > 0 }

  @jobs.any(job => job.ready > 0)
}

// The time that a stage needs before a job. With no previous job, that's its setup. Returns none if
// the shop doesn't have that stage or those jobs.
pub fn Shop.changeover(self, stage: Int, previous: Int?, job: Int) -> Int? {
  claim (result is not none)
    == (0 <= stage < @stages.size
      and 0 <= job < @jobs.size
      and if previous is some(other) { 0 <= other < @jobs.size })

  if @stages.get(stage) is none or @jobs.get(job) is none { return none }
  if previous is some(other) and @jobs.get(other) is none { return none }
  changeover_time(self, stage, previous, job)
}

// This isn't a method, since importers can call those.
pub fn changeover_time(shop: Shop, stage: Int, previous: Int?, job: Int) -> Int {
  require 0 <= stage < shop.stages.size, 0 <= job < shop.jobs.size
  require if previous is some(other) { 0 <= other < shop.jobs.size }
  claim 0 <= result <= changeover_budget(shop, job)
  claim never panics

  proof changeover_is_budgeted(shop, stage, job)
  tables = shop.stages[stage]
  before = previous else {
    return if tables.setups.is_empty() { 0 } else { tables.setups[shop.jobs[job].known_kind()] }
  }

  if tables.changeovers.is_empty() { return 0 }
  tables.changeovers[shop.jobs[before].known_kind()][shop.jobs[job].known_kind()]
}

// Whether any changeover is above 0. Setups don't count.
pub fn has_changeovers(stage: Stage) -> Bool {
  stage.changeovers.any(row => row.any(time => time > 0))
}

pub fn has_setups(stage: Stage) -> Bool { stage.setups.any(time => time > 0) }

// The same shop, with just these as its rush jobs.
pub fn with_marks(shop: Shop, marked: [Int]) -> Shop {
  claim differ_only_in_marks(result, shop)
  claim every at, job in result.jobs { job.is_rush == marked.has(at) }
  claim never panics

  rush = Set.of(marked)
  jobs = shop.listed_order().map(at => Job { ..shop.jobs[at], is_rush: rush.has(at) })
  proof marks.totals_still_fit(shop.stages, jobs, shop.jobs)
  Shop { stages: shop.stages, jobs }
}

// Replaces a shop's jobs with these ones from another shop that has the same stages.
pub fn take_jobs(edit shop: Shop, whole: Shop, jobs: [Int]) {
  proved require shop.stages == whole.stages, has_no_job_twice(jobs, whole.jobs.size)
  claim shop.stages == whole.stages and shop.jobs.size == jobs.size
  claim never panics

  proof some_jobs_fit(whole, jobs)
  shop.jobs = jobs.map(job => whole.jobs[job])
}

// How late a job is, if it ends its last stage at this time.
pub fn lateness_at(due: Int?, end: Int) -> Int {
  proved require (due else 0) >= 0, end >= 0

  if due is some(time) { max(end - time, 0) } else { 0 }
}

fn Job.known_kind(self) -> Int {
  @kind else panic("a job has a kind if any stage has a table")
}

fn check_stage(stage: Stage, index: Int) fails ShopError {
  claim succeeds == is_sound_stage(stage)

  if stage.room_before is some(places) and places < 0 { fail :negative_room(index) }
  if stage.free < 0 or stage.setups.any(time => time < 0) { fail :negative_changeover(index) }
  for row in stage.changeovers {
    if row.size != stage.changeovers.size { fail :changeovers_not_square(index) }
    if row.any(time => time < 0) { fail :negative_changeover(index) }
  }
}

fn check_job(job: Job, index: Int, stages: [Stage]) fails ShopError {
  claim succeeds == is_sound_job(job, stages)

  if job.times.size != stages.size { fail :wrong_number_of_times(index) }
  if job.times.any(time => time < 0) { fail :negative_time(index) }
  if job.ready < 0 or (job.due is some(due) and due < 0) { fail :negative_time(index) }
  for at, stage in stages {
    if job.is_missing_from(stage.changeovers.size) or job.is_missing_from(stage.setups.size) {
      fail :unknown_kind(index, at)
    }
  }
}

fn Job.is_missing_from(self, table_size: Int) -> Bool {
  table_size > 0 and not (@kind is some(kind) and 0 <= kind < table_size)
}

// No order takes longer than waiting for every job and stage, and then doing one thing at a time,
// with the longest changeover before each. So if that total fits in an Int, then so does every time
// in a timetable or a search. No job is late by more than that, which limits the total lateness.
fn check_total(stages: [Stage], jobs: [Job]) fails ShopError {
  proved require is_well_formed(stages, jobs)
  claim succeeds or fails :too_long
  claim succeeds == totals_fit(stages, jobs)

  var total =
    max(jobs.map(job => job.ready).max() else 0, stages.map(stage => stage.free).max() else 0)
  for at, stage in stages {
    invariant total
      == available_by(stages, jobs) + range_list(0, at).sum(done => stage_total(stages, jobs, done))

    longest = longest_changeovers(stage)
    spec before = total
    for index, job in jobs {
      invariant total == before + stage_total(stages, jobs[..index], at)

      proof total_covers_part(stages, jobs, at, index + 1)
      changeover = if longest.is_empty() { 0 } else { longest[job.known_kind()] }
      prove changeover + job.times[at] == allowance(stages, job, at)
      total = total.checked_add(changeover) else fail :too_long
      total = total.checked_add(job.times[at]) else fail :too_long
    }
  }

  prove total == total_time(stages, jobs)
  if total.checked_mul(jobs.count(job => job.due is not none)) is none { fail :too_long }
}

// For each kind, the longest changeover or setup that can come before it.
fn longest_changeovers(stage: Stage) -> List<Int> {
  proved require is_sound_stage(stage)
  claim result.size == max(stage.setups.size, stage.changeovers.size)
  claim every kind, time in result {
    time == longest_before(stage.setups, stage.changeovers, kind)
  }

  var longest = copy stage.setups
  longest.grow_to(max(longest.size, stage.changeovers.size), 0)
  for row in stage.changeovers {
    for kind, time in row { longest[kind] = max(longest[kind], time) }
  }

  longest
}

pub spec fn is_well_formed(stages: [Stage], jobs: [Job]) -> Bool {
  stages.size > 0
    and stages[0].room_before is none
    and (every stage in stages { is_sound_stage(stage) })
    and every job in jobs { is_sound_job(job, stages) }
}

spec fn is_sound_stage(stage: Stage) -> Bool {
  (stage.room_before else 0) >= 0
    and stage.free >= 0
    and (every time in stage.setups { time >= 0 })
    and every row in stage.changeovers {
      row.size == stage.changeovers.size and every time in row { time >= 0 }
    }
}

spec fn is_sound_job(job: Job, stages: [Stage]) -> Bool {
  job.times.size == stages.size
    and job.ready >= 0
    and (job.due else 0) >= 0
    and (every time in job.times { time >= 0 })
    and every stage in stages {
      covers(stage.changeovers.size, job) and covers(stage.setups.size, job)
    }
}

// Whether a table of this size is either unused or has an entry for the job.
spec fn covers(kinds: Int, job: Job) -> Bool {
  kinds == 0 or (job.kind is some(kind) and 0 <= kind < kinds)
}
