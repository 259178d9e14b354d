// If only one job has a due time, missing it shouldn't make a plan take much longer.

import flowshop { Job, Options, Shop, Stage, Timetable }
import ./stopwatch { plan_in_time }

data Wrong { what: Text }

fn with_due_time(shop: Shop, job: Int, due: Int) -> Shop {
  var jobs = copy shop.jobs
  jobs[job].due = due
  Shop(shop.stages, jobs)
}

// Returns the plan for a job that's late by 1 if it runs first. That may take twice as long as when
// it could just be on time.
fn plan_overdue(what: Str, shop: Shop, job: Int, options: Options) -> Timetable {
  first = flowshop.replay(shop, shop.listed_order().sorted_by(other => other != job))
  end = first.rows[0].visits[shop.stages.size - 1].end
  (overdue, on_time) = (with_due_time(shop, job, end - 1), with_due_time(shop, job, end))
  plan_in_time(what, overdue, on_time, 2, options).timetable
}

fn plain_shop() -> Shop {
  jobs =
    List.filled_by(500, at => Job { name: "job {at}", times: [1 + 37 * at % 99, 1 + 53 * at % 97] })
  Shop([Stage { name: "first" }, Stage { name: "second" }], jobs)
}

// What else may keep the job from ending early, or from running first.
type Hindrance =
  | nothing
  | no_room
  | cannot_wait
  | late_arrival
  | busy_stage
  | changeovers
  | long_setup
  | rush_jobs

fn hindered(job: Int, hindrance: Hindrance) -> Shop {
  shop = plain_shop()
  var stages = copy shop.stages, jobs = copy shop.jobs
  for at, edit other in jobs { other.kind = at % 8 }

  match hindrance {
    :nothing => {}
    :no_room => stages[1].room_before = 0
    :cannot_wait => (stages[1].room_before, jobs[job].can_wait) = (2, false)
    :late_arrival => jobs[job].ready = 12_000
    :busy_stage => stages[1].free = 3000
    :changeovers => {
      stages[0].setups = List.filled(8, 20)
      stages[0].changeovers = List.filled_by(8, from => List.filled_by(8, to => (from - to).abs()))
    }
    :long_setup =>
      stages[0].setups = List.filled_by(8, kind => if kind == job % 8 { 900 } else { 0 })
    :rush_jobs => for at in 0..20 { jobs[25 * at + 1].is_rush = true }
  }

  Shop(stages, jobs)
}

fn main() {
  for hindrance in Hindrance.all {
    for job in [0, 250] {
      _ = plan_overdue("job {job} with {hindrance.name}", hindered(job, hindrance), job, Options {
        moves: 5000,
      })
    }
  }

  timetable = plan_overdue("a plain shop", plain_shop(), 0, Options {})
  if (timetable.rows[0].job, timetable.total_lateness, timetable.finish) != (0, 1, 24_928) {
    fail Wrong { what: "not the best order" }
  }
}
