// Times a plan for a random shop. Usage: bench JOBS STAGES ROOM plain|mixed|promised
//
// ROOM is a number or "none". A mixed shop has ten kinds of job with changeovers at every stage,
// and one job in ten can't wait. A promised one is plain, but each job has a due time.

import flowshop { Job, Shop, Stage }
import random
import ../tests/fixtures { draw }

type Mix = plain | mixed | promised

fn random_shop(job_count: Size, stage_count: Size, room: Int?, mix: Mix) -> Shop {
  is_mixed = mix is :mixed
  var rng = random.new(1)
  stages = List.filled_by(stage_count, at => Stage {
    name: "stage {at}",
    room_before: if at == 0 { none } else { room },
    changeovers: List.filled_by(if is_mixed { 10 } else { 0 }, _ => draw(edit rng, 10, 1, 99)),
  })

  jobs = List.filled_by(job_count, at => Job {
    name: "job {at}",
    times: draw(edit rng, stage_count, 1, 99),
    kind: rng.below(10),
    can_wait: not is_mixed or at % 10 != 0,
    due: if mix is :promised { rng.below(50 * (job_count + stage_count)) } else { none },
  })

  Shop(stages, jobs)
}

fn usage() -> u8 {
  Log.line("usage: bench JOBS STAGES ROOM plain|mixed|promised")
  2
}

fn main() -> u8 {
  [jobs, stages, room, mix_name] = Env.args() else return usage()
  job_count = Size.of(jobs.to_int() else return usage()) else return usage()
  stage_count = Size.of(stages.to_int() else return usage()) else return usage()
  places = room.to_int()
  if places is none and room != "none" { return usage() }
  mix = Mix.all.first_where(known => mix_name == known.name) else return usage()

  shop = random_shop(job_count, stage_count, places, mix)
  began = Clock.monotonic()
  plan = flowshop.plan(shop)
  Console.print("{plan.supplied_finish} to {plan.timetable.finish} in {Clock.monotonic() - began}")
  if mix is :promised {
    Console.print("lateness {plan.supplied_lateness} to {plan.timetable.total_lateness}")
  }

  0
}
