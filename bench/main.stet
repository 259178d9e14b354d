// Times a plan for a random shop. Usage: bench JOBS STAGES ROOM plain|mixed
//
// ROOM is a number or "none". A mixed shop has ten kinds of job with changeovers at every stage,
// and one job in ten can't wait.

import flowshop { Job, Shop, Stage }
import random

fn draw(edit rng: random.Rng, count: Size) -> List<Int> {
  List.filled_by(count, _ => rng.between(1, 99))
}

fn random_shop(job_count: Size, stage_count: Size, room: Int?, is_mixed: Bool) -> Shop {
  var rng = random.new(1)
  stages = List.filled_by(stage_count, at => Stage {
    name: "stage {at}",
    room_before: if at == 0 { none } else { room },
    changeovers: List.filled_by(if is_mixed { 10 } else { 0 }, _ => draw(edit rng, 10)),
  })

  jobs = List.filled_by(job_count, at => Job {
    name: "job {at}",
    times: draw(edit rng, stage_count),
    kind: rng.below(10),
    can_wait: not is_mixed or at % 10 != 0,
  })

  Shop(stages, jobs)
}

fn usage() -> u8 {
  Log.line("usage: bench JOBS STAGES ROOM plain|mixed")
  2
}

fn main() -> u8 {
  [jobs, stages, room, mix] = Env.args() else return usage()
  job_count = Size.of(jobs.to_int() else return usage()) else return usage()
  stage_count = Size.of(stages.to_int() else return usage()) else return usage()
  places = room.to_int()
  if (places is none and room != "none") or (mix != "plain" and mix != "mixed") { return usage() }

  shop = random_shop(job_count, stage_count, places, mix == "mixed")
  began = Clock.monotonic()
  plan = flowshop.plan(shop)
  Console.print("{plan.supplied_finish} to {plan.timetable.finish} in {Clock.monotonic() - began}")
  0
}
