// What happens to each job at each stage when the jobs are run in some order.

// One job's stay at one stage. Each span includes its first moment and not its last, so one job can
// start at the time that another leaves.
pub data Visit {
  // How long the stage needs before this job. That can begin once the job before has left.
  changeover: Int,

  // When the job leaves the stage before. At the first stage, this is its start.
  arrive: Int,
  start: Int,
  end: Int,

  // This is after `end` if the job has nowhere to go, and so blocks the stage.
  leave: Int,
}

// A job, by its number in the shop, and its visit to each stage.
pub data Row {
  job: Int,
  visits: List<Visit>,

  // How long after its due time the job ends its last stage. It's 0 if the job isn't late.
  lateness: Int = 0,
}

// The rows are in the order that the jobs run. The clock starts at 0.
pub data Timetable { rows: List<Row>, finish: Int, total_lateness: Int = 0 }

// The jobs' numbers, in the order that they run.
pub fn Timetable.order(self) -> List<Int> {
  claim result.size == @rows.size and every at, row in @rows { result[at] == row.job }

  @rows.map(row => row.job)
}

// A job waits in the room before a stage, or blocks a stage that it's done with, whether or not
// another job needs it yet.
pub type DelayKind = waits | blocks

pub data Delay { job: Int, stage: Int, kind: DelayKind, from: Int, to: Int }

// Every span in which a job stands still, in the order that they begin.
pub fn Timetable.delays(self) -> List<Delay> {
  // A span is listed once for each row that has it, so none is left out, repeated or made up.
  claim every delay: Delay {
    result.count_of(delay) == @rows.count(row => has_delay(row, delay))
  }

  claim every at in 1..result.size { result[at - 1].from <= result[at].from }
  claim never panics
  claim terminates

  var delays = List<Delay>()
  for row in @rows {
    spec earlier = delays
    for stage, visit in row.visits {
      invariant every delay: Delay {
        delays.count_of(delay)
          == earlier.count_of(delay) + Int(delay.stage < stage and has_delay(row, delay))
      }

      if visit.arrive < visit.start {
        delays.push(Delay {
          job: row.job,
          stage,
          kind: :waits,
          from: visit.arrive,
          to: visit.start,
        })
      }

      if visit.end < visit.leave {
        delays.push(Delay { job: row.job, stage, kind: :blocks, from: visit.end, to: visit.leave })
      }
    }
  }

  delays.sort_by_int(delay => delay.from)
  delays
}

// The delay is all of the time that this job spends waiting for that stage, or blocking it.
pub spec fn has_delay(row: Row, delay: Delay) -> Bool {
  visit = row.visits.get(delay.stage) else return false
  delay.job == row.job and delay.from < delay.to and match delay.kind {
    :waits => delay.from == visit.arrive and delay.to == visit.start
    :blocks => delay.from == visit.end and delay.to == visit.leave
  }
}
