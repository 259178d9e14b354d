// An order of a whole shop's jobs, which can be read and changed one group at a time.
//
// Three kinds of number meet here. A job is a number in the whole shop, and a position is a place
// in its order. A member is a job's number in a shop of just its group, so if `jobs` lists that
// shop's jobs, then `jobs[member]` is the job.

import ../core/rules { has_each_job_once }

pub type Lineup { pub readonly position_of: List<Int> }

pub fn Lineup.new(order: [Int]) -> Lineup {
  proved require every job in order { 0 <= job < order.size }
  claim result.position_of.size == order.size
  claim never panics

  var position_of = List.filled(order.size, 0)
  for position, job in order { position_of[job] = position }

  Lineup { position_of }
}

// The order that these jobs are in, as members.
pub fn Lineup.member_order(self, jobs: [Int]) -> List<Int> {
  proved require every job in jobs { 0 <= job < @position_of.size }
  claim has_each_job_once(result, jobs.size)
  claim never panics

  members = List.filled_by(jobs.size, member => Int(member))
  members.sorted_by(member => @position_of[jobs[member]])
}

// Reorders jobs that stand together, starting at the position `first`.
pub fn Lineup.set_member_order(edit self, jobs: [Int], members: [Int], first: Size) {
  proved require every job in jobs { 0 <= job < @position_of.size }
  proved require has_each_job_once(members, jobs.size)
  claim @position_of.size == old @position_of.size
  claim never panics

  for ahead, member in members { @position_of[jobs[member]] = first + ahead }
}
