// What makes one order better than another.

import ../core/timetable { Timetable }

// Neither time is negative, so the difference between two scores always fits.
pub data Score { lateness: Int, finish: Int } where lateness >= 0 and finish >= 0

pub const worst_score = Score { lateness: Int.max_value(), finish: Int.max_value() }

pub spec fn can_be_scored(timetable: Timetable) -> Bool {
  timetable.total_lateness >= 0 and timetable.finish >= 0
}

pub fn score_of(timetable: Timetable) -> Score {
  proved require can_be_scored(timetable)

  Score { lateness: timetable.total_lateness, finish: timetable.finish }
}

// A plan may never finish later than the supplied order, or have more lateness.
pub fn Score.is_within(self, supplied: Score) -> Bool {
  @finish <= supplied.finish and @lateness <= supplied.lateness
}

// `cap` is the supplied order's finish. Among orders that finish by then, the least lateness wins,
// and then the earliest finish. A search may pass through others, which are worse the later they
// finish.
pub fn Score.beats(self, other: Score, cap: Int) -> Bool {
  (max(@finish, cap), @lateness, @finish) < (max(other.finish, cap), other.lateness, other.finish)
}

// No order that has at least this much lateness, and finishes after the result, can beat the score.
pub fn Score.latest_rival(self, cap: Int, least_lateness: Int) -> Int {
  claim every other: Score {
    if other.lateness >= least_lateness and other.beats(self, cap) { other.finish <= result }
  }

  if @lateness > least_lateness { return max(@finish, cap) }
  if @lateness == least_lateness or @finish > cap { @finish - 1 } else { -1 }
}

// How much worse this is than another score, in whichever time decides between them.
pub fn Score.setback(self, other: Score, cap: Int) -> Int {
  claim (result > 0) == other.beats(self, cap)

  is_by_lateness = max(@finish, cap) == max(other.finish, cap) and @lateness != other.lateness
  if is_by_lateness { @lateness - other.lateness } else { @finish - other.finish }
}
