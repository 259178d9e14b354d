// Why no timetable for the same order does anything sooner than a replay. Each of a replay's times
// is forced by an earlier one, in a way that binds every timetable that keeps the rules.

part of replay

proof fn nothing_is_sooner(shop: Shop, timetable: Timetable) {
  require keeps_rules(shop, timetable), are_prompt(shop, timetable.rows)
  claim is_earliest(shop, timetable)

  prove every other: Timetable {
    if keeps_rules(shop, other) and have_same_order(timetable.rows, other.rows) {
      every at, row in timetable.rows { is_no_later(row, other.rows[at]) }
    }
  } by {
    rows_are_no_later(shop, timetable, other, timetable.rows.size)
  }
}

proof fn rows_are_no_later(shop: Shop, timetable: Timetable, other: Timetable, count: Int) {
  require keeps_rules(shop, timetable), are_prompt(shop, timetable.rows)
  require keeps_rules(shop, other), have_same_order(timetable.rows, other.rows)
  require 0 <= count <= timetable.rows.size
  claim every at in 0..count { is_no_later(timetable.rows[at], other.rows[at]) }

  if count > 0 {
    at = count - 1
    rows_are_no_later(shop, timetable, other, at)
    prove every stage in 0..shop.stages.size {
      is_in_time(shop, timetable.rows[..at], other.rows[at], stage)
    } by {
      arrives_at_a_place(shop, other.rows, at, stage)
      cannot_be_early(shop, timetable.rows[..at], other.rows[..at], other.rows[at], stage)
    }

    row_is_no_later(shop, timetable.rows[..at], timetable.rows[at], other.rows[at])
  }
}

// The job neither starts the stage before that's prepared, nor arrives before it has a place there.
spec fn is_in_time(shop: Shop, ahead: [Row], row: Row, stage: Int) -> Bool {
  row.visits[stage].start >= prepared_at(shop, ahead, row.job, stage)
    and row.visits[stage].arrive >= place_at(shop, ahead, row.job, stage)
}

// If a job arrived before the one that's `places` ahead had started, then those two and all between
// them would be in the room together.
proof fn arrives_at_a_place(shop: Shop, rows: [Row], at: Int, stage: Int) {
  require are_sound(shop, rows), no_room_overflows(shop, rows)
  require 0 <= at < rows.size, 0 <= stage < shop.stages.size
  claim rows[at].visits[stage].arrive >= place_at(shop, rows[..at], rows[at].job, stage)

  time = rows[at].visits[stage].arrive
  if shop.stages[stage].room_before is some(places)
      and places <= at
      and time < rows[at - places].visits[stage].start {
    crowd = rows[at - places..at + 1]
    prove every i in at - places..at + 1 { is_waiting(rows[i], stage, time) } by {
      // Jobs never overtake, so each of these has arrived and none has started.
      stay_in_order(shop, rows, i, at, stage)
    }

    prove waiting_count(crowd, stage, time) == places + 1

    // The room would overflow, so this case can't arise.
    prove waiting_count(rows, stage, time) > places
  }
}

proof fn stay_in_order(shop: Shop, rows: [Row], first: Int, second: Int, stage: Int) {
  require are_sound(shop, rows), 0 <= first <= second < rows.size, 0 <= stage < shop.stages.size
  claim rows[first].visits[stage].arrive <= rows[second].visits[stage].arrive
  claim rows[first].visits[stage].start <= rows[second].visits[stage].start
}

// What's too early behind some rows is also too early behind later ones.
proof fn cannot_be_early(shop: Shop, ahead: [Row], later: [Row], row: Row, stage: Int) {
  require every done in ahead { does_its_work(shop, done) }
  require have_same_order(ahead, later), every at, done in ahead { is_no_later(done, later[at]) }
  require does_its_work(shop, row), has_stages_to_itself(shop, later, row)
  require waits_until_available(shop, row), 0 <= stage < shop.stages.size
  require row.visits[stage].arrive >= place_at(shop, later, row.job, stage)
  claim is_in_time(shop, ahead, row, stage)
}

proof fn row_is_no_later(shop: Shop, ahead: [Row], row: Row, other: Row) {
  require every done in ahead { does_its_work(shop, done) }
  require does_its_work(shop, row), waits_only_if_it_can(shop, row), is_prompt(shop, ahead, row)
  require does_its_work(shop, other), waits_only_if_it_can(shop, other), other.job == row.job
  require waits_until_available(shop, other)
  require every stage in 0..shop.stages.size { is_in_time(shop, ahead, other, stage) }
  claim is_no_later(row, other)

  if not shop.jobs[row.job].can_wait {
    prove every stage in 0..shop.stages.size {
      other.visits[stage].start - row.visits[stage].start
        == other.visits[0].start - row.visits[0].start
    }
  }

  // Each stage's times follow from those of the stage before.
  prove every stage in 0..shop.stages.size {
    row.visits[stage].start <= other.visits[stage].start
      and row.visits[stage].leave <= other.visits[stage].leave
  }
}
