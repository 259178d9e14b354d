// A timetable as text for a person to read.

import unicode
import ./replay { replay }
import ./shop { Shop }
import ./timetable { Delay, Row, Timetable }

pub type ReportError = not_this_shops_timetable

ReportError is Shown {
  fn text(self) -> Text { "the timetable isn't what this shop gives for its order" }
}

pub fn report(shop: Shop, timetable: Timetable) -> Text fails ReportError {
  // A timetable only has numbers, so another shop's would be printed under the wrong names.
  replayed = replay(shop, timetable.order()) catch _ { fail :not_this_shops_timetable }
  if replayed != timetable { fail :not_this_shops_timetable }

  var work: List<List<Text>> = [["Job"] + shop.stages.map(stage => stage.name)]
  for row in timetable.rows { work.push(work_cells(shop, row)) }

  delays = timetable.delays().map(delay => delay_cells(shop, delay))
  delay_lines = if delays.is_empty() {
    "No job waits or blocks.\n"
  } else {
    unicode.format_table(delays, [])
  }

  lateness = if shop.has_due_times() { "{lateness_lines(shop, timetable)}\n" } else { "" }
  "{unicode.format_table(work, [])}\n{delay_lines}\n{lateness}Finished at {timetable.finish}."
}

fn lateness_lines(shop: Shop, timetable: Timetable) -> Text {
  proved require every row in timetable.rows { 0 <= row.job < shop.jobs.size }

  var lines = List<List<Text>>()
  for row in timetable.rows {
    job = shop.jobs[row.job]
    if job.due is some(due) and row.lateness > 0 {
      lines.push(["{job.name} is late by {row.lateness} (due {due})."])
    }
  }

  if lines.is_empty() { return "No job is late.\n" }

  // As a table of one column, these lines can't be broken by a control character in a name.
  "{unicode.format_table(lines, [])}Total lateness {timetable.total_lateness}.\n"
}

fn work_cells(shop: Shop, row: Row) -> List<Text> {
  require 0 <= row.job < shop.jobs.size, row.visits.size == shop.stages.size

  [shop.jobs[row.job].name] + row.visits.map(visit => "{visit.start}-{visit.end}")
}

fn delay_cells(shop: Shop, delay: Delay) -> List<Text> {
  proved require 0 <= delay.job < shop.jobs.size, 0 <= delay.stage < shop.stages.size

  verb = match delay.kind {
    :waits => "waits for"
    :blocks => "blocks"
  }

  ["{delay.from}-{delay.to}", "{shop.jobs[delay.job].name} {verb} {shop.stages[delay.stage].name}"]
}
