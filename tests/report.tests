import flowshop { Delay, Job, Options, ReportError, Shop, Stage, plan, replay, report }
import ./model
import ./samples { JobCount, each_timing, mixed_shop, promised_print_shop, shop_of, shuffled }

test "a report shows the work, and then who waits and who blocks" {
  shop = shop_of([[1, 5], [1, 5], [1, 5]], 1)
  timetable = replay(shop, [2, 0, 1])
  expect timetable.delays()[1] == Delay { job: 1, stage: 0, kind: :blocks, from: 3, to: 6 }
  expect report(shop, timetable) == """
    Job    stage 0  stage 1
    job 2  0-1      1-6
    job 0  1-2      6-11
    job 1  2-3      11-16

    2-6   job 0 waits for stage 1
    3-6   job 1 blocks stage 0
    6-11  job 1 waits for stage 1

    Finished at 16.
    """
}

test "a report says so if nothing is delayed" {
  shop = shop_of([[3]])
  expect report(shop, replay(shop, [0])) == """
    Job    stage 0
    job 0  0-3

    No job waits or blocks.

    Finished at 3.
    """
}

test "a name can't add a line to a report, or put its columns out of line" {
  jobs = [Job { name: "a\nb", times: [1] }, Job { name: "名刺", times: [2] }]
  shop = Shop([Stage { name: "press" }], jobs)
  text = report(shop, replay(shop, [0, 1]))
  expect text.starts_with("Job   press\na\u{FFFD}b   0-1\n名刺  1-3\n")
}

test "a report lists the late jobs in running order, and then their total" {
  shop = promised_print_shop()
  expect report(shop, replay(shop, [1, 0, 2])) == """
    Job      press  bindery
    Manual   0-20   20-50
    Posters  20-45  50-55
    Menus    50-55  55-70

    45-50  Posters blocks press

    Posters is late by 25 (due 30).
    Menus is late by 30 (due 40).
    Total lateness 55.

    Finished at 70.
    """
}

test "a report says so if every due time is met" {
  shop = Shop([Stage { name: "press" }], [Job { name: "A", times: [3], due: 3 }])
  text = report(shop, replay(shop, [0]))
  expect text.ends_with("No job waits or blocks.\n\nNo job is late.\n\nFinished at 3.")
}

test "a late job's name can't add a line to a report" {
  shop = Shop([Stage { name: "press" }], [Job { name: "a\nb", times: [3], due: 1 }])
  expect report(shop, replay(shop, [0])).contains("\n\na\u{FFFD}b is late by 2 (due 1).\n")
}

test "a timetable of a shop with other jobs or stages is refused" {
  timetable = replay(shop_of([[1, 5], [2, 3]]), [1, 0])
  other = each(
    shop_of([[1, 5]]),
    shop_of([[1, 5], [2, 3], [4, 4]]),
    shop_of([[1], [2]]),
    shop_of([[1, 5, 0], [2, 3, 0]]),
    shop_of([[1, 5], [2, 3]], 0),
  )
  expect report(other, timetable) fails :not_this_shops_timetable
}

test "a timetable isn't printed under the names of the same jobs, listed in another order" {
  shop = shop_of([[1, 5], [2, 3]])
  relisted = Shop(shop.stages, shop.jobs.reversed())
  expect report(relisted, replay(shop, [0, 1])) fails :not_this_shops_timetable
}

test "a timetable that was edited is refused" {
  shop = shop_of([[1, 5], [2, 3]])
  var timetable = replay(shop, [0, 1])
  match each(0..6) {
    0 => timetable.finish -= 1
    1 => timetable.rows[0].job = -1
    2 => timetable.rows[1].visits.clear()
    3 => timetable.rows[0].lateness = 1
    4 => timetable.total_lateness = 1
    else => timetable.rows.truncate(1)
  }

  expect report(shop, timetable) fails :not_this_shops_timetable
}

test "a plan can be reported, even by a shop that's described again" (
  seed: Int,
  job_count: JobCount,
) {
  timetable = plan(mixed_shop(seed, job_count), Options { moves: 20 }).timetable
  expect report(mixed_shop(seed, job_count), timetable).ends_with("at {timetable.finish}.")
}

expect "{ReportError.not_this_shops_timetable}"
  == "the timetable isn't what this shop gives for its order"

test "a job's delays are all of its time in the shop that isn't work" (
  seed: Int,
  job_count: JobCount,
) {
  shop = each_timing(mixed_shop(seed, job_count), seed)
  timetable = replay(shop, shuffled(seed, job_count))
  delays = timetable.delays()
  expect delays.map(delay => delay.from).is_sorted() and delays.all(delay => delay.from < delay.to)
  for row in timetable.rows {
    in_shop = row.visits[row.visits.size - 1].leave - row.visits[0].start
    delayed = delays.filter(delay => delay.job == row.job).sum(delay => delay.to - delay.from)
    expect in_shop == shop.jobs[row.job].times.sum() + delayed
  }
}

test "each delay's stage, kind and times are what watching each tick shows" (
  seed: Int,
  job_count: JobCount,
) {
  shop = each_timing(mixed_shop(seed, job_count), seed)
  order = shuffled(seed, job_count)
  expect replay(shop, order).delays() == model.delays(model.run(shop, order))
}

test "a report has a line for each job's work, each delay and each late job" (
  seed: Int,
  job_count: JobCount,
) {
  shop = each_timing(mixed_shop(seed, job_count), seed)
  order = shuffled(seed, job_count)
  timetable = model.run(shop, order)
  var expected: List<Text> = ["Job " + shop.stages.map(stage => stage.name).join(" ")]
  for row in timetable.rows {
    spans = row.visits.map(visit => "{visit.start}-{visit.end}")
    expected.push("job {row.job} " + spans.join(" "))
  }

  expected.push("")
  delays = model.delays(timetable)
  if delays.is_empty() { expected.push("No job waits or blocks.") }
  for delay in delays {
    verb = if delay.kind is :waits { "waits for" } else { "blocks" }
    expected.push("{delay.from}-{delay.to} job {delay.job} {verb} stage {delay.stage}")
  }

  if shop.jobs.any(job => job.due is not none) {
    expected.push("")
    for row in timetable.rows.filter(row => row.lateness > 0) {
      due = shop.jobs[row.job].due else panic("a late job has a due time")
      expected.push("job {row.job} is late by {row.lateness} (due {due}).")
    }

    total = timetable.total_lateness
    expected.push(if total == 0 { "No job is late." } else { "Total lateness {total}." })
  }

  expected += ["", "Finished at {timetable.finish}."]
  expect report(shop, timetable).lines().map(line => line.words().list().join(" ")) == expected
}
