fn one_job(take stage: Stage, take job: Job) -> Shop {
  Shop([Stage { name: "first" }, stage], [job])
}

const plain = Stage { name: "second" }
const card = Job { name: "job", times: [1, 2] }

test "a shop needs stages, but not jobs" {
  expect Shop([], []) fails :no_stages
  expect Shop([plain], []).jobs.is_empty()
}

test "a room is between stages, and isn't negative" {
  expect Shop([Stage { ..plain, room_before: 1 }], []) fails :room_before_first_stage
  expect one_job(Stage { ..plain, room_before: -1 }, card) fails :negative_room(1)
  expect one_job(Stage { ..plain, room_before: 0 }, card).stages.size == 2
}

test "a job has one time for each stage, and none is negative" {
  expect one_job(plain, Job { ..card, times: [1] }) fails :wrong_number_of_times(0)
  expect one_job(plain, Job { ..card, times: [1, 2, 3] }) fails :wrong_number_of_times(0)
  expect one_job(plain, Job { ..card, times: [1, -1] }) fails :negative_time(0)
}

test "changeovers are square, and none is negative" {
  expect one_job(Stage { ..plain, changeovers: [[0, 1]] }, card) fails :changeovers_not_square(1)
  expect one_job(Stage { ..plain, changeovers: [[-1]] }, card) fails :negative_changeover(1)
  expect one_job(Stage { ..plain, setups: [-1] }, card) fails :negative_changeover(1)
}

test "a job's kind has to be in every table" {
  stage = each(Stage { ..plain, changeovers: [[0]] }, Stage { ..plain, setups: [0] })
  kind: Int? = each(none, some(-1), some(1))
  expect one_job(stage, Job { ..card, kind }) fails :unknown_kind(0, 1)
}

test "the total has to fit in an Int" {
  longest = Job { name: "long", times: [Int.max_value() - 1, 1], kind: 0 }
  expect one_job(plain, longest).jobs.size == 1
  expect one_job(Stage { ..plain, setups: [1] }, longest) fails :too_long
  expect one_job(Stage { ..plain, changeovers: [[1]] }, longest) fails :too_long
  expect one_job(plain, Job { ..longest, times: [Int.max_value(), 1] }) fails :too_long
}

test "a changeover is looked up from the previous job's kind to the next one's" {
  stage = Stage { name: "press", changeovers: [[1, 2], [3, 4]], setups: [5, 6] }
  shop = Shop([plain, stage], [Job { ..card, kind: 1 }, Job { ..card, kind: 0 }])
  expect shop.changeover(1, 0, 1) == 3 and shop.changeover(1, 1, 0) == 2
  expect shop.changeover(1, none, 0) == 6 and shop.changeover(0, 0, 1) == 0
}

test "changeovers alone can make the total too long" {
  stage = Stage { ..plain, changeovers: [[Int.max_value() / 2 + 1]] }
  idle = Job { name: "idle", times: [0], kind: 0 }
  expect Shop([stage], [idle]).jobs.size == 1
  expect Shop([stage], [idle, idle]) fails :too_long
}

test "a refusal names the job or the stage that's at fault" {
  at = each(1..4)
  stages = List.filled(4, plain)
  jobs = List.filled(5, Job { name: "job", times: [1, 2, 3, 4], kind: 0 })

  var bad_stages = copy stages
  bad_stages[at] = Stage { ..plain, room_before: -1 }
  expect Shop(bad_stages, jobs) fails :negative_room(stage) and stage == at

  bad_stages[at] = Stage { ..plain, changeovers: [[0, 0]] }
  expect Shop(bad_stages, jobs) fails :changeovers_not_square(stage) and stage == at

  bad_stages[at] = each(Stage { ..plain, changeovers: [[-1]] }, Stage { ..plain, setups: [-1] })
  expect Shop(bad_stages, jobs) fails :negative_changeover(stage) and stage == at

  var bad_jobs = copy jobs
  bad_jobs[at + 1].times[0] = -1
  expect Shop(stages, bad_jobs) fails :negative_time(job) and job == at + 1

  bad_jobs[at + 1].times = [1]
  expect Shop(stages, bad_jobs) fails :wrong_number_of_times(job) and job == at + 1

  bad_stages[at] = Stage { ..plain, setups: [0] }
  bad_jobs[at + 1] = Job { ..jobs[0], kind: 1 }
  expect Shop(bad_stages, bad_jobs) fails :unknown_kind(job, stage)
    and job == at + 1
    and stage == at
}

expect "{ShopError.negative_time(3)}" == "job 3 has a negative time"
expect "{ShopError.unknown_kind(3, 1)}" == "job 3 needs a kind that stage 1's tables cover"

test "there's no changeover for a stage or job that the shop doesn't have" {
  shop = one_job(plain, card)
  (stage, previous, job) = each((2, 0, 0), (-1, 0, 0), (1, 1, 0), (1, -1, 0), (1, 0, 1), (1, 0, -1))
  expect shop.changeover(stage, previous, job) is none
}

const quick = Job { name: "quick", times: [1] }

test "a negative ready, due or free time is refused, naming its job or stage" {
  expect Shop([plain], [quick, Job { ..quick, ready: -1 }]) fails :negative_time(1)
  expect Shop([plain], [quick, Job { ..quick, due: -1 }]) fails :negative_time(1)
  expect Shop([Stage { ..plain, free: -1 }], [quick, quick]) fails :negative_changeover(0)
  expect one_job(Stage { ..plain, free: -1 }, card) fails :negative_changeover(1)
}

expect "{ShopError.negative_changeover(2)}"
  == "stage 2 has a negative changeover, setup or free time"

test "the total counts just the one latest ready or free time" {
  late = Job { ..quick, ready: Int.max_value() - 2 }
  busy = Stage { ..plain, free: Int.max_value() - 2 }
  expect Shop([each(plain, busy)], [late, late]).jobs.size == 2

  later = Job { ..quick, ready: Int.max_value() - 1 }
  expect Shop([plain], [each(quick, later), later]) fails :too_long
  expect Shop([Stage { ..plain, free: Int.max_value() - 1 }], [quick, quick]) fails :too_long
}

test "the total, times the number of jobs with due times, has to fit too" {
  late = Job { ..quick, ready: Int.max_value() - 2, due: 0 }
  expect Shop([plain], [late, late]) fails :too_long
  expect Shop([plain], [late, Job { ..late, due: none }]).jobs.size == 2

  half = Job { ..late, ready: Int.max_value() / 2 - 2 }
  expect Shop([plain], [half, half]).jobs.size == 2
  expect Shop([plain], [half, Job { ..half, times: [2] }]) fails :too_long
}
