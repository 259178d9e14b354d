# flowshop
This package chooses one order for jobs that all pass through the same stages, such as print runs, lab samples or media files. You describe the stages and the jobs, which together are called a *shop*. It gives you a *plan*, whose timetable shows when each job is worked on, where jobs wait or block others, and which are late. It allows for changeovers, limited waiting room, jobs that can't wait, late arrivals, busy stages, promised times and rush jobs.

## Planning a shop
Add the package to a Stet project with `stet add PATH/TO/flowshop local/flowshop`. This program then plans three print runs, and prints the report below it.

```stet
import local/flowshop { Job, Shop, Stage }

fn main() {
  stages = [Stage { name: "press" }, Stage { name: "bindery", room_before: 0 }]
  jobs = [
    Job { name: "Posters", times: [25, 5] },
    Job { name: "Manual", times: [20, 30] },
    Job { name: "Menus", times: [5, 15], can_wait: false },
  ]

  shop = Shop(stages, jobs)
  plan = flowshop.plan(shop)
  Console.print(flowshop.report(shop, plan.timetable))
}
```
```text
Job      press  bindery
Menus    0-5    5-20
Manual   5-25   25-55
Posters  25-50  55-60

50-55  Posters blocks press

Finished at 60.
```
As they're listed, these jobs would finish at 90. There's a longer example, with changeovers, in demo/main.stet.

## Describing a shop
Times are whole numbers in any one unit, and the clock starts at 0. Count from the start of the day, and not from 1970, since there's a [limit on times](#speed-and-limits). Jobs, stages and kinds are numbered from 0.

| Field | Meaning |
|-|-|
| `Job.times` | These are the job's times, one for each stage. |
| `Job.can_wait` | If this is false, the job starts late enough to go straight through. |
| `Job.kind` | This is the job's position in the changeover and setup tables. Every job needs one if any stage has a table. For a changeover between each pair of jobs, give each job its own kind. |
| `Job.ready` | The job can't start its first stage sooner than this. The default is 0. |
| `Job.due` | This is when the job was promised, if it was. Its *lateness* is how long after that it ends its last stage, or else 0. |
| `Job.is_rush` | If this is true, a plan runs the job before those that aren't rush jobs, within the limits under [Rush jobs](#rush-jobs). The default is false. |
| `Stage.free` | This is when the stage is done with earlier work. Neither its setup nor a job begins there sooner, but its room can be used. The default is 0. |
| `Stage.room_before` | This is how many jobs can wait for the stage. Leave it out for no limit, and for the first stage. A job with nowhere to go stays on the stage that it has finished, and blocks it. |
| `Stage.changeovers` | `changeovers[a][b]` is the time between a job of kind a and one of kind b. It begins when the first has left, and needn't wait for the second to arrive. |
| `Stage.setups` | `setups[b]` is the time before the very first job, if that's of kind b. |

## Calls
| Call | What it does |
|-|-|
| `Shop(stages, jobs)` | It checks the description, and fails with a `ShopError` that says what's wrong. A negative ready or due time is `negative_time(job)`, and a negative free time is `negative_changeover(stage)`. |
| `shop.listed_order()` | It returns the job numbers, in the order that the jobs are listed. |
| `shop.has_due_times()`, `shop.has_ready_times()` | They say whether any job has a due time, or a ready time above 0. |
| `shop.changeover(stage, previous, job)` | It returns the time that a stage needs between two jobs, or its setup if `previous` is none. It returns none for a stage or job that the shop doesn't have. |
| `plan(shop, options)` | It returns a `Plan`, with the chosen `timetable`, the `supplied_finish` and `supplied_lateness` of the jobs as listed, and `is_optimal`. |
| `plan_from(shop, order, options)` | It does the same for an order that you supply as job numbers, such as an earlier plan's. An `OrderError` names a job that's unknown, repeated or missing. |
| `replay(shop, order)` | It returns the timetable for exactly that order. |
| `timetable.order()`, `.finish`, `.rows` | They give the job numbers, the finish, and when each job arrives at, starts, ends and leaves each stage. |
| `timetable.total_lateness`, `row.lateness` | They give the lateness of all the jobs, and of one row's job. |
| `timetable.delays()` | It lists each span in which a job waits for a stage or blocks one. |
| `report(shop, timetable)` | It returns the timetable as text, with a paragraph on lateness if any job has a due time. It fails with a `ReportError` unless the timetable is exactly what this shop gives for its order, so another shop's, or one that you've edited, is refused. |

You can leave out `options`. The default is `Options { moves: 50_000, seed: 0 }`, where a *move* takes one job out of an order and puts it back in its best place. `moves` is a `Size`, so check a number from outside with `Size.of`. The same input always gives the same plan, and another seed may find a better one.

## How the order is chosen
Every plan starts from a *supplied order*, which for `plan` is the order that the jobs are listed in. A plan never finishes later than that order, and never has more total lateness.

Among the orders that finish no later than the supplied one, a plan seeks the least total lateness, and then the earliest finish. This is called **the usual aim**.

A *plain* two-stage shop has no changeovers or setups, no job that can't wait, no rush job, no due time, no ready or free time above 0, and room for all jobs but one. It gets Johnson's rule, which gives the best order, and `is_optimal` is true. In any other shop, a search builds an order by best insertion and improves it move by move. That order is good, but it may not be the best. If there are enough moves, as there are by default for up to 9 jobs, every order is tried instead, which does find the best.

### The orders that a plan is compared with
To say that a plan is **compared with** another order means that, if that order finishes no later than the supplied one, both of these hold:
- The plan is at least as good by the usual aim. It has no more total lateness, and if it has the same, it finishes no later. If it has less, it may finish later.
- The plan has the rush jobs first, provided that the other order has no more total lateness than the supplied one.

Even with 0 moves, a plan is compared with up to three *simple orders*. In each of them the rush jobs are first, and ties are as supplied.
1. The first is the supplied order, with its rush jobs moved to the front.
2. If any job has a due time, the second sorts both the rush jobs and the rest by due time, with jobs that have none last.
3. If any job has a ready time above 0, the third sorts them by ready time, which is first come, first served.

If a shop has changeovers and its jobs are of at most six kinds, the plan is also compared with every order that runs each kind as one batch, with each batch as supplied and the rush jobs then moved to the front. That needs a move for each order, which is 720 for six kinds. With more kinds or fewer moves, reordering whole batches by hand can still beat a plan.

### Due times
A plan won't keep a promise by finishing later than the supplied order does. To give promises more time, you can supply the jobs sorted by due time:

```stet
order = shop.listed_order().sorted_by(job => shop.jobs[job].due else Int.max_value())
plan = flowshop.plan_from(shop, order)
```

**Sorting can also add lateness,** because the sorted order may finish sooner, and the plan then has to as well. Say that on three stages A takes 4, 7, 5, B takes 2, 8, 3 and C takes 3, 2, 4, and they're due at 19, 40 and 19. As listed, the plan is C, A, B, which finishes at 25 with no job late. Sorted, it's A, C, B, which finishes at 24 with C late by 1. So if promises matter most, plan both ways and keep the plan with less lateness.

### Jobs that arrive later
A job that arrives tomorrow shouldn't spoil today's plan. So the jobs are split into *groups*. They're run as they arrive, which is sorted by ready time with ties as supplied, and a new group begins at each job that's ready only after all those before it have finished. If there are several groups, a plan considers running them in turn, each in the order that it would get alone, from its part of the supplied order and with the same options. If that has the rush jobs first, the plan is compared with it. It wins a tie in both finish and lateness, even against the supplied order.

The groups don't run in turn if that finishes later than the supplied order, or another order is better by the usual aim, or the rush jobs go first and one of them is in a later group than an ordinary job. Then, as within one group, only the finish and the lateness count, so a stage may stand idle while a job is ready. Give a job a due time if it matters when that one ends.

### Rush jobs
Mark a job that should simply go next, as in `Job { name: "Reprint", times: [5, 5], is_rush: true }`. A plan runs the rush jobs before all the others, even if that means waiting for one to be ready. It orders both them and the others by the usual aim, judged over the whole timetable. A replay and a report ignore the mark.

A mark never lets a plan finish later than the supplied order, or have more total lateness. If the plan finds no order that has the rush jobs first within those limits, it gives up, and doesn't tell you so. The rush jobs that you supplied ahead of every ordinary job stay there, and you get the order that you would with only those marked. By default, up to 9 jobs get the best allowed order with the rush jobs first, if there is one. With more jobs or fewer moves, the search can miss one.

**A new mark usually has no effect if you plan from an earlier plan's order,** since that order leaves no time to spare. In the example above, mark Posters and supply Menus, Manual, Posters, and the plan doesn't change. **To put the rush jobs first whatever that costs, supply them first:**

```stet
order = shop.listed_order().sorted_by(job => not shop.jobs[job].is_rush)
plan = flowshop.plan_from(shop, order)
```

In the example, supplying Posters, Menus, Manual gives that order, which finishes at 80 instead of 60.

## Speed and limits
**There's a limit on times.** Add up all of a shop's times, the longest changeover or setup before each job at each stage, and the one latest ready or free time. The shop is refused as `too_long` unless that total fits in an Int, so the largest Int can't stand for "never" in those. The total times the number of jobs with due times has to fit too, so the limit tightens with each due time. With times in Unix nanoseconds, a shop is refused at its sixth due time. Count from the start of the day instead.

Without due times, a search takes time in proportion to (jobs + moves) × jobs × stages. With them, it takes as much as (1 + moves) × jobs² × stages, so twice the jobs take four times as long. These times were measured with the default options, and bench/main.stet repeats most of them.

| Shop | Time to plan |
|-|-|
| A plain two-stage shop of a million jobs | 1 s |
| 20 jobs on 5 stages | 0.1 s |
| 500 jobs on 20 stages | 8 s |
| 5,000 jobs on 20 stages | 75 s |
| 30 jobs with due times, on 5 stages | 1 s |
| 100 jobs with due times, on 5 stages | 10 s |
| 200 jobs with due times, on 5 stages | 40 s |
| 20,000 jobs on two stages, of which one is a rush job | about 70 s, and from 48 to 150 s in other runs |

- **Fewer moves are quicker, but with due times, fewer moves than jobs can leave most of the lateness.** In one shop of 500 jobs, 100 moves left 76% of the listed order's lateness, 400 left 29%, and 1,000 left 6%.
- **A job with a due time makes a shop slow if it runs far from the front.** That happens if many jobs have one, or it's ready or due late, or many rush jobs are ahead of it. With just one due time, 500 jobs on two stages took under 1 s, even if that job was late when it ran first. They took 10 to 15 s when it arrived halfway through, or ran behind 250 rush jobs.
- **One rush job costs a two-stage shop Johnson's rule,** so it takes as long as any other shop of its size.
- **A plan whose rush jobs can't go first searches twice.** It takes two to three times as long, or about five with 0 moves. If some of them were supplied first, it searches a third time.
- **A shop with several groups takes about twice as long,** since each is planned as well as the whole shop.
- **Groups within groups take longer still.** Where changeovers hold up a steady stream of jobs, a group can split again when it's alone, for as many levels as there are jobs. From four levels on, a search carries on from the groups' order, and gets only a share of the moves. For 30 to 2,000 jobs with the default moves, such plans took up to about six times as long as one search. Their orders were about as good, but up to 8% later with two moves for each level. With fewer than that, every level builds its own order, which took 0.6 s for 500 such jobs and about 30 s for 2,000.
- **A program's first release takes about a minute longer** if it imports this package, because Stet repeats some of the proofs.

## What's proved
These hold for every timetable that `plan`, `plan_from` or `replay` returns. core/rules.stet has the exact wording.
- It has each job exactly once, and each gets its full time at each stage, in turn.
- No stage holds two jobs at once, and each has the time for its changeover before each job.
- No job starts before it's ready. No job, setup or changeover begins on a stage before that's free.
- No waiting room ever holds more jobs than it has places.
- A job that can't wait never waits or blocks.
- The finish is when the last piece of work ends.
- Each job's lateness is how long after its due time it ends its last stage, or else 0, and the total is their sum.
- Nothing happens later than it has to. In no timetable that keeps the rules above, with the jobs in the same order, does a job arrive at, start, end or leave a stage sooner.

These hold for every plan, and flowshop.stet has their exact wording.
- Its timetable, with its finish and lateness, is exactly what replaying its order gives.
- `supplied_finish` and `supplied_lateness` are what replaying the supplied order gives. The plan's finish is never later, and its total lateness is never more.
- If the plan ties with the supplied order on both, that order is kept, unless the plan has the rush jobs first and the supplied order doesn't, or the jobs arrive in several groups.
- Rush jobs that are supplied ahead of every ordinary job stay ahead of every ordinary job, whatever else is marked. So if they're all supplied first, the plan has them all first.
- It's [compared with](#the-orders-that-a-plan-is-compared-with) the simple orders.
- `is_optimal` is true exactly when the shop is a plain two-stage one. No timetable that keeps the rules then finishes sooner, in any order.

These hold for the calls.
- A shop is accepted exactly when it's well formed, and its times are within [the limit](#speed-and-limits). A well-formed shop has at least one stage, no room before the first, no negative time or room, and square changeover tables. Each of its jobs has one time for each stage, and a kind that every changeover or setup table covers.
- An order is accepted exactly when it has each job once.
- Two shops that differ only in which jobs are rush jobs replay any order to the same timetable.
- `shop.changeover` returns the time that a timetable uses between those jobs at that stage, or before its first job.
- `delays` lists each span in which a job waits or blocks, once, with its job, stage, kind and times. It lists nothing else, and they're in the order that they begin.
- `report` accepts a timetable exactly when it's what that shop gives for its order. It checks that on every call. A timetable holds no names, so a shop that differs only in its names or rush marks is accepted too.
- No call panics, whatever it's given, so no index or sum fails. That relies on no public call having a `require`, which a script checks. `Shop`, `plan`, `plan_from`, `replay`, `delays` and `report` always end.

The proofs take Stet's own libraries on trust. They don't cover running out of memory, or how long a call takes.

## What's only tested
Outside plain two-stage shops, nothing is proved about how good an order is, beyond what's said above about the supplied order and the simple ones. Tests check the following.
- Best insertion finds the same place as trying each place does, in a model that runs tick by tick, and in a replay where rooms are large.
- A shop of up to 9 jobs gets its best order by default, though `is_optimal` stays false. Plans for up to 5 jobs, and three for 9, are checked against every order, with and without rush jobs.
- The search reaches the optimum of Taillard's first benchmark, and the least lateness of 60 shops of 8 or 12 jobs. It can be far from the best where there are changeovers and many jobs of each of more than six kinds.
- With changeovers and enough moves, a plan is compared with every order of up to six batches.
- The search can put the rush jobs first where no simple order would do. They don't always go first (see [Rush jobs](#rush-jobs)), and a plan that gives up on them has the order that it would with only the leading ones marked.
- A plan is compared with running the groups in turn, if that has the rush jobs first, and that order wins a tie. Otherwise a tie goes as it would with one group.
- The same input gives the same plan.
- A plan's time doesn't grow with the size of the rooms, or with ready times that make one group. With 200 levels of groups, it's less than ten times that with one (test/growth.stet). One overdue job doesn't double it (test/overdue.stet).
- A report's names and times match that model, and so does the order of delays that begin together. A rush mark doesn't change the report.
- An error names the right fault, and the right job or stage.
