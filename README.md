# flowshop
Chooses one order for jobs that all pass through the same stages, such as print runs, lab samples or media files. It allows for changeovers, limited waiting room, jobs that can't wait, late arrivals, busy stages, promised times and rush jobs. It returns a timetable that shows where jobs wait or block others, and which are late.

Add it to a Stet project with `stet add PATH/TO/flowshop local/flowshop`, and then:

```stet
import local/flowshop { Job, Shop, Stage }

fn main() {
  stages = [Stage { name: "press" }, Stage { name: "bindery", room_before: 0 }]
  jobs = [
    Job { name: "Posters", times: [25, 5] },
    Job { name: "Manual", times: [20, 30] },
    Job { name: "Menus", times: [5, 15], can_wait: false },
  ]

  shop = Shop(stages, jobs)
  plan = flowshop.plan(shop)
  Console.print(flowshop.report(shop, plan.timetable))
}
```
```text
Job      press  bindery
Menus    0-5    5-20
Manual   5-25   25-55
Posters  25-50  55-60

50-55  Posters blocks press

Finished at 60.
```
demo/main.stet is a longer example, with changeovers.

## Describing a shop
Times are whole numbers in any one unit, and the clock starts at 0. Jobs, stages and kinds are numbered from 0.

| Field | Meaning |
|-|-|
| `Job.times` | Its time at each stage. |
| `Job.can_wait` | If false, the job starts late enough to go straight through. |
| `Job.kind` | Its position in the changeover and setup tables. Every job needs one if any stage has a table. For a changeover between each pair of jobs, give each job its own kind. |
| `Job.ready` | It can't start its first stage sooner. The default is 0. |
| `Job.due` | When it was promised, if it was. Its lateness is how long after that it ends its last stage, or else 0. |
| `Job.is_rush` | If true, a plan runs it before the jobs that aren't rush jobs, within the limits under [Rush jobs](#rush-jobs). The default is false. |
| `Stage.free` | When the stage is done with earlier work. Neither its setup nor a job begins there sooner, but its room can be used. The default is 0. |
| `Stage.room_before` | How many jobs can wait for this stage. Leave it out for no limit, and for the first stage. A job with nowhere to go stays on the stage that it has finished, and blocks it. |
| `Stage.changeovers` | `changeovers[a][b]` is the time between a job of kind a and one of kind b. It begins when the first has left, and needn't wait for the second to arrive. |
| `Stage.setups` | `setups[b]` is the time before the very first job, if that's of kind b. |

## Calls
| Call | What it does |
|-|-|
| `Shop(stages, jobs)` | Checks the description. A `ShopError` says what's wrong with it. A negative ready or due time is `negative_time(job)`, and a negative free time is `negative_changeover(stage)`. |
| `shop.has_due_times()`, `shop.has_ready_times()` | Whether any job has a due time, or a ready time above 0. |
| `shop.changeover(stage, previous, job)` | The time that a stage needs between two jobs, or its setup if `previous` is none. It returns none for a stage or job that the shop doesn't have. |
| `plan(shop, options)` | Returns a `Plan`, with the chosen `timetable`, the `supplied_finish` and `supplied_lateness` of the jobs as listed, and `is_optimal`. |
| `plan_from(shop, order, options)` | The same, for an order that you supply as job numbers, such as an earlier plan's. An `OrderError` names a job that's unknown, repeated or missing. |
| `replay(shop, order)` | Returns the timetable for exactly that order. |
| `timetable.order()`, `.finish`, `.rows` | The job numbers, the finish, and when each job arrives at, starts, ends and leaves each stage. |
| `timetable.total_lateness`, `row.lateness` | The lateness of all the jobs, and of one row's job. |
| `timetable.delays()` | Each span in which a job waits for a stage or blocks one. |
| `report(shop, timetable)` | The timetable as text, with a paragraph on lateness if any job has a due time. It fails with a `ReportError` unless the timetable is exactly what this shop gives for its order, so another shop's, or one that you've edited, is refused. |

## How the order is chosen
Among orders that finish no later than the supplied one, a plan seeks the least total lateness, and then the earliest finish. So it won't keep a promise by finishing later than the supplied order does. **To let promises come first, supply the jobs sorted by due time:**

```stet
order = shop.listed_order().sorted_by(job => shop.jobs[job].due else Int.max_value())
plan = flowshop.plan_from(shop, order)
```

A plain two-stage shop has no changeovers or setups, no job that can't wait, no rush job, no due time, no ready or free time above 0, and room for all jobs but one. It gets Johnson's rule, and `is_optimal` is true. Any other gets an order that's built by best insertion and improved by removing and reinserting jobs, which is good but may not be the best. If there are enough moves, as there are by default for up to 9 jobs, one job is reinserted in every order of the others, which does find the best.

If a shop has changeovers and its jobs are of at most six kinds, the plan is also compared with every order that runs each kind as one batch, with each batch as supplied and the rush jobs then moved to the front. That needs a move for each order, which is 720 for six kinds. With more kinds or fewer moves, reordering whole batches by hand can still beat a plan.

`options` can be left out. `Options { moves: 50_000, seed: 0 }` is the default, where a move is one reinsertion. `moves` is a `Size`, so check a number from outside with `Size.of`. The same input always gives the same plan. A plan takes time in proportion to (jobs + moves) × jobs × stages. With the defaults, bench/main.stet took about 0.1 s for 20 jobs on 5 stages, 8 s for 500 on 20, and 75 s for 5,000 on 20. Johnson's rule took 1 s for a million jobs.

If any job has a due time, each move times the order again for every place that it tries, as far as the last job that has one. A plan then takes time in proportion to as much as (1 + moves) × jobs² × stages, so twice the jobs take four times as long. With the defaults and 5 stages, that was about 1 s for 30 jobs, 10 s for 100 and 40 s for 200. For many more, allow fewer moves.

If only one job has a due time, and it's late even if it runs first, a plan takes about as long as when it could just be on time. That was under 1 s for 500 jobs on two stages. A shop is still slow if a job with a due time runs far from the front: because many jobs have one, or it's ready or due late, or many rush jobs are ahead of it. Those 500 jobs took 10 to 15 s when that one job arrived halfway through, or ran behind 250 rush jobs.

## Jobs that arrive later
A job that arrives tomorrow shouldn't spoil today's plan. So the jobs are run *as they arrive*, which is sorted by ready time with ties as supplied, and a new *group* begins at each job that's ready only after all those before it have finished. If there are several groups, a plan considers running them in turn, each in the order that it would get alone, from its part of the supplied order and with the same options. If that has the rush jobs first, the plan is compared with it. It wins a tie in both finish and lateness, even against the supplied order.

The groups don't run in turn if that finishes later than the supplied order, or another order is better by the usual aim, or the rush jobs go first and one of them is in a later group than an ordinary job. Then, as within one group, only the finish and the lateness count, so a stage may stand idle while a job is ready. Give a job a due time if it matters when that one ends.

Planning each group as well as the whole shop takes about twice as long. Where changeovers hold up a steady stream of jobs, a group can split again when it's alone, and so on for as many levels as there are jobs. From four levels on, a search carries on from the groups' order and doesn't build a new one, and gets only a share of the moves. Such plans took up to about six times as long as one search, for 30 to 2,000 jobs with the default moves. Their orders were about as good, but up to 8% later with two moves for each level. With fewer than that, every level builds its own order, which took 0.6 s for 500 such jobs and about 30 s for 2,000.

## Rush jobs
Mark a job that should simply go next, as in `Job { name: "Reprint", times: [5, 5], is_rush: true }`. A plan runs the rush jobs before all the others, even if that means waiting for one to be ready. It orders both them and the others by the usual aim, judged over the whole timetable. A replay and a report ignore the mark.

A plan still never finishes later than the supplied order, or has more total lateness. If it finds no order that has the rush jobs first within those limits, those that you supplied ahead of every ordinary job stay there, and it returns the order that it would with only those marked. By default, up to 9 jobs get the best such order if there is one. With more jobs or fewer moves, the search can miss one. **To put the rush jobs first whatever that costs, supply them first:**

```stet
order = shop.listed_order().sorted_by(job => not shop.jobs[job].is_rush)
plan = flowshop.plan_from(shop, order)
```

A plan whose rush jobs can't go first searches twice, and takes two to three times as long, or about five with 0 moves. If some were supplied first, it searches a third time. A two-stage shop with a rush job doesn't get Johnson's rule, so it takes as long as any other shop of its size: about 30 s for 20,000 jobs.

## What's proved
These hold for every timetable that `plan`, `plan_from` or `replay` returns. core/rules.stet has the exact wording.
- It has each job exactly once, and each gets its full time at each stage, in turn.
- No stage holds two jobs at once, and each has the time for its changeover before each job.
- No job starts before it's ready. No job, setup or changeover begins on a stage before that's free.
- No waiting room ever holds more jobs than it has places.
- A job that can't wait never waits or blocks.
- The finish is when the last piece of work ends.
- Each job's lateness is how long after its due time it ends its last stage, or else 0, and the total is their sum.
- Nothing happens later than it has to. In no timetable that keeps the rules above, with the jobs in the same order, does a job arrive at, start, end or leave a stage sooner.

These hold for every plan:
- Its timetable, with its finish and lateness, is exactly what replaying its order gives.
- `supplied_finish` and `supplied_lateness` are what replaying the supplied order gives. The plan's finish is never later, and its total lateness is never more.
- If the plan ties with the supplied order on both, that order is kept, unless the plan has the rush jobs first and the supplied order doesn't, or the jobs arrive in several groups.
- Rush jobs that are supplied ahead of every ordinary job stay ahead of every ordinary job, whatever else is marked. So if they're all supplied first, the plan has them all first.
- `is_optimal` is true exactly when the shop is a plain two-stage one. No timetable that keeps the rules then finishes sooner, in any order.

Every plan is also compared with three simple orders, even with 0 moves. The first is the supplied order with its rush jobs moved to the front. The second also sorts both them and the rest by due time, with jobs that have none last. The third sorts them by ready time instead, which is first come, first served. Ties are as supplied. If one of these finishes no later than the supplied order, then:
- The plan has no more total lateness than that simple order. If it has the same, it finishes no later. If it has less, it may finish later.
- The plan has the rush jobs first, provided that the simple order has no more total lateness than the supplied one.

And these hold for the calls:
- A shop is accepted exactly when it's well formed, and its times are within the limits for an Int that NOTES.md gives. A well-formed shop has at least one stage, no room before the first, no negative time or room, and square changeover tables. Each of its jobs has one time for each stage, and a kind that every changeover or setup table covers.
- An order is accepted exactly when it has each job once.
- Two shops that differ only in which jobs are rush jobs replay any order to the same timetable.
- `shop.changeover` returns the time that a timetable uses between those jobs at that stage, or before its first job.
- `delays` lists each span in which a job waits or blocks, once, with its job, stage, kind and times. It lists nothing else, and they're in the order that they begin.
- `report` accepts a timetable exactly when it's what that shop gives for its order. It checks that on every call. A timetable holds no names, so a shop that differs only in its names or rush marks is accepted too.
- No call panics, whatever it's given, so no index or sum fails. That relies on no public call having a `require`, which a script checks. `Shop`, `plan`, `plan_from`, `replay`, `delays` and `report` always end.

The proofs take Stet's own libraries on trust. They don't cover running out of memory, or how long a call takes. Stet repeats some of the proofs for a program that imports the package, which adds about a minute to its first release.

## What's only tested
Outside plain two-stage shops, nothing is proved about how good an order is, beyond the comparisons above with the supplied order and the three simple ones.
- Best insertion finds the best place, compared with trying each place in a model that runs tick by tick, and in a replay where rooms are large.
- A shop of up to 9 jobs gets its best order by default. Plans for up to 5, and three for 9, are compared with every order, with and without rush jobs, and `is_optimal` stays false.
- The search reaches the optimum of Taillard's first benchmark, and the least lateness of 60 shops of 8 or 12 jobs. It can be far from the best where there are changeovers and many jobs of each of more than six kinds.
- With changeovers and the default moves, no order of up to six batches beats a plan, in the same sense as for the simple orders above.
- The search can put the rush jobs first where no simple order would do. They don't always go first (see [Rush jobs](#rush-jobs)), and a plan that gives up on them has the order that it would with only the leading ones marked.
- Running the groups in turn never beats a plan either, and wins a tie, if it has the rush jobs first. Otherwise a tie goes as it would with one group.
- The same input gives the same plan.
- A plan's time doesn't grow with the size of the rooms, or with ready times that make one group. With 200 levels of groups, it's less than ten times that with one (test/growth.stet). One overdue job doesn't double it (test/overdue.stet).
- The text of a report, with its names and times, and the order of delays that begin together, compared with that model. A rush mark doesn't change that text.
- Which fault an error names, and its job or stage.
