# Notes

## Open questions about the spec
- **Should a group be split again, if it has several groups when it's alone?** We assume so, since it has to get the order that it would get alone. Where changeovers hold up a steady stream of jobs, that can go as many levels deep as there are jobs. Such a shop takes several times as long to plan, and the levels share the moves so that it isn't a hundred times.

## Rules that must always hold
1. No stage holds two jobs at once, or holds a job during a changeover.
2. No waiting room overflows.
3. A job that can't wait never waits, in a room or on a stage.
4. Every job is done exactly once, and gets its full time at each stage in turn.
5. The reported finish is exactly what replaying the order gives.
6. The finish is never later than that of the order I supplied.
7. In a plain two-stage shop, no other order finishes sooner.
8. For its order, nothing in a timetable happens later than it has to.
9. The delays are exactly the spans in which jobs wait or block.
10. A report never shows a timetable that its shop wouldn't give.
11. Bad input is refused, and no call ever stops the caller's program.
12. No job starts before it's ready, and no stage is used before it's free.
13. A plan's total lateness is never more than that of the order I supplied.
14. The lateness that I'm told is exactly what replaying the order gives.
15. The changeover that I look up is the one that a timetable uses.
16. Marking a job as a rush job never changes the timetable of an order that I replay.
17. Rush jobs that I supply ahead of every ordinary job stay ahead of every ordinary job, whatever else is marked.
18. By the usual aim, a plan is never beaten by an order that it's compared with.

## Other rules
- A changeover may be done before its job arrives or is ready. One that needs the job itself belongs in that job's time.
- A time of 0 doesn't skip a stage. The job still takes its turn there, and needs its changeover.
- A job that can't wait may be held back before the first stage. Once it starts, it never stops.
- A finished job with nowhere to go blocks its stage, even if no other job needs that stage yet.
- One changeover or setup above 0 means that a shop isn't plain, even if today's jobs don't need it. So does any rush job, any due time, or any ready or free time above 0.
- A shop of a few jobs has every order tried, if there are enough moves.
- Among orders that finish no later than the supplied one, a plan seeks the least total lateness, and then the earliest finish. The supplied order is kept if it ties on both, unless the plan has the rush jobs first and it doesn't, or the groups in turn tie too.
- A plan runs the rush jobs before all the others, if it finds such an order that keeps rules 6 and 13. It chooses among those orders by the same aim, judged over the whole timetable. On a tie, the rush jobs and the others each stay as supplied, unless the groups in turn tie too.
- A rush mark never outranks the supplied order's finish or lateness.
- If the rush jobs can't all go first, the plan is the one that the shop would get if the only ones marked were those supplied ahead of every ordinary job. The plan doesn't say that this happened.
- Where every order is tried, an allowed one with the rush jobs first is found if there is one. Elsewhere the search may miss it, but it always tries moving the rush jobs to the front of the supplied order, and gives up only after trying that with the unmarked shop's plan, and with the plan that it would settle for. That holds with 0 moves.
- If any job has a due time, a plan is never worse by that aim than the supplied order sorted by due time with the rush jobs first, provided that this finishes no later than the supplied one. That holds with 0 moves too.
- If a shop has a changeover above 0 and its jobs are of at most six kinds, a plan is compared with every order of their batches, provided that there's a move for each order. Setups alone don't count.
- Neither an order of the batches nor first come, first served is used if it only ties with the search's order.
- A job that's ready at the very moment that those before it finish doesn't begin a group.
- A group that's planned alone has the same stages, with their setups and free times, and its jobs keep their marks and the order that they're listed in. If it splits into groups when it's alone, the same rule applies to those.
- If a shop's groups nest d levels deep, the search of the whole shop gets its moves divided by 1 + d / 4, rounded down, unless that leaves fewer than 8. That doesn't affect trying every order of a few jobs, or of the batches.
- A due time that can't be met is accepted, and shows as lateness.
- A stage's room can be used before the stage is free. Its leftover work isn't in the timetable, so a shop with no jobs still finishes at 0.
- If any job has a due time, a report lists the late jobs in running order and then their total, or says "No job is late."
- A report doesn't show which jobs are rush jobs.
- A negative ready, due or free time has no error of its own. A job's is `negative_time(job)`, and a stage's is `negative_changeover(stage)`.
- A caller that takes a record apart by naming every field may need an edit when a field is added. Other callers need none.
- A room on the first stage is refused, since it most likely means that every room is one stage off.
- `changeovers[a][a]` counts, so a stage can need cleaning between two jobs of one kind.
- A job in a room keeps its place until it starts, even while the stage is changed over for it. Another job can take that place at the same moment.
- Delays that begin at the same moment are listed in the order that their jobs run.
- Time before a job's first stage isn't a wait, even for a job that's held back because it can't wait or isn't ready.
- A shop is refused as `too_long` if all its times, plus the longest changeover or setup before each job at each stage, plus the one latest ready or free time, don't fit in an Int. So the largest Int can't stand for "never" in those. That total, times the number of jobs with due times, has to fit too.
- A control character in a name, such as a newline, is printed as U+FFFD, so that it can't break the report's lines.
- Names are only for the report, and needn't be unique. A timetable holds none, so `report` accepts it with any shop that gives the same times and lateness, such as one that differs only in its names or rush marks.
