# Notes

## Open questions about the spec
There are none.

## Rules that must always hold
1. No stage holds two jobs at once, or holds a job during a changeover.
2. No waiting room overflows.
3. A job that can't wait never waits, in a room or on a stage.
4. Every job is done exactly once, and gets its full time at each stage in turn.
5. No job starts before it's ready, and no stage is used before it's free.
6. For its order, nothing in a timetable happens later than it has to.
7. The finish and the lateness that I'm told are exactly what replaying the order gives.
8. A plan never finishes later than the order I supplied, or has more total lateness, even for a rush job.
9. In a plain two-stage shop, no other order finishes sooner.
10. By the usual aim, a plan is never beaten by an order that it's compared with. README.md defines both terms.
11. Rush jobs that I supply ahead of every ordinary job stay ahead of every ordinary job, whatever else is marked.
12. Marking a job as a rush job never changes the timetable of an order that I replay.
13. The delays are exactly the spans in which jobs wait or block.
14. The changeover that I look up is the one that a timetable uses.
15. A report never shows a timetable that its shop wouldn't give.
16. Bad input is refused, and no call ever stops the caller's program.

## Other rules
Timetables:
- A changeover may be done before its job is ready. One that needs the job itself belongs in that job's time.
- `changeovers[a][a]` counts, so a stage can need cleaning between two jobs of one kind.
- A time of 0 doesn't skip a stage. The job still takes its turn there, and needs its changeover.
- A finished job with nowhere to go blocks its stage, even if no other job needs that stage yet.
- A job in a room keeps its place until it starts, even while the stage is changed over for it. Another job can take that place at the same moment.
- Time before a job's first stage isn't a wait, even for a job that's held back because it can't wait or isn't ready.
- A stage's leftover work isn't in the timetable, so a shop with no jobs still finishes at 0.
- A due time that can't be met is accepted, and shows as lateness.

Plans:
- If orders with the rush jobs first tie in both finish and lateness, the first of these wins: the groups in turn, the supplied order with its rush jobs moved to the front, that order sorted by due time, the search's order, the batches, and first come, first served.
- Even with 0 moves, a plan gives up on putting all the rush jobs first only after it has tried moving them to the front of the supplied order, of the unmarked shop's plan, and of the plan that it would settle for.
- One changeover or setup above 0 means that a shop isn't plain, even if today's jobs don't need it. Batches are tried only if a changeover is above 0, so setups alone don't count there.
- A job that's ready at the very moment that those before it finish doesn't begin a group.
- A group that's planned alone has the same stages, with their setups and free times, and its jobs keep their marks and the order that they're listed in. It splits again if it has several groups when it's alone.
- Deep levels of groups share the moves. If a shop's groups nest d levels deep, the search of the whole shop gets its moves divided by 1 + d / 4, rounded down, unless that leaves fewer than 8. That doesn't affect trying every order of a few jobs, or of the batches.

Reports and callers:
- Delays that begin at the same moment are listed in the order that their jobs run.
- If any job has a due time, a report lists the late jobs in running order and then their total, or says "No job is late."
- Names are only for the report, and needn't be unique. A control character in one, such as a newline, is printed as U+FFFD, so that it can't break the report's lines.
- A caller that takes a record apart by naming every field may need an edit when a field is added. Other callers need none.
