# Notes

## Open questions about the spec
- **May a changeover be done before its job arrives?** We assume so: it begins once the job before has left the stage, as when a press is washed while the next run is still being plated. A changeover that needs the job itself belongs in that job's time.
- **Does a time of 0 mean that a job skips a stage?** We assume not, since all jobs pass through the same stages. The job still takes its turn there, and needs its changeover.
- **May a job that can't wait be held back before the first stage?** We assume so, since otherwise only the first job could be one. Once it starts, it never stops.
- **Does a job block a stage that nobody else needs yet?** We assume so: a finished job with nowhere to go is reported as blocking, even if it's the last. The spec says "block others", so it could be listed only while another job is held up, but the delays would then leave out some of the time that a job stands still.
- **Is a two-stage shop plain if today's jobs need none of its changeovers?** We assume not, so one entry above 0 in a table sends it to the search, and `is_optimal` is false. Johnson's rule would be exact there, and take 1 ms for 5,000 jobs where the search takes 10 s.
- **May a shop of a few jobs have every order tried?** We assume so, though the spec only names best insertion and reinsertion, since those alone can miss the best order of even three jobs.

## Rules that must always hold
1. No stage holds two jobs at once, or holds a job during a changeover.
2. No waiting room overflows.
3. A job that can't wait never waits, in a room or on a stage.
4. Every job is done exactly once, and gets its full time at each stage in turn.
5. The reported finish is exactly what replaying the order gives.
6. The finish is never later than that of the order I supplied.
7. In a plain two-stage shop, no other order finishes sooner.
8. For its order, nothing in a timetable happens later than it has to.
9. The delays are exactly the spans in which jobs wait or block.
10. A report never shows a timetable that its shop wouldn't give.
11. Bad input is refused, and no call ever stops the caller's program.

## Other rules
- A room on the first stage is refused, since it most likely means that every room is one stage off.
- `changeovers[a][a]` counts, so a stage can need cleaning between two jobs of one kind.
- A job in a room keeps its place until it starts, even while the stage is changed over for it. Another job can take that place at the same moment.
- Delays that begin at the same moment are listed in the order that their jobs run.
- Time before a job's first stage isn't a wait, even for a job that's held back because it can't wait.
- A shop is refused as `too_long` if all its times, plus the longest changeover or setup before each job at each stage, don't fit in an Int. So the largest Int can't stand for "never".
- A control character in a name, such as a newline, is printed as U+FFFD, so that it can't break the report's lines.
- Names are only for the report, and needn't be unique. A timetable holds none, so `report` accepts it with any shop that gives the same times, such as one that differs only in its names.
