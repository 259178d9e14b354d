# Notes

## Open questions about the spec
- **May a changeover be done before its job arrives?** We assume so: it begins once the job before has left the stage, as when a press is washed while the next run is still being plated. A changeover that needs the job itself belongs in that job's time.
- **Does a time of 0 mean that a job skips a stage?** We assume not, since all jobs pass through the same stages. The job still takes its turn there, and needs its changeover.
- **May a job that can't wait be held back before the first stage?** We assume so, since otherwise only the first job could be one. Once it starts, it never stops.

## Rules that must always hold
1. No stage holds two jobs at once, or holds a job during a changeover.
2. No waiting room overflows.
3. A job that can't wait never waits, in a room or on a stage.
4. Every job is done exactly once, and gets its full time at each stage in turn.
5. The reported finish is exactly what replaying the order gives.
6. The finish is never later than that of the order I supplied.
7. In a plain two-stage shop, no other order finishes sooner.
