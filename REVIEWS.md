# Reviews

## 2027-01-08, at 5dbc390
I called the package from a separate program, and compared its answers with a model of my own. Below, rooms are unlimited, options are the defaults and the listed order is supplied, unless a case says otherwise.

### What I tried
- 10,200 random shops of 0 to 9 jobs, against an exact search. They mixed rooms, changeovers, setups, jobs that can't wait, ready, free and due times, rush jobs, times of 0 and many ties. Every timetable, best order and tie was right.
- Larger shops built from a known good order, and batches of jobs of one kind.
- No jobs, no stages, bad orders, negative times, the largest Int as a time or a room, and reports with empty, wide, right-to-left and control characters in names. All were right, and nothing panicked.
- The time for up to a million jobs, changing one mark, one due time or the moves.

### Bugs
Neither breaks a proved rule.

1. **A shop with three batches can get a plan that's over twice as long as it need be.**
   - Input: one stage, with changeovers `[[0, 5, 60], [5, 0, 60], [5, 60, 0]]`. There are 30 jobs that each take 1, and job j is of kind j / 10.
   - Right answer: run kind 2, then 0, then 1. That has two changeovers of 5, and finishes at 40. README.md doesn't promise the best order, but it does promise a good one, and three batches can be ordered by hand.
   - What it did: it kept the listed order, which finishes at 95. Seeds 0 to 7, with a million moves each, all finish at 95 too.
   - Smaller misses are common. With ten jobs of each kind, times of 1 to 20 and changeovers of 10 to 90, just reordering the batches beat the plan in 16 of 100 shops with three kinds, and 45 of 100 with five, by up to 9%.
2. **One rush job makes a large two-stage shop take minutes, to get the finish that it had in milliseconds.**
   - Input: two stages and 100,000 jobs. Job j takes 1 + (37j mod 99), then 1 + (53j mod 97). Only job 0 is a rush job.
   - Right answer: a finish of 4,999,988, within seconds. The unmarked shop gets that optimal finish in 42 ms, and keeps it if job 0 is moved to the front.
   - What it did: it got that finish after 17 minutes. With 20,000 jobs it took 105 s, against 6 ms unmarked.
   - README.md warns that this is slower, but says about 30 s for 20,000 jobs. Random times took 88 to 102 s, on a machine that met its figures for 5,000 jobs on 20 stages and for 200 with due times.

### For the owner to decide
README.md or NOTES.md allows each of these, but each could hurt a user. Nothing in the plan or the report says that one has happened.

1. **Should a rush mark outrank the supplied order's finish and lateness?** This is the first question in NOTES.md, and the clash isn't rare. The ticket's case 6, supplied as B, A, C, runs the rush job C last. In random shops of 10 jobs on 3 stages, with one rush job that wasn't supplied first:

   | Supplied order | Plans that ignored the mark, of 200 |
   |-|-|
   | As listed | 27 |
   | Sorted by due time, as README.md advises | 79 |
   | An earlier plan's | 157 |
   | An earlier plan's, with due times | 200 |
2. **Should a clash be able to move a rush job later than it was supplied?** A takes 6, 1 and is a rush job. B takes 1, 6. C takes 1, 1 and is ready at 7. The plan is A, B, C. Mark C too, and it's B, A, C, so A loses its place and C gains nothing.
3. **Is it acceptable to miss an allowed order with the rush jobs first, with the default moves?** Two stages both have the changeovers `[[0, 30, 60, 50], [50, 0, 40, 50], [90, 10, 0, 20], [30, 60, 30, 0]]`. There are 40 jobs that each take 10, 10, job j is of kind j / 10, and job 30 is a rush job. Running kinds 3, 2, 1, 0 puts it first, and ties with the supplied finish of 500. The ticket says that such a tie goes to the rush job, but the plan leaves 30 jobs ahead of it. This happened in 3 of about 900 shops that were built to have such an order.
4. **Should there be a sure way to let promises come first?** Supplying the jobs sorted by due time can break a promise that would have been kept. On three stages, A takes 4, 7, 5 and is due at 19. B takes 2, 8, 3 and is due at 40. C takes 3, 2, 4 and is due at 19. As listed, the plan is C, A, B, which finishes at 25 with no job late. Sorted, it's A, C, B, which finishes at 24 with C late by 1. Sorting gave more lateness in 62 of 3,000 random shops of 6 jobs.
