# Reviews

## 2027-01-08, at 5dbc390
I called the package from a separate program, and compared its answers with a model of my own. Below, rooms are unlimited, options are the defaults and the listed order is supplied, unless a case says otherwise.

### What I tried
- 10,200 random shops of 0 to 9 jobs, against an exact search. They mixed rooms, changeovers, setups, jobs that can't wait, ready, free and due times, rush jobs, times of 0 and many ties. Every timetable, best order and tie was right.
- Larger shops built from a known good order, and batches of jobs of one kind.
- No jobs, no stages, bad orders, negative times, the largest Int as a time or a room, and reports with empty, wide, right-to-left and control characters in names. All were right, and nothing panicked.
- The time for up to a million jobs, changing one mark, one due time or the moves.

### Bugs
Neither breaks a proved rule.

1. **A shop with three batches can get a plan that's over twice as long as it need be.**
   - Input: one stage, with changeovers `[[0, 5, 60], [5, 0, 60], [5, 60, 0]]`. There are 30 jobs that each take 1, and job j is of kind j / 10.
   - Right answer: run kind 2, then 0, then 1. That has two changeovers of 5, and finishes at 40. README.md doesn't promise the best order, but it does promise a good one, and three batches can be ordered by hand.
   - What it did: it kept the listed order, which finishes at 95. Seeds 0 to 7, with a million moves each, all finish at 95 too.
   - Smaller misses are common. With ten jobs of each kind, times of 1 to 20 and changeovers of 10 to 90, just reordering the batches beat the plan in 16 of 100 shops with three kinds, and 45 of 100 with five, by up to 9%.
2. **One rush job makes a large two-stage shop take minutes, to get the finish that it had in milliseconds.**
   - Input: two stages and 100,000 jobs. Job j takes 1 + (37j mod 99), then 1 + (53j mod 97). Only job 0 is a rush job.
   - Right answer: a finish of 4,999,988, within seconds. The unmarked shop gets that optimal finish in 42 ms, and keeps it if job 0 is moved to the front.
   - What it did: it got that finish after 17 minutes. With 20,000 jobs it took 105 s, against 6 ms unmarked.
   - README.md warns that this is slower, but says about 30 s for 20,000 jobs. Random times took 88 to 102 s, on a machine that met its figures for 5,000 jobs on 20 stages and for 200 with due times.

### For the owner to decide
README.md or NOTES.md allows each of these, but each could hurt a user. Nothing in the plan or the report says that one has happened.

1. **Should a rush mark outrank the supplied order's finish and lateness?** This is the first question in NOTES.md, and the clash isn't rare. The ticket's case 6, supplied as B, A, C, runs the rush job C last. In random shops of 10 jobs on 3 stages, with one rush job that wasn't supplied first:

   | Supplied order | Plans that ignored the mark, of 200 |
   |-|-|
   | As listed | 27 |
   | Sorted by due time, as README.md advises | 79 |
   | An earlier plan's | 157 |
   | An earlier plan's, with due times | 200 |
2. **Should a clash be able to move a rush job later than it was supplied?** A takes 6, 1 and is a rush job. B takes 1, 6. C takes 1, 1 and is ready at 7. The plan is A, B, C. Mark C too, and it's B, A, C, so A loses its place and C gains nothing.
3. **Is it acceptable to miss an allowed order with the rush jobs first, with the default moves?** Two stages both have the changeovers `[[0, 30, 60, 50], [50, 0, 40, 50], [90, 10, 0, 20], [30, 60, 30, 0]]`. There are 40 jobs that each take 10, 10, job j is of kind j / 10, and job 30 is a rush job. Running kinds 3, 2, 1, 0 puts it first, and ties with the supplied finish of 500. The ticket says that such a tie goes to the rush job, but the plan leaves 30 jobs ahead of it. This happened in 3 of about 900 shops that were built to have such an order.
4. **Should there be a sure way to let promises come first?** Supplying the jobs sorted by due time can break a promise that would have been kept. On three stages, A takes 4, 7, 5 and is due at 19. B takes 2, 8, 3 and is due at 40. C takes 3, 2, 4 and is due at 19. As listed, the plan is C, A, B, which finishes at 25 with no job late. Sorted, it's A, C, B, which finishes at 24 with C late by 1. Sorting gave more lateness in 62 of 3,000 random shops of 6 jobs.

## 2027-01-08, at 5bd9cd0
The code is the same as in the review above, so I looked where that didn't, and its findings still stand. The defaults for a case are the same too.

### What I tried
- Shops of up to 10,000 jobs with ready times, against running the jobs as they arrive, which is the best order on one stage.
- 24 shops of 20 or 60 jobs, built so that every promise can be kept with almost no time to spare. Each plan kept them all.
- 4,000 random shops of 10 to 35 jobs, with every feature, shuffled orders, 0 to 500 moves and the extreme seeds, against a model of my own. Finishes, lateness and NOTES.md's rules on giving up on rush jobs and on their ties all held. In 1,000 of them, the plan was also no worse than the model's best insertion.
- Changing one thing: one due time, one late arrival, the unit of time, or the kind of build. The last two never changed an order in 200 shops.
- A new project that adds the package. README.md's example prints what it shows, and `stet release` passes in about 80 s. Its tests can plan, also from several tasks at once, and can pass any timetable to `delays` and `report`.
- Reports for 200,000 jobs, and for 100,000 stages, which each took under a second.

### Bugs
Neither breaks a proved rule.

1. **Equal jobs that arrive steadily get a worse plan than first come, first served.**
   - Input: one stage and 100 jobs that each take 10. Job j is ready at 10 × (37j mod 100), so one arrives at each of 0, 10, … 990.
   - Right answer: run them as they arrive. The stage is never idle, and finishes at 1,000. README.md promises only a good order, but this is the one that anybody would use without the package.
   - What it did: it finishes at 1,070. It begins with the jobs that are ready at 30, 60 and 40, and runs the one that's ready at 0 ninth. Seeds 0 to 7 finish at 1,060 to 1,080, and a million moves at 1,050 or more.
   - It isn't that one listing. With the arrivals shuffled, all 40 plans missed at each of 30, 50, 100 and 200 jobs, on one stage and on three, by up to 8%. So did 25 of 40 at 20 jobs, and none at 15. With 5,000 jobs, the pattern above finishes at 54,630 for 50,000. Random times and arrivals on one stage never missed at up to 1,000 jobs, and missed by under 1% at 3,000.
2. **One promise that can't be kept turns a plan of seconds into one of 11 minutes.**
   - Input: two stages and 1,000 jobs. Job j takes 1 + (37j mod 99), then 1 + (53j mod 97). Only job 0 has a due time, which is 1. It takes 1, 1, so it's late in any order.
   - Right answer: job 0 first, with a lateness of 1 and a finish of 49,988, within seconds. If it's due at 2 instead, the plan takes 6 s for that finish, and with no due time under a millisecond.
   - What it did: it got that answer after 658 s. With 500 jobs it took 176 s, against 2 s.
   - README.md does warn that due times make large shops slow. I count this as a bug because only one job has a due time, and a shop that usually plans in seconds stalls on the day that the job is overdue.

### For the owner to decide
README.md or NOTES.md allows each of these, but each could hurt a user.

1. **When one late arrival sets the finish, should the other jobs still be run promptly?** Every order of them ties, so the plan can be one that nobody would choose.
   - On one stage, A, B and C each take 10. A is ready at 0, B at 1,440 and C at 600. The plan is C, A, B, so the stage is idle until 600, and A ends at 620. As supplied A ended at 10, and it does in A, C, B too, which has the plan's finish of 1,450.
   - Add a last job to README.md's example that takes 5, 5 and is ready at 1,440. The other three then stay as listed, and end at 90 where they had ended at 60.
2. **Should README.md say how few moves are too few?** It advises fewer moves for a large shop with due times, but with fewer moves than jobs most of the lateness stays. On five stages, job j of 500 takes 1 + ((37j + 53sj + s) mod 97) at stage s, and is due at 500 + 50 × (7j mod 500). The listed order's lateness is 2,016,436. With 100 moves the plan's is 1,533,256, and with 1,000 it's 129,144, after 5 s.
3. **Should times be allowed to be Unix nanoseconds?** README.md allows any one unit, but the limit in NOTES.md then refuses a sixth due time. One stage is free at 1,799,400,000 × 10⁹, and each job takes a minute and is due an hour after that. Five jobs are planned, and six are refused with "the times and changeovers add up to more than an Int holds", though they add up to a fifth of that.
