# Reviews

## 2027-01-07, at c423039
One bug, of speed. No wrong reply, lost tube or panic was seen.

### Bug: `TAKE` gets very slow while callers wait for other tubes
**Input.** Start with `--paused`, and a hard limit on open files that allows the callers (20,000 here).
1. Ten times, add 1,000 tubes as `ADD tN 12.0 100 1 routine`, from `t0` to `t9999`, with
   `STEP 86400` between the lots. That leaves 9,000 finished and 1,000 queued.
2. Connect other callers, which each send `WAIT tN 7200` for a queued tube, spread evenly.
3. Send `TAKE t0` to `TAKE t8999`, reading each reply before sending the next.

**Right answer.** Step 3 takes about a second, as 9,000 `TUBE`s do with the same callers waiting.
Nobody is waiting for the tubes that are taken. It's all within README.md's limits, and README.md
tells callers to `TAKE` the finished tubes.

**What it did.** The replies are right, but come slowly, and the server uses a whole core meanwhile:

| Callers waiting | 9,000 `TAKE`s | 9,000 `TUBE`s |
|-|-|-|
| 0 | 0.9 s | 0.7 s |
| 100 | 1.3 s | 0.8 s |
| 1,000 (one for each queued tube) | 48 s | 0.9 s |
| 3,000 | 186 s | 1.1 s |

It doesn't show if the `TAKE`s are sent together: 4,000 took 0.06 s, with 3,000 callers waiting.

### For the owner to decide
These are as README.md and NOTES.md describe them, but could hurt a user.
1. **After `ERR unbalanced`, the rotor spins a load that it's been told is out of balance** (open
   question 1 in NOTES.md). Add `t1` to `t10` as `12.0 1000 5 urgent`, and send `STEP 15`.
   `REWEIGH t3 25.0` is refused. `STEP 100 TUBE t3` then spins it, with B and D 13 g apart by the
   new figure, and `t3` is reported `spun`. Nothing in a report or in `STATUS` tells other callers.
   SPEC.md says that the rotor never starts outside the tolerance, and the ticket that a correction
   works while loading.
2. **That refusal isn't just for a full rotor,** which is README.md's only example. One full bucket
   can be enough, and the planner fills buckets while others have room.
   - In the case above, six slots are free. With any number from 9 to 15 of 12.0 g tubes, eight of
     them can't be corrected to 13.1 g.
   - It can happen with five tubes. Add `a` at 20.0 g and four at 5.0 g, as above. `REWEIGH a 21.1`
     is refused, though B and D are empty.
   - Two corrections that would balance each other are both refused. With `t1` to `t16` at 12.0 g,
     `t5` is in A and `t1` in C, and neither can be made 14.0 g.
3. **One `OPEN` stops all work, even after its caller has hung up.** After that, `STEP 86400` left an
   urgent tube queued, with `lid=held`. So a test that crashes can stall the next one.
4. **A step can hold up every caller for two seconds,** where README.md says about one. It took 1.9 s
   for `STEP 86400` over 1,000 tubes of one recipe, weighing 5, 5, 5, 14 and 25 g in turn.

### What was tried, on the built server
- 367 random sessions (5,586 runs, 23,000 `REWEIGH`s) against a separate model written from README.md
  and NOTES.md, with aborts, sags, a held lid and reused ids. It compared each second's status, who
  leads and joins a run, each refusal, and, by brute force, the most tubes and the fewest dummies,
  after a correction too. Nothing differed.
- Odd weights, numbers and ids, lines at the size limit, cut short or split, CRLF, bytes that aren't
  UTF-8, HTTP, and 20,000 lines sent behind a `WAIT` or an unknown command.
- 24 callers adding, correcting, waiting and taking at `--time-scale 1000`. The clock kept time, also
  after the process was stopped for 2 s, and after a pause.
- A full machine, with 100,000 corrections, 400 `LIST`s at once, and 3,000 waiters whose tubes were
  taken straight after a step. Then 3,000 `STEP`s at once.
- A full server, 2,000 waiters that hung up, and SIGTERM during a `WAIT` and during a step.

Not tried: the three-hour limit on silence, the minute for an unread reply, and running short of
memory.
