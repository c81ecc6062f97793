# Reviews

## 2027-01-07, at c423039
One bug, of speed. No wrong reply, lost tube or panic was seen.

### Bug: `TAKE` gets very slow while callers wait for other tubes
**Input.** Start with `--paused`, and a hard limit on open files that allows the callers (20,000 here).
1. Ten times, add 1,000 tubes as `ADD tN 12.0 100 1 routine`, from `t0` to `t9999`, with
   `STEP 86400` between the lots. That leaves 9,000 finished and 1,000 queued.
2. Connect other callers, which each send `WAIT tN 7200` for a queued tube, spread evenly.
3. Send `TAKE t0` to `TAKE t8999`, reading each reply before sending the next.

**Right answer.** Step 3 takes about a second, as 9,000 `TUBE`s do with the same callers waiting.
Nobody is waiting for the tubes that are taken. It's all within README.md's limits, and README.md
tells callers to `TAKE` the finished tubes.

**What it did.** The replies are right, but come slowly, and the server uses a whole core meanwhile:

| Callers waiting | 9,000 `TAKE`s | 9,000 `TUBE`s |
|-|-|-|
| 0 | 0.9 s | 0.7 s |
| 100 | 1.3 s | 0.8 s |
| 1,000 (one for each queued tube) | 48 s | 0.9 s |
| 3,000 | 186 s | 1.1 s |

It doesn't show if the `TAKE`s are sent together: 4,000 took 0.06 s, with 3,000 callers waiting.

### For the owner to decide
These are as README.md and NOTES.md describe them, but could hurt a user.
1. **After `ERR unbalanced`, the rotor spins a load that it's been told is out of balance** (open
   question 1 in NOTES.md). Add `t1` to `t10` as `12.0 1000 5 urgent`, and send `STEP 15`.
   `REWEIGH t3 25.0` is refused. `STEP 100 TUBE t3` then spins it, with B and D 13 g apart by the
   new figure, and `t3` is reported `spun`. Nothing in a report or in `STATUS` tells other callers.
   SPEC.md says that the rotor never starts outside the tolerance, and the ticket that a correction
   works while loading.
2. **That refusal isn't just for a full rotor,** which is README.md's only example. One full bucket
   can be enough, and the planner fills buckets while others have room.
   - In the case above, six slots are free. With any number from 9 to 15 of 12.0 g tubes, eight of
     them can't be corrected to 13.1 g.
   - It can happen with five tubes. Add `a` at 20.0 g and four at 5.0 g, as above. `REWEIGH a 21.1`
     is refused, though B and D are empty.
   - Two corrections that would balance each other are both refused. With `t1` to `t16` at 12.0 g,
     `t5` is in A and `t1` in C, and neither can be made 14.0 g.
3. **One `OPEN` stops all work, even after its caller has hung up.** After that, `STEP 86400` left an
   urgent tube queued, with `lid=held`. So a test that crashes can stall the next one.
4. **A step can hold up every caller for two seconds,** where README.md says about one. It took 1.9 s
   for `STEP 86400` over 1,000 tubes of one recipe, weighing 5, 5, 5, 14 and 25 g in turn.

### What was tried, on the built server
- 367 random sessions (5,586 runs, 23,000 `REWEIGH`s) against a separate model written from README.md
  and NOTES.md, with aborts, sags, a held lid and reused ids. It compared each second's status, who
  leads and joins a run, each refusal, and, by brute force, the most tubes and the fewest dummies,
  after a correction too. Nothing differed.
- Odd weights, numbers and ids, lines at the size limit, cut short or split, CRLF, bytes that aren't
  UTF-8, HTTP, and 20,000 lines sent behind a `WAIT` or an unknown command.
- 24 callers adding, correcting, waiting and taking at `--time-scale 1000`. The clock kept time, also
  after the process was stopped for 2 s, and after a pause.
- A full machine, with 100,000 corrections, 400 `LIST`s at once, and 3,000 waiters whose tubes were
  taken straight after a step. Then 3,000 `STEP`s at once.
- A full server, 2,000 waiters that hung up, and SIGTERM during a `WAIT` and during a step.

Not tried: the three-hour limit on silence, the minute for an unread reply, and running short of
memory.

## 2027-01-07, at e8189cb
A second review, of what the first didn't try. No new bug was seen. The code hasn't changed, so the
bug and the questions above still stand.

### For the owner to decide
These follow from what README.md says, but could hurt a user. Each starts with `--paused`.
1. **The lines behind a `WAIT` are still carried out after their caller has hung up,** whenever the
   wait ends. So a test that has crashed can spoil the next one. README.md says that such a caller
   looks like one that has only closed its sending side, but doesn't warn of this.
   - Send `ADD a 12.0 1000 5 urgent`. Send `WAIT a 30` and `TAKE a` in one write, as the lab's
     collector does, and close the connection. Three seconds later, another caller clears up and
     starts again, with `TAKE a` and `ADD a 9.0 3000 600 urgent` in one write. Both get `OK`. But the
     first caller's `TAKE` then removes the new tube: `TUBE a` gets `ERR no_such_tube`, and `LIST`
     gets `OK 0`.
   - Have the first caller leave `WAIT a 7200` and `ABORT` instead. The other sends
     `ADD b 9.0 3000 600 urgent`, `STEP 100 TUBE a` and `STEP 1000 TUBE b`. Then `TUBE b` gets
     `OK b interrupted run=2 bucket=A at_speed=0/600`.
2. **A `TAKE` behind a `WAIT` that runs out withdraws the tube unspun.** Send
   `ADD a 12.0 1000 5 routine`, and then `WAIT a 1` and `TAKE a` in one write. Both get
   `OK a waiting`, and the tube is gone. Another caller's `PAUSE` or `OPEN` can make any wait run
   out, and there's no request that takes a tube only if it has finished.
3. **A caller that hangs up with a long script behind a `WAIT` doesn't give up its place to a crowd.**
   With `ulimit -n 128`, add `a`, and have 48 callers each send `WAIT a 7200` and 1 MB of `STATUS`
   lines, and close. Eight seconds later a newcomer gets `ERR server_full`, though they've all gone.
   With 100 KB each, it gets in. The server library says that TCP hides such a close, but README.md's
   rule about three quarters of the places has no exception for it.

### What was tried, on the built server
- Time limits, in real time. Replies left unread for 50 s all arrived, and at 75 s the connection had
  been reset, with its last line not carried out. An unfinished line was dropped at 30 s, but not one
  that lay behind a 35 s `WAIT`. A caller that had closed its sending side got a whole 100 s `WAIT`.
- Short memory (`STET_MEMORY` of 16M, 32M and 64M), with 10,000 tubes of the longest ids, 100 `LIST`s
  at once and 2,000 waiters. Each caller got its whole answer or `ERR server_full`, which at 16M is
  also what 68 of the `LIST`s got. Limits of 32 to 4,096 open files, where 1,984 callers fitted.
- 500,000 tubes added, spun and taken, with 20,000 waiters that closed or reset. Memory stayed at 5
  to 6 MB, and no socket was left open.
- All 4,844 batches of 1 to 16 tubes that weigh 5.0, 6.1, 23.9 or 25.0 g, checking `BUCKETS` for its
  totals, balance and slots, and that any twelve fit. Every rpm, for how long the spin, the braking
  and the unloading take. A `SAG` of 7,200 s.
- Unbroken streams of up to 3,000,000 requests, and of 4,000 full `LIST`s. None was cut short, the
  clock kept time, and callers that were already being served weren't held up. A new caller's first
  reply sometimes took 5 s, which fits the server library's way of holding off callers.
- 9,900 waiters, through 80 steps and through SIGTERM, all of whom were answered. Bad options, a port
  that's in use, and a restart on the same port after SIGKILL.

Not tried: the three-hour limit on silence, which is as long as a session here, and the limit on
callers at one public address.
