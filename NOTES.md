# Notes

## Open questions
None.

## Rules that must always hold
1. The rotor never turns with opposing buckets outside the weight tolerance.
2. The lid is never open while the rotor turns.
3. Tubes with different recipes never share a run.
4. A tube is called spun only if it had its recipe's whole time at full speed.
5. No tube is lost or in two places at once. Only an accepted `REWEIGH` alters one, and it changes
   only the weight of the tube that it names.
6. An urgent tube waits 15 of the machine's seconds at most for a batch to fill, and urgent tubes
   can't keep a routine one waiting for ever.
7. Everyone who is waiting for a tube when it comes out gets the same report, whatever other callers
   do next.
8. A `WAIT` never tells of any tube but the one that it began with.
9. A `WAIT` is answered as soon as its tube is unloaded or taken. If it's unloaded in a step, that's
   as soon as the step ends.
10. The server's memory doesn't grow with the number of tubes that have been taken, even if their
    waiters hung up.
11. Stepped seconds do just what running seconds do, however the steps are split. So one caller's
    script, on a server that's started paused and never resumed, gets the same replies every time,
    at any time scale.
12. A paused clock moves only by steps, and never further than a step asks. It never goes back.
13. No other caller's request is carried out, or sees the machine, partway through a step.
14. A correction never costs a tube its place in the queue, or the time that it has waited.
15. A correction during loading either leaves the load balanced by the new weight, or ends the run
    before it spins.
16. A correction ends a run only if its tubes can't be balanced at all.
17. A caller that's seen to close during a `WAIT` changes nothing afterwards.
18. A `TAKE` takes about as long however many callers are waiting for other tubes.

## Other rules
The owner has settled these:
- The figures, the protocol and the limit on callers are as README.md gives them. That limit follows
  the one on open files, and a caller that has closed its sending side may `WAIT` until the server
  is three quarters full.
- A close that TCP holds back behind a long script goes unseen, and that caller counts as connected.
- An urgent tube never cuts a run short.
- Changing a load for a `REWEIGH` takes the arm no time.
- The machine doesn't spin an interrupted tube again by itself. A new spin starts from zero.
- Each start is an empty machine.
- If the planner's load ever fails its check, the server stops, in a stepped second or a `REWEIGH`
  too.

These were chosen here:
- The machine moves in whole seconds of its own clock, so a wait can be up to one of them short.
- `PAUSE` stops the clock where it stands. Seconds that it had fallen behind by are never made up.
- Any caller can step or `RESUME` a clock that another has paused.
- A step that has begun is played to its end, even if its caller hangs up or the server is told to
  stop. Everything else waits for it, including a `WAIT` whose real seconds run out meanwhile.
- A batch is fixed once loading begins. A tube that comes later waits, even if it's urgent.
- If a load still balances after a `REWEIGH`, its dummies stay, even if fewer would now do.
- When a `REWEIGH` has a load arranged afresh, any of its tubes may change buckets.
- A corrected routine tube keeps its count of the runs that have left it behind.
- Any caller can `CLOSE` a held lid, and it stays held when the caller who opened it disconnects.
- The lid stays locked even if a sag has brought the rotor to rest. `ABORT` frees it.
- A second `SAG` can lengthen the one in progress, but not shorten it. A sag ends with its run.
- `ABORT` doesn't pause the machine, which goes on to the next batch.
- Once a finished tube is taken, its id can be used again.
- A shutdown answers each `WAIT` with the tube's report as it stands.
- `sender_closed` comes before any refusal that depends on the machine, such as `no_such_tube`.
- A weight may be written in any form that comes to whole tenths, such as `+12`, `12.40` or `1e1`.
- A blank line is an `unknown_command`. A connection that begins as HTTP or TLS does is closed with
  no reply, and so is one that leaves a reply unread for a real minute once its buffers are full.
