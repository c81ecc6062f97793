# Notes

## Open questions
None.

## Rules that must always hold
1. The rotor never turns with opposing buckets outside the weight tolerance.
2. The lid is never open while the rotor turns.
3. Tubes with different recipes never share a run.
4. A tube is called spun only if it had its recipe's whole time at full speed.
5. No tube is lost or in two places at once.
6. Only an accepted `REWEIGH` alters a tube. It changes just the weight of the one that it names,
   which keeps its place in the queue and the time that it has waited. During loading, it leaves the
   load balanced by the new weight if the tubes can be balanced at all, and otherwise ends the run
   before it spins.
7. An urgent tube waits 15 of the machine's seconds at most for a batch to fill, and urgent tubes
   can't keep a routine one waiting for ever.
8. A `WAIT` only ever tells of the tube that it began with. It's answered as soon as that tube is
   taken or unloaded, or as the step that unloads it ends. Everyone who is waiting for a tube when
   it comes out gets the same report, whatever other callers do next.
9. A caller that's seen to close during a `WAIT` changes nothing afterwards.
10. The clock never goes back. While it's paused it moves only by steps, and never further than a
    step asks. No other caller's request is carried out, or sees the machine, partway through one.
11. Stepped seconds do just what running seconds do, however the steps are split. So one caller's
    script, on a server that's started paused and never resumed, gets the same replies every time,
    at any time scale.
12. The server's memory doesn't grow with the number of tubes that have been taken, even if their
    waiters hung up.
13. A `TAKE` takes about as long however many callers are waiting for other tubes.

## Other rules
Runs:
- A batch is fixed once loading begins. A tube that comes later waits, even if it's urgent, and it
  never cuts a run short.
- `ABORT` doesn't pause the machine, which goes on to the next batch.
- The machine doesn't spin an interrupted tube again by itself. A new spin starts from zero.
- A second `SAG` can lengthen the one in progress, but not shorten it. A sag ends with its run.
- The lid stays locked even if a sag has brought the rotor to rest. `ABORT` frees it a second later.
- Any caller can `CLOSE` a lid that another has held.

Corrections:
- If a load still balances after a `REWEIGH`, its dummies stay, even if fewer would now do.
- A corrected routine tube keeps its count of the runs that have left it behind.

The clock:
- The machine moves in whole seconds of its own clock, so a wait can be up to one of them short.
- Seconds that the clock had fallen behind by when it was paused are never made up.
- Any caller can step or `RESUME` a clock that another has paused.
- A step that has begun is played to its end, even if its caller hangs up or the server is told to
  stop. Everything else waits for it, including a `WAIT` whose real seconds run out meanwhile.

Requests and connections:
- A weight may be written in any form that comes to whole tenths, such as `+12`, `12.40` or `1e1`.
- `sender_closed` comes before any refusal that depends on the machine, such as `no_such_tube`.
- A blank line is an `unknown_command`. A connection that begins as HTTP or TLS does is closed with
  no reply, and so is one that leaves a reply unread for a real minute once its buffers are full.
- A shutdown answers each `WAIT` with the tube's report as it stands.
