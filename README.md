# Self-loading lab centrifuge

Blood tubes have to be spun before a hospital lab can analyze them. This TCP server plays a
centrifuge with a loading arm, so that you can test the lab's automation without a real one.

Callers present made-up tubes, each with a weight, a spin recipe and an urgency. The machine forms
batches, and balances them with water-filled dummies, since an uneven load would shake it. It then
spins them, and reports each tube as `waiting`, `spun` or `interrupted`. A test can also abort a
run, cut the power, hold the lid open, and stop or speed up the machine's clock.

## A first session
Build the server with Stet, and start it:

    stet build
    tmp/main --listen 127.0.0.1:9000 --paused

With `--paused`, the machine's clock stands at `time=0` until you move it, so you can type at any
speed. Connect from another terminal, with netcat or any other program that sends lines over TCP:

    nc 127.0.0.1 9000

Type what follows each `>` below, with the commands in capitals. The other lines are the replies.
First present three tubes. `S-101` weighs 12.4 g, and needs 3,000 rpm for 600 seconds.

    > ADD S-101 12.4 3000 600 routine
    OK
    > ADD S-102 9.0 3000 600 routine
    OK
    > ADD S-103 11.1 3000 600 urgent
    OK
    > TUBE S-103
    OK S-103 waiting

Now let a minute pass. The urgent tube starts a run after 15 seconds, and the others go with it,
since they have its recipe. Bucket A faces bucket C, and a dummy makes up the difference.

    > STEP 60
    OK elapsed spinning time=60 run=1 lid=closed rpm=3000 queued=0 finished=0
    > BUCKETS
    OK 4
    A 21.4 S-101=12.4 S-102=9.0
    B 0.0
    C 21.1 S-103=11.1 (dummy)=10.0
    D 0.0
    > OPEN
    ERR lid_locked

Step on until the arm has unloaded the tubes into the rack, and take them from there.

    > STEP 3600 TUBE S-103
    OK reached idle time=658 run=1 lid=closed rpm=0 queued=0 finished=3
    > TAKE S-101
    OK S-101 spun run=1 bucket=A at_speed=600/600
    > TAKE S-102
    OK S-102 spun run=1 bucket=A at_speed=600/600
    > TAKE S-103
    OK S-103 spun run=1 bucket=C at_speed=600/600
    > LIST
    OK 0

Ctrl-C stops the server. Nothing is saved, so each start is an empty machine. There's no sign-in, so
anyone who can connect can take any tube or abort a run.

Without `--paused`, the clock runs by itself, and you `WAIT` for a tube instead of stepping to it.
`--time-scale`, from 1 (the default) to 1000, is how many of the machine's seconds pass in a real
one. If the process is held up, the machine then hurries through the seconds that it missed.

The program exits with code 2 if an option is wrong, and with code 1 if it can't listen.

## The protocol
A request is one line of words, of up to 256 bytes. The reply is `OK …`, or `ERR reason` if nothing
was done. A listing is `OK n`, followed by n lines.

| Request | What it does | Refusals |
|-|-|-|
| `ADD id grams rpm seconds urgency` | Presents a tube. Its recipe is `seconds` at `rpm`, and it's `urgent` or `routine` | `duplicate_id`, `queue_full`, `machine_full` |
| `REWEIGH id grams` | Corrects the weight of a tube that's queued or being loaded. The reply is `OK aborted` if that ended its run | `no_such_tube`, `too_late` |
| `TUBE id` | Reports on a tube | `no_such_tube` |
| `WAIT id seconds` | The same, once the tube has stopped waiting or that many *real* seconds have passed | `no_such_tube` |
| `TAKE id` | Removes a queued or finished tube, with its last report | `no_such_tube`, `in_rotor` |
| `LIST` | Lists every tube's report, in order of id | |
| `STATUS` | Shows the machine, as in `spinning time=100 run=1 lid=closed rpm=3000 queued=1 finished=0` | |
| `BUCKETS` | Lists each bucket's weight and contents, or nothing between runs | |
| `ABORT` | Ends a run that's loading or spinning. Its tubes come out `interrupted` | `not_running` |
| `SAG seconds` | Cuts the motor's power during a spin. The rotor coasts, and then makes up the lost time | `not_running` |
| `OPEN` | Holds the lid open (`lid=held`), so that no batch is formed and no spin starts | `lid_locked` |
| `CLOSE` | Lets go of the lid | |
| `CLOCK` | Shows the machine's clock, as `running time=100` or `paused time=100` | |
| `PAUSE` | Stops the clock, and shows it | |
| `RESUME` | Starts the clock, and shows it | |
| `STEP seconds` | Plays that many of a paused machine's seconds at once | `not_paused` |
| `STEP seconds PHASE name` | The same, but stops once `STATUS` would show that phase | `bad_phase`, `not_paused` |
| `STEP seconds TUBE id` | The same, but stops once that tube is unloaded, spun or not | `not_paused`, `no_such_tube` |

An id is 1 to 32 letters, digits, `-` or `_`. Grams are 5.0 to 25.0, in tenths, rpm is 100 to
10,000, and seconds are 1 to 7,200, or to 86,400 in a `STEP`. Anything else gets `bad_id`,
`bad_weight`, `bad_rpm`, `bad_seconds`, `bad_urgency` or `bad_arguments`. The connection is closed
after `unknown_command`, `line_too_long` and `server_full`.

## Waiting for a tube, and taking it
A tube is `waiting` until the arm has unloaded it. Once it's in a run, its report also has the run,
the bucket, and its seconds at full speed out of those that it needs. The queue holds 1,000 tubes,
and the whole machine 10,000, so `TAKE` the finished ones.

**A `TAKE` behind a `WAIT` can withdraw a tube unspun.** If the `WAIT` runs out while its tube is
still queued, a connected caller's `TAKE` is carried out all the same. Both get `OK id waiting`, and
the tube is gone. Another caller's `PAUSE` or `OPEN` can make any wait run out. So read the reply to
the `WAIT`, and only send `TAKE` if it says `spun` or `interrupted`.

A `WAIT` begins when the server reaches its line, and is for the tube that has the id then. If that
tube is unloaded during the wait, the reply is its last report, however soon it's taken. If it's
taken from the queue, the reply is `ERR no_such_tube`. Both hold even if another tube has the id by
then. A `TAKE` frees the id and the tube's place at once, and later requests know nothing of it.

## Driving the clock
There's one clock for all callers, and it stays paused when the caller who paused it hangs up. After
`RESUME` it goes on from where it stands, at `--time-scale`, beginning with a whole second. Pausing
a paused clock, or resuming a running one, changes nothing.

While it's paused, every other request works as usual, at the second where the clock stands. A rotor
that's paused at speed is still turning. The limits on a `WAIT` and on connections stay in real
seconds.

`STEP` plays its seconds without waiting for real time, and leaves the clock paused. The reply is
`OK`, a word, and then what `STATUS` shows. The word is `reached` if the step has a goal and it's
met, even in the last second allowed, and otherwise `elapsed`. If the goal is met already, no time
passes. When one run begins in the second that the last one ends, there's no `idle` between them. A
step's words are checked first, then that the clock is paused, and last that its tube is there.

No other caller's request is carried out, or sees the machine, partway through a step. A step
usually takes milliseconds, but can take a second or two over a full queue that's hard to balance. A
`WAIT` whose tube is unloaded in a step is answered as that step ends.

So one caller's script gets the same replies every time, at any time scale, if the server is started
paused and never resumed. This one aborts a spin after exactly 65 seconds at speed:

    tmp/main --listen 127.0.0.1:9000 --paused

    > ADD a 12.0 3000 600 urgent
    OK
    > STEP 100 PHASE spinning
    OK reached spinning time=19 run=1 lid=closed rpm=0 queued=0 finished=0
    > STEP 80
    OK elapsed spinning time=99 run=1 lid=closed rpm=3000 queued=0 finished=0
    > ABORT
    OK
    > STEP 600 TUBE a
    OK reached idle time=115 run=1 lid=closed rpm=0 queued=0 finished=1
    > TUBE a
    OK a interrupted run=1 bucket=A at_speed=65/600

## The machine
- **Balance.** There are four buckets of four slots. A is opposite C, and B is opposite D. Opposing
  buckets may differ by 1.0 g. Dummies weigh 6, 8, … 20 g, and a pair of buckets gets two at most.
- **When a run starts.** An idle machine starts one when 16 tubes share a recipe, an urgent tube has
  waited 15 s, or a routine tube has waited 300 s.
- **Who leads it.** The oldest urgent tube, or else the oldest routine tube that made the run due.
  But once two runs in a row have left the oldest overdue routine tube behind, it leads the third.
  The count starts afresh for the next such tube, whether this one was spun or taken.
- **Who else goes.** The tubes with the lead's recipe line up behind it, urgent ones first, and then
  by age. The run takes as many from the front as can be balanced, with the fewest dummies.
- **A correction.** After a `REWEIGH`, a tube keeps its place in the queue and the time that it has
  waited, and a `WAIT` for it carries on. Once loading is over, the reply is `ERR too_late`. If the
  new weight unbalances a load that's going in, the machine does the first of these that it can:
  1. It gives that tube's pair of buckets the fewest dummies that will balance them. No tube moves.
  2. It arranges the run's tubes afresh, with the fewest dummies. No tube leaves or joins the run,
     and reports name the new buckets.
  3. It replies `OK aborted`, and ends the run at once, as after `ABORT`. Until it's unloaded,
     `BUCKETS` shows the load as it was, with the old weight.

  After 1 or 2, loading ends when it would have, and unloading counts the new dummies.
- **The run** is `loading`, `spinning`, `braking` and `unloading`, and then the machine is `idle`.
  The arm takes 2 s for each tube or dummy, each way. Each second, the rotor gains 200 rpm under
  power, and loses 250 when braking or 50 when coasting.

## The fine print on connections
The number of callers that may be connected at once is a little under half of the process's hard
limit on open files (`ulimit -Hn`): 448 for a limit of 1,024, and 1,984 for 4,096. It's lower if
memory is short, or for callers at one public Internet address. One more gets `ERR server_full`,
unless it can take the place of a caller that has never sent anything, which gets that reply
instead. A connection is closed with no reply once it's been silent for three real hours, or has
taken 30 real seconds over one line.

A caller may close its sending side and still hear the answer to a `WAIT`. But it looks the same as
one that has hung up, so two rules apply to both:
- When more than three quarters of the places are in use, it gets `ERR server_full`, and its later
  lines aren't carried out.
- If a `WAIT` has to wait, and its caller has closed by the time that it ends, every later `ADD`,
  `REWEIGH`, `TAKE`, `ABORT`, `SAG`, `OPEN`, `CLOSE`, `PAUSE`, `RESUME` or `STEP` on that connection
  gets `ERR sender_closed`, and does nothing. Its words are checked first. Other requests work as
  usual, and a `WAIT` that's answered at once doesn't count.

So **a script should keep its sending side open** until it has read its last reply.

Both rules need the server to see the close, and a caller can count on that if it sends **at most
64 KB behind a `WAIT`**. With more, TCP may hold the close back behind the unread lines. The caller
then counts as connected: it keeps its place until the `WAIT` ends, and its later lines may still be
carried out.

## What's proved, checked and tested
`stet prove --thorough` makes the proofs, and `stet test --thorough --scripts` runs the tests.

### Proved
SPEC.md makes four promises. Each is proved of the machine's state, whatever callers do, in stepped
seconds as in running ones:
- **The rotor only turns with opposing buckets within 1.0 g.** That goes by the weights that the
  machine has accepted. After `ERR too_late`, the rotor may turn far out of balance by the weight
  that you just sent.
- **The lid is closed whenever the rotor turns,** and the rotor never stops faster than its brake
  can stop it.
- **Tubes with different recipes never share a run.**
- **Only time at full speed counts toward a spin.** A second counts once at most, and only if it
  began and ended at the recipe's speed. A tube is `spun` exactly when it has come out with its
  whole time counted.

The promises on balance and recipes hold because every load is checked at run time, as told below.

These are proved of the machine's state too:
- **No tube is lost.** One that was accepted stays in the machine until it's taken. It's in just one
  of the queue, the rotor and the rack, and never in two slots.
- **A tube is accepted** unless its id is in use, or the queue or the machine is full. Counting the
  machine's 10,000 is only tested.
- **A tube stays as it was presented.** It keeps the recipe and urgency from its `ADD`, and the
  weight from its `ADD` or the last `REWEIGH` that got a plain `OK`.
- **A correction** changes the weight of the tube that it names, and no other tube. Every tube keeps
  its place in the queue and the time that it has waited, or its run.
  - It's accepted for a tube that's queued or being loaded, and is `too_late` exactly when the
    tube's loading is over. If it's refused, it changes nothing.
  - During loading, it either leaves the load balanced by the new weight, or ends the run before it
    spins. If it ends the run, it says so, and the load stays as it was.
  - If the new weight balances with the dummies that are in, no tube moves and the run goes on.
- **A `WAIT`** follows the tube that it began with. Once that's unloaded, its last report is kept
  for the wait, even if the tube is taken. If it's taken from the queue, the wait never gets a
  report. A taken tube's report is dropped when the last wait for it ends.
- **No tube waits for ever,** unless the lid is left held, the clock is left paused, or callers keep
  cutting the power. One `OPEN` or `PAUSE` lasts until it's undone, even if its caller hangs up.
  - Unless the lid is held, no second ends with the machine idle and a tube past its 15 s or 300 s.
  - Every run comes to an end.
  - If an urgent tube finds n urgent ones in the queue, at most 1.5n + 1 runs begin without it.
  - If a routine tube finds n routine ones, at most 3n + 2 runs begin without it after its 300 s.
  - The oldest urgent tube is in the next run, unless it gives way to an overdue routine tube that
    two runs have left behind.
- **A paused clock** moves only by steps, and never goes back. A step plays all the seconds that it
  asks for and no more, but stops as soon as its goal is met. It says `reached` exactly when its
  goal is met. It's refused only if the clock is running or its tube isn't there, and then it
  changes nothing. Pausing and resuming change nothing but whether the clock runs.

One thing is proved of a connection. Once **a caller is seen to close** during a `WAIT`, none of its
later requests changes the machine.

### Checked at run time
The planner, which proposes where the tubes and dummies go, isn't proved. So every load is checked
before it's used, and again after a correction: it has to balance, fit the slots and have one
recipe. It's proved that no load gets round that check. If a layout that the planner had settled on
failed it, or the planner found none for a new run, the server would stop with a panic. That goes
for a stepped second and a `REWEIGH` too.

### Only tested
The proofs are about the machine, by its own clock, and say little about the connection to it. These
things are left to tests:
- **Requests and replies.** Each request is read and passed to the machine, and each reply is worded
  as above. `LIST` has every tube, and a report names the right run and bucket.
- **Planning.** The planner always finds a load, with the most tubes and the fewest dummies. Any
  twelve tubes fit.
- **Corrections.** Tubes only move if other dummies wouldn't balance them, and a run only ends if no
  arrangement would. A load that has to change gets the fewest dummies.
- **Runs.** A full batch starts at once, tubes join a run in the order given above, and each phase
  takes just the time given. A tube is only `interrupted` after an `ABORT` or an `OK aborted`.
- **The clock.** It keeps in step with the real one, after a `RESUME` too. A step's `PHASE` goal is
  met just when `STATUS` would show that phase. A script gets the same replies stepped as running,
  however its steps are split, and no caller sees part of a step.
- **Waits.** A `WAIT` is woken on time, replies with the report that the machine has for it, and
  ends however its connection ends. Callers that are waiting for other tubes don't slow a request.
- **Connections.** A close is seen by the time that a `WAIT` ends, behind up to 64 KB of lines, and
  only such a caller gets `sender_closed`. The server keeps to its limit on callers, makes room for
  new ones, and closes silent connections.

The tests play random days under an observer that keeps its own books, and compare the queue, the
planner and a step with plain models. They also have callers race, and fill the built server with
tubes and with callers.

## The files
SPEC.md is the owner's brief. NOTES.md has the rules that must always hold, and some smaller ones.

| In src/ | What it does |
|-|-|
| main.stet | Reads the options, and starts the listener and the background tasks |
| talk.stet | Carries out one connection's requests |
| requests.stet, replies.stet, refusal.stet | Parse a line, word a reply, and list the reasons for an `ERR` |
| waiter.stet, wakes.stet | Take a caller through a `WAIT`, and wake it when there's news of its tube |
| places.stet | Counts the callers, and remembers who has closed |
| pace.stet | Keeps the machine's clock in step with the real one |
| jobs.stet, steps.stet | Carry out `STEP` and `REWEIGH` in the background, and play a step's seconds |
| centrifuge.stet | Shares the one machine among all the tasks |
| machine.stet | Joins the queue, the run and the rack, and has the claims about them together |
| tubes.stet, reports.stet | Define a tube, and what the machine can tell of one |
| serials.stet, waits.stet | Tell apart tubes that had the same id, and keep a taken tube's report for its waits |
| batching.stet | Keeps the queue, and chooses each batch. Its lemmas are in src/proofs/batching.stet |
| planner.stet | Searches for a balanced layout |
| cycle.stet | Takes a load through the phases of a run |
| loads.stet, rotor.stet | Hold the safety rules |

A module's tests are in the .tests file of the same name, and samples.tests makes up tubes for them.
src/scenes/ tests what callers see, on a simulated network and clock. It has a file for each
subject, and their shared helpers are in lab.tests. src/main.tests starts the server for them, and
tests starting and stopping.

The scripts in test/ run the built server over real sockets, with the help of harness.stet.
proofs/found/ has the proofs that `stet prove` saved because they took a long search.
