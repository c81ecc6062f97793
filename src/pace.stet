// Drives the machine's clock: by the real one while it runs, and by steps while it's paused. All
// of the planner's work is done in these tasks.
import shared_state { Tx }
import tasks
import server/mailbox { Mailbox }
import ./machine { Centrifuge, Machine }
import ./refusal { Refusal }
import ./replies
import ./steps { Step }
import ./tubes { TubeId, TubeWeight }

// How many of the machine's seconds pass in a real one.
pub type TimeScale = Int where 1 <= it <= 1_000

// Planning a load can take longer than a scaled second, so catching up mustn't shut callers out.
const max_turn = 20ms

// Woken by a RESUME.
pub const clock_may_run = tasks.Notify.new()

// A request that may have a load planned. It's carried out here, and not in its caller's task,
// where a limit could cut it short, and a load that failed its check wouldn't stop the server.
pub type Job = step(Step) | reweigh(id: TubeId, weight: TubeWeight)

pub type JobReply = done(reply: Text) | refused(Refusal)

pub shared port Jobs = Mailbox<Job, JobReply>

// Runs until it's canceled.
pub fn drive_clock(scale: TimeScale) {
  tasks.cancel_when(() => keep_time(scale), () => mailbox.serve(Jobs, job => do_job(job)))
}

// Runs until it's canceled. After a late wake it plays the seconds that it missed together, since
// waiting for busy callers after each one would only put it further behind.
pub fn keep_time(scale: TimeScale) {
  var woke = Clock.monotonic()
  loop {
    due = shared_state.read(Centrifuge, state => next_second_due(state, scale)) else {
      if not clock_may_run.wait_until(forever, is_running) { return }
      continue
    }

    time_left = due - Clock.monotonic()
    if time_left > 0s or Clock.monotonic() - woke >= max_turn {
      if tasks.sleep(max(time_left, 0s)) is not :woke { return }
      woke = Clock.monotonic()
    }

    pass_time(state => tick_if_due(edit state, scale, Clock.monotonic()))
  }
}

fn is_running() -> Bool {
  shared_state.read(Centrifuge, state => not state.is_paused())
}

fn next_second_due(state: Machine, scale: TimeScale) -> MonotonicTime? {
  start = try state.running_since
  start.real_time + Duration.from_seconds(state.now + 1 - start.machine_time) / scale
}

// The clock may have been paused, or even resumed, while `keep_time` slept.
fn tick_if_due(edit state: Machine, scale: TimeScale, real_time: MonotonicTime) {
  claim if (old state).is_paused() { identical(state, old state) }
  claim state.now >= old state.now

  if next_second_due(state, scale) is some(due) and due <= real_time { state.tick() }
}

fn do_job(job: Job) -> JobReply {
  reply = match job {
    :step(step) => play_step(step)
    :reweigh(id, weight) => reweigh(id, weight)
  } catch Refusal(refusal) {
    return :refused(refusal)
  }

  :done(reply)
}

// The step and its reply are one change, so no other caller gets in between.
fn play_step(step: Step) -> Text {
  pass_time(state => {
    ending = steps.play(edit state, step)
    replies.for_step(ending, state)
  })
}

fn reweigh(id: Str, weight: TubeWeight) -> Text {
  correction = shared_state.change(Centrifuge, (state, _) => state.reweigh(id, weight))
  replies.for_correction(correction)
}

// Makes a change in which seconds may pass, and wakes the waits for any tubes that it brought out.
fn pass_time<R: Owned, E>(play: fn(edit Machine) -> R fails E) -> R {
  shared_state.change(Centrifuge, (state, tx) => {
    finished = state.output.size()
    played = play(edit state)
    if state.output.size() > finished { wake_waits_for_finished(state, edit tx) }
    played
  })
}

fn wake_waits_for_finished(state: Machine, edit tx: Tx) {
  state.waits.by_serial.each((_, awaited) => {
    if state.output.has(awaited.id) { tx.wake_all(machine.news_of(awaited.id)) }
  })
}
