// Keeps the machine's clock in step with the real one, unless it's paused.
import shared_state
import tasks
import ./centrifuge { Centrifuge }
import ./machine { Machine }
import ./wakes { pass_time }

// How many of the machine's seconds pass in a real one.
pub type TimeScale = Int where 1 <= it <= 1_000

// Planning a load can take longer than a scaled second, so catching up mustn't shut callers out.
const max_turn = 20ms

// Woken by a RESUME.
pub const clock_may_run = tasks.Notify.new()

// Runs until it's canceled. After a late wake it plays the seconds that it missed together, since
// waiting for busy callers after each one would only put it further behind.
pub fn keep_time(scale: TimeScale) {
  var woke = Clock.monotonic()
  loop {
    due = shared_state.read(Centrifuge, state => next_second_due(state, scale)) else {
      if not clock_may_run.wait_until(forever, is_running) { return }
      continue
    }

    time_left = due - Clock.monotonic()
    if time_left > 0s or Clock.monotonic() - woke >= max_turn {
      if tasks.sleep(max(time_left, 0s)) is not :woke { return }
      woke = Clock.monotonic()
    }

    pass_time(state => tick_if_due(edit state, scale, Clock.monotonic()))
  }
}

fn is_running() -> Bool {
  shared_state.read(Centrifuge, state => not state.is_paused())
}

fn next_second_due(state: Machine, scale: TimeScale) -> MonotonicTime? {
  start = try state.running_since
  start.real_time + Duration.from_seconds(state.now + 1 - start.machine_time) / scale
}

// The clock may have been paused, or even resumed, while `keep_time` slept.
fn tick_if_due(edit state: Machine, scale: TimeScale, real_time: MonotonicTime) {
  claim if (old state).is_paused() { identical(state, old state) }
  claim state.now >= old state.now

  if next_second_due(state, scale) is some(due) and due <= real_time { state.tick() }
}
