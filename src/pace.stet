// Keeps the machine's clock in step with the real one.
import shared_state
import tasks
import ./machine { Centrifuge }

// How many of the machine's seconds pass in a real one.
pub type TimeScale = Int where 1 <= it <= 1_000

// Planning a load can take longer than a scaled second, so catching up mustn't shut callers out.
const max_turn = 20ms

// Runs until it's canceled. After a late wake it plays the seconds that it missed together, since
// waiting for busy callers after each one would only put it further behind.
pub fn keep_time(scale: TimeScale) {
  started = Clock.monotonic()
  var woke = started
  loop {
    now = shared_state.read(Centrifuge, state => state.now)
    time_left = started + Duration.from_seconds(now + 1) / scale - Clock.monotonic()
    if time_left > 0s or Clock.monotonic() - woke >= max_turn {
      if tasks.sleep(max(time_left, 0s)) is not :woke { return }
      woke = Clock.monotonic()
    }

    shared_state.change(Centrifuge, (state, tx) => {
      finished = state.output.size()
      state.tick()
      if state.output.size() > finished { tx.wake_all(machine.waits_may_end) }
    })
  }
}
