// Keeps the machine's clock in step with the real one.
import shared_state
import tasks
import ./machine { Centrifuge }

// How many of the machine's seconds pass in a real one.
pub type TimeScale = Int where 1 <= it <= 1_000

// Runs until it's canceled. After a late wake it plays every second that it missed, and lets
// callers in between them, since planning a load can take longer than a scaled second.
pub fn keep_time(scale: TimeScale) {
  started = Clock.monotonic()
  loop {
    now = shared_state.read(Centrifuge, state => state.now)
    due = started + Duration.from_seconds(now + 1) / scale
    if tasks.sleep(max(due - Clock.monotonic(), 0s)) is not :woke { return }

    shared_state.change(Centrifuge, (state, tx) => {
      finished = state.output.size()
      state.tick()
      if state.output.size() > finished { tx.wake_all(machine.waits_may_end) }
    })
  }
}
