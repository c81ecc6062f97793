// Keeps the machine's clock in step with the real one.
import shared_state
import tasks
import ./machine { Centrifuge }

// How many of the machine's seconds pass in a real one.
pub type TimeScale = Int where 1 <= it <= 1_000

// Runs until it's canceled. After a late wake it plays every second that it missed.
pub fn keep_time(scale: TimeScale) {
  started = Clock.monotonic()
  loop {
    due = ((Clock.monotonic() - started) * scale).seconds()
    shared_state.change(Centrifuge, (state, tx) => {
      finished = state.output.size()
      while state.now < due { state.tick() }
      if state.output.size() > finished { tx.wake_all(machine.tubes_left) }
    })

    // The division rounds down, and the extra microsecond keeps the wake from being early.
    next = started + Duration.from_seconds(due + 1) / scale + 1us
    if tasks.sleep(next - Clock.monotonic()) is not :woke { return }
  }
}
