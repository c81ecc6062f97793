import clock { FakeClock }
import sim

with Centrifuge = centrifuge.new()

fn machine_time() -> Int { shared_state.read(Centrifuge, state => state.now) }

// Work takes no time in a test, so this stands in for callers that keep the server busy.
fn answer_callers_for(time: Duration) {
  sim.block_core(time)
  _ = tasks.sleep(0s)
}

test "the clock keeps up while callers take 10 ms at a time" {
  tasks.cancel_when(
    () => {
      for _ in 0..100 { answer_callers_for(10ms) }
      expect 980 <= machine_time() <= 1_000
    },
    () => keep_time(1_000),
  )
}

type BusyMs = Int where 0 <= it <= 2_000

// The clock's timer may go off just after the callers' next turn has begun.
test "the clock is never ahead, nor more than two turns behind" (
  scale: TimeScale,
  turns: [BusyMs],
) {
  started = Clock.monotonic()
  var previous = 0
  tasks.cancel_when(
    () => {
      for turn in turns {
        answer_callers_for(turn * 1ms)
        elapsed = Clock.monotonic() - started
        settled = elapsed - (previous + turn + 1) * 1ms
        expect (settled * scale).seconds() <= machine_time() <= (elapsed * scale).seconds()
        previous = turn
      }
    },
    () => keep_time(scale),
  )
}

// Each reading of this clock takes a millisecond, so the machine can never catch up.
test "callers get their turns while the clock is behind" with Clock = FakeClock { step: 1 } {
  tasks.cancel_when(
    () => {
      for _ in 0..10 {
        before = machine_time()
        _ = tasks.sleep(0s)
        expect machine_time() - before <= 20
      }

      expect machine_time() > 20
    },
    () => keep_time(1_000),
  )
}

fn pause() { shared_state.change(Centrifuge, (state, _) => state.pause()) }

fn resume() {
  shared_state.change(Centrifuge, (state, tx) => {
    tx.wake_all(clock_may_run)
    state.resume(Clock.monotonic())
  })
}

test "a clock that's paused while it's behind never makes up those seconds" {
  tasks.cancel_when(
    () => {
      _ = tasks.sleep(5500us)
      sim.block_core(2s)
      pause()
      _ = tasks.sleep(10s)
      expect machine_time() == 5

      resume()
      _ = tasks.sleep(3500us)
      expect machine_time() == 8
    },
    () => keep_time(1_000),
  )
}

// A short pause is over before `keep_time` has woken for the second that it interrupted.
test "the second that a short pause interrupted begins again" {
  tasks.cancel_when(
    () => {
      _ = tasks.sleep(600ms)
      pause()
      _ = tasks.sleep(each(0ms, 100ms))
      resume()
      _ = tasks.sleep(999ms)
      expect machine_time() == 0
      _ = tasks.sleep(2ms)
      expect machine_time() == 1
    },
    () => keep_time(1),
  )
}

test "a resumed clock begins with a whole second, and then keeps to its scale" (
  scale: TimeScale,
  pauses: [(BusyMs, BusyMs)],
) {
  var resumed = Clock.monotonic(), resumed_from = 0
  tasks.cancel_when(
    () => {
      for (running, paused) in pauses.first_items(4) {
        _ = tasks.sleep(running * 1ms)
        pause()
        stopped_at = machine_time()
        elapsed = Clock.monotonic() - resumed
        settled = elapsed - 1ms
        expect (settled * scale).seconds()
          <= stopped_at - resumed_from
          <= (elapsed * scale).seconds()

        _ = tasks.sleep(paused * 1ms)
        expect machine_time() == stopped_at
        resume()
        resumed = Clock.monotonic()
        resumed_from = stopped_at
      }
    },
    () => keep_time(scale),
  )
}
