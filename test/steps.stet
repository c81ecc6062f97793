// Steps the built server, where a step takes real time. It checks three things, each on a new
// server:
// - Callers that step at once each get whole steps.
// - The longest step plays a full queue that's slow to balance, and no caller sees part of it.
// - A caller that closes during such a step, while it waits, changes nothing afterwards.
import tasks
import ./harness { Caller, connect, max_queued, with_server }

const options = "--paused --time-scale 1000"

fn main() {
  with_server(options, check_steps_at_once)
  with_server(options, check_longest_step)
  with_server(options, check_close_during_step)
}

fn check_steps_at_once() {
  (first, second, _) = tasks.all(
    () => step_by_sevens(),
    () => step_by_sevens(),
    () => watch_until(1_400, time => time % 7 == 0),
  )
  if (first + second).sorted() != List.filled_by(200, i => 7 * (i + 1)) {
    panic("two steps ran into each other")
  }
}

fn check_longest_step() {
  var lab = connect()
  fill_queue(edit lab)
  make_slow_to_balance(edit lab)
  _ = tasks.all(() => play_longest_step(edit lab), () => watch_until(86_400, time => time == 0))
}

fn check_close_during_step() {
  var lab = connect(), leaver = connect()
  fill_queue(edit lab)
  leaver.send("WAIT t0 600\n")
  make_slow_to_balance(edit lab)

  // The server is too busy to read this line, or the close behind it, until the wait has ended.
  _ = tasks.all(
    () => play_longest_step(edit lab),
    () => {
      _ = tasks.sleep(50ms)
      leaver.send("TAKE t0\n")
      leaver.close_sending_side()
    },
  )

  if not leaver.read_reply().starts_with("OK t0 spun ") { panic("a wait wasn't answered") }
  if leaver.read_reply() != "ERR sender_closed" { panic("a close during a step was missed") }
}

fn fill_queue(edit lab: Caller) {
  for i in 0..max_queued { lab.demand("ADD t{i} 12 100 1 routine", "OK") }
}

// One heavy tube among light ones makes the planner try every way to fill the rotor.
fn make_slow_to_balance(edit lab: Caller) {
  for i in reverse 0..max_queued {
    lab.demand("REWEIGH t{i} {if i % 16 == 0 { 25 } else { 5 }}", "OK")
  }
}

fn play_longest_step(edit lab: Caller) {
  lab.demand(
    "STEP 86400",
    "OK elapsed idle time=86400 run=72 lid=closed rpm=0 queued=0 finished={max_queued}",
  )
}

// Returns the time in each reply.
fn step_by_sevens() -> List<Int> {
  var caller = connect(), times = List<Int>()
  for _ in 0..100 { times.push(time_in(caller.ask("STEP 7"))) }
  times
}

fn watch_until(end: Int, is_between_steps: fn(Int) -> Bool) {
  var caller = connect()
  deadline = Clock.monotonic() + 60s
  while Clock.monotonic() < deadline {
    time = time_in(caller.ask("STATUS"))
    if time == end { return }
    if not is_between_steps(time) { panic("a caller saw time={time}, partway through a step") }
  }

  panic("the clock never reached {end}")
}

fn time_in(reply: Str) -> Int {
  word = reply.words().first_where(word => word.starts_with("time=")) else panic("got {reply}")
  word.trim_prefix("time=").to_int() else panic("got {reply}")
}
