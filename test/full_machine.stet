// Checks the built server at its largest sizes. Ten callers fill its queue together, over and over,
// until it holds as many tubes as it can.
import random
import tasks
import ./harness { Caller, connect, max_queued, max_tubes, with_server }

const caller_count = 10

fn main() {
  with_server("--time-scale 1000", () => {
    var lab = connect()
    fill_machine(edit lab)
    check_all_were_spun(edit lab)
    check_taking_makes_room(edit lab)
  })
}

fn fill_machine(edit lab: Caller) {
  for round in 0..max_tubes / max_queued {
    lab.demand("OPEN", "OK")
    _ = tasks.map_index(caller_count, caller => present_tubes(round * caller_count + caller))
    refusal = if (round + 1) * max_queued < max_tubes { "queue_full" } else { "machine_full" }
    lab.demand("ADD extra 12 100 1 urgent", "ERR {refusal}")
    lab.demand("CLOSE", "OK")
    wait_until_finished(edit lab, (round + 1) * max_queued)
  }
}

fn check_all_were_spun(edit lab: Caller) {
  lab.demand("LIST", "OK {max_tubes}")
  for _ in 0..max_tubes {
    line = lab.read_reply()
    if not line.contains(" spun ") { panic("a tube wasn't spun: {line}") }
  }
}

fn check_taking_makes_room(edit lab: Caller) {
  lab.demand_prefix("TAKE {tube_id(0, 0)}", "OK ")
  lab.demand("ADD extra 12 100 1 urgent", "OK")
  lab.demand_prefix("WAIT extra 30", "OK extra spun ")
}

fn tube_id(lot: Int, position: Int) -> Text { "{lot}-{position}".pad_start(32, '_') }

fn present_tubes(lot: Int) {
  var caller = connect(), rng = random.new(u64(lot))
  for position in 0..max_queued / caller_count {
    grams = "{5 + rng.below(20)}.{rng.below(10)}"
    urgency = if rng.below(10) == 0 { "urgent" } else { "routine" }
    caller.demand("ADD {tube_id(lot, position)} {grams} 100 1 {urgency}", "OK")
  }
}

fn wait_until_finished(edit lab: Caller, count: Int) {
  deadline = Clock.monotonic() + 60s
  while not lab.ask("STATUS").ends_with(" finished={count}") {
    if Clock.monotonic() > deadline { panic("the queue wasn't worked off") }
    _ = tasks.sleep(20ms)
  }
}
