// Times TAKE on the built server, when it's full and a caller is waiting for each queued tube.
import ./harness { Caller, connect, max_queued, max_tubes, with_server }

const first_queued = max_tubes - max_queued

fn main() {
  with_server("--paused", () => {
    var lab = connect()
    for i in 0..max_tubes {
      if i % max_queued == 0 { lab.demand_prefix("STEP 86400", "OK elapsed idle ") }
      lab.demand("ADD t{i} 12.0 100 1 routine", "OK")
    }

    // The reply to CLOCK is only sent once the wait behind it has begun.
    var waiters = List<Caller>()
    for i in first_queued..max_tubes {
      var waiter = connect()
      waiter.demand_prefix("CLOCK\nWAIT t{i} 7200", "OK paused ")
      waiters.push(waiter)
    }

    // The TUBEs show how long a request takes here. The margin is for other scripts' load.
    looking = time_for_every_tube(edit lab, "TUBE")
    taking = time_for_every_tube(edit lab, "TAKE")
    if taking > looking * 5 + 3s { panic("the TAKEs took {taking}, and the TUBEs {looking}") }
    for edit waiter in waiters {
      if waiter.read_reply() != "ERR no_such_tube" { panic("a wait wasn't answered") }
    }
  })
}

// Each reply is read before the next request is sent.
fn time_for_every_tube(edit lab: Caller, command: Str) -> Duration {
  started = Clock.monotonic()
  for i in 0..max_tubes {
    status = if i < first_queued { "spun" } else { "waiting" }
    lab.demand_prefix("{command} t{i}", "OK t{i} {status}")
  }

  Clock.monotonic() - started
}
