// What a WAIT is told, and when.
import random
import server/scenarios { wait }
import ../main { with_server }
import ./lab {
  a_spun, add_a, ask, begin_wait, exchange, PauseMs, present_a_under_held_lid, send, time_in,
}

// ## When a wait ends

test "everyone who waits for a tube hears as soon as it's unloaded" with scenarios {
  with_server(() => {
    expect send("a", "ADD a 12 200 5 urgent\nWAIT a 60\n") == "OK\n"
    expect send("b", "WAIT a 60\n") == ""
    wait(28s)
    expect ask("STATUS").starts_with("OK unloading time=29 ")
    expect send("a", "") == "OK a spun run=1 bucket=A at_speed=5/5\n"
    expect send("b", "") == "OK a spun run=1 bucket=A at_speed=5/5\n"
    expect ask("WAIT a 60") == "OK a spun run=1 bucket=A at_speed=5/5"
  })
}

test "a wait also ends when its time is up, or the tube is gone" with scenarios {
  with_server(() => {
    expect ask("WAIT a 60") == "ERR no_such_tube"
    expect ask("ADD a 12 200 5 routine") == "OK"
    expect ask("WAIT a 5") == ""
    wait(4s)
    expect send("lab", "") == "OK a waiting\n"

    expect send("other", "WAIT a 60\n") == ""
    expect ask("TAKE a") == "OK a waiting"
    expect send("other", "") == "ERR no_such_tube\n"
  })
}

// A wait also looks at its tube once a real second, which hides a missed wake at a time scale of 1.
test "a wait is answered as its tube is unloaded" with scenarios {
  with_server("--time-scale 1000", () => {
    expect exchange("feeder", "ADD a 12.0 1000 5 urgent\nWAIT a 30\n", 2, 40ms) == ["OK", a_spun]
  })
}

test "a wait is answered as its tube is taken from the queue" with scenarios {
  with_server("--time-scale 1000", () => {
    present_a_under_held_lid()
    expect exchange("dashboard", "WAIT a 30\n", 1, 100ms) == []
    expect exchange("collector", "TAKE a\n", 1) == ["OK a waiting"]
    expect exchange("dashboard", "", 1, 1ms) == ["ERR no_such_tube"]
  })
}

// A STATUS behind each WAIT shows when it ended, to the millisecond.
test "however long it has lasted, a wait ends in the second that its tube is out" (
  pause: PauseMs,
  is_rack_empty: Bool,
) with scenarios {
  // The run begins a second after the CLOSE, and takes 22.
  (requests, seconds_until_out) =
    each(("TAKE a\n", 0), ("TAKE a\nADD a 9 200 5 urgent\n", 0), ("CLOSE\n", 23))
  with_server("--time-scale 1000", () => {
    if not is_rack_empty {
      expect ask("ADD b 12 200 5 urgent\nWAIT b 30").contains("b spun")
    }

    present_a_under_held_lid()
    waiters = ["collector", "dashboard"]
    for waiter in waiters { begin_wait(waiter, "WAIT a 30\nSTATUS\n") }
    wait(pause * 1ms)

    asked = time_in(exchange("feeder", "STATUS\n{requests}", 2)[0])
    for waiter in waiters {
      expect time_in(exchange(waiter, "", 2)[1]) == asked + seconds_until_out
    }
  })
}

// A TAKE wakes the waits too, so this test has none.
test "a wait is answered as the step that unloads its tube ends" with scenarios {
  step = each("STEP 37", "STEP 3600", "STEP 60 TUBE a")
  with_server("--paused --time-scale 1000", () => {
    expect ask(add_a) == "OK"
    begin_wait("dashboard", "WAIT a 30\n")
    expect ask(step).ends_with(" finished=1")
    expect exchange("dashboard", "", 1, 1ms) == [a_spun]
  })
}

test "a wait keeps to real seconds, and hears of a tube that's stepped out" with scenarios {
  with_server("--paused --time-scale 1000", () => {
    present_a_under_held_lid()
    expect ask("STEP 86400 TUBE a")
      == "OK elapsed idle time=86400 run=0 lid=held rpm=0 queued=1 finished=0"
    expect exchange("dashboard", "WAIT a 1\n", 1, 990ms) == []
    expect exchange("dashboard", "", 1, 20ms) == ["OK a waiting"]

    begin_wait("dashboard", "WAIT a 30\n")
    expect exchange("lab", "CLOSE\nSTEP 3600\nTAKE a\n", 3)
      == ["OK", "OK elapsed idle time=90000 run=1 lid=closed rpm=0 queued=0 finished=1", a_spun]
    expect exchange("dashboard", "", 1, 1ms) == [a_spun]
  })
}

test "a connected caller's TAKE still works after a wait that ran out" with scenarios {
  with_server("--paused", () => {
    expect exchange("lab", "{add_a}\nWAIT a 1\nTAKE a\nLIST\n", 4, 2s)
      == ["OK", "OK a waiting", "OK a waiting", "OK 0"]
  })
}

// ## A wait follows its own tube

test "a wait doesn't pass to the next tube with the same id" with scenarios {
  with_server(() => {
    expect ask("ADD a 12 3000 600 routine") == "OK"
    expect send("other", "WAIT a 60\n") == ""
    expect ask("TAKE a\nADD a 9 200 5 urgent") == "OK a waiting\nOK"
    wait(40s)
    expect send("other", "") == "ERR no_such_tube\n"
  })
}

test "a wait for a withdrawn tube isn't given the last report of the next" with scenarios {
  with_server("--time-scale 1000", () => {
    present_a_under_held_lid()
    begin_wait("dashboard", "WAIT a 30\n")
    expect exchange("collector", "TAKE a\nADD a 12.0 1000 5 urgent\nCLOSE\nWAIT a 30\nTAKE a\n", 5)
      == ["OK a waiting", "OK", "OK", a_spun, a_spun]
    expect exchange("dashboard", "", 1) == ["ERR no_such_tube"]
  })
}

// Each tube asks for a time of its own, so a report shows which one it's about.
data Waiter { connection: Text, id: Text, seconds: Int }

test "however ids are reused, a wait tells what became of its own tube" (seed: u64) with scenarios {
  with_server(() => {
    var rng = random.new(seed), seconds_by_id = Map<Text, Int>(), waiters = List<Waiter>()
    var presented = 0
    expect ask("OPEN") == "OK"
    for round in 0..6 {
      // These go in one write, so that no waiter has a turn between them.
      var requests = List<Text>()
      for _ in 0..=rng.below(4) {
        id = "t{rng.below(2)}"
        if seconds_by_id.swap_remove(id) is not none {
          requests.push("TAKE {id}")
        } else {
          presented += 1
          seconds_by_id[id] = presented
          requests.push("ADD {id} 12 200 {presented} urgent")
        }
      }

      expect not ask(requests.join("\n")).contains("ERR")
      for waiter in waiters {
        is_taken = seconds_by_id.get(waiter.id) != waiter.seconds
        expect send(waiter.connection, "") == if is_taken { "ERR no_such_tube\n" } else { "" }
      }

      waiters.retain(waiter => seconds_by_id.get(waiter.id) == waiter.seconds)
      for id, seconds in seconds_by_id {
        connection = "{id}-{round}"
        expect send(connection, "WAIT {id} 600\n") == ""
        waiters.push(Waiter { connection, id, seconds })
      }
    }

    expect ask("CLOSE") == "OK"
    wait(90s)
    for waiter in waiters {
      expect send(waiter.connection, "").ends_with("={waiter.seconds}/{waiter.seconds}\n")
    }
  })
}

// ## A wait gets the last report of a tube that's taken

test "a wait hears how its tube came out, though another takes it at once" with scenarios {
  is_collector_first = each(true, false)
  with_server("--time-scale 1000", () => {
    present_a_under_held_lid()
    if not is_collector_first { begin_wait("dashboard", "WAIT a 30\n") }
    begin_wait("collector", "WAIT a 30\nTAKE a\n")
    if is_collector_first { begin_wait("dashboard", "WAIT a 30\n") }
    expect exchange("feeder", "CLOSE\n", 1) == ["OK"]
    expect exchange("collector", "", 2) == [a_spun, a_spun]
    expect exchange("dashboard", "", 1) == [a_spun]

    // To every later request, the tube is gone.
    expect exchange("dashboard", "TUBE a\nWAIT a 1\nLIST\n", 3, 5ms)
      == ["ERR no_such_tube", "ERR no_such_tube", "OK 0"]
    expect ask("STATUS").ends_with(" queued=0 finished=0")
  })
}

test "a wait hears how its tube came out, though another has the id by then" with scenarios {
  with_server("--time-scale 1000", () => {
    present_a_under_held_lid()
    begin_wait("collector", "WAIT a 30\nTAKE a\nADD a 9.0 3000 7200 routine\n")
    begin_wait("dashboard", "WAIT a 30\n")
    expect exchange("feeder", "CLOSE\n", 1) == ["OK"]
    expect exchange("collector", "", 3) == [a_spun, a_spun, "OK"]
    expect exchange("dashboard", "", 1) == [a_spun]
    expect send("dashboard", "TUBE a\n").starts_with("OK a waiting")
  })
}

test "a wait hears that its tube was interrupted, though another takes it at once" with scenarios {
  with_server("--time-scale 10", () => {
    present_a_under_held_lid()
    begin_wait("collector", "WAIT a 30\nTAKE a\n")
    begin_wait("dashboard", "WAIT a 30\n")
    expect exchange("feeder", "CLOSE\n", 1) == ["OK"]
    wait(1500ms)
    expect ask("STATUS").starts_with("OK loading ")
    expect exchange("feeder", "ABORT\n", 1) == ["OK"]

    interrupted = "OK a interrupted run=1 bucket=A at_speed=0/5"
    expect exchange("collector", "", 2) == [interrupted, interrupted]
    expect exchange("dashboard", "", 1) == [interrupted]
  })
}

// What callers send behind a WAIT, which runs before the other waiters have had their turns.
fn draw_next_requests(edit rng: random.Rng) -> Text {
  var requests = ""
  for _ in 0..rng.below(4) {
    id = "t{rng.below(2)}"
    requests.add(match rng.below(5) {
      0 | 1 => "TAKE {id}\n"
      2 => "TAKE {id}\nADD {id} 9 200 1 urgent\n"
      3 => "TAKE {id}\nADD {id} 9 200 1 urgent\nWAIT {id} 60\nTAKE {id}\n"
      else => "WAIT {id} 60\n"
    })
  }

  requests
}

test "whatever callers do next, all who wait for a tube get its last report" (
  seed: u64,
  is_aborted: Bool,
) with scenarios {
  with_server("--time-scale 10", () => {
    var rng = random.new(seed), tube_by_connection = Map<Text, Int>()
    expect ask("OPEN\nADD t0 12 200 5 urgent\nADD t1 12 200 5 urgent") == "OK\nOK\nOK"
    for caller in 0..8 {
      connection = "caller-{caller}"
      tube = rng.below(2)

      // Other waits for the same tubes come and go before the run.
      match rng.below(6) {
        0 => begin_wait(connection, "WAIT t{tube} 1\n")
        1 => {
          begin_wait(connection, "WAIT t{tube} 60\n")
          scenarios.close(connection)
        }
        else => {
          begin_wait(connection, "WAIT t{tube} 60\n{draw_next_requests(edit rng)}")
          tube_by_connection[connection] = tube
        }
      }
    }

    wait(2s)
    expect ask("CLOSE") == "OK"
    wait(100ms)
    if is_aborted { expect ask("ABORT") == "OK" }

    // The waiters only read once the tubes that took over the ids have come and gone too.
    wait(10s)
    status = if is_aborted { "interrupted" } else { "spun" }
    seconds = if is_aborted { 0 } else { 5 }
    for connection, tube in tube_by_connection {
      expect exchange(connection, "", 1).first()
        == "OK t{tube} {status} run=1 bucket={["C", "A"][tube]} at_speed={seconds}/5"
    }
  })
}
