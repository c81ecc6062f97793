// The machine's clock, as it runs, is paused and is stepped.
import random
import tasks
import server/scenarios { checkpoint, wait }
import ../main { with_server }
import ../pace { TimeScale }
import ./lab { add_a, ask, exchange, send, time_in }

// ## Running and pausing

test "the time scale speeds up the machine's clock" with scenarios {
  with_server("--time-scale 70", () => {
    expect ask("ADD a 12.4 3000 600 routine") == "OK"
    wait(13s)
    expect ask("TUBE a").starts_with("OK a waiting run=1")
    wait(1s)
    expect ask("TUBE a") == "OK a spun run=1 bucket=A at_speed=600/600"
  })
}

test "a server that's started paused stands still, and answers as usual" with scenarios {
  with_server("--paused --time-scale 1000", () => {
    wait(200ms)
    expect ask("CLOCK") == "OK paused time=0"
    expect ask("ADD a 12.0 1000 5 urgent") == "OK"
    expect ask("PAUSE") == "OK paused time=0"
    wait(20s)
    expect ask("STATUS") == "OK idle time=0 run=0 lid=closed rpm=0 queued=1 finished=0"
    expect ask("TAKE a") == "OK a waiting"
  })
}

test "a pause outlasts its caller, and a rotor that's paused at speed is turning" with scenarios {
  with_server(() => {
    expect ask("CLOCK") == "OK running time=0"
    expect ask("ADD a 12 3000 30 urgent") == "OK"
    wait(44s)
    expect send("gone", "PAUSE\n") == "OK paused time=44\n"
    scenarios.close("gone")
    wait(60s)
    expect ask("CLOCK") == "OK paused time=44"
    expect ask("OPEN") == "ERR lid_locked"
    expect ask("STATUS") == "OK spinning time=44 run=1 lid=closed rpm=3000 queued=0 finished=0"
    expect ask("RESUME") == "OK running time=44"
    wait(5s)
    expect ask("TUBE a") == "OK a waiting run=1 bucket=A at_speed=15/30"
  })
}

test "resuming a running clock doesn't hold it back" with scenarios {
  with_server("--paused", () => {
    expect ask("RESUME") == "OK running time=0"
    started = checkpoint().at
    while checkpoint().at - started < 5_200 { expect ask("RESUME").starts_with("OK running ") }
    expect ask("CLOCK") == "OK running time=5"
  })
}

// A write takes 100 ms or so here, which is one more of the machine's seconds.
test "a resumed clock makes up for neither a pause nor a step" with scenarios {
  with_server("--paused --time-scale 10", () => {
    wait(2s)
    expect ask("RESUME") == "OK running time=0"
    wait(1s)
    first = time_in(ask("PAUSE"))
    expect 10 <= first <= 12

    expect ask("STEP 5000").starts_with("OK elapsed idle time={first + 5_000} ")
    expect ask("RESUME") == "OK running time={first + 5_000}"
    wait(1s)
    paused = ask("PAUSE")
    expect paused.starts_with("OK paused ") and 5_010 <= time_in(paused) - first <= 5_012

    scenarios.close("lab")
    wait(1s)
    expect send("newcomer", "CLOCK\n") == "{paused}\n"
  })
}

// ## Stepping

test "a step's words are checked first, then the clock, and then its tube" with scenarios {
  with_server(() => {
    expect ask("CLOCK") == "OK running time=0"
    for request in ["STEP 5", "STEP 5 TUBE a"] { expect ask(request) == "ERR not_paused" }
    for request in ["STEP 0", "STEP 86401"] { expect ask(request) == "ERR bad_seconds" }
    expect ask("STEP 5 PHASE asleep") == "ERR bad_phase"
    expect ask("STEP 5 TUBE a!") == "ERR bad_id"
    for request in ["STEP", "STEP 5 TUBE", "STEP 5 LID open", "PAUSE 5"] {
      expect ask(request) == "ERR bad_arguments"
    }

    paused = ask("PAUSE")
    expect paused == "OK paused time=1"
    expect ask("STEP 5 TUBE a") == "ERR no_such_tube"
    expect ask("CLOCK") == paused
  })
}

test "a step stops at its goal, and plays nothing if that's already met" with scenarios {
  with_server("--paused --time-scale 1000", () => {
    wait(200ms)
    expect ask("CLOCK") == "OK paused time=0"
    expect ask(add_a) == "OK"
    expect ask("STEP 14") == "OK elapsed idle time=14 run=0 lid=closed rpm=0 queued=1 finished=0"
    expect ask("STEP 1") == "OK elapsed loading time=15 run=1 lid=open rpm=0 queued=0 finished=0"
    for _ in 0..2 {
      expect ask("STEP 100 PHASE spinning")
        == "OK reached spinning time=19 run=1 lid=closed rpm=0 queued=0 finished=0"
    }

    expect ask("STEP 17 TUBE a")
      == "OK elapsed unloading time=36 run=1 lid=open rpm=0 queued=0 finished=0"
    for request in ["STEP 1 TUBE a", "STEP 9 TUBE a"] {
      expect ask(request) == "OK reached idle time=37 run=1 lid=closed rpm=0 queued=0 finished=1"
    }
  })
}

test "callers that step at once each get a whole step, and nobody sees part of one" with scenarios {
  with_server("--paused --time-scale 1000", () => {
    requests = ["STEP 7\n", "STEP 7\n", "STATUS\n"]
    replies = simulate(
      only: [],
      () => tasks.map_index(3, i => exchange("caller-{i}", requests[i].repeat(100), 100, 60s)),
    )
    times = (replies[0] + replies[1]).map(reply => time_in(reply))
    expect times.sorted() == List.filled_by(200, i => 7 * (i + 1))
    expect replies[2].size == 100 and replies[2].all(reply => time_in(reply) % 7 == 0)
  })
}

// ## Stepped seconds are like running ones

test "a sag goes by stepped seconds, however the steps are split" with scenarios {
  splits: List<List<Int>> = [[4, 12], [16], List.filled(16, 1)]
  split = splits[each(0..3)]
  with_server("--paused --time-scale 1000", () => {
    expect ask(add_a) == "OK"
    expect ask("STEP 26").starts_with("OK elapsed spinning time=26 ")
    expect ask("SAG 4") == "OK"
    replies = split.map(seconds => ask("STEP {seconds}"))
    if split[0] == 4 {
      expect replies[0]
        == "OK elapsed spinning time=30 run=1 lid=closed rpm=800 queued=0 finished=0"
    }

    expect replies.last() == "OK elapsed idle time=42 run=1 lid=closed rpm=0 queued=0 finished=1"
    expect ask("CLOCK") == "OK paused time=42"
  })
}

test "a stepped ABORT comes at the same second, at any scale and any pace" with scenarios {
  sleep = each(0s, 1500ms)
  session = [
    ("ADD a 12.0 3000 600 urgent", "OK"),
    ("STEP 99", "OK elapsed spinning time=99 run=1 lid=closed rpm=3000 queued=0 finished=0"),
    ("OPEN", "ERR lid_locked"),
    ("ABORT", "OK"),
    ("STEP 600 TUBE a", "OK reached idle time=115 run=1 lid=closed rpm=0 queued=0 finished=1"),
    ("TUBE a", "OK a interrupted run=1 bucket=A at_speed=65/600"),
  ]
  with_server("--paused --time-scale {each(1, 1000)}", () => {
    for (request, reply) in session {
      expect ask(request) == reply
      wait(sleep)
    }
  })
}

test "there's no idle between runs that meet, and stepping them is like running" with scenarios {
  is_stepped = each(true, false)
  with_server("--paused --time-scale 1000", () => {
    expect ask("{add_a}\nADD b 12.0 2000 10 urgent") == "OK\nOK"
    if is_stepped {
      expect ask("STEP 20").starts_with("OK elapsed spinning time=20 ")
      expect ask("STEP 600 PHASE idle")
        == "OK reached idle time=73 run=2 lid=closed rpm=0 queued=0 finished=2"
    } else {
      expect ask("RESUME") == "OK running time=0"
      expect ask("WAIT b 5") == "OK b spun run=2 bucket=A at_speed=10/10"
    }

    expect ask("LIST") == """
      OK 2
      a spun run=1 bucket=A at_speed=5/5
      b spun run=2 bucket=A at_speed=10/10
      """
  })
}

// Some requests, and how many of the machine's seconds pass after them.
data Turn { requests: Text, seconds: Int }

fn draw_turn(edit rng: random.Rng) -> Turn {
  var requests = ""
  for _ in 0..rng.below(4) {
    id = "t{rng.below(5)}"
    requests.add(match rng.below(12) {
      0..=3 => "ADD {id} {5 + rng.below(20)} 600 {1 + rng.below(2)} urgent\n"
      4 => "TAKE {id}\n"
      5 => "ABORT\n"
      6 => "SAG 3\n"
      7 => "OPEN\n"
      8 | 9 => "REWEIGH {id} {5 + rng.below(20)}\n"
      else => "CLOSE\n"
    })
  }

  Turn { requests: "{requests}STATUS\nBUCKETS\nLIST", seconds: 1 + rng.below(12) }
}

test "a script gets the same replies stepped as running, however its steps are split" (
  seed: u64,
  scale: TimeScale,
) with scenarios {
  var rng = random.new(seed), turns = List<Turn>(), running = List<Text>()
  for _ in 0..12 { turns.push(draw_turn(edit rng)) }

  with_server("--paused", () => {
    // Each turn comes partway through its second.
    var due = checkpoint().at + 300
    expect ask("RESUME") == "OK running time=0"
    for turn in turns {
      wait((due - checkpoint().at) * 1ms)
      running.push(ask(turn.requests))
      due += turn.seconds * 1_000
    }
  })

  with_server("--paused --time-scale {scale}", () => {
    for at, turn in turns {
      expect ask(turn.requests) == running[at]
      var left = turn.seconds
      while left > 0 {
        seconds = 1 + rng.below(left)
        expect ask("STEP {seconds}").starts_with("OK elapsed ")
        left -= seconds
      }
    }
  })
}
