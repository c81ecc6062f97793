// These tests run the real main on a simulated network and clock, so a wait takes no time and a
// race can be repeated.
import server/scenarios { checkpoint, send_sigterm, wait }
import ./scenes/lab { ask, begin_wait, send }

// Starts a server with these options, besides its address, and plays the scene against it.
pub fn with_server(options: Str = "", scene: fn()) {
  arguments = "--listen 127.0.0.1:{scenarios.port} {options}"
  scenarios.run(main, settings: arguments.words().list(), scene)
}

test "every caller sees a tube that one has presented" with scenarios {
  with_server(() => {
    expect ask("TUBE a") == "ERR no_such_tube"
    expect ask("ADD a 12.4 3000 600 routine") == "OK"
    expect send("other", "TUBE a\r\n") == "OK a waiting\n"
  })
}

test "an urgent tube takes a routine one with it, and both come out spun" with scenarios {
  with_server(() => {
    expect ask("ADD a 12.4 3000 30 routine") == "OK"
    expect ask("ADD b 12.9 3000 30 urgent") == "OK"
    expect ask("ADD c 12.4 1500 30 routine") == "OK"
    wait(14s)
    expect ask("STATUS") == "OK idle time=14 run=0 lid=closed rpm=0 queued=3 finished=0"
    wait(1s)
    expect ask("STATUS") == "OK loading time=15 run=1 lid=open rpm=0 queued=1 finished=0"
    wait(29s)
    expect ask("STATUS") == "OK spinning time=44 run=1 lid=closed rpm=3000 queued=1 finished=0"
    expect ask("TUBE a") == "OK a waiting run=1 bucket=C at_speed=10/30"
    expect ask("ADD a 12.4 3000 30 routine") == "ERR duplicate_id"
    wait(36s)
    expect ask("STATUS") == "OK idle time=80 run=1 lid=closed rpm=0 queued=1 finished=2"
    expect ask("TUBE a") == "OK a spun run=1 bucket=C at_speed=30/30"
    expect ask("TUBE b") == "OK b spun run=1 bucket=A at_speed=30/30"
    expect ask("TUBE c") == "OK c waiting"
  })
}

test "the buckets and the list show a run in progress" with scenarios {
  with_server(() => {
    expect ask("LIST") == "OK 0"
    expect ask("BUCKETS") == "OK 0"
    expect ask("ADD z 12.4 3000 30 urgent") == "OK"
    expect ask("ADD y 9 3000 30 routine") == "OK"
    expect ask("ADD x 11.1 3000 30 routine") == "OK"
    expect ask("ADD other 12 1500 30 routine") == "OK"
    wait(15s)
    expect ask("BUCKETS") == """
      OK 4
      A 20.1 y=9.0 x=11.1
      B 0.0
      C 20.4 z=12.4 (dummy)=8.0
      D 0.0
      """
    expect ask("LIST") == """
      OK 4
      other waiting
      x waiting run=1 bucket=A at_speed=0/30
      y waiting run=1 bucket=A at_speed=0/30
      z waiting run=1 bucket=C at_speed=0/30
      """
  })
}

test "a tube can be taken before its run or after it, which frees its id" with scenarios {
  with_server(() => {
    expect ask("ADD a 12 200 5 urgent") == "OK"
    expect ask("ADD b 12 200 5 urgent") == "OK"
    expect ask("TAKE b") == "OK b waiting"
    wait(15s)
    expect ask("TAKE a") == "ERR in_rotor"
    wait(15s)
    expect ask("TAKE a") == "OK a spun run=1 bucket=A at_speed=5/5"
    expect ask("TAKE a") == "ERR no_such_tube"
    expect ask("LIST") == "OK 0"
    expect ask("ADD a 12 200 5 urgent") == "OK"
  })
}

test "an urgent tube doesn't give way to a routine one that no run left behind" with scenarios {
  with_server(() => {
    expect ask("OPEN") == "OK"
    expect ask("ADD slow 12 100 5 routine") == "OK"
    expect ask("ADD a 12 200 5 urgent") == "OK"
    expect ask("ADD b 12 200 300 urgent") == "OK"
    wait(300s)
    expect ask("CLOSE") == "OK"
    wait(20s)
    expect ask("STATUS").starts_with("OK spinning time=320 run=2 ")

    // Both runs left "slow" behind. Its successor is overdue by the time that the second ends.
    expect ask("TAKE slow") == "OK slow waiting"
    expect ask("ADD later 12 100 5 routine") == "OK"
    expect ask("ADD rush 12 200 5 urgent") == "OK"
    wait(400s)
    expect ask("TUBE rush") == "OK rush spun run=3 bucket=A at_speed=5/5"
    expect ask("TUBE later") == "OK later spun run=4 bucket=A at_speed=5/5"
  })
}

test "of callers that take the same tube at once, just one gets it" with scenarios {
  with_server(() => {
    expect ask("ADD a 12 3000 600 routine") == "OK"
    replies = simulate(only: [], () => tasks.map_index(3, i => send("caller-{i}", "TAKE a\n")))
    expect replies.sorted() == ["ERR no_such_tube\n", "ERR no_such_tube\n", "OK a waiting\n"]
  })
}

test "a spin that's aborted one second short is interrupted, and stays so" with scenarios {
  with_server(() => {
    expect ask("ABORT") == "ERR not_running"
    expect ask("ADD a 12 3000 30 urgent") == "OK"
    wait(63s)
    expect ask("ABORT") == "OK"
    expect ask("TUBE a") == "OK a waiting run=1 bucket=A at_speed=29/30"
    wait(400s)
    expect ask("TUBE a") == "OK a interrupted run=1 bucket=A at_speed=29/30"
  })
}

test "time below full speed doesn't count toward a spin" with scenarios {
  with_server(() => {
    expect ask("ADD a 12 3000 30 urgent") == "OK"
    wait(44s)
    expect ask("SAG 20") == "OK"
    wait(20s)
    expect ask("STATUS").contains(" rpm=2000 ")
    wait(5s)
    expect ask("TUBE a") == "OK a waiting run=1 bucket=A at_speed=10/30"
    wait(36s)
    expect ask("TUBE a") == "OK a spun run=1 bucket=A at_speed=30/30"
  })
}

test "no run begins while a caller holds the lid open" with scenarios {
  with_server(() => {
    expect ask("OPEN") == "OK"
    expect ask("ADD a 12 3000 30 urgent") == "OK"
    wait(60s)
    expect ask("STATUS") == "OK idle time=60 run=0 lid=held rpm=0 queued=1 finished=0"
    expect ask("CLOSE") == "OK"
    wait(6s)
    expect ask("OPEN") == "ERR lid_locked"
    expect ask("STATUS") == "OK spinning time=66 run=1 lid=closed rpm=200 queued=0 finished=0"
  })
}

test "callers that abort and open at once can't get at a turning rotor" with scenarios {
  with_server(() => {
    expect ask("ADD a 12 3000 30 urgent") == "OK"
    wait(40s)
    requests = ["ABORT\nOPEN\n", "OPEN\nABORT\n"]
    replies = simulate(only: [], () => tasks.map_index(2, i => send("caller-{i}", requests[i])))
    expect replies.join("").lines().sorted()
      == ["ERR lid_locked", "ERR lid_locked", "ERR not_running", "OK"]
  })
}

test "a shutdown answers a caller that's waiting" with scenarios {
  with_server(() => {
    expect send("a", "ADD a 12 200 5 routine\nWAIT a 600\n") == "OK\n"
    since = checkpoint()
    send_sigterm()
    expect since.exit_codes() == [0]
    expect send("a", "") == "OK a waiting\n"
  })
}

test "a held lid outlasts its caller, and any other can close it" with scenarios {
  with_server(() => {
    expect send("gone", "OPEN\n") == "OK\n"
    scenarios.close("gone")
    wait(1s)
    expect ask("STATUS").contains(" lid=held ")
    expect ask("CLOSE") == "OK"
    expect ask("STATUS").contains(" lid=closed ")
  })
}

test "of callers that present the same tube at once, just one succeeds" with scenarios {
  with_server(() => {
    replies = simulate(
      only: [],
      () => tasks.map_index(3, i => send("caller-{i}", "ADD a 12 3000 600 routine\n")),
    )
    expect replies.sorted() == ["ERR duplicate_id\n", "ERR duplicate_id\n", "OK\n"]
  })
}

test "a shutdown doesn't wait for an idle caller" with scenarios {
  with_server(() => {
    expect ask("ADD a 12 3000 600 routine") == "OK"
    since = checkpoint()
    send_sigterm()
    expect since.exit_codes() == [0]
    expect checkpoint().at - since.at < 1000
  })
}

test "a paused server shuts down as promptly as a running one" with scenarios {
  with_server("--paused", () => {
    expect ask("ADD a 12 3000 600 routine") == "OK"
    is_waiting = each(false, true)
    if is_waiting { begin_wait("dashboard", "WAIT a 600\n") }
    since = checkpoint()
    send_sigterm()
    expect since.exit_codes() == [0]

    // A wait looks for a shutdown once a second.
    expect checkpoint().at - since.at < if is_waiting { 2000 } else { 1000 }
    if is_waiting { expect send("dashboard", "") == "OK a waiting\n" }
  })
}

const readme: [u8] = embed "../README.md"

test "the stepped test in README.md runs exactly as shown" with scenarios {
  (_, rest) = readme.utf8_lossy().cut_text("--paused\n\n    > ")
  (session, _) = (rest else panic("README.md has a stepped test")).cut_text("\n\n")
  with_server("--paused", () => {
    for turn in session.split_text("\n    > ") {
      [request, reply] = turn.lines() else panic("each request has one line of reply")
      expect ask(request) == reply.trim()
    }
  })
}
