// These tests run the real main on a simulated network and clock, so a wait takes no time and a
// race can be repeated.
import random
import server/scenarios { checkpoint, send_sigterm, wait, write_bytes }
import ./scenes/lab { a_spun, accept, add_a, ask, begin_wait, exchange, PauseMs, send, time_in }

// Starts a server with these options, besides its address, and plays the scene against it.
pub fn with_server(options: Str = "", scene: fn()) {
  arguments = "--listen 127.0.0.1:{scenarios.port} {options}"
  scenarios.run(main, settings: arguments.words().list(), scene)
}

test "every caller sees a tube that one has presented" with scenarios {
  with_server(() => {
    expect ask("TUBE a") == "ERR no_such_tube"
    expect ask("ADD a 12.4 3000 600 routine") == "OK"
    expect send("other", "TUBE a\r\n") == "OK a waiting\n"
  })
}

test "an urgent tube takes a routine one with it, and both come out spun" with scenarios {
  with_server(() => {
    expect ask("ADD a 12.4 3000 30 routine") == "OK"
    expect ask("ADD b 12.9 3000 30 urgent") == "OK"
    expect ask("ADD c 12.4 1500 30 routine") == "OK"
    wait(14s)
    expect ask("STATUS") == "OK idle time=14 run=0 lid=closed rpm=0 queued=3 finished=0"
    wait(1s)
    expect ask("STATUS") == "OK loading time=15 run=1 lid=open rpm=0 queued=1 finished=0"
    wait(29s)
    expect ask("STATUS") == "OK spinning time=44 run=1 lid=closed rpm=3000 queued=1 finished=0"
    expect ask("TUBE a") == "OK a waiting run=1 bucket=C at_speed=10/30"
    expect ask("ADD a 12.4 3000 30 routine") == "ERR duplicate_id"
    wait(36s)
    expect ask("STATUS") == "OK idle time=80 run=1 lid=closed rpm=0 queued=1 finished=2"
    expect ask("TUBE a") == "OK a spun run=1 bucket=C at_speed=30/30"
    expect ask("TUBE b") == "OK b spun run=1 bucket=A at_speed=30/30"
    expect ask("TUBE c") == "OK c waiting"
  })
}

test "the buckets and the list show a run in progress" with scenarios {
  with_server(() => {
    expect ask("LIST") == "OK 0"
    expect ask("BUCKETS") == "OK 0"
    expect ask("ADD z 12.4 3000 30 urgent") == "OK"
    expect ask("ADD y 9 3000 30 routine") == "OK"
    expect ask("ADD x 11.1 3000 30 routine") == "OK"
    expect ask("ADD other 12 1500 30 routine") == "OK"
    wait(15s)
    expect ask("BUCKETS") == """
      OK 4
      A 20.1 y=9.0 x=11.1
      B 0.0
      C 20.4 z=12.4 (dummy)=8.0
      D 0.0
      """
    expect ask("LIST") == """
      OK 4
      other waiting
      x waiting run=1 bucket=A at_speed=0/30
      y waiting run=1 bucket=A at_speed=0/30
      z waiting run=1 bucket=C at_speed=0/30
      """
  })
}

test "a tube can be taken before its run or after it, which frees its id" with scenarios {
  with_server(() => {
    expect ask("ADD a 12 200 5 urgent") == "OK"
    expect ask("ADD b 12 200 5 urgent") == "OK"
    expect ask("TAKE b") == "OK b waiting"
    wait(15s)
    expect ask("TAKE a") == "ERR in_rotor"
    wait(15s)
    expect ask("TAKE a") == "OK a spun run=1 bucket=A at_speed=5/5"
    expect ask("TAKE a") == "ERR no_such_tube"
    expect ask("LIST") == "OK 0"
    expect ask("ADD a 12 200 5 urgent") == "OK"
  })
}

test "an urgent tube doesn't give way to a routine one that no run left behind" with scenarios {
  with_server(() => {
    expect ask("OPEN") == "OK"
    expect ask("ADD slow 12 100 5 routine") == "OK"
    expect ask("ADD a 12 200 5 urgent") == "OK"
    expect ask("ADD b 12 200 300 urgent") == "OK"
    wait(300s)
    expect ask("CLOSE") == "OK"
    wait(20s)
    expect ask("STATUS").starts_with("OK spinning time=320 run=2 ")

    // Both runs left "slow" behind. Its successor is overdue by the time that the second ends.
    expect ask("TAKE slow") == "OK slow waiting"
    expect ask("ADD later 12 100 5 routine") == "OK"
    expect ask("ADD rush 12 200 5 urgent") == "OK"
    wait(400s)
    expect ask("TUBE rush") == "OK rush spun run=3 bucket=A at_speed=5/5"
    expect ask("TUBE later") == "OK later spun run=4 bucket=A at_speed=5/5"
  })
}

test "of callers that take the same tube at once, just one gets it" with scenarios {
  with_server(() => {
    expect ask("ADD a 12 3000 600 routine") == "OK"
    replies = simulate(only: [], () => tasks.map_index(3, i => send("caller-{i}", "TAKE a\n")))
    expect replies.sorted() == ["ERR no_such_tube\n", "ERR no_such_tube\n", "OK a waiting\n"]
  })
}

test "a spin that's aborted one second short is interrupted, and stays so" with scenarios {
  with_server(() => {
    expect ask("ABORT") == "ERR not_running"
    expect ask("ADD a 12 3000 30 urgent") == "OK"
    wait(63s)
    expect ask("ABORT") == "OK"
    expect ask("TUBE a") == "OK a waiting run=1 bucket=A at_speed=29/30"
    wait(400s)
    expect ask("TUBE a") == "OK a interrupted run=1 bucket=A at_speed=29/30"
  })
}

test "time below full speed doesn't count toward a spin" with scenarios {
  with_server(() => {
    expect ask("ADD a 12 3000 30 urgent") == "OK"
    wait(44s)
    expect ask("SAG 20") == "OK"
    wait(20s)
    expect ask("STATUS").contains(" rpm=2000 ")
    wait(5s)
    expect ask("TUBE a") == "OK a waiting run=1 bucket=A at_speed=10/30"
    wait(36s)
    expect ask("TUBE a") == "OK a spun run=1 bucket=A at_speed=30/30"
  })
}

test "no run begins while a caller holds the lid open" with scenarios {
  with_server(() => {
    expect ask("OPEN") == "OK"
    expect ask("ADD a 12 3000 30 urgent") == "OK"
    wait(60s)
    expect ask("STATUS") == "OK idle time=60 run=0 lid=held rpm=0 queued=1 finished=0"
    expect ask("CLOSE") == "OK"
    wait(6s)
    expect ask("OPEN") == "ERR lid_locked"
    expect ask("STATUS") == "OK spinning time=66 run=1 lid=closed rpm=200 queued=0 finished=0"
  })
}

test "callers that abort and open at once can't get at a turning rotor" with scenarios {
  with_server(() => {
    expect ask("ADD a 12 3000 30 urgent") == "OK"
    wait(40s)
    requests = ["ABORT\nOPEN\n", "OPEN\nABORT\n"]
    replies = simulate(only: [], () => tasks.map_index(2, i => send("caller-{i}", requests[i])))
    expect replies.join("").lines().sorted()
      == ["ERR lid_locked", "ERR lid_locked", "ERR not_running", "OK"]
  })
}

test "a shutdown answers a caller that's waiting" with scenarios {
  with_server(() => {
    expect send("a", "ADD a 12 200 5 routine\nWAIT a 600\n") == "OK\n"
    since = checkpoint()
    send_sigterm()
    expect since.exit_codes() == [0]
    expect send("a", "") == "OK a waiting\n"
  })
}

test "the time scale speeds up the machine's clock" with scenarios {
  with_server("--time-scale 70", () => {
    expect ask("ADD a 12.4 3000 600 routine") == "OK"
    wait(13s)
    expect ask("TUBE a").starts_with("OK a waiting run=1")
    wait(1s)
    expect ask("TUBE a") == "OK a spun run=1 bucket=A at_speed=600/600"
  })
}

test "a bad argument keeps the connection, and a line that's no command closes it" with scenarios {
  with_server(() => {
    reply = write_bytes("lab", "ADD a 99 3000 600 routine\nSPIN\nADD a 9 3000 600 routine\n", 1s)
    expect reply.bytes() == "ERR bad_weight\nERR unknown_command\n"
    expect reply.is_closed()
    expect send("other", "TUBE a\n") == "ERR no_such_tube\n"
  })
}

test "an argument that isn't UTF-8 is just a bad argument" with scenarios {
  with_server(() => {
    e_acute_in_latin_1: List<u8> = [0xe9]
    request = concat(["ADD caf", e_acute_in_latin_1, " 12 3000 600 routine\nLIST\n"])
    reply = write_bytes("lab", request, 1s)
    expect reply.bytes().utf8_lossy() == "ERR bad_id\nOK 0\n"
    expect not reply.is_closed()
  })
}

test "a line that's too long closes the connection" with scenarios {
  with_server(() => {
    reply = write_bytes("lab", "TUBE {"a".repeat(300)}\n", 1s)
    expect reply.bytes() == "ERR line_too_long\n"
    expect reply.is_closed()
  })
}

test "a connection is closed once it's been silent for three hours" with scenarios {
  with_server(() => {
    expect ask("ADD a 12 200 5 routine") == "OK"
    expect send("other", "CLOSE\n") == "OK\n"
    wait(3h - 10s)
    expect not write_bytes("lab", "", 1s).is_closed()
    expect send("other", "CLOSE\n") == "OK\n"

    wait(10s)
    goodbye = write_bytes("lab", "", 1s)
    expect goodbye.is_closed() and goodbye.bytes().is_empty()

    // The caller that spoke keeps its connection, and the other's tube is still there.
    expect not write_bytes("other", "", 1s).is_closed()
    expect send("other", "TUBE a\n") == "OK a spun run=1 bucket=A at_speed=5/5\n"
  })
}

test "a line that isn't finished in thirty seconds is dropped, with its connection" with scenarios {
  with_server(() => {
    expect send("slow", "ADD a 12 200 5") == ""
    wait(26s)
    expect not write_bytes("slow", " routine", 1s).is_closed()
    wait(3s)
    goodbye = write_bytes("slow", "", 1s)
    expect goodbye.is_closed() and goodbye.bytes().is_empty()
    expect ask("TUBE a") == "ERR no_such_tube"
  })
}

test "a caller that hangs up partway through a line has nothing done" with scenarios {
  with_server(() => {
    expect send("gone", "ADD a 12 200 5 routine") == ""
    scenarios.close("gone")
    wait(1s)
    expect ask("TUBE a") == "ERR no_such_tube"
  })
}

test "a held lid outlasts its caller, and any other can close it" with scenarios {
  with_server(() => {
    expect send("gone", "OPEN\n") == "OK\n"
    scenarios.close("gone")
    wait(1s)
    expect ask("STATUS").contains(" lid=held ")
    expect ask("CLOSE") == "OK"
    expect ask("STATUS").contains(" lid=closed ")
  })
}

test "of callers that present the same tube at once, just one succeeds" with scenarios {
  with_server(() => {
    replies = simulate(
      only: [],
      () => tasks.map_index(3, i => send("caller-{i}", "ADD a 12 3000 600 routine\n")),
    )
    expect replies.sorted() == ["ERR duplicate_id\n", "ERR duplicate_id\n", "OK\n"]
  })
}

test "a shutdown doesn't wait for an idle caller" with scenarios {
  with_server(() => {
    expect ask("ADD a 12 3000 600 routine") == "OK"
    since = checkpoint()
    send_sigterm()
    expect since.exit_codes() == [0]
    expect checkpoint().at - since.at < 1000
  })
}

// ## Pausing

test "a server that's started paused stands still, and answers as usual" with scenarios {
  with_server("--paused --time-scale 1000", () => {
    wait(200ms)
    expect ask("CLOCK") == "OK paused time=0"
    expect ask("ADD a 12.0 1000 5 urgent") == "OK"
    expect ask("PAUSE") == "OK paused time=0"
    wait(20s)
    expect ask("STATUS") == "OK idle time=0 run=0 lid=closed rpm=0 queued=1 finished=0"
    expect ask("TAKE a") == "OK a waiting"
  })
}

test "a pause outlasts its caller, and a rotor that's paused at speed is turning" with scenarios {
  with_server(() => {
    expect ask("CLOCK") == "OK running time=0"
    expect ask("ADD a 12 3000 30 urgent") == "OK"
    wait(44s)
    expect send("gone", "PAUSE\n") == "OK paused time=44\n"
    scenarios.close("gone")
    wait(60s)
    expect ask("CLOCK") == "OK paused time=44"
    expect ask("OPEN") == "ERR lid_locked"
    expect ask("STATUS") == "OK spinning time=44 run=1 lid=closed rpm=3000 queued=0 finished=0"
    expect ask("RESUME") == "OK running time=44"
    wait(5s)
    expect ask("TUBE a") == "OK a waiting run=1 bucket=A at_speed=15/30"
  })
}

test "resuming a running clock doesn't hold it back" with scenarios {
  with_server("--paused", () => {
    expect ask("RESUME") == "OK running time=0"
    started = checkpoint().at
    while checkpoint().at - started < 5_200 { expect ask("RESUME").starts_with("OK running ") }
    expect ask("CLOCK") == "OK running time=5"
  })
}

test "a paused server shuts down as promptly as a running one" with scenarios {
  with_server("--paused", () => {
    expect ask("ADD a 12 3000 600 routine") == "OK"
    is_waiting = each(false, true)
    if is_waiting { begin_wait("dashboard", "WAIT a 600\n") }
    since = checkpoint()
    send_sigterm()
    expect since.exit_codes() == [0]

    // A wait looks for a shutdown once a second.
    expect checkpoint().at - since.at < if is_waiting { 2000 } else { 1000 }
    if is_waiting { expect send("dashboard", "") == "OK a waiting\n" }
  })
}

// ## Stepping

test "a sag goes by stepped seconds, however the steps are split" with scenarios {
  splits: List<List<Int>> = [[4, 12], [16], List.filled(16, 1)]
  split = splits[each(0..3)]
  with_server("--paused --time-scale 1000", () => {
    expect ask(add_a) == "OK"
    expect ask("STEP 26").starts_with("OK elapsed spinning time=26 ")
    expect ask("SAG 4") == "OK"
    replies = split.map(seconds => ask("STEP {seconds}"))
    if split[0] == 4 {
      expect replies[0]
        == "OK elapsed spinning time=30 run=1 lid=closed rpm=800 queued=0 finished=0"
    }

    expect replies.last() == "OK elapsed idle time=42 run=1 lid=closed rpm=0 queued=0 finished=1"
    expect ask("CLOCK") == "OK paused time=42"
  })
}

test "a step's words are checked first, then the clock, and then its tube" with scenarios {
  with_server(() => {
    expect ask("CLOCK") == "OK running time=0"
    for request in ["STEP 5", "STEP 5 TUBE a"] { expect ask(request) == "ERR not_paused" }
    for request in ["STEP 0", "STEP 86401"] { expect ask(request) == "ERR bad_seconds" }
    expect ask("STEP 5 PHASE asleep") == "ERR bad_phase"
    expect ask("STEP 5 TUBE a!") == "ERR bad_id"
    for request in ["STEP", "STEP 5 TUBE", "STEP 5 LID open", "PAUSE 5"] {
      expect ask(request) == "ERR bad_arguments"
    }

    paused = ask("PAUSE")
    expect paused == "OK paused time=1"
    expect ask("STEP 5 TUBE a") == "ERR no_such_tube"
    expect ask("CLOCK") == paused
  })
}

// A write takes 100 ms or so here, which is one more of the machine's seconds.
test "a resumed clock makes up for neither a pause nor a step" with scenarios {
  with_server("--paused --time-scale 10", () => {
    wait(2s)
    expect ask("RESUME") == "OK running time=0"
    wait(1s)
    first = time_in(ask("PAUSE"))
    expect 10 <= first <= 12

    expect ask("STEP 5000").starts_with("OK elapsed idle time={first + 5_000} ")
    expect ask("RESUME") == "OK running time={first + 5_000}"
    wait(1s)
    paused = ask("PAUSE")
    expect paused.starts_with("OK paused ") and 5_010 <= time_in(paused) - first <= 5_012

    scenarios.close("lab")
    wait(1s)
    expect send("newcomer", "CLOCK\n") == "{paused}\n"
  })
}

test "callers that step at once each get a whole step, and nobody sees part of one" with scenarios {
  with_server("--paused --time-scale 1000", () => {
    requests = ["STEP 7\n", "STEP 7\n", "STATUS\n"]
    replies = simulate(
      only: [],
      () => tasks.map_index(3, i => exchange("caller-{i}", requests[i].repeat(100), 100, 60s)),
    )
    times = (replies[0] + replies[1]).map(reply => time_in(reply))
    expect times.sorted() == List.filled_by(200, i => 7 * (i + 1))
    expect replies[2].size == 100 and replies[2].all(reply => time_in(reply) % 7 == 0)
  })
}

test "a step stops at its goal, and plays nothing if that's already met" with scenarios {
  with_server("--paused --time-scale 1000", () => {
    wait(200ms)
    expect ask("CLOCK") == "OK paused time=0"
    expect ask(add_a) == "OK"
    expect ask("STEP 14") == "OK elapsed idle time=14 run=0 lid=closed rpm=0 queued=1 finished=0"
    expect ask("STEP 1") == "OK elapsed loading time=15 run=1 lid=open rpm=0 queued=0 finished=0"
    for _ in 0..2 {
      expect ask("STEP 100 PHASE spinning")
        == "OK reached spinning time=19 run=1 lid=closed rpm=0 queued=0 finished=0"
    }

    expect ask("STEP 17 TUBE a")
      == "OK elapsed unloading time=36 run=1 lid=open rpm=0 queued=0 finished=0"
    for request in ["STEP 1 TUBE a", "STEP 9 TUBE a"] {
      expect ask(request) == "OK reached idle time=37 run=1 lid=closed rpm=0 queued=0 finished=1"
    }
  })
}

test "a stepped ABORT comes at the same second, at any scale and any pace" with scenarios {
  sleep = each(0s, 1500ms)
  session = [
    ("ADD a 12.0 3000 600 urgent", "OK"),
    ("STEP 99", "OK elapsed spinning time=99 run=1 lid=closed rpm=3000 queued=0 finished=0"),
    ("OPEN", "ERR lid_locked"),
    ("ABORT", "OK"),
    ("STEP 600 TUBE a", "OK reached idle time=115 run=1 lid=closed rpm=0 queued=0 finished=1"),
    ("TUBE a", "OK a interrupted run=1 bucket=A at_speed=65/600"),
  ]
  with_server("--paused --time-scale {each(1, 1000)}", () => {
    for (request, reply) in session {
      expect ask(request) == reply
      wait(sleep)
    }
  })
}

test "there's no idle between runs that meet, and stepping them is like running" with scenarios {
  is_stepped = each(true, false)
  with_server("--paused --time-scale 1000", () => {
    expect ask("{add_a}\nADD b 12.0 2000 10 urgent") == "OK\nOK"
    if is_stepped {
      expect ask("STEP 20").starts_with("OK elapsed spinning time=20 ")
      expect ask("STEP 600 PHASE idle")
        == "OK reached idle time=73 run=2 lid=closed rpm=0 queued=0 finished=2"
    } else {
      expect ask("RESUME") == "OK running time=0"
      expect ask("WAIT b 5") == "OK b spun run=2 bucket=A at_speed=10/10"
    }

    expect ask("LIST") == """
      OK 2
      a spun run=1 bucket=A at_speed=5/5
      b spun run=2 bucket=A at_speed=10/10
      """
  })
}

// Some requests, and how many of the machine's seconds pass after them.
data Turn { requests: Text, seconds: Int }

fn draw_turn(edit rng: random.Rng) -> Turn {
  var requests = ""
  for _ in 0..rng.below(4) {
    id = "t{rng.below(5)}"
    requests.add(match rng.below(12) {
      0..=3 => "ADD {id} {5 + rng.below(20)} 600 {1 + rng.below(2)} urgent\n"
      4 => "TAKE {id}\n"
      5 => "ABORT\n"
      6 => "SAG 3\n"
      7 => "OPEN\n"
      8 | 9 => "REWEIGH {id} {5 + rng.below(20)}\n"
      else => "CLOSE\n"
    })
  }

  Turn { requests: "{requests}STATUS\nBUCKETS\nLIST", seconds: 1 + rng.below(12) }
}

test "a script gets the same replies stepped as running, however its steps are split" (
  seed: u64,
  scale: TimeScale,
) with scenarios {
  var rng = random.new(seed), turns = List<Turn>(), running = List<Text>()
  for _ in 0..12 { turns.push(draw_turn(edit rng)) }

  with_server("--paused", () => {
    // Each turn comes partway through its second.
    var due = checkpoint().at + 300
    expect ask("RESUME") == "OK running time=0"
    for turn in turns {
      wait((due - checkpoint().at) * 1ms)
      running.push(ask(turn.requests))
      due += turn.seconds * 1_000
    }
  })

  with_server("--paused --time-scale {scale}", () => {
    for at, turn in turns {
      expect ask(turn.requests) == running[at]
      var left = turn.seconds
      while left > 0 {
        seconds = 1 + rng.below(left)
        expect ask("STEP {seconds}").starts_with("OK elapsed ")
        left -= seconds
      }
    }
  })
}

const readme: [u8] = embed "../README.md"

test "the stepped test in README.md runs exactly as shown" with scenarios {
  (_, rest) = readme.utf8_lossy().cut_text("--paused\n\n    > ")
  (session, _) = (rest else panic("README.md has a stepped test")).cut_text("\n\n")
  with_server("--paused", () => {
    for turn in session.split_text("\n    > ") {
      [request, reply] = turn.lines() else panic("each request has one line of reply")
      expect ask(request) == reply.trim()
    }
  })
}

// ## Callers that close during a wait

// Opens a connection that the test can half close, and sends these lines in one write.
fn connect_and_send(requests: Str) -> net.Conn {
  socket = net.connect("127.0.0.1", scenarios.port)
  _ = Net.write(socket, requests)
  socket
}

// Closes the sending side, and returns all the replies.
fn shut_and_read(socket: net.Conn) -> List<Text> {
  Net.shutdown(socket)
  var connection = listener.wrap_outgoing(socket.id(), 60s), lines = List<Text>()
  loop {
    line = connection.read_line(256) catch :closed { return lines }
    lines.push(line.utf8_lossy())
  }
}

fn send_and_shut(requests: Str) -> List<Text> { shut_and_read(connect_and_send(requests)) }

test "a caller that has hung up doesn't take a later caller's tube" with scenarios {
  with_server("--paused", () => {
    accept([add_a])
    begin_wait("gone", "WAIT a 30\nTAKE a\n")
    scenarios.close("gone")
    wait(1s)
    expect ask("TAKE a\nADD a 9.0 3000 600 urgent") == "OK a waiting\nOK"
    wait(1s)
    expect ask("TUBE a") == "OK a waiting"
  })
}

test "a caller that has hung up doesn't abort a later caller's run" with scenarios {
  with_server("--paused", () => {
    accept([add_a])
    begin_wait("gone", "WAIT a 7200\nABORT\n")
    scenarios.close("gone")
    wait(1s)
    accept(["ADD b 9.0 3000 600 urgent"])
    expect ask("STEP 100 TUBE a").starts_with("OK reached ")
    wait(1s)
    expect ask("STEP 1000 TUBE b")
      == "OK reached idle time=672 run=2 lid=closed rpm=0 queued=0 finished=2"
    expect ask("TUBE b") == "OK b spun run=2 bucket=A at_speed=600/600"
  })
}

test "a caller that closed during a wait is answered, but can only look" with scenarios {
  with_server("--paused", () => {
    expect send_and_shut("{add_a}\nWAIT a 1\nTAKE a\nSAG 0\nSTEP 5\nTUBE a\nCLOCK\n") == [
      "OK",
      "OK a waiting",
      "ERR sender_closed",
      "ERR bad_seconds",
      "ERR sender_closed",
      "OK a waiting",
      "OK paused time=0",
    ]
  })
}

test "a wait that's answered at once doesn't count against a caller that has closed"
    with scenarios {
  with_server("--paused", () => {
    lines = send_and_shut("{add_a}\nSTEP 100 TUBE a\nWAIT a 30\nTAKE a\nLIST\n")
    expect lines[2..] == [a_spun, a_spun, "OK 0"]
    expect send_and_shut("WAIT a 30\n{add_a}\n") == ["ERR no_such_tube", "OK"]
  })
}

const changes: List<Text> = [
  "ADD new 9 200 1 urgent",
  "ADD b 9 200 1 urgent",
  "REWEIGH b 20",
  "TAKE b",
  "TAKE nobody",
  "ABORT",
  "SAG 5",
  "OPEN",
  "CLOSE",
  "PAUSE",
  "RESUME",
  "STEP 5",
]

const looks: List<Text> = ["TUBE b", "WAIT nobody 1", "STATUS", "CLOCK", "LIST", "BUCKETS", "SAG 0"]

test "however a wait ends, a caller that has closed by then changes nothing" (
  seed: u64,
  pause: PauseMs,
) with scenarios {
  // What another caller sends just as this one closes. The wait runs out unless that ends it.
  (ending, answer) = each(
    ("CLOCK\n", "OK a waiting"),
    ("TAKE a\n", "ERR no_such_tube"),
    ("STEP 100 TUBE a\n", a_spun),
  )
  var rng = random.new(seed)
  script = List.filled_by(1 + rng.below(8), _ => {
    if rng.below(3) == 0 { looks[rng.below(looks.size)] } else { changes[rng.below(changes.size)] }
  })

  // This is what would be seen if that caller had never come.
  var expected: List<Text> = [answer], final_state = ""
  with_server("--paused", () => {
    accept([add_a, "ADD b 9.0 3000 600 urgent"])
    _ = send("other", ending)
    for request in script {
      expected.push(if changes.has(request) { "ERR sender_closed" } else { ask(request) })
    }

    final_state = ask("STATUS\nCLOCK\nBUCKETS\nLIST")
  })

  with_server("--paused", () => {
    accept([add_a, "ADD b 9.0 3000 600 urgent"])
    other = connect_and_send("CLOCK\n")
    leaver = connect_and_send("WAIT a 3\n{script.join("\n")}\n")
    wait(100ms + pause * 1ms)
    _ = Net.write(other, ending)
    expect shut_and_read(leaver).join("\n") == expected.join("\n")
    expect ask("STATUS\nCLOCK\nBUCKETS\nLIST") == final_state
  })
}
