// Connections that send bad lines, fall silent or close.
import net
import random
import server/listener
import server/scenarios { wait, write_bytes }
import ../main { with_server }
import ./lab { a_spun, accept, add_a, ask, begin_wait, PauseMs, send }

// ## Bad lines

test "a bad argument keeps the connection, and a line that's no command closes it" with scenarios {
  with_server(() => {
    reply = write_bytes("lab", "ADD a 99 3000 600 routine\nSPIN\nADD a 9 3000 600 routine\n", 1s)
    expect reply.bytes() == "ERR bad_weight\nERR unknown_command\n"
    expect reply.is_closed()
    expect send("other", "TUBE a\n") == "ERR no_such_tube\n"
  })
}

test "every command keeps the connection when it has too many words" with scenarios {
  commands = "ADD REWEIGH TUBE WAIT TAKE LIST STATUS BUCKETS"
    + " ABORT SAG OPEN CLOSE CLOCK PAUSE RESUME STEP"
  with_server("--paused", () => {
    for command in commands.words() { expect ask("{command} x x x x x x") == "ERR bad_arguments" }
    expect ask("CLOCK") == "OK paused time=0"
  })
}

test "nothing is carried out behind an HTTP request or a blank line" with scenarios {
  with_server("--paused", () => {
    browser = write_bytes("browser", "GET / HTTP/1.1\n{add_a}\n", 1s)
    expect browser.is_closed() and browser.bytes().is_empty()
    blank = write_bytes("blank", "\n{add_a}\n", 1s)
    expect blank.is_closed() and blank.bytes() == "ERR unknown_command\n"
    expect ask("LIST") == "OK 0"
  })
}

test "an argument that isn't UTF-8 is just a bad argument" with scenarios {
  with_server(() => {
    e_acute_in_latin_1: List<u8> = [0xe9]
    request = concat(["ADD caf", e_acute_in_latin_1, " 12 3000 600 routine\nLIST\n"])
    reply = write_bytes("lab", request, 1s)
    expect reply.bytes().utf8_lossy() == "ERR bad_id\nOK 0\n"
    expect not reply.is_closed()
  })
}

test "a line that's too long closes the connection" with scenarios {
  with_server(() => {
    reply = write_bytes("lab", "TUBE {"a".repeat(300)}\n", 1s)
    expect reply.bytes() == "ERR line_too_long\n"
    expect reply.is_closed()
  })
}

test "a line may have 256 bytes, and no more" with scenarios {
  with_server("--paused", () => {
    expect ask("CLOCK".pad_end(256)) == "OK paused time=0"
    reply = write_bytes("lab", "{"CLOCK".pad_end(257)}\n", 1s)
    expect reply.is_closed() and reply.bytes() == "ERR line_too_long\n"
  })
}

// ## Silence and unfinished lines

test "a connection is closed once it's been silent for three hours" with scenarios {
  with_server(() => {
    expect ask("ADD a 12 200 5 routine") == "OK"
    expect send("other", "CLOSE\n") == "OK\n"
    wait(3h - 10s)
    expect not write_bytes("lab", "", 1s).is_closed()
    expect send("other", "CLOSE\n") == "OK\n"

    wait(10s)
    goodbye = write_bytes("lab", "", 1s)
    expect goodbye.is_closed() and goodbye.bytes().is_empty()

    // The caller that spoke keeps its connection, and the other's tube is still there.
    expect not write_bytes("other", "", 1s).is_closed()
    expect send("other", "TUBE a\n") == "OK a spun run=1 bucket=A at_speed=5/5\n"
  })
}

test "a line that isn't finished in thirty seconds is dropped, with its connection" with scenarios {
  with_server(() => {
    expect send("slow", "ADD a 12 200 5") == ""
    wait(26s)
    expect not write_bytes("slow", " routine", 1s).is_closed()
    wait(3s)
    goodbye = write_bytes("slow", "", 1s)
    expect goodbye.is_closed() and goodbye.bytes().is_empty()
    expect ask("TUBE a") == "ERR no_such_tube"
  })
}

test "a caller that hangs up partway through a line has nothing done" with scenarios {
  with_server(() => {
    expect send("gone", "ADD a 12 200 5 routine") == ""
    scenarios.close("gone")
    wait(1s)
    expect ask("TUBE a") == "ERR no_such_tube"
  })
}

// ## Callers that close during a wait

// Opens a connection that the test can half close, and sends these lines in one write.
fn connect_and_send(requests: Str) -> net.Conn {
  socket = net.connect("127.0.0.1", scenarios.port)
  _ = Net.write(socket, requests)
  socket
}

// Closes the sending side, and returns all the replies.
fn shut_and_read(socket: net.Conn) -> List<Text> {
  Net.shutdown(socket)
  var connection = listener.wrap_outgoing(socket.id(), 60s), lines = List<Text>()
  loop {
    line = connection.read_line(256) catch :closed { return lines }
    lines.push(line.utf8_lossy())
  }
}

fn send_and_shut(requests: Str) -> List<Text> { shut_and_read(connect_and_send(requests)) }

test "a caller that has hung up doesn't take a later caller's tube" with scenarios {
  with_server("--paused", () => {
    accept([add_a])
    begin_wait("gone", "WAIT a 30\nTAKE a\n")
    scenarios.close("gone")
    wait(1s)
    expect ask("TAKE a\nADD a 9.0 3000 600 urgent") == "OK a waiting\nOK"
    wait(1s)
    expect ask("TUBE a") == "OK a waiting"
  })
}

test "a caller that has hung up doesn't abort a later caller's run" with scenarios {
  with_server("--paused", () => {
    accept([add_a])
    begin_wait("gone", "WAIT a 7200\nABORT\n")
    scenarios.close("gone")
    wait(1s)
    accept(["ADD b 9.0 3000 600 urgent"])
    expect ask("STEP 100 TUBE a").starts_with("OK reached ")
    wait(1s)
    expect ask("STEP 1000 TUBE b")
      == "OK reached idle time=672 run=2 lid=closed rpm=0 queued=0 finished=2"
    expect ask("TUBE b") == "OK b spun run=2 bucket=A at_speed=600/600"
  })
}

test "a caller that closed during a wait is answered, but can only look" with scenarios {
  with_server("--paused", () => {
    expect send_and_shut("{add_a}\nWAIT a 1\nTAKE a\nSAG 0\nSTEP 5\nTUBE a\nCLOCK\n") == [
      "OK",
      "OK a waiting",
      "ERR sender_closed",
      "ERR bad_seconds",
      "ERR sender_closed",
      "OK a waiting",
      "OK paused time=0",
    ]
  })
}

test "a wait that's answered at once doesn't count against a caller that has closed"
    with scenarios {
  with_server("--paused", () => {
    lines = send_and_shut("{add_a}\nSTEP 100 TUBE a\nWAIT a 30\nTAKE a\nLIST\n")
    expect lines[2..] == [a_spun, a_spun, "OK 0"]
    expect send_and_shut("WAIT a 30\n{add_a}\n") == ["ERR no_such_tube", "OK"]
  })
}

const changes: List<Text> = [
  "ADD new 9 200 1 urgent",
  "ADD b 9 200 1 urgent",
  "REWEIGH b 20",
  "TAKE b",
  "TAKE nobody",
  "ABORT",
  "SAG 5",
  "OPEN",
  "CLOSE",
  "PAUSE",
  "RESUME",
  "STEP 5",
]

const looks: List<Text> = ["TUBE b", "WAIT nobody 1", "STATUS", "CLOCK", "LIST", "BUCKETS", "SAG 0"]

test "however a wait ends, a caller that has closed by then changes nothing" (
  seed: u64,
  pause: PauseMs,
) with scenarios {
  // What another caller sends just as this one closes. The wait runs out unless that ends it.
  (ending, answer) = each(
    ("CLOCK\n", "OK a waiting"),
    ("TAKE a\n", "ERR no_such_tube"),
    ("STEP 100 TUBE a\n", a_spun),
  )
  var rng = random.new(seed)
  script = List.filled_by(1 + rng.below(8), _ => {
    if rng.below(3) == 0 { looks[rng.below(looks.size)] } else { changes[rng.below(changes.size)] }
  })

  // This is what would be seen if that caller had never come.
  var expected: List<Text> = [answer], final_state = ""
  with_server("--paused", () => {
    accept([add_a, "ADD b 9.0 3000 600 urgent"])
    _ = send("other", ending)
    for request in script {
      expected.push(if changes.has(request) { "ERR sender_closed" } else { ask(request) })
    }

    final_state = ask("STATUS\nCLOCK\nBUCKETS\nLIST")
  })

  with_server("--paused", () => {
    accept([add_a, "ADD b 9.0 3000 600 urgent"])
    other = connect_and_send("CLOCK\n")
    leaver = connect_and_send("WAIT a 3\n{script.join("\n")}\n")
    wait(100ms + pause * 1ms)
    _ = Net.write(other, ending)
    expect shut_and_read(leaver).join("\n") == expected.join("\n")
    expect ask("STATUS\nCLOCK\nBUCKETS\nLIST") == final_state
  })
}
