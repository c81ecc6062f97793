// These tests run the real main on a simulated network and clock, so a wait takes no time and a
// race can be repeated.
import tasks
import server/scenarios { checkpoint, send_sigterm, write_bytes }

fn with_server(scenario: fn()) {
  scenarios.run(main, settings: ["--listen", "127.0.0.1:8090"], scenario)
}

// Sends text on the named connection, which stays open, and returns what arrives within a second.
fn send(connection: Str, text: Str) -> Text {
  write_bytes(connection, text, 1s).bytes().utf8_lossy()
}

// Sends one request, and returns the reply without its last newline.
fn ask(request: Str) -> Text { send("lab", "{request}\n").trim_suffix("\n") }

test "every caller sees a tube that one has presented" with scenarios {
  with_server(() => {
    expect ask("TUBE a") == "ERR no_such_tube"
    expect ask("ADD a 12.4 3000 600 routine") == "OK"
    expect send("other", "TUBE a\r\n") == "OK a waiting\n"
  })
}

test "a bad argument keeps the connection, and a line that's no command closes it" with scenarios {
  with_server(() => {
    reply = write_bytes("lab", "ADD a 99 3000 600 routine\nSPIN\nADD a 9 3000 600 routine\n", 1s)
    expect reply.bytes() == "ERR bad_weight\nERR unknown_command\n"
    expect reply.is_closed()
    expect send("other", "TUBE a\n") == "ERR no_such_tube\n"
  })
}

test "a line that's too long closes the connection" with scenarios {
  with_server(() => {
    reply = write_bytes("lab", "TUBE {"a".repeat(300)}\n", 1s)
    expect reply.bytes() == "ERR line_too_long\n"
    expect reply.is_closed()
  })
}

test "of callers that present the same tube at once, just one succeeds" with scenarios {
  with_server(() => {
    replies = simulate(
      only: [],
      () => tasks.map_index(3, i => send("caller-{i}", "ADD a 12 3000 600 routine\n")),
    )
    expect replies.sorted() == ["ERR duplicate_id\n", "ERR duplicate_id\n", "OK\n"]
  })
}

test "a shutdown doesn't wait for an idle caller" with scenarios {
  with_server(() => {
    expect ask("ADD a 12 3000 600 routine") == "OK"
    since = checkpoint()
    send_sigterm()
    expect since.exit_codes() == [0]
    expect checkpoint().at - since.at < 1000
  })
}
