// These tests provide the machine themselves, to look at what it keeps that no caller can see.
import server/scenarios { wait, write_bytes }
import ./pace
import ./places { Roster }

with Centrifuge = machine.new(), Places = Roster(4), Jobs = mailbox.new()

fn serve() -> u8 {
  _ = listener.serve(
    "127.0.0.1",
    scenarios.port,
    options,
    _ => {},
    connection => handle_connection(edit connection),
    send_goodbye,
    background: () => pace.keep_time(10),
  )
  0
}

fn send(connection: Str, text: Str) { _ = write_bytes(connection, text, 10ms) }

fn awaited_count() -> Int {
  shared_state.read(Centrifuge, state => state.waits.by_serial.size())
}

test "nothing is kept of a taken tube, however its waits ended" with scenarios {
  scenarios.run(serve, () => {
    send("lab", "OPEN\nADD a 12 200 5 urgent\n")
    send(
      "caller",
      each("WAIT a 1\n", "WAIT a 60\n", "WAIT a 60\nTAKE a\n", "WAIT a 1\nWAIT a 60\n"),
    )
    expect awaited_count() == 1

    if each(false, true) { scenarios.close("caller") }
    wait(2s)
    send("lab", each("TAKE a\n", "CLOSE\nWAIT a 60\nTAKE a\n"))
    wait(5s)
    expect shared_state.read(Centrifuge, state => state.tube_count()) == 0
    expect awaited_count() == 0
  })
}

test "nothing is kept for a wait whose connection is ended under it" with scenarios {
  scenarios.run(serve, () => {
    send("lab", "OPEN\nADD a 12 200 5 urgent\n")
    send("gone", "WAIT a 7200\n")
    scenarios.close("gone")
    wait(2s)
    expect awaited_count() == 1

    for newcomer in ["first", "second"] { send(newcomer, "STATUS\n") }
    expect awaited_count() == 0
  })
}
