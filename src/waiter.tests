// These tests provide the machine themselves, to look at what it keeps that no caller can see.
import net
import random
import server/mailbox
import server/scenarios { wait, write_bytes }
import ./jobs { Jobs }
import ./pace
import ./places { Roster }
import ./talk

with Centrifuge = centrifuge.new(), Places = Roster(4), Jobs = mailbox.new()

fn serve() -> u8 {
  _ = listener.serve(
    "127.0.0.1",
    scenarios.port,
    talk.options,
    _ => {},
    connection => talk.handle_connection(edit connection),
    talk.send_goodbye,
    background: () => tasks.cancel_when(() => pace.keep_time(10), jobs.serve),
  )
  0
}

// Sends text, and ignores the reply.
fn tell(connection: Str, text: Str) { _ = write_bytes(connection, text, 10ms) }

fn awaited_count() -> Int {
  shared_state.read(Centrifuge, state => state.waits.by_serial.size())
}

test "nothing is kept of a taken tube, however its waits ended" with scenarios {
  scenarios.run(serve, () => {
    tell("lab", "OPEN\nADD a 12 200 5 urgent\n")
    tell(
      "caller",
      each("WAIT a 1\n", "WAIT a 60\n", "WAIT a 60\nTAKE a\n", "WAIT a 1\nWAIT a 60\n"),
    )
    expect awaited_count() == 1

    if each(false, true) { scenarios.close("caller") }
    wait(2s)
    tell("lab", each("TAKE a\n", "CLOSE\nWAIT a 60\nTAKE a\n"))
    wait(5s)
    expect shared_state.read(Centrifuge, state => state.tube_count()) == 0
    expect awaited_count() == 0
  })
}

test "nothing is kept for a wait whose connection is ended under it" with scenarios {
  scenarios.run(serve, () => {
    tell("lab", "OPEN\nADD a 12 200 5 urgent\n")
    tell("gone", "WAIT a 7200\n")
    scenarios.close("gone")
    wait(2s)
    expect awaited_count() == 1

    for newcomer in ["first", "second"] { tell(newcomer, "STATUS\n") }
    expect awaited_count() == 0
  })
}

test "a crowd displaces a closed caller at once, whichever tube it waits for by then"
    with scenarios {
  scenarios.run(serve, () => {
    tell("lab", "OPEN\nADD a 12 200 5 urgent\nADD b 12 200 5 urgent\n")
    tell("first", "STATUS\n")
    gone = net.connect("127.0.0.1", scenarios.port)
    _ = Net.write(gone, each("WAIT a 60\n", "WAIT a 1\nWAIT b 60\n"))
    Net.shutdown(gone)
    wait(1200ms)
    expect awaited_count() == 1

    tell("second", "STATUS\n")
    expect awaited_count() == 0
  })
}

fn draw_request(edit rng: random.Rng) -> Text {
  id = "t{rng.below(2)}"
  match rng.below(10) {
    0..=2 => "ADD {id} 12 200 1 urgent"
    3 | 4 => "TAKE {id}"
    5 | 6 => "STEP 25"
    7 => "REWEIGH {id} 20"
    else => ["ABORT", "SAG 1", "OPEN", "CLOSE", "PAUSE", "LIST", "WAIT nobody 1"][rng.below(7)]
  }
}

// The bystander has closed, so each time that it's woken it asks whether there's a crowd.
fn bystander_wakes() -> Int { Places.is_crowded.calls.size }

test "no request wakes a caller that's waiting for another tube" (seed: u64)
    with scenarios, Centrifuge = centrifuge.new(is_paused: true) {
  var rng = random.new(seed)
  scenarios.run(serve, () => {
    tell("lab", "ADD slow 12 100 5 routine\n")
    tell("bystander", "WAIT slow 60\n")
    scenarios.close("bystander")
    wait(10ms)
    before = bystander_wakes()

    // `tell` lingers for a reply, and these all have to come within a second.
    caller = net.connect("127.0.0.1", scenarios.port)
    for _ in 0..11 {
      _ = Net.write(caller, "{draw_request(edit rng)}\n")
      wait(10ms)
    }

    expect bystander_wakes() == before

    // It does wake by itself once a second, which shows that wakes are being counted.
    wait(1s)
    expect bystander_wakes() > before
  })
}
