// A scene runs the real main on a simulated network and clock, so a wait takes no time and a race
// can be repeated. These are about starting and stopping, and scenes/ has the other subjects.
import server/scenarios { checkpoint, run_command, send_sigterm }
import ./scenes/lab { ask, begin_wait, send }

const address: Text = "127.0.0.1:{scenarios.port}"

// Starts a server with these options, besides its address, and plays the scene against it.
pub fn with_server(options: Str = "", scene: fn()) {
  arguments = "--listen {address} {options}"
  scenarios.run(main, settings: arguments.words().list(), scene)
}

test "a time scale that's out of range ends the program with code 2" with scenarios {
  scenarios.run(main, autostart: false, () => {
    expect run_command("--listen {address} --time-scale {each(0, 1001)}").exit_code == 2
  })
}

test "a port that's in use ends the program with code 1" with scenarios {
  with_server("--paused", () => {
    expect run_command("--listen {address}").exit_code == 1
    expect ask("CLOCK") == "OK paused time=0"
  })
}

test "a shutdown answers a caller that's waiting" with scenarios {
  with_server(() => {
    expect send("a", "ADD a 12 200 5 routine\nWAIT a 600\n") == "OK\n"
    since = checkpoint()
    send_sigterm()
    expect since.exit_codes() == [0]
    expect send("a", "") == "OK a waiting\n"
  })
}

test "a shutdown doesn't wait for an idle caller" with scenarios {
  with_server(() => {
    expect ask("ADD a 12 3000 600 routine") == "OK"
    since = checkpoint()
    send_sigterm()
    expect since.exit_codes() == [0]
    expect checkpoint().at - since.at < 1000
  })
}

test "a paused server shuts down as promptly as a running one" with scenarios {
  with_server("--paused", () => {
    expect ask("ADD a 12 3000 600 routine") == "OK"
    is_waiting = each(false, true)
    if is_waiting { begin_wait("dashboard", "WAIT a 600\n") }
    since = checkpoint()
    send_sigterm()
    expect since.exit_codes() == [0]

    // A wait looks for a shutdown once a second.
    expect checkpoint().at - since.at < if is_waiting { 2000 } else { 1000 }
    if is_waiting { expect send("dashboard", "") == "OK a waiting\n" }
  })
}
