// Fills the built server with callers. How many fit depends on the process's limit on open files,
// which a simulated network doesn't have.
import exec
import net
import settings
import tasks
import server/listener

const open_file_limit = 1_024
const max_callers = 448  // README.md gives this figure.

// README.md says that a close is seen behind this much, which is 64 KB.
const longest_script: Text = "TAKE slow\n" + "CLOCK\n".repeat(10_921)

// What a caller sends just before it hangs up.
const farewells: List<Text> = [
  "",
  "TUBE sl",
  "LIST\n",
  "SPIN\n",
  "WAIT slow 7200\n",
  "WAIT slow 7200\nTUBE sl",
  "WAIT slow 1\nWAIT slow 7200\n",
  "WAIT slow 7200\n" + longest_script,
]

fn main() {
  program = Env.get("PROGRAM") else panic("PROGRAM isn't set")
  port = settings.port("PORT") else panic("PORT isn't set")
  launch = "ulimit -n {open_file_limit} && exec \"$0\" --listen 127.0.0.1:{port}"
  command = exec.any_program("/bin/sh", ["-c", launch, copy Str(program)])
  :started(server) = exec.start(command, exec.Start { output: :pipe, error: :inherit })
    else panic("the server didn't start")
  if Exec.stream(server, :output)?.next() is none { panic("the server didn't start") }

  // The held lid keeps this tube in the queue, however long the script takes.
  for request in ["OPEN", "ADD slow 12 100 5 routine"] {
    demand(net.connect("127.0.0.1", port), request, "OK")
  }

  // However a full house of callers leaves, there's room for as many again.
  for last_words in farewells {
    for is_reset in [false, true] {
      for caller in take fill_server(port) {
        _ = Net.write(caller, last_words)
        if is_reset { Net.reset_on_close(caller) }
      }
    }
  }

  // Callers that have only closed their sending sides get their whole waits while there's room.
  _ = tasks.sleep(1500ms)
  _ = tasks.map_index(max_callers * 3 / 4, _ => {
    asked = Clock.monotonic()
    demand_replies(send_and_shut(port, "WAIT slow 2\n"), ["OK slow waiting"])
    if Clock.monotonic() - asked < 2s { panic("a wait ended early") }
  })

  // They change nothing afterwards, even if the close came behind the longest script.
  demand_replies(send_and_shut(port, "WAIT slow 1\n{longest_script}"), [
    "OK slow waiting", "ERR sender_closed",
  ])

  // In a crowd such a caller is turned away, and what it meant to do after the wait isn't done.
  displaced = send_and_shut(port, "WAIT slow 7200\nTAKE slow\n")
  var callers = fill_server(port)
  demand_turned_away(displaced)

  // One more is turned away, and its request isn't carried out.
  extra = net.connect("127.0.0.1", port)
  _ = Net.write(extra, "ADD extra 12 3000 600 routine\n")
  demand_turned_away(extra)
  for caller in callers { demand(caller, "TUBE extra", "ERR no_such_tube") }

  // A caller that leaves makes room. One that takes its place and never speaks has to give it up.
  _ = callers.pop()
  _ = tasks.sleep(1s)
  silent = net.connect("127.0.0.1", port)
  _ = tasks.sleep(6s)
  newcomer = net.connect("127.0.0.1", port)
  demand(newcomer, "ADD extra 12 3000 600 routine", "OK")
  demand_turned_away(silent)
  for caller in callers { demand(caller, "TUBE extra", "OK extra waiting") }

  if exec.stop(server, :term, 10s) is not :exited(0) { panic("the server didn't stop cleanly") }
}

fn fill_server(port: net.Port) -> List<net.Conn> {
  _ = tasks.sleep(1500ms)  // The server needs a moment to see that the last callers have gone.
  var callers = List<net.Conn>()
  for i in 0..max_callers {
    callers.push(net.connect("127.0.0.1", port))
    demand(callers[i], "TUBE slow", "OK slow waiting")
  }

  callers
}

fn send_and_shut(port: net.Port, requests: Str) -> net.Conn {
  socket = net.connect("127.0.0.1", port)
  _ = Net.write(socket, requests)
  Net.shutdown(socket)
  socket
}

fn demand_replies(socket: net.Conn, replies: [Str]) {
  var connection = listener.wrap_outgoing(socket.id(), 30s)
  for expected in replies {
    reply = connection.read_line(256).utf8_lossy()
    if reply != expected { panic("a caller got {reply}, and not {expected}") }
  }
}

fn demand(socket: net.Conn, request: Str, expected: Str) {
  var connection = listener.wrap_outgoing(socket.id(), 30s)
  connection.send("{request}\n")
  reply = connection.read_line(256).utf8_lossy()
  if reply != expected { panic("{request} got {reply}, and not {expected}") }
}

fn demand_turned_away(socket: net.Conn) {
  var connection = listener.wrap_outgoing(socket.id(), 30s)
  if connection.read_line(256) != "ERR server_full" { panic("a caller wasn't turned away") }
  _ = connection.read_line(256) catch :closed { return }
  panic("the connection stayed open after server_full")
}
