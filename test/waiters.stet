// Times TAKE on the built server, when it's full and a caller is waiting for each queued tube.
import exec
import net
import settings
import server/listener

const max_queued = 1_000
const max_tubes = 10_000
const first_queued = max_tubes - max_queued

fn main() {
  program = Env.get("PROGRAM") else panic("PROGRAM isn't set")
  port = settings.port("PORT") else panic("PORT isn't set")
  command = exec.any_program(program, ["--listen", "127.0.0.1:{port}", "--paused"])
  :started(server) = exec.start(command, exec.Start { output: :pipe, error: :inherit })
    else panic("the server didn't start")
  if Exec.stream(server, :output)?.next() is none { panic("the server didn't start") }

  socket = net.connect("127.0.0.1", port)
  var lab = listener.wrap_outgoing(socket.id(), 60s)
  for i in 0..max_tubes {
    if i % max_queued == 0 { demand(edit lab, "STEP 86400", "OK elapsed idle ") }
    demand(edit lab, "ADD t{i} 12.0 100 1 routine", "OK")
  }

  // The reply to CLOCK is only sent once the wait behind it has begun.
  var waiters = List<net.Conn>()
  for i in first_queued..max_tubes {
    waiter = net.connect("127.0.0.1", port)
    var connection = listener.wrap_outgoing(waiter.id(), 60s)
    demand(edit connection, "CLOCK\nWAIT t{i} 7200", "OK paused ")
    waiters.push(waiter)
  }

  // The TUBEs show how long a request takes on this machine. The margin is for other scripts' load.
  looking = time_for_every_tube(edit lab, "TUBE")
  taking = time_for_every_tube(edit lab, "TAKE")
  if taking > looking * 5 + 3s { panic("the TAKEs took {taking}, and the TUBEs {looking}") }
  for waiter in waiters {
    var connection = listener.wrap_outgoing(waiter.id(), 60s)
    if connection.read_line(256) != "ERR no_such_tube" { panic("a wait wasn't answered") }
  }

  if exec.stop(server, :term, 10s) is not :exited(0) { panic("the server didn't stop cleanly") }
}

// Each reply is read before the next request is sent.
fn time_for_every_tube(edit lab: listener.Connection, command: Str) -> Duration {
  started = Clock.monotonic()
  for i in 0..max_tubes {
    status = if i < first_queued { "spun" } else { "waiting" }
    demand(edit lab, "{command} t{i}", "OK t{i} {status}")
  }

  Clock.monotonic() - started
}

fn demand(edit connection: listener.Connection, request: Str, prefix: Str) {
  connection.send("{request}\n")
  reply = connection.read_line(256).utf8_lossy()
  if not reply.starts_with(prefix) { panic("{request} got {reply}, and not {prefix}") }
}
