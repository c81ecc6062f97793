// Steps the built server, where a step takes real time: callers race, and the longest step plays a
// full queue of tubes that have been corrected to weights that are slow to balance.
import exec
import net
import settings
import tasks
import server/listener

const max_queued = 1_000

fn main() {
  program = Env.get("PROGRAM") else panic("PROGRAM isn't set")
  port = settings.port("PORT") else panic("PORT isn't set")
  options: List<Text> = ["--listen", "127.0.0.1:{port}", "--paused", "--time-scale", "1000"]
  command = exec.any_program(program, options)
  :started(server) = exec.start(command, exec.Start { output: :pipe, error: :inherit })
    else panic("the server didn't start")
  if Exec.stream(server, :output)?.next() is none { panic("the server didn't start") }

  (first, second, _) = tasks.all(
    () => step_by_sevens(port),
    () => step_by_sevens(port),
    () => watch_until(port, 1_400, time => time % 7 == 0),
  )
  if (first + second).sorted() != List.filled_by(200, i => 7 * (i + 1)) {
    panic("two steps ran into each other")
  }

  // One heavy tube among light ones makes the planner try every way to fill the rotor.
  socket = net.connect("127.0.0.1", port)
  var lab = listener.wrap_outgoing(socket.id(), 60s)
  for i in 0..max_queued {
    reply = ask(edit lab, "ADD t{i} 12 100 1 routine")
    if reply != "OK" { panic("a tube got {reply}") }
  }

  leaver = net.connect("127.0.0.1", port)
  _ = Net.write(leaver, "WAIT t0 600\n")
  for i in reverse 0..max_queued {
    reply = ask(edit lab, "REWEIGH t{i} {if i % 16 == 0 { 25 } else { 5 }}")
    if reply != "OK" { panic("a correction got {reply}") }
  }

  (reply, _, _) = tasks.all(
    () => ask(edit lab, "STEP 86400"),
    () => watch_until(port, 87_800, time => time == 1_400),
    () => close_during_step(leaver),
  )
  if reply != "OK elapsed idle time=87800 run=72 lid=closed rpm=0 queued=0 finished={max_queued}" {
    panic("the longest step got {reply}")
  }

  if exec.stop(server, :term, 10s) is not :exited(0) { panic("the server didn't stop cleanly") }
}

// The server is too busy to read this line, or the close behind it, until the wait has ended.
fn close_during_step(leaver: net.Conn) {
  _ = tasks.sleep(50ms)
  _ = Net.write(leaver, "TAKE t0\n")
  Net.shutdown(leaver)
  var connection = listener.wrap_outgoing(leaver.id(), 60s)
  if not connection.read_line(256).starts_with("OK t0 spun ") { panic("a wait wasn't answered") }
  if connection.read_line(256) != "ERR sender_closed" { panic("a close during a step was missed") }
}

// Returns the time in each reply.
fn step_by_sevens(port: net.Port) -> List<Int> {
  socket = net.connect("127.0.0.1", port)
  var connection = listener.wrap_outgoing(socket.id(), 60s), times = List<Int>()
  for _ in 0..100 { times.push(time_in(ask(edit connection, "STEP 7"))) }
  times
}

fn watch_until(port: net.Port, end: Int, is_between_steps: fn(Int) -> Bool) {
  socket = net.connect("127.0.0.1", port)
  var connection = listener.wrap_outgoing(socket.id(), 60s)
  deadline = Clock.monotonic() + 60s
  while Clock.monotonic() < deadline {
    time = time_in(ask(edit connection, "STATUS"))
    if time == end { return }
    if not is_between_steps(time) { panic("a caller saw time={time}, partway through a step") }
  }

  panic("the clock never reached {end}")
}

fn time_in(reply: Str) -> Int {
  word = reply.words().first_where(word => word.starts_with("time=")) else panic("got {reply}")
  word.trim_prefix("time=").to_int() else panic("got {reply}")
}

fn ask(edit connection: listener.Connection, request: Str) -> Text {
  connection.send("{request}\n")
  connection.read_line(256).utf8_lossy()
}
