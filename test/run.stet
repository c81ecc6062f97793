// Checks the built server at its largest sizes, over real sockets. Ten callers fill its queue
// together, over and over, until it holds as many tubes as it can.
import exec
import net
import random
import settings
import tasks
import unix
import server/listener

const caller_count = 10
const max_queued = 1_000
const max_tubes = 10_000

fn main() {
  program = Env.get("PROGRAM") else panic("PROGRAM isn't set")
  port = settings.port("PORT") else panic("PORT isn't set")
  command = exec.any_program(program, ["--listen", "127.0.0.1:{port}", "--time-scale", "1000"])
  :started(server) = exec.start(command, exec.Start { output: :pipe, error: :inherit })
    else panic("the server didn't start")
  if Exec.stream(server, :output)?.next() is none { panic("the server didn't start") }

  socket = net.connect("127.0.0.1", port)
  var lab = listener.wrap_outgoing(socket.id(), 60s)
  for round in 0..max_tubes / max_queued {
    demand(edit lab, "OPEN", "OK")
    _ = tasks.map_index(caller_count, caller => present_tubes(port, round * caller_count + caller))
    refusal = if (round + 1) * max_queued < max_tubes { "queue_full" } else { "machine_full" }
    demand(edit lab, "ADD extra 12 100 1 urgent", "ERR {refusal}")
    demand(edit lab, "CLOSE", "OK")
    wait_until_finished(edit lab, (round + 1) * max_queued)
  }

  demand(edit lab, "LIST", "OK {max_tubes}")
  for _ in 0..max_tubes {
    line = read_reply(edit lab)
    if not line.contains(" spun ") { panic("a tube wasn't spun: {line}") }
  }

  // Taking one tube makes room for another.
  if not ask(edit lab, "TAKE {tube_id(0, 0)}").starts_with("OK ") { panic("a tube is missing") }
  demand(edit lab, "ADD extra 12 100 1 urgent", "OK")
  if not ask(edit lab, "WAIT extra 30").starts_with("OK extra spun ") { panic("it wasn't spun") }

  // On Windows, :term is a kill.
  stopped = exec.stop(server, :term, 10s)
  if stopped is not :exited(0) and Process.system() is not :windows {
    panic("the server didn't stop cleanly")
  }
}

fn tube_id(rack: Int, position: Int) -> Text { "{rack}-{position}".pad_start(32, '_') }

fn present_tubes(port: net.Port, rack: Int) {
  socket = net.connect("127.0.0.1", port)
  var connection = listener.wrap_outgoing(socket.id(), 60s), rng = random.new(u64(rack))
  for position in 0..max_queued / caller_count {
    grams = "{5 + rng.below(20)}.{rng.below(10)}"
    urgency = if rng.below(10) == 0 { "urgent" } else { "routine" }
    demand(edit connection, "ADD {tube_id(rack, position)} {grams} 100 1 {urgency}", "OK")
  }
}

fn wait_until_finished(edit connection: listener.Connection, count: Int) {
  deadline = Clock.monotonic() + 60s
  while not ask(edit connection, "STATUS").ends_with(" finished={count}") {
    if Clock.monotonic() > deadline { panic("the queue wasn't worked off") }
    _ = tasks.sleep(20ms)
  }
}

fn demand(edit connection: listener.Connection, request: Str, expected: Str) {
  reply = ask(edit connection, request)
  if reply != expected { panic("{request} got {reply}, and not {expected}") }
}

fn ask(edit connection: listener.Connection, request: Str) -> Text {
  connection.send("{request}\n")
  read_reply(edit connection)
}

fn read_reply(edit connection: listener.Connection) -> Text {
  connection.read_line(256).utf8_lossy()
}
