// What the scripts share: starting and stopping the built server, and calling it over real sockets.
import exec
import net
import settings
import unix
import server/listener

// README.md gives these figures.
pub const max_queued = 1_000
pub const max_tubes = 10_000

// Starts the server with these options, besides its address, makes the checks, and stops it.
pub fn with_server<E>(options: Str = "", open_file_limit: Int? = none, checks: fn() fails E) {
  command = server_command(options, open_file_limit)
  :started(server) = exec.start(command, exec.Start { output: :pipe, error: :inherit })
    else panic("the server didn't start")
  if Exec.stream(server, :output)?.next() is none { panic("the server didn't start") }

  checks()

  // On Windows, :term is a kill.
  stopped = exec.stop(server, :term, 10s)
  if stopped is not :exited(0) and Process.system() is not :windows {
    panic("the server didn't stop cleanly")
  }
}

fn server_command(options: Str, open_file_limit: Int?) -> exec.Command {
  program = Env.get("PROGRAM") else panic("PROGRAM isn't set")
  arguments = "--listen 127.0.0.1:{server_port()} {options}".words().map(word => "{word}")
  limit = open_file_limit else return exec.any_program(program, arguments)
  launch: List<Text> = ["-c", "ulimit -n {limit} && exec \"$0\" \"$@\"", copy Str(program)]
  exec.any_program("/bin/sh", launch + arguments)
}

fn server_port() -> net.Port { settings.port("PORT") else panic("PORT isn't set") }

// A connection to the server. Dropping it hangs up.
pub unique type Caller { socket: net.Conn, connection: listener.Connection }

pub fn connect() -> Caller {
  socket = net.connect("127.0.0.1", server_port())
  connection = listener.wrap_outgoing(socket.id(), 30s)
  Caller { socket, connection }
}

// Sends the text as it is, and doesn't mind if the server has closed the connection.
pub fn Caller.send(self, text: Str) { _ = Net.write(@socket, text) }

pub fn Caller.close_sending_side(self) { Net.shutdown(@socket) }

pub fn Caller.reset_when_dropped(self) { Net.reset_on_close(@socket) }

pub fn Caller.read_reply(edit self) -> Text { @connection.read_line(256).utf8_lossy() }

// Sends one request, and returns the first line of its reply.
pub fn Caller.ask(edit self, request: Str) -> Text {
  @connection.send("{request}\n")
  @read_reply()
}

// The reply has to be exactly this.
pub fn Caller.demand(edit self, request: Str, expected: Str) {
  reply = @ask(request)
  if reply != expected { panic("{request} got {reply}, and not {expected}") }
}

// The reply has to begin with this.
pub fn Caller.demand_prefix(edit self, request: Str, prefix: Str) {
  reply = @ask(request)
  if not reply.starts_with(prefix) { panic("{request} got {reply}, and not {prefix}…") }
}
