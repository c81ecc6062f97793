// centrifuge --listen HOST:PORT [--time-scale N] [--paused]
//
// Plays a centrifuge with a loading arm. README.md lists the commands.
import cli
import net
import tasks
import server/listener
import server/mailbox
import ./centrifuge { Centrifuge }
import ./jobs { Jobs }
import ./machine
import ./pace { TimeScale }
import ./places { Places, Roster }
import ./planner
import ./steps
import ./talk

// Nothing moves the machine's clock but the real one and a step.
claim never uses machine.Machine.tick except [pace.tick_if_due, steps.play]

// No load is planned in a caller's task, where a panic would end just that connection.
claim never uses planner.load_all except [work_in_background]

data Options is cli.Cli {
  listen: net.Address,        // where callers connect
  time_scale: TimeScale = 1,  // how many times faster than life the machine runs
  paused: Bool,               // start with the machine's clock stopped
}

// The exit code is 2 for a bad option, and 1 for any other failure.
fn main() {
  Options { listen: address, time_scale, paused } = cli.read<Options>("centrifuge")
  with Centrifuge = centrifuge.new(is_paused: paused),
      Jobs = mailbox.new(),
      Places = Roster(talk.options.effective_max_connections()) {
    has_listened = listener.serve(
      address.host,
      address.port,
      talk.options,
      port => Console.line("listening on {address.line_with_port(port)}"),
      connection => talk.handle_connection(edit connection),
      talk.send_goodbye,
      background: () => work_in_background(time_scale),
    )
    if not has_listened { tasks.quit(1) }
  }
}

// Runs until it's canceled.
fn work_in_background(scale: TimeScale) {
  tasks.cancel_when(() => pace.keep_time(scale), jobs.serve)
}
