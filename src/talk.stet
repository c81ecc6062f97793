// Handles one connection: it reads each line, carries out the request, and sends the reply.
import net
import shared_state { Tx }
import server/listener
import server/mailbox
import ./centrifuge { Centrifuge }
import ./jobs { Job, Jobs }
import ./machine { Machine }
import ./pace
import ./places { Place, Places }
import ./refusal { Refusal }
import ./replies
import ./reports { Report }
import ./requests { Request }
import ./waiter
import ./wakes

const max_line_size = 256
const memory_per_listed_tube = 512

// A caller may well say nothing for the length of a spin.
pub const options: listener.Options = listener.Options {
  idle_timeout: 3h,
  request_read_timeout: 30s,
  shutdown_timeout: 4s,
}

pub fn handle_connection(edit connection: listener.Connection) {
  // Apart from its own waits, a caller can only change the machine in two ways.
  claim never uses shared_state.change except [
    change_unless_closed,
    waiter.begin_wait,
    waiter.end_wait,
  ]
  claim never uses Jobs except [submit_job_unless_closed]

  // Both go by its place, and it never gets a fresh one.
  claim Places.enter.calls.size <= 1

  var place = Places.enter()
  loop {
    connection.mark_idle()  // A shutdown doesn't wait for a connection that is between requests.
    line = connection.read_line(max_line_size)
    reply = respond(edit connection, edit place, requests.parse(line)) catch Refusal(refusal) {
      // The caller may be speaking another protocol, so its later lines mustn't run as commands.
      if refusal is :unknown_command { return connection.send("{replies.for_refusal(refusal)}\n") }
      replies.for_refusal(refusal)
    }

    connection.send("{reply}\n")
  }
}

fn respond(edit connection: listener.Connection, edit place: Place, request: Request) -> Text {
  match request {
    :add(tube) => {
      change_unless_closed(place, (state, _) => state.add(tube))
      replies.ok
    }
    :reweigh(id, weight) => submit_job_unless_closed(place, :reweigh(id, weight))
    :tube(id) => reply_with_report(shared_state.read(Centrifuge, state => state.report(id)))
    :wait(id, seconds) => {
      limit = Duration.from_seconds(seconds)
      reply_with_report(waiter.wait_for_tube(edit connection, edit place, id, limit))
    }
    :take_tube(id) => {
      report = change_unless_closed(place, (state, tx) => {
        tx.wake_all(wakes.news_of(id))
        state.take_tube(id)
      })

      replies.for_tube(report)
    }
    :list => {
      tube_count = shared_state.read(Centrifuge, state => state.tube_count())
      connection.reserve_memory(tube_count * memory_per_listed_tube)
      shared_state.read(Centrifuge, replies.for_list)
    }
    :status => shared_state.read(Centrifuge, replies.for_status)
    :buckets => shared_state.read(Centrifuge, replies.for_buckets)
    :abort => {
      change_unless_closed(place, (state, _) => state.abort())
      replies.ok
    }
    :sag(seconds) => {
      change_unless_closed(place, (state, _) => state.sag(seconds))
      replies.ok
    }
    :open => {
      change_unless_closed(place, (state, _) => state.hold_lid())
      replies.ok
    }
    :close => {
      change_unless_closed(place, (state, _) => state.release_lid())
      replies.ok
    }
    :pause => change_unless_closed(place, (state, _) => {
      state.pause()
      replies.for_clock(state)
    })
    :resume => change_unless_closed(place, (state, tx) => {
      tx.wake_all(pace.clock_may_run)
      state.resume(Clock.monotonic())
      replies.for_clock(state)
    })
    :clock => shared_state.read(Centrifuge, replies.for_clock)
    :step(step) => {
      connection.flush()
      submit_job_unless_closed(place, :step(step))
    }
  }
}

// Changes the machine at once, in this caller's own task.
fn change_unless_closed<R: Owned>(
  place: Place,
  make_edit: fn(edit Machine, edit Tx) -> R fails Refusal,
) -> R {
  claim if place.may_have_left { shared_state.change never called }

  if place.may_have_left { fail Refusal.sender_closed }
  shared_state.change(Centrifuge, make_edit)
}

// Has the background task carry out a job, and waits for its reply.
fn submit_job_unless_closed(place: Place, job: Job) -> Text {
  claim if place.may_have_left { mailbox.call never called }

  if place.may_have_left { fail Refusal.sender_closed }

  // The call only fails if the server is stopping.
  answer = mailbox.call(Jobs, job) catch _ { fail listener.EndReason.draining }
  match answer {
    :done(reply) => reply
    :refused(refusal) => fail refusal
  }
}

fn reply_with_report(found: Report?) -> Text {
  report = found else fail Refusal.no_such_tube
  replies.for_tube(report)
}

// The listener calls this whenever a connection ends, unless handle_connection returned normally.
pub fn send_goodbye(socket: net.Conn, reason: listener.EndReason) {
  match reason {
    :full => _ = Net.write(socket, "{replies.server_full}\n")
    :too_long => _ = Net.write(socket, "{replies.line_too_long}\n")
    :draining | :idle | :stopped(_) | :closed | :aborted => {}
  }
}
