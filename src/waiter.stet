// Takes one caller through a WAIT, from its beginning to its end.
import shared_state
import tasks
import server/listener
import ./centrifuge { Centrifuge }
import ./places { Place, Places }
import ./reports { Report }
import ./waits { Ticket }
import ./wakes

// A shutdown doesn't wake a wait, so the wait has to look for one.
const shutdown_check_interval = 1s

// A wait ends when this is dropped, even if that's because its connection broke.
unique type Wait { ticket: Ticket, news: tasks.Notify } cleanup end_wait(ticket)

// Returns the tube's report once it isn't waiting, the time is up or the server is shutting down.
// That's none if the tube was taken from the queue.
pub fn wait_for_tube(
  edit connection: listener.Connection,
  edit place: Place,
  id: Str,
  limit: Duration,
) -> Report? {
  // No close that it sees goes unrecorded.
  claim if listener.Connection.wait_for returned :peer_closed { place.may_have_left }

  wait = begin_wait(id)

  // A wait that's answered at once doesn't look for a close.
  if not wait.has_answer() {
    wait_until(edit connection, edit place, wait, Clock.monotonic() + limit)
    look_for_close(edit connection, edit place, wait)
  }

  wait.report()
}

// Returns early if there's an answer or a shutdown, and fails if the caller has to make room.
fn wait_until(
  edit connection: listener.Connection,
  edit place: Place,
  wait: Wait,
  deadline: MonotonicTime,
) {
  claim if listener.Connection.wait_for returned :peer_closed { place.may_have_left }

  connection.flush()
  while Clock.monotonic() < deadline and not listener.is_draining() {
    time_left = deadline - Clock.monotonic()
    wait_for_news(edit connection, edit place, wait, min(time_left, shutdown_check_interval))
    if wait.has_answer() { return }
    if must_make_room(place) { fail listener.EndReason.full }
  }
}

// Returns early if there's an answer, or if the caller closes or has to make room.
fn wait_for_news(
  edit connection: listener.Connection,
  edit place: Place,
  wait: Wait,
  limit: Duration,
) {
  if place.may_have_left { place.wake_when_crowded(wait.news) }
  outcome = connection.wait_for(wait.news, limit, () => wait.has_answer() or must_make_room(place))

  // This is only reported once, so it's kept for the connection's later waits too.
  if outcome is :peer_closed { place.note_close() }
}

// A wait can end with a close still unread, behind lines that came while the server was busy.
fn look_for_close(edit connection: listener.Connection, edit place: Place, wait: Wait) {
  // The listener only looks for a close as it waits, so this waits no time, and for nothing.
  if connection.wait_for(wait.news, 0s, () => false) is :peer_closed { place.note_close() }
}

// A caller that has closed its sending side may still be reading, so it only loses its place to a
// crowd.
fn must_make_room(place: Place) -> Bool { place.may_have_left and Places.is_crowded() }

fn begin_wait(id: Str) -> Wait {
  news = wakes.news_of(id)
  Wait { ticket: shared_state.change(Centrifuge, (state, _) => state.begin_wait(id)), news }
}

fn end_wait(ticket: Ticket) {
  shared_state.change(Centrifuge, (state, _) => state.end_wait(ticket))
}

fn Wait.report(self) -> Report? {
  shared_state.read(Centrifuge, state => state.report_by(@ticket))
}

// Its tube has been unloaded or taken.
fn Wait.has_answer(self) -> Bool { @report()?.status() != :waiting }
