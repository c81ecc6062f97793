// The one machine, which all callers and background tasks share. A change runs on a draft, so one
// that fails or panics leaves the machine as it was.
import shared_state { SharedState }
import ./machine { Machine }

pub shared port Centrifuge = SharedState<Machine>

pub fn new(is_paused: Bool = false) -> SharedState<Machine> {
  var state = Machine()
  if not is_paused { state.resume(Clock.monotonic()) }
  shared_state.new(state, Machine.visit_tables)
}
