// The whole machine, which all callers share. A change runs on a draft, so one that fails or panics
// leaves the machine as it was.
import shared_state { SharedState }
import ./refusal { Refusal }
import ./tubes { Tube }

// Every change copies the queue, so measure before you raise this.
const max_queued = 1_000

pub shared port Centrifuge = SharedState<Machine>

pub type Machine {
  pub readonly queue: List<Tube> = [],  // Oldest first.
}
  claim @queue.size <= max_queued

pub fn new() -> SharedState<Machine> { shared_state.new(Machine {}) }

// Where a tube is.
pub type Report = queued(Tube)

pub fn Machine.report(self, id: Str) -> Report? {
  :queued(try @queue.first_where(tube => tube.id == id))
}

pub fn Machine.add(edit self, tube: Tube) {
  if @report(tube.id) is not none { fail Refusal.duplicate_id }
  if @queue.size >= max_queued { fail Refusal.queue_full }
  @queue.push(tube)
}
