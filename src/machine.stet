// The whole machine, which all callers share. A change runs on a draft, so one that fails or panics
// leaves the machine as it was.
import shared_state { SharedState }
import ./batching { Queue }
import ./refusal { Refusal }
import ./tubes { Tube }

pub shared port Centrifuge = SharedState<Machine>

pub type Machine {
  pub readonly now: Size = 0,  // Seconds on the machine's own clock.
  pub readonly queue: Queue = Queue(),
}

pub fn new() -> SharedState<Machine> { shared_state.new(Machine {}) }

// Where a tube is.
pub type Report = queued(Tube)

pub fn Machine.report(self, id: Str) -> Report? { :queued(try @queue.find(id)) }

pub fn Machine.add(edit self, tube: Tube) {
  if @report(tube.id) is not none { fail Refusal.duplicate_id }
  @queue.add(tube, @now)
}
