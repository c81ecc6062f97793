// Words every reply, all but its last newline. README.md describes each form.
import ./cycle { Correction }
import ./loads { Bucket, Load }
import ./machine { Machine }
import ./refusal { Refusal }
import ./reports { Report }
import ./steps { Ending }

pub const ok = "OK"
pub const server_full = "ERR server_full"
pub const line_too_long = "ERR line_too_long"

pub fn for_refusal(refusal: Refusal) -> Text { "ERR {refusal.name}" }

pub fn for_tube(report: Report) -> Text { "OK {describe_tube(report)}" }

pub fn for_status(state: Machine) -> Text { "OK {describe_machine(state)}" }

pub fn for_step(ending: Ending, state: Machine) -> Text {
  "OK {ending.name} {describe_machine(state)}"
}

pub fn for_correction(correction: Correction) -> Text {
  match correction {
    :applied => ok
    :aborted => "OK aborted"
  }
}

pub fn for_clock(state: Machine) -> Text {
  "OK {if state.is_paused() { "paused" } else { "running" }} time={state.now}"
}

pub fn for_list(state: Machine) -> Text { listing(state.reports().map(describe_tube)) }

pub fn for_buckets(state: Machine) -> Text {
  load = state.cycle.rotor.load else return listing([])
  listing(Bucket.all.map(bucket => describe_bucket(load, bucket)))
}

fn describe_tube(report: Report) -> Text {
  status = report.status().name
  match report {
    :queued(tube) => "{tube.id} {status}"
    :in_rotor(spin) | :finished(spin) => "{spin.tube.id} {status} run={spin.run}"
      + " bucket={spin.bucket.label} at_speed={spin.seconds_at_speed}/{spin.tube.recipe.seconds}"
  }
}

fn describe_machine(state: Machine) -> Text {
  rotor = state.cycle.rotor
  lid = if state.cycle.is_lid_held { "held" } else { rotor.lid.name }
  "{state.cycle.phase.name} time={state.now} run={state.run} lid={lid} rpm={rotor.speed}"
    + " queued={state.queue.entries.size} finished={state.rack.size()}"
}

fn describe_bucket(load: Load, bucket: Bucket) -> Text {
  var text = "{bucket.label} {load.weight_in(bucket)}"
  for seat in load.seats {
    if seat.bucket == bucket { text.add(" {seat.tube.id}={seat.tube.weight}") }
  }

  // No tube's id can have parentheses.
  for dummy in load.dummies {
    if dummy.bucket == bucket { text.add(" (dummy)={dummy.weight}") }
  }

  text
}

// The number of lines, and then the lines.
fn listing(lines: [Text]) -> Text {
  var text = "OK {lines.size}"
  for line in lines { text.add("\n{line}") }
  text
}
