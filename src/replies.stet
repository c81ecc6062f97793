// Words what callers are told. README.md describes each form.
import ./machine { Machine, Report }

pub fn describe_tube(report: Report) -> Text {
  status = report.status().name
  match report {
    :queued(tube) => "{tube.id} {status}"
    :in_rotor(spin) | :finished(spin) => "{spin.tube.id} {status} run={spin.run}"
      + " bucket={spin.bucket.label} at_speed={spin.seconds_at_speed}/{spin.tube.recipe.seconds}"
  }
}

pub fn describe_machine(state: Machine) -> Text {
  rotor = state.cycle.rotor
  "{state.cycle.phase.name} time={state.now} run={state.run} lid={rotor.lid.name} rpm={rotor.speed}"
    + " queued={state.queue.entries.size} finished={state.output.size()}"
}
