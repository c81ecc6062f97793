// Words what callers are told. README.md describes each form.
import ./machine { Report }

pub fn describe_tube(report: Report) -> Text {
  match report {
    :queued(tube) => "{tube.id} waiting"
  }
}
