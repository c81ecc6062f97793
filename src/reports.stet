// What the machine can tell of a tube: where it is, and how its spin has gone.
import ./loads { Bucket }
import ./tubes { Tube }

// A tube's part in a run.
pub data Spin { tube: Tube, run: Size, bucket: Bucket, seconds_at_speed: Size }

pub type Report = queued(Tube) | in_rotor(Spin) | finished(Spin)

pub type Status = waiting | spun | interrupted

pub fn Report.id(self) -> Str {
  match self {
    :queued(tube) => tube.id
    :in_rotor(spin) | :finished(spin) => spin.tube.id
  }
}

pub spec fn Report.tube(self) -> Tube {
  match self {
    :queued(tube) => tube
    :in_rotor(spin) | :finished(spin) => spin.tube
  }
}

pub fn Report.status(self) -> Status {
  claim (result is :spun)
    == (self is :finished(spin) and spin.seconds_at_speed >= spin.tube.recipe.seconds)

  match self {
    :queued(_) | :in_rotor(_) => :waiting
    :finished(spin) => if spin.seconds_at_speed >= spin.tube.recipe.seconds {
      :spun
    } else {
      :interrupted
    }
  }
}
