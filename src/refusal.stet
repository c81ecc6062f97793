// Why a request was refused. The caller gets "ERR" and the case's name, and nothing has changed.
pub type Refusal =
  | unknown_command
  | bad_arguments  // There are too many or too few.
  | bad_id
  | bad_weight
  | bad_rpm
  | bad_seconds
  | bad_urgency
  | bad_phase
  | duplicate_id  // A tube with that id is still in the machine.
  | no_such_tube
  | queue_full
  | machine_full   // Too many finished tubes haven't been taken.
  | in_rotor       // The tube can't be taken until its run is over.
  | too_late       // The tube's weight can't be corrected, since its loading is over.
  | not_running    // There's no spin to abort or to slow.
  | lid_locked     // The rotor is spinning or braking.
  | not_paused     // Only a paused clock can be stepped.
  | sender_closed  // The caller closed during a WAIT, so it may have gone.
