// Plays a paused machine's seconds on request, without waiting for real time.
import ./machine { Machine }
import ./refusal { Refusal }

pub type StepSeconds = Int where 1 <= it <= 86_400

pub data Step { seconds: StepSeconds }

pub fn play(edit state: Machine, step: Step) {
  if not state.is_paused() { fail Refusal.not_paused }
  for _ in 0..step.seconds { state.tick() }
}
