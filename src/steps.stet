// Plays a paused machine's seconds on request, without waiting for real time.
import ./cycle { Phase }
import ./machine { Machine }
import ./refusal { Refusal }
import ./tubes { TubeId }

pub type StepSeconds = Int where 1 <= it <= 86_400

// What a step stops early for: the machine is in this phase, or this tube has been unloaded.
pub type Goal = phase(Phase) | tube(TubeId)

pub data Step { seconds: StepSeconds, goal: Goal? = none }

pub type Ending = reached | elapsed

pub fn play(edit state: Machine, step: Step) -> Ending {
  if not state.is_paused() { fail Refusal.not_paused }
  if step.goal is some(:tube(id)) and state.report(id) is none { fail Refusal.no_such_tube }

  for _ in 0..step.seconds {
    if is_met(step.goal, state) { return :reached }
    state.tick()
  }

  if is_met(step.goal, state) { :reached } else { :elapsed }
}

fn is_met(goal: Goal?, state: Machine) -> Bool {
  match goal {
    some(:phase(phase)) => state.cycle.phase == phase
    some(:tube(id)) => state.output.has(id)
    none => false
  }
}
