// Plays a paused machine's seconds on request, without waiting for real time.
import ./cycle { Phase }
import ./machine { Machine }
import ./refusal { Refusal }
import ./tubes { TubeId }

pub type StepSeconds = Int where 1 <= it <= 86_400

// What a step stops early for: the machine is in this phase, or this tube has been unloaded.
pub type Goal = phase(Phase) | tube(TubeId)

pub data Step { seconds: StepSeconds, goal: Goal? = none }

pub type Ending = reached | elapsed

pub fn play(edit state: Machine, step: Step) -> Ending {
  claim fails
    == (not (old state).is_paused()
      or (step.goal is some(:tube(id)) and (old state).report(id) is none))
  claim if fails { identical(state, old state) } else { state.is_paused() }

  // It never goes back, or further than it's asked to, and only stops short for its goal.
  claim 0 <= state.now - old state.now <= step.seconds
  claim if succeeds {
    state.now - old state.now == step.seconds or result is :reached
  }

  claim if succeeds { (result is :reached) == is_met(step.goal, state) }

  // Each of its seconds is played, as a running one is, and none once the goal is met.
  claim Machine.tick.calls.size == state.now - old state.now
  claim before Machine.tick(ticked) { not is_met(step.goal, ticked) }

  if not state.is_paused() { fail Refusal.not_paused }
  if step.goal is some(:tube(id)) and state.report(id) is none { fail Refusal.no_such_tube }

  for played in 0..step.seconds {
    invariant state.now == old state.now + played and state.is_paused()

    if is_met(step.goal, state) { return :reached }
    state.tick()
  }

  if is_met(step.goal, state) { :reached } else { :elapsed }
}

fn is_met(goal: Goal?, state: Machine) -> Bool {
  claim if goal is some(:tube(id)) { result == (state.report(id) is some(:finished(_))) }

  match goal {
    some(:phase(phase)) => state.cycle.phase == phase
    some(:tube(id)) => state.rack.has(id)
    none => false
  }
}
