// Checks steps against a plain model, which ticks a second at a time and sees only what a caller
// could: STATUS and a tube's report.
import random
import shared_state
import ./centrifuge { Centrifuge }
import ./replies
import ./tubes { Recipe, Seconds, Tube }

with Centrifuge = centrifuge.new(is_paused: true)

fn is_shown(goal: Goal, state: Machine) -> Bool {
  match goal {
    :phase(phase) => replies.for_status(state).starts_with("OK {phase.name} ")
    :tube(id) => state.report(id)?.status() is some(:spun | :interrupted)
  }
}

fn play_plainly(edit state: Machine, step: Step) -> Ending {
  end = state.now + step.seconds
  loop {
    if step.goal is some(goal) and is_shown(goal, state) { return :reached }
    if state.now == end { return :elapsed }
    state.tick()
  }
}

fn draw_id(edit rng: random.Rng) -> TubeId { TubeId("t{rng.below(5)}") }

// A caller's request, which may be refused.
fn act(edit state: Machine, edit rng: random.Rng) {
  match rng.below(10) {
    0..=3 => state.add(Tube {
      id: draw_id(edit rng),
      weight: 12.0,
      recipe: Recipe { rpm: 400, seconds: Seconds(1 + rng.below(2)) },
      urgency: if rng.below(4) == 0 { :routine } else { :urgent },
    })
    4 => _ = state.take_tube(draw_id(edit rng))
    5 => state.abort()
    6 => state.sag(3)
    7 => state.hold_lid()
    else => state.release_lid()
  }
}

fn draw_step(edit rng: random.Rng) -> Step {
  Step {
    seconds: StepSeconds(1 + rng.below([4, 30, 400][rng.below(3)])),
    goal: match rng.below(3) {
      0 => none
      1 => some(:phase(Phase.all[rng.below(Phase.all.size)]))
      else => some(:tube(draw_id(edit rng)))
    },
  }
}

test "a step stops where a caller who looked every second would stop" (seed: u64) {
  var rng = random.new(seed), state = shared_state.read(Centrifuge, start => start)
  for _ in 0..40 {
    act(edit state, edit rng) catch _ {}
    step = draw_step(edit rng)
    var model = copy state
    if step.goal is some(:tube(id)) and state.report(id) is none {
      expect play(edit state, step) fails :no_such_tube
    } else {
      expect play(edit state, step) == play_plainly(edit model, step)
    }

    expect replies.for_status(state) == replies.for_status(model)
    expect state.reports() == model.reports()
  }
}
