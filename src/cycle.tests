import ./planner
import ./samples { tubes_weighing }
import ./tubes { Recipe }

// One tube and its dummy, which take four seconds to load, for three seconds at 400 rpm.
fn short_run() -> Cycle {
  var batch = tubes_weighing([12.0]), cycle = Cycle()
  batch[0].recipe = Recipe { rpm: 400, seconds: 3 }
  cycle.begin(planner.plan(batch))
  cycle
}

fn Cycle.shown(self) -> Text { "{@phase.name} {@rotor.lid.name} {@rotor.speed}" }

// What the machine shows after some seconds, in which the run mustn't end.
fn Cycle.after(edit self, seconds: Size) -> Text {
  for _ in 0..seconds { expect @tick() is none }
  @shown()
}

test "a run loads, ramps up, holds its speed, brakes and unloads" {
  var cycle = short_run()
  expect cycle.after(3) == "loading open 0"
  expect cycle.after(1) == "spinning closed 0"
  expect cycle.after(2) == "spinning closed 400"
  expect cycle.after(2) == "spinning closed 400"
  expect cycle.after(1) == "braking closed 400"
  expect cycle.after(1) == "braking closed 150"
  expect cycle.after(1) == "unloading open 0"
  expect cycle.after(3) == "unloading open 0"
  expect not cycle.can_begin()
  expect cycle.tick()?.seconds_at_speed == 3
  expect cycle.shown() == "idle closed 0"
  expect cycle.can_begin()
}

test "an abort brakes the rotor before the lid opens" {
  var cycle = short_run()
  expect cycle.after(7) == "spinning closed 400"
  cycle.abort()
  expect cycle.abort() fails :not_running
  expect cycle.after(1) == "braking closed 150"
  expect cycle.after(4) == "unloading open 0"
  expect cycle.tick()?.seconds_at_speed == 1
}

test "an abort during loading never starts the rotor" {
  var cycle = short_run()
  cycle.abort()
  expect cycle.after(3) == "unloading open 0"
  expect cycle.tick()?.seconds_at_speed == 0
}

test "a sag makes the run longer, even if the rotor stops" {
  var cycle = short_run()
  expect cycle.sag(10) fails :not_running
  expect cycle.after(7) == "spinning closed 400"
  cycle.sag(10)
  cycle.sag(1)  // A shorter sag doesn't bring the power back sooner.
  expect cycle.after(10) == "spinning closed 0"
  expect cycle.after(3) == "spinning closed 400"
  expect cycle.after(1) == "braking closed 400"
  expect cycle.rotor.seconds_at_speed == 3
}

test "a sag ends with its run" {
  var cycle = short_run()
  load = cycle.load()
  expect cycle.after(5) == "spinning closed 200"
  cycle.sag(1_000)
  cycle.abort()
  while cycle.tick() is none {}
  cycle.begin(load)
  expect cycle.after(5) == "spinning closed 200"
}

test "the lid is locked from the start of the spin until the rotor has been braked" {
  var cycle = short_run()
  expect cycle.after(4) == "spinning closed 0"
  while cycle.phase is not :unloading {
    expect cycle.hold_lid() fails :lid_locked
    _ = cycle.after(1)
  }

  cycle.hold_lid()
  while cycle.tick() is none {}
  expect cycle.shown() == "idle open 0" and not cycle.can_begin()
  cycle.release_lid()
  expect cycle.shown() == "idle closed 0" and cycle.can_begin()
}

test "a loaded rotor waits for a held lid" {
  var cycle = short_run()
  cycle.hold_lid()
  expect cycle.after(100) == "loading open 0"
  cycle.release_lid()
  expect cycle.after(2) == "spinning closed 200"
}
