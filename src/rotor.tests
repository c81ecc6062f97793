import ./planner
import ./samples { tubes_weighing }
import ./tubes { Recipe }

fn loaded_rotor(recipe: Recipe) -> Rotor {
  var batch = tubes_weighing([12.0]), rotor = Rotor {}
  batch[0].recipe = recipe
  rotor.open_lid()
  rotor.put_in(planner.plan(batch))
  rotor.close_lid()
  rotor
}

// The speed and the time at full speed, after each second.
fn profile(recipe: Recipe, drives: [Drive]) -> List<(Int, Int)> {
  var rotor = loaded_rotor(recipe), readings = List<(Int, Int)>()
  for drive in drives {
    rotor.turn(drive)
    readings.push((rotor.speed, rotor.seconds_at_speed))
  }

  readings
}

test "the ramps don't count, and nor does the second that reaches full speed" {
  drives: List<Drive> = [:motor, :motor, :motor, :motor, :motor, :brake, :brake]
  expect profile(Recipe { rpm: 450, seconds: 2 }, drives)
    == [(200, 0), (400, 0), (450, 0), (450, 1), (450, 2), (200, 2), (0, 2)]
}

test "a loss of power stops the count until the rotor is back at full speed" {
  drives: List<Drive> = [:motor, :motor, :coast, :motor, :motor]
  expect profile(Recipe { rpm: 200, seconds: 9 }, drives)
    == [(200, 0), (200, 1), (150, 1), (200, 1), (200, 2)]
}

test "a spin is complete after its whole time, and the next load starts from nothing" {
  var rotor = loaded_rotor(Recipe { rpm: 200, seconds: 2 })
  for _ in 0..2 { rotor.turn(:motor) }
  expect not rotor.has_completed_spin()
  rotor.turn(:motor)
  expect rotor.has_completed_spin()

  rotor.turn(:brake)
  rotor.open_lid()
  rotor.take_out()
  rotor.put_in(planner.plan(tubes_weighing([12.0])))
  expect rotor.seconds_at_speed == 0
}
