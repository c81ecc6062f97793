// Plays random days at the lab, watched by an observer that keeps its own books. It reads only what
// a caller could: the speed, the lid, the buckets and the reports.
import random
import ./loads { Bucket, Load }
import ./replies
import ./reports { Status }
import ./tubes { Grams, Recipe, TubeWeight }

const recipes = [
  Recipe { rpm: 450, seconds: 6 },
  Recipe { rpm: 450, seconds: 7 },
  Recipe { rpm: 1000, seconds: 6 },
]

type Observer {
  tubes: Map<Text, Tube> = Map(),            // Those presented and not taken back.
  seconds_at_speed: Map<Text, Int> = Map(),  // For each of those.
  aborted_runs: Set<Int> = Set(),
  outcomes: Set<Status> = Set(),
  correction_replies: Set<Text> = Set(),
}

fn random_tube(edit rng: random.Rng) -> Tube {
  Tube {
    id: "t{rng.below(60)}",  // Few ids, so that they clash and are used again.
    weight: TubeWeight(Grams.units(50 + rng.below(201))),
    recipe: recipes[rng.below(recipes.size)],
    urgency: if rng.below(5) == 0 { :urgent } else { :routine },
  }
}

fn Observer.present(edit self, edit state: Machine, tube: Tube) {
  state.add(tube)
  expect not @tubes.has(tube.id)
  @tubes[tube.id] = tube
  @seconds_at_speed[tube.id] = 0
}

// A caller's request, which may be refused.
fn Observer.act(edit self, edit state: Machine, edit rng: random.Rng) {
  match rng.below(100) {
    0..=44 => @present(edit state, random_tube(edit rng))
    45..=79 => {
      id = "t{rng.below(60)}"
      _ = state.take_tube(id)
      expect @tubes.swap_remove(id) is not none
    }
    80..=82 => {
      state.abort()
      @aborted_runs.add(state.run)
    }
    83..=89 => state.sag(Seconds(1 + rng.below(12)))
    90..=92 => state.hold_lid()
    else => state.release_lid()
  }
}

// A REWEIGH, which is often for a tube in the rotor.
fn Observer.correct(edit self, edit state: Machine, edit rng: random.Rng) {
  Tube { id: any_id, weight, .. } = random_tube(edit rng)
  id = if state.cycle.rotor.load is some(load) and rng.below(2) == 0 {
    load.seats[rng.below(load.seats.size)].tube.id
  } else {
    any_id
  }

  allowed = match state.report(id) {
    none => ["no_such_tube"][..]
    some(:queued(_)) => ["OK"][..]
    some(:in_rotor(_)) if state.cycle.phase is :loading => ["OK", "aborted"][..]
    else => ["too_late"][..]
  }

  var before = copy state
  reply = reply_to_reweigh(edit state, id, weight)
  expect allowed.has(reply)
  @correction_replies.add(reply)
  if reply == "OK" { @tubes[id].weight = weight }
  if reply == "aborted" {
    before.abort()
    @aborted_runs.add(state.run)
  }

  expect reply == "OK" or state.cycle == before.cycle
  expect replies.for_status(state) == replies.for_status(before)

  // Tubes can only change buckets if the new weight unbalances the load.
  may_move = before.cycle.rotor.load is some(load) and not @is_balanced(load)
  expect listed(state, may_move) == listed(before, may_move)
  expect state.queue.entries.map(entry => (entry.tube, entry.arrived))
    == before.queue.entries.map(entry => (@tubes[entry.tube.id], entry.arrived))
}

fn listed(state: Machine, hides_rotor_buckets: Bool) -> List<Text> {
  state.reports().map(report => {
    if hides_rotor_buckets and report is :in_rotor(spin) {
      replies.for_tube(:in_rotor(Spin { ..spin, bucket: :a }))
    } else {
      replies.for_tube(report)
    }
  })
}

fn reply_to_reweigh(edit state: Machine, id: Str, weight: TubeWeight) -> Text {
  correction = state.reweigh(id, weight) catch refusal { return refusal.name }
  if correction is :aborted { "aborted" } else { "OK" }
}

fn Observer.watch_a_second(edit self, edit state: Machine) {
  speed_before = Int(state.cycle.rotor.speed)
  state.tick()
  rotor = state.cycle.rotor
  if rotor.speed == 0 { return }

  expect rotor.lid is :closed
  load = rotor.load else panic("the rotor turns with nothing in it")
  expect @is_balanced(load)
  for seat in load.seats {
    recipe = @tubes[seat.tube.id].recipe
    expect recipe == @tubes[load.seats[0].tube.id].recipe
    if speed_before == recipe.rpm and rotor.speed == recipe.rpm {
      @seconds_at_speed[seat.tube.id] += 1
    }
  }
}

fn Observer.is_balanced(self, load: Load) -> Bool {
  (@weigh(load, :a) - @weigh(load, :c)).abs() <= 1.0
    and (@weigh(load, :b) - @weigh(load, :d)).abs() <= 1.0
}

fn Observer.weigh(self, load: Load, bucket: Bucket) -> Grams {
  var total: Grams = 0.0
  for seat in load.seats {
    if seat.bucket == bucket { total += @tubes[seat.tube.id].weight }
  }

  for dummy in load.dummies {
    if dummy.bucket == bucket { total += dummy.weight }
  }

  total
}

fn Observer.check_reports(edit self, state: Machine) {
  reports = state.reports()
  expect reports.map(report => "{report.id()}") == @tubes.keys().sorted()
  for report in reports {
    expect state.report(report.id()) == report
    :finished(spin) = report else continue
    seconds = @seconds_at_speed[spin.tube.id]
    expect spin.tube == @tubes[spin.tube.id] and spin.seconds_at_speed == seconds
    if @aborted_runs.has(spin.run) {
      expect report.status() is :interrupted and seconds < spin.tube.recipe.seconds
    } else {
      expect report.status() is :spun and seconds == spin.tube.recipe.seconds
    }

    @outcomes.add(report.status())
  }
}

test "every rule holds through a busy day, and no tube is left waiting at its end" {
  set_time_limit(120s)
  var rng = random.new(each(1, 2, 3, 4)), state = Machine {}, observer = Observer {}

  // The day begins with a full rotor, since any smaller load is all too easy to balance.
  for i in 0..16 {
    tube = Tube { id: "t{i}", weight: 12.0, recipe: recipes[0], urgency: :routine }
    observer.present(edit state, tube)
  }

  for _ in 0..3_000 {
    observer.act(edit state, edit rng) catch _ {}
    if rng.below(3) == 0 { observer.correct(edit state, edit rng) }
    observer.watch_a_second(edit state)
    observer.check_reports(state)
  }

  state.release_lid()
  for _ in 0..1_200 { observer.watch_a_second(edit state) }
  observer.check_reports(state)
  expect state.reports().all(report => report.status() is not :waiting)
  expect observer.outcomes.size == 2
  expect observer.correction_replies.size == 4
}
