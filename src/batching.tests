import random
import ./samples { plasma, serum }
import ./tubes { Rpm, Urgency }

fn Queue.present(edit self, id: Str, recipe: Recipe, urgency: Urgency, now: Size = 0) {
  @add(Tube { id, weight: 12.0, recipe, urgency }, now)
}

// The ids in the next run, or nothing if none is due.
fn Queue.next_ids(edit self, now: Size) -> Text {
  load = @take_load(now) else return ""
  load.tubes().map(tube => tube.id).join(" ")
}

test "a routine tube waits five minutes for company" {
  var queue = Queue()
  queue.present("a", serum, :routine, now: 10)
  queue.present("b", serum, :routine, now: 200)
  expect queue.next_ids(309) == ""
  expect queue.next_ids(310) == "a b"
  expect queue.next_ids(9_999) == ""
}

test "an urgent tube waits fifteen seconds, and takes along the tubes with its recipe" {
  var queue = Queue()
  queue.present("a", serum, :routine)
  queue.present("other", plasma, :routine)
  queue.present("first", serum, :urgent, now: 20)
  queue.present("second", serum, :urgent, now: 30)
  expect queue.next_ids(34) == ""
  expect queue.next_ids(35) == "first second a"
  expect queue.next_ids(36) == ""
}

test "a full batch starts at once, and tubes of other recipes don't make it full" {
  var queue = Queue()
  queue.present("other", plasma, :routine)
  for i in 0..15 { queue.present("t{i}", serum, :routine) }
  expect queue.next_ids(0) == ""
  queue.present("t15", serum, :routine)
  expect queue.take_load(0)?.seats.size == 16
  expect queue.has("other")
}

test "an urgent tube goes ahead of a full batch of another recipe" {
  var queue = Queue()
  for i in 0..16 { queue.present("t{i}", serum, :routine) }
  queue.present("rush", plasma, :urgent)
  expect queue.next_ids(0) == "rush"
}

test "an urgent tube gets a slot ahead of older routine ones" {
  var queue = Queue()
  for i in 0..16 { queue.present("t{i}", serum, :routine) }
  queue.present("rush", serum, :urgent)
  expect queue.next_ids(0).starts_with("rush t0 t1 ")
  expect queue.entries.map(entry => entry.tube.id) == ["t15"]
}

test "under a flood of urgent tubes, every third run goes to an overdue routine one" {
  var queue = Queue(), runs = List<Text>()
  for i in 0..2 {
    queue.present("slow{i}", Recipe { rpm: 500, seconds: 1 + i }, :routine)
  }

  for i in 0..6 {
    queue.present("rush{i}", Recipe { rpm: 900, seconds: 1 + i }, :urgent)
  }

  for _ in 0..8 { runs.push(queue.next_ids(1_000)) }
  expect runs.join(" ") == "rush0 rush1 slow0 rush2 rush3 slow1 rush4 rush5"
}

test "a flood with its own recipe can't keep a routine tube from a slot" {
  var queue = Queue()
  queue.present("slow", serum, :routine)
  for i in 0..100 { queue.present("rush{i}", serum, :urgent) }
  for _ in 0..2 { expect not queue.next_ids(1_000).contains("slow") }
  expect queue.next_ids(1_000).starts_with("slow rush32 ")
}

// Two runs have left "slow" behind, so it's owed the next.
fn queue_that_owes_a_run() -> Queue {
  var queue = Queue()
  queue.present("slow", plasma, :routine)
  for i in 0..3 {
    queue.present("rush{i}", Recipe { rpm: 900, seconds: 1 + i }, :urgent)
  }

  for i in 0..2 { expect queue.next_ids(300) == "rush{i}" }
  queue
}

test "the run that's owed to a tube isn't passed on when the tube is taken" {
  var queue = queue_that_owes_a_run()
  queue.remove("slow")
  id = each("slow", "later")
  queue.present(id, plasma, :routine, now: 300)
  expect queue.next_ids(600) == "rush2"
  expect queue.next_ids(600) == id
}

test "taking another tube doesn't cost a routine tube the run that it's owed" {
  var queue = queue_that_owes_a_run()
  queue.present("other", serum, each(Urgency.all), now: 300)
  queue.remove("other")
  expect queue.next_ids(600) == "slow"
}

test "a correction doesn't cost a routine tube the run that it's owed" {
  var queue = queue_that_owes_a_run()
  queue.reweigh(each("slow", "rush2"), 20.0)
  expect queue.next_ids(300) == "slow"
}

test "the queue holds a thousand tubes" {
  var queue = Queue()
  for i in 0..1_000 { queue.present("t{i}", serum, :routine) }
  expect queue.present("more", serum, :urgent) fails :queue_full
}

// ## A plain model of README.md's rules, in which each tube counts its own passes

data ModelTube { id: Text, rpm: Int, is_urgent: Bool, due_at: Int, passes: Int = 0 }

// Every tube weighs the same, so any sixteen can be balanced.
fn model_next_ids(edit waiting: List<ModelTube>, now: Int) -> Text {
  routine = waiting.filter(tube => not tube.is_urgent)
  urgent = waiting.filter(tube => tube.is_urgent)
  overdue = routine.filter(tube => now >= tube.due_at)
  full = waiting.filter(tube => waiting.count(other => other.rpm == tube.rpm) >= 16)
  if full.is_empty() and waiting.all(tube => now < tube.due_at) { return "" }

  lead = (overdue.filter(tube => tube.passes == 2) + urgent + overdue + full)[0]
  behind = (urgent + routine).filter(tube => tube.rpm == lead.rpm and tube.id != lead.id)
  ids = [lead.id] + behind.first_items(15).map(tube => tube.id)
  waiting.retain(tube => not ids.has(tube.id))
  for edit tube in waiting {
    if overdue.first()?.id == tube.id { tube.passes += 1 }
  }

  ids.join(" ")
}

test "who leads and joins each run agrees with a plain model" (seed: u64) {
  var rng = random.new(seed), queue = Queue(), model = List<ModelTube>(), now: Size = 0
  for step in 0..200 {
    match rng.below(11) {
      0..=3 => {
        recipe = Recipe { rpm: Rpm(100 + rng.below(6)), seconds: 1 }
        is_urgent = rng.below(3) > 0
        for i in 0..[1, 1, 1, 2, 15][rng.below(5)] {
          id = "t{step}-{i}"
          queue.present(id, recipe, if is_urgent { :urgent } else { :routine }, now)
          due_at = now + if is_urgent { 15 } else { 300 }
          model.push(ModelTube { id, rpm: recipe.rpm, is_urgent, due_at })
        }
      }
      4 => if not model.is_empty() {
        // It's often the oldest, since that's the one that may be owed a run.
        queue.remove(model.remove(if rng.below(2) == 0 { 0 } else { rng.below(model.size) }).id)
      }
      5 | 6 => now += [1, 14, 15, 299, 300][rng.below(5)]
      // The model has no weights, so a correction that's undone has to leave no trace.
      7 => if not model.is_empty() {
        id = model[if rng.below(2) == 0 { 0 } else { rng.below(model.size) }].id
        queue.reweigh(id, 25.0)
        queue.reweigh(id, 12.0)
      }
      else => expect queue.next_ids(now) == model_next_ids(edit model, now)
    }
  }
}
