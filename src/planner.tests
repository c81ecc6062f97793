import random
import ./samples { tubes_weighing }

fn plan_for(weights: [TubeWeight]) -> Load { plan(tubes_weighing(weights)) }

fn random_weights(edit rng: random.Rng, count: Size) -> List<TubeWeight> {
  // Half are at an end of the range, since those are the hardest to balance.
  List.filled_by(count, _ => {
    tenths = if rng.below(2) == 0 { 50 + rng.below(201) } else { 50 + 200 * rng.below(2) }
    TubeWeight(Grams.units(tenths))
  })
}

test "a tube of any weight can be spun alone" {
  for tenths in 50..=250 {
    expect plan_for([TubeWeight(Grams.units(tenths))]).seats.size == 1
  }
}

test "tubes that match face each other, and need no dummy" {
  load = plan_for([9.0, 17.0, 16.2, 9.5])
  expect load.seats.map(seat => seat.bucket) == [:c, :b, :d, :a]
  expect load.dummies.is_empty()
}

test "an odd tube faces a dummy" {
  expect plan_for([12.4]).dummies == [Dummy { weight: 12.0, bucket: :c }]
}

test "a full rotor takes the first sixteen" {
  line = tubes_weighing(List.filled(20, TubeWeight(12.0)))
  expect plan(line).tubes() == line[..16]
}

test "the last tubes give up their slots when dummies are needed" {
  // The heavy tube's bucket is 20 g over. One dummy in place of a light tube leaves it 5 g over.
  var weights = List.filled(16, TubeWeight(5.0))
  weights[0] = 25.0
  load = plan_for(weights)
  expect load.seats.size == 14
}

test "twelve tubes always fit, whatever they weigh" {
  var rng = random.new(1)
  for _ in 0..200 {
    count = 1 + rng.below(12)
    expect plan_for(random_weights(edit rng, count)).seats.size == count
  }
}

// ## A slow model, which tries every bucket for every tube

// The fewest dummies that balance two buckets, given the tenths of a gram that each tube weighs.
fn model_pair(left: [Int], right: [Int]) -> Int? {
  // A positive dummy goes on the left, a negative one on the right, and 0 is no dummy.
  choices = [0, 60, 80, 100, 120, 140, 160, 180, 200].flat_map(tenths => [tenths, -tenths])
  var counts = List<Int>()
  for one in choices {
    for other in choices {
      on_left = [one, other].count(dummy => dummy > 0)
      on_right = [one, other].count(dummy => dummy < 0)
      fits = left.size + on_left <= 4 and right.size + on_right <= 4
      if fits and (left.sum() - right.sum() + one + other).abs() <= 10 {
        counts.push(on_left + on_right)
      }
    }
  }

  counts.min()
}

fn model_fewest_dummies(unplaced: [TubeWeight], edit buckets: List<List<Int>>) -> Int? {
  if unplaced.is_empty() {
    return (try model_pair(buckets[0], buckets[2])) + (try model_pair(buckets[1], buckets[3]))
  }

  var counts = List<Int>()
  for i in 0..4 {
    buckets[i].push(unplaced[0].units)
    if model_fewest_dummies(unplaced[1..], edit buckets) is some(count) { counts.push(count) }
    _ = buckets[i].pop()
  }

  counts.min()
}

test "no layout of a small batch has fewer dummies" {
  var rng = random.new(2)
  for _ in 0..60 {
    weights = random_weights(edit rng, 1 + rng.below(6))
    var buckets = List.filled(4, List<Int>())
    expect plan_for(weights).dummies.size == model_fewest_dummies(weights, edit buckets)
  }
}

test "a pair of buckets is balanced whenever the model can, even when it's crowded" {
  var rng = random.new(3)
  for _ in 0..200 {
    weights = random_weights(edit rng, 6 + rng.below(3))
    var counts = List<Int>()
    for sides in 0..1 << weights.size {
      var left = List<Int>(), right = List<Int>()
      for i, weight in weights {
        if ((sides >> i) & 1) == 1 { left.push(weight.units) } else { right.push(weight.units) }
      }

      if model_pair(left, right) is some(count) { counts.push(count) }
    }

    split = best_split(group_totals(weights), Group((1 << weights.size) - 1))
    expect split.map(found => found.dummies.size()) == counts.min()
  }
}

test "sixteen tubes that can be balanced all go in, in whatever order they come" {
  var rng = random.new(4)
  for _ in 0..30 {
    half = random_weights(edit rng, 8)
    var weights = half + half
    rng.shuffle(edit weights)
    expect plan_for(weights).seats.size == 16
  }
}

// The weights for two full, opposing buckets that balance, after the dummies have been left out.
fn crowded_pair(edit rng: random.Rng, dummy_count: Size) -> List<TubeWeight> {
  loop {
    var tenths = random_weights(edit rng, 8).map(weight => weight.units)
    for i in 0..dummy_count { tenths[i] = 60 + 20 * rng.below(8) }
    tubes = tenths[dummy_count..].map(units => TubeWeight(Grams.units(units)))
    rng.shuffle(edit tenths)
    if (tenths[..4].sum() - tenths[4..].sum()).abs() <= 10 { return tubes }
  }
}

// Above twelve tubes the dummies compete for slots, and the model is too slow.
test "tubes taken from a full, balanced rotor all go back in" (seed: u64) {
  var rng = random.new(seed)
  var weights = crowded_pair(edit rng, rng.below(3)) + crowded_pair(edit rng, rng.below(3))
  rng.shuffle(edit weights)
  expect plan_for(weights).seats.size == weights.size
}

// A panic in the planner would end the server.
test "a long line gets a load of twelve tubes or more, and never a panic" (seed: u64) {
  var rng = random.new(seed)
  expect plan_for(random_weights(edit rng, 13 + rng.below(5))).seats.size >= 12
}

// ## Correcting a weight

test "a tube that's alone can be corrected from any weight to any other" {
  for before in 50..=250 {
    load = plan_for([TubeWeight(Grams.units(before))])
    for after in 50..=250 {
      expect rebalance(load, "t0", TubeWeight(Grams.units(after))) is not none
    }
  }
}

test "a correction keeps dummies that still balance, even if fewer would do" {
  load = plan_for([12.0, 13.1])
  expect not load.dummies.is_empty()
  expect rebalance(load, "t1", 13.0)?.dummies == load.dummies
}

fn tenths_by_bucket(seats: [loads.Seat]) -> List<List<Int>> {
  Bucket.all.map(bucket => {
    seats.filter(seat => seat.bucket == bucket).map(seat => seat.tube.weight.units)
  })
}

test "a correction moves no tube if dummies can balance it, and changes the least" (seed: u64) {
  var rng = random.new(seed)
  var load = plan_for(random_weights(edit rng, 1 + rng.below(16)))
  for _ in 0..40 {
    var seats = copy load.seats
    at = rng.below(seats.size)

    // Half are small, so that they land on both sides of the tolerance.
    nudged = TubeWeight.of(seats[at].tube.weight + Grams.units(rng.below(41) - 20))
    drawn = random_weights(edit rng, 1)[0]
    weight = if rng.below(2) == 0 and nudged is some(near) { near } else { drawn }
    seats[at].tube.weight = weight
    pair = Int(seats[at].bucket) % 2
    tenths = tenths_by_bucket(seats)
    fewest = model_pair(tenths[pair], tenths[pair + 2])

    answer = rebalance(load, seats[at].tube.id, weight)
    if fewest is none {
      // The tests below say when there's a fresh arrangement.
      moved = answer else continue
      expect moved.tubes() == seats.map(seat => seat.tube)
      expect moved.seats != seats
      load = moved
      continue
    }

    corrected = answer else panic("dummies could have balanced it")
    expect corrected.seats == seats
    layout = Layout { buckets: seats.map(seat => seat.bucket), dummies: load.dummies }
    if Load.of(corrected.tubes(), layout) is not none {
      expect corrected.dummies == load.dummies
    } else {
      expect corrected.dummies.count(dummy => Int(dummy.bucket) % 2 == pair) == fewest
      expect corrected.dummies.filter(dummy => Int(dummy.bucket) % 2 != pair)
        == load.dummies.filter(dummy => Int(dummy.bucket) % 2 != pair)
    }

    load = corrected
  }
}

// The fewest dummies over every way to seat these tubes. Ways that only swap tubes of one weight
// count once, so it can take a full rotor that has few different weights.
fn model_fewest_anywhere(weights: [TubeWeight]) -> Int? {
  var seatings = Set.of([List.filled(4, List<Int>())])
  for weight in weights.sorted() {
    var longer = Set<List<List<Int>>>()
    for seating in seatings {
      for i in 0..4 {
        if seating[i].size == 4 { continue }
        var buckets = copy seating
        buckets[i].push(weight.units)
        longer.add(buckets.sorted())
      }
    }

    seatings = longer
  }

  // Each seating is in sorted order, so its first bucket may face any of the others.
  var counts = List<Int>()
  for buckets in seatings {
    for (facing, one, other) in [(1, 2, 3), (2, 1, 3), (3, 1, 2)] {
      first = model_pair(buckets[0], buckets[facing]) else continue
      second = model_pair(buckets[one], buckets[other]) else continue
      counts.push(first + second)
    }
  }

  counts.min()
}

test "a correction is balanced if any arrangement is, and tubes move for the fewest dummies" {
  var rng = random.new(5), outcomes = Set<Int?>()
  for _ in 0..150 {
    kinds = random_weights(edit rng, 1 + rng.below(3))
    load = plan_for(List.filled_by(5 + rng.below(12), _ => kinds[rng.below(kinds.size)]))
    var seats = copy load.seats
    at = rng.below(seats.size)
    seats[at].tube.weight = random_weights(edit rng, 1)[0]
    answer = rebalance(load, seats[at].tube.id, seats[at].tube.weight)
    if answer?.seats == seats { continue }

    fewest = model_fewest_anywhere(seats.map(seat => seat.tube.weight))
    expect answer?.dummies.size == fewest
    outcomes.add(fewest)
  }

  expect outcomes.has_all(Set.of([none, some(0), some(1), some(2)]))
}

// The model is too slow for a crowded rotor in which the weights all differ.
test "a correction to the weights of a balanced rotor always finds a load" (seed: u64) {
  var rng = random.new(seed)
  var weights = crowded_pair(edit rng, rng.below(3)) + crowded_pair(edit rng, rng.below(3))
  rng.shuffle(edit weights)
  at = rng.below(weights.size)
  var misread = copy weights
  misread[at] = random_weights(edit rng, 1)[0]
  load = plan_for(misread)
  if load.seats.size == weights.size {
    expect rebalance(load, "t{at}", weights[at])?.tubes() == tubes_weighing(weights)
  }
}
