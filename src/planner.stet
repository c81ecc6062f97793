// Decides which bucket each tube goes in, and which dummies go with them. The search is exhaustive,
// so it finds a layout whenever there is one. It only proposes: loads.stet checks what it finds.
import ./loads {
  Bucket, Seat, capacity, Dummy, DummyWeight, Layout, Load, opposite, slots_per_bucket, tolerance,
}
import ./tubes { Grams, Tube, TubeWeight }

// There are enough of each for any load. The steps are twice the tolerance, which is what lets
// any one tube be balanced.
const dummy_weights: List<DummyWeight> = [6.0, 8.0, 10.0, 12.0, 14.0, 16.0, 18.0, 20.0]

// Loads as many tubes from the front of the line as can be balanced, with the fewest dummies.
pub fn plan(line: [Tube]) -> Load {
  proved require not line.is_empty() and line.all_distinct(tube => tube.id)
  claim result.seats.size <= line.size and result.tubes() == line[..result.seats.size]

  // Sixteen tubes may balance where fifteen don't, so every count is tried.
  for count in reverse 1..=min(line.size, capacity) {
    if load_all(line[..count]) is some(load) { return load }
  }

  panic("one tube can always be balanced")
}

// Loads the whole batch with the fewest dummies. Returns none if no arrangement balances.
fn load_all(batch: [Tube]) -> Load? {
  proved require batch.all_distinct(tube => tube.id)
  claim if result is some(load) { load.tubes() == batch }

  layout = try arrange(batch.map(tube => tube.weight))
  Load.of(batch, layout) else panic("the planned load isn't safe")
}

// Corrects one tube's weight, and only moves tubes if no dummies will balance them where they are.
// Returns none if they can't be balanced at all.
pub fn rebalance(load: Load, id: Str, weight: TubeWeight) -> Load? {
  proved require load.has(id)
  claim if result is some(corrected) { corrected.is_correction_of(load, id, weight) }
  claim if load.can_bear(id, weight) {
    result is some(corrected) and corrected.has_seats_of(load) and corrected.dummies == load.dummies
  }

  at = load.seats.find_where(seat => seat.tube.id == id) else panic("the tube has a seat")

  // The usual case gets seats of its own, so that they move into the load without another copy.
  as_it_stands = Load.checked(with_weight(load.seats, at, weight), load.dummies)
  if as_it_stands is not none { return as_it_stands }

  seats = with_weight(load.seats, at, weight)
  if change_dummies(seats, load.dummies, seats[at].bucket) is some(corrected) { return corrected }
  load_all(seats.map(seat => seat.tube))
}

fn with_weight(take seats: List<Seat>, at: Size, weight: TubeWeight) -> List<Seat> {
  seats[at].tube.weight = weight
  seats
}

// Gives one bucket and its opposite the fewest dummies that will balance them, and moves no tube.
// Returns none if no dummies will.
fn change_dummies(seats: [Seat], dummies: [Dummy], own: Bucket) -> Load? {
  proved require seats.all_distinct(seat => seat.tube.id)
  claim if result is some(load) { load.seats == seats }

  facing = opposite(own)
  gap = tube_weight_in(seats, own) - tube_weight_in(seats, facing)
  (heavy, light) = if gap >= 0.0 { (own, facing) } else { (facing, own) }
  untouched = dummies.filter(dummy => dummy.bucket != own and dummy.bucket != facing)

  // Each of these closes the gap, but the buckets may not have room for it.
  for way in try ways_by_gap.get(gap.abs().units) {
    proposed = (copy untouched) + way.placed_in(heavy, light)
    if Load.checked(copy seats, proposed) is some(load) { return load }
  }

  none
}

fn tube_weight_in(seats: [Seat], bucket: Bucket) -> Grams {
  seats.filter(seat => seat.bucket == bucket).sum(seat => seat.tube.weight)
}

// ## Dummies

// The dummies for two opposing buckets, of which one holds the heavier tubes.
data Counterweights { on_heavy: List<DummyWeight> = [], on_light: List<DummyWeight> = [] }

fn Counterweights.size(self) -> Int { @on_heavy.size + @on_light.size }

fn Counterweights.closes(self, gap: Grams) -> Bool {
  (gap + @on_heavy.sum() - @on_light.sum()).abs() <= tolerance
}

fn Counterweights.placed_in(self, heavy: Bucket, light: Bucket) -> List<Dummy> {
  @on_heavy.map(weight => Dummy { weight, bucket: heavy })
    + @on_light.map(weight => Dummy { weight, bucket: light })
}

// For each gap between two buckets, in tenths of a gram, the ways to close it, with the fewest
// dummies first. A pair of buckets gets two dummies at most.
const ways_by_gap: List<List<Counterweights>> = list_ways_by_gap()

fn list_ways_by_gap() -> List<List<Counterweights>> {
  var ways: List<Counterweights> = [Counterweights {}]
  for one in dummy_weights { ways.push(Counterweights { on_light: [one] }) }
  for one in dummy_weights {
    for other in dummy_weights {
      if one >= other { ways.push(Counterweights { on_light: [one, other] }) }
      if one < other {
        ways.push(Counterweights { on_heavy: [one], on_light: [other] })
      }
    }
  }

  widest = (ways.map(way => way.on_light.sum()).max() else panic("there are ways")) + tolerance
  List.filled_by(widest.units + 1, gap => ways.filter(way => way.closes(Grams.units(gap))))
}

// ## The search

// Some of a batch's tubes, with one bit for each.
type Group = u32

// How a group is shared between two opposing buckets.
data Split { heavy: Group, light: Group, dummies: read Counterweights }

fn arrange(weights: [TubeWeight]) -> Layout? {
  require 1 <= weights.size <= capacity

  totals = group_totals(weights)
  everyone = Group(totals.size - 1)
  var best: (Split, Split)? = none, fewest = Int.max_value()

  // The two pairs of buckets are alike, so the first tube can always go in the first pair.
  for first in 1..=everyone by 2 {
    second = everyone ^ first
    if max(first.count_ones(), second.count_ones()) > 2 * slots_per_bucket { continue }
    one = best_split(totals, first) else continue
    other = best_split(totals, second) else continue
    dummy_count = one.dummies.size() + other.dummies.size()
    if dummy_count < fewest {
      best = (one, other)
      fewest = dummy_count
    }

    if fewest == 0 { break }
  }

  (one, other) = try best
  var layout = Layout { buckets: List.filled(weights.size, Bucket.a), dummies: [] }
  place(edit layout, one, :a, :c)
  place(edit layout, other, :b, :d)
  layout
}

// The weight of every group, indexed by the group.
fn group_totals(weights: [TubeWeight]) -> List<Grams> {
  var totals: List<Grams> = [0.0]
  for weight in weights { totals.append(totals.map(total => total + weight)) }
  totals
}

// The split of a group that balances with the fewest dummies.
fn best_split(totals: [Grams], group: Group) -> Split? {
  var best: Split? = none, heavy = group
  loop {
    if balanced_split(totals, heavy, group ^ heavy) is some(split) {
      is_beaten = best is some(other) and other.dummies.size() <= split.dummies.size()
      if not is_beaten { best = split }
    }

    if heavy == 0 { return best }
    heavy = (heavy - 1) & group  // The next smaller subset of the group.
  }
}

fn balanced_split(totals: [Grams], heavy: Group, light: Group) -> Split? {
  // A negative gap has no entry. That split is also tried the other way round.
  ways = try ways_by_gap.get((totals[heavy] - totals[light]).units)
  dummies = try ways.first_where(
    way => has_room(heavy, way.on_heavy.size) and has_room(light, way.on_light.size)
  )
  Split { heavy, light, dummies }
}

fn has_room(group: Group, dummy_count: Size) -> Bool {
  Int(group.count_ones()) + dummy_count <= slots_per_bucket
}

fn place(edit layout: Layout, split: Split, heavy: Bucket, light: Bucket) {
  for i in 0..layout.buckets.size {
    if ((split.heavy >> i) & 1) == 1 { layout.buckets[i] = heavy }
    if ((split.light >> i) & 1) == 1 { layout.buckets[i] = light }
  }

  layout.dummies.append(split.dummies.placed_in(heavy, light))
}
