// What goes into the rotor for one run. Only this module can make a Load, so every one is balanced
// and has a single recipe, however it was planned.
import ./tubes { Grams, Recipe, Tube, TubeWeight }

pub const tolerance: Grams = 1.0
pub const slots_per_bucket = 4
pub const capacity = 4 * slots_per_bucket

// The buckets in order around the rotor, so A is opposite C, and B is opposite D.
pub table Bucket | label: Str {
  a              | "A"
  b              | "B"
  c              | "C"
  d              | "D"
}

pub table opposite(bucket: Bucket) -> Bucket {
  :a => :c
  :b => :d
  :c => :a
  :d => :b
}

pub type DummyWeight = Grams where 6.0 <= it <= 20.0
pub data Dummy { weight: DummyWeight, bucket: Bucket }
pub data Seat { tube: Tube, bucket: Bucket }

// A proposal for a list of tubes: a bucket for each, in order, and the dummies that go with them.
pub data Layout { buckets: List<Bucket>, dummies: List<Dummy> }

pub type Load {
  pub readonly recipe: Recipe,
  pub readonly seats: List<Seat>,
  pub readonly dummies: List<Dummy>,
}
  claim @is_safe_to_spin()
  claim every bucket: Bucket { slots_used(@seats, @dummies, bucket) <= slots_per_bucket }
  claim 1 <= @seats.size and @seats.size + @dummies.size <= capacity

  // No tube has two seats.
  claim @seats.all_distinct(seat => seat.tube.id)

// Opposing buckets differ by a gram at most, and every tube asked for the load's recipe.
pub spec fn Load.is_safe_to_spin(self) -> Bool {
  -10 <= @tenths_in(:a) - @tenths_in(:c) <= 10
    and -10 <= @tenths_in(:b) - @tenths_in(:d) <= 10
    and every seat in @seats { seat.tube.recipe == @recipe }
}

spec fn Load.tenths_in(self, bucket: Bucket) -> Int {
  @seats.sum(seat => if seat.bucket == bucket { seat.tube.weight.units } else { 0 })
    + @dummies.sum(dummy => if dummy.bucket == bucket { dummy.weight.units } else { 0 })
}

// Returns none unless the layout seats every tube, fits the buckets and is safe to spin.
pub fn Load.of(batch: [Tube], layout: Layout) -> Load? {
  proved require batch.all_distinct(tube => tube.id)
  claim if result is some(load) { load.tubes() == batch }

  if layout.buckets.size != batch.size { return none }
  seats = List.filled_by(batch.size, i => Seat { tube: batch[i], bucket: layout.buckets[i] })
  Load.checked(seats, layout.dummies)
}

// The check that every load has to pass. Returns none unless it fits the buckets and is safe to
// spin.
pub fn Load.checked(take seats: List<Seat>, dummies: [Dummy]) -> Load? {
  proved require seats.all_distinct(seat => seat.tube.id)
  claim if result is some(load) { load.seats == seats and load.dummies == dummies }

  recipe = (try seats.first()).tube.recipe
  if seats.any(seat => seat.tube.recipe != recipe) { return none }
  if not can_face(seats, dummies, :a, :c) or not can_face(seats, dummies, :b, :d) { return none }
  proof buckets_hold_everything(seats, dummies)
  Load { recipe, seats, dummies }
}

// It has the same tubes, and only that one's weight has changed.
pub spec fn Load.is_correction_of(self, before: Load, id: Str, weight: TubeWeight) -> Bool {
  @recipe == before.recipe
    and @seats.map(seat => seat.tube) == before.seats.map(seat => seat.tube.corrected(id, weight))
}

// Every tube is in the bucket that it had.
pub spec fn Load.has_seats_of(self, before: Load) -> Bool {
  @seats.map(seat => (seat.tube.id, seat.bucket))
    == before.seats.map(seat => (seat.tube.id, seat.bucket))
}

// With the dummies that it has, it would still be within a gram if that tube had this weight.
pub spec fn Load.can_bear(self, id: Str, weight: TubeWeight) -> Bool {
  seat = @seat_of(id) else return false
  gap = @tenths_in(seat.bucket) - @tenths_in(opposite(seat.bucket))
  -10 <= gap + weight.units - seat.tube.weight.units <= 10
}

fn can_face(seats: [Seat], dummies: [Dummy], one: Bucket, other: Bucket) -> Bool {
  slots_used(seats, dummies, one) <= slots_per_bucket
    and slots_used(seats, dummies, other) <= slots_per_bucket
    and (weigh(seats, dummies, one) - weigh(seats, dummies, other)).abs() <= tolerance
}

fn slots_used(seats: [Seat], dummies: [Dummy], bucket: Bucket) -> Int {
  seats.count(seat => seat.bucket == bucket) + dummies.count(dummy => dummy.bucket == bucket)
}

proof fn buckets_hold_everything(seats: [Seat], dummies: [Dummy]) {
  claim seats.size + dummies.size
    == slots_used(seats, dummies, :a)
      + slots_used(seats, dummies, :b)
      + slots_used(seats, dummies, :c)
      + slots_used(seats, dummies, :d)

  if seats.size > 0 {
    buckets_hold_everything(seats[1..], dummies)
  } else if dummies.size > 0 {
    buckets_hold_everything(seats, dummies[1..])
  }
}

fn weigh(seats: [Seat], dummies: [Dummy], bucket: Bucket) -> Grams {
  Grams.units(
    seats.sum(seat => if seat.bucket == bucket { seat.tube.weight.units } else { 0 })
      + dummies.sum(dummy => if dummy.bucket == bucket { dummy.weight.units } else { 0 })
  )
}

pub fn Load.weight_in(self, bucket: Bucket) -> Grams { weigh(@seats, @dummies, bucket) }

pub fn Load.tubes(self) -> List<Tube> { @seats.map(seat => seat.tube) }

pub fn Load.seat_of(self, id: Str) -> read Seat? { @seats.first_where(seat => seat.tube.id == id) }

// It has this very tube, with the same weight, recipe and urgency.
pub spec fn Load.holds(self, tube: Tube) -> Bool {
  any seat in @seats { seat.tube == tube }
}

pub fn Load.has(self, id: Str) -> Bool { @seats.any(seat => seat.tube.id == id) }
