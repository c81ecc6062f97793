// Takes one load at a time through a run: loading, spinning, braking and unloading.
must only panic explicitly

import ./loads { capacity, Load }
import ./planner
import ./refusal { Refusal }
import ./rotor { Rotor }
import ./tubes { Seconds, Tube, TubeWeight }

const arm_seconds_per_item = 2

// Spinning includes the ramp up to full speed.
pub type Phase = idle | loading | spinning | braking | unloading

pub type Cycle {
  pub readonly phase: Phase = :idle,
  pub readonly rotor: Rotor = Rotor.new(),
  pub readonly is_lid_held: Bool = false,  // A caller has opened the lid, and not yet closed it.
  arm_seconds_left: Size = 0,
  sag_seconds_left: Size = 0,  // How much longer the motor is without power.
}
  claim (@phase is :idle) == (@rotor.load is none)
  claim if @phase is :loading | :unloading { @rotor.lid is :open }
  claim if @phase is :spinning | :braking { @rotor.lid is :closed }
  claim if @phase is :loading { @rotor.seconds_at_speed == 0 }
  claim if @is_lid_held { @rotor.lid is :open }

  // The machine never holds the lid by itself, which would stop all its work.
  claim every method except [hold_lid] { old @is_lid_held or not @is_lid_held }

  // A load that's on its way out never spins, or goes back to being loaded.
  claim every method {
    if old @phase is :unloading { @rotor.speed == 0 and @phase is :unloading | :idle }
  }

  // Only a sag can put off the end of a run.
  claim every method except [begin, sag] { @most_seconds_left() <= old @most_seconds_left() }

// The longest that the run can still take, if nobody holds the lid or cuts the power again. Until
// loading is over, it allows for a correction that fills the free slots with dummies.
pub spec fn Cycle.most_seconds_left(self) -> Int {
  claim result >= 0 and (result == 0) == (@phase is :idle)

  load = @rotor.load else return 0
  arm = max(@arm_seconds_left, 1)
  ramp = max(load.recipe.rpm - @rotor.speed + 199, 0) / 200 + 2 * @sag_seconds_left
  spin = ramp + max(load.recipe.seconds - @rotor.seconds_at_speed, 1)
  unload = 2 * (load.seats.size + load.dummies.size)
  match @phase {
    :idle => 0
    :loading => arm + spin + load.recipe.rpm / 250 + 1 + 2 * capacity
    :spinning => spin + load.recipe.rpm / 250 + 1 + unload
    :braking => @rotor.speed / 250 + 1 + unload
    :unloading => arm
  }
}

pub fn Cycle.new() -> Cycle { Cycle {} }

pub fn Cycle.has(self, id: Str) -> Bool { @rotor.load is some(load) and load.has(id) }

pub spec fn Cycle.holds(self, tube: Tube) -> Bool { @rotor.load is some(load) and load.holds(tube) }

pub spec fn Cycle.can_bear(self, id: Str, weight: TubeWeight) -> Bool {
  @rotor.load is some(load) and load.can_bear(id, weight)
}

pub fn Cycle.can_begin(self) -> Bool { @phase is :idle and not @is_lid_held }

pub fn Cycle.begin(edit self, load: Load) {
  proved require @can_begin()

  @rotor.open_lid()
  @rotor.put_in(load)
  @phase = :loading
  @arm_seconds_left = arm_seconds(load)
  @sag_seconds_left = 0
}

// What came of a correction: its tube has the new weight, or its run has been ended.
pub type Correction = applied | aborted

// Corrects the weight of a tube that's being loaded. The arm finishes when it would have. A load
// that can't be balanced with that weight stays as it was, and comes out unspun.
pub fn Cycle.reweigh(edit self, id: Str, weight: TubeWeight) -> Correction {
  proved require @has(id)
  claim if old @phase is :loading {
    succeeds
  } else {
    fails :too_late and identical(self, old self)
  }

  claim if succeeds and (old self).can_bear(id, weight) { result is :applied }
  claim if succeeds and result is :applied {
    identical(self, Cycle { ..old self, rotor: @rotor })
      and old @rotor.load is some(before)
      and @rotor.load is some(after)
      and after.is_correction_of(before, id, weight)
  }

  claim if succeeds and result is :aborted {
    @phase is :unloading and @rotor.load == old @rotor.load
  }

  if @phase is not :loading { fail Refusal.too_late }
  load = planner.rebalance(@load(), id, weight) else {
    @abort()
    return :aborted
  }

  @rotor.take_out()
  @rotor.put_in(load)
  :applied
}

// Ends the run early. Its tubes still have to be braked and unloaded.
pub fn Cycle.abort(edit self) {
  claim @rotor.load == old @rotor.load
  claim succeeds == (old @phase is :loading | :spinning)
  claim if succeeds { @phase is :braking | :unloading } else { identical(self, old self) }

  match @phase {
    :loading => @start_unloading()
    :spinning => @phase = :braking
    :idle | :braking | :unloading => fail Refusal.not_running
  }
}

// Cuts the motor's power for a while. The rotor coasts, and then makes up the time that it lost.
pub fn Cycle.sag(edit self, seconds: Seconds) {
  if @phase is not :spinning { fail Refusal.not_running }
  @sag_seconds_left = max(@sag_seconds_left, seconds)
}

// Opens the lid and keeps it open. The arm finishes what it's doing, but no spin starts.
pub fn Cycle.hold_lid(edit self) {
  claim @rotor.load == old @rotor.load
  claim fails == (old @phase is :spinning | :braking)
  claim if succeeds { @is_lid_held } else { identical(self, old self) }

  // It stays locked if a sag has stopped the rotor, since the power may come back at any moment.
  if @phase is :spinning | :braking { fail Refusal.lid_locked }
  @rotor.open_lid()
  @is_lid_held = true
}

// If the arm is at work, the lid closes when it's done.
pub fn Cycle.release_lid(edit self) {
  claim not @is_lid_held

  @is_lid_held = false
  if @phase is :idle { @rotor.close_lid() }
}

// A load that has left the rotor.
pub data Unloaded { load: Load, seconds_at_speed: Size }

// Lets one second pass, and returns the load if that ended its run.
pub fn Cycle.tick(edit self) -> Unloaded? {
  // A load stays in the rotor until it's returned, with the time that the rotor counted for it.
  claim match result {
    some(unloaded) => unloaded.load == old @rotor.load
      and unloaded.seconds_at_speed == old @rotor.seconds_at_speed
      and @rotor.load is none
    none => @rotor.load == old @rotor.load
  }

  // Every second brings the run nearer to its end.
  claim if old @phase is not :idle and not @is_lid_held {
    @most_seconds_left() < old @most_seconds_left()
  }

  // Time alone never ends a spin early.
  claim if old @phase is :spinning and @phase is not :spinning { @rotor.has_completed_spin() }

  if @arm_seconds_left > 0 { @arm_seconds_left -= 1 }
  match @phase {
    :idle => {}
    :loading => if @arm_seconds_left == 0 and not @is_lid_held {
      @rotor.close_lid()
      @phase = :spinning
    }
    :spinning => {
      @rotor.turn(if @sag_seconds_left > 0 { :coast } else { :motor })
      if @sag_seconds_left > 0 { @sag_seconds_left -= 1 }
      if @rotor.has_completed_spin() { @phase = :braking }
    }
    :braking => {
      @rotor.turn(:brake)
      if @rotor.speed == 0 { @start_unloading() }
    }
    :unloading => if @arm_seconds_left == 0 { return @finish() }
  }

  none
}

fn Cycle.start_unloading(edit self) {
  proved require @phase is :loading | :braking and @rotor.speed == 0

  @rotor.open_lid()
  @phase = :unloading
  @arm_seconds_left = arm_seconds(@load())
}

fn Cycle.finish(edit self) -> Unloaded {
  proved require @phase is :unloading

  unloaded = Unloaded { load: @load(), seconds_at_speed: @rotor.seconds_at_speed }
  @rotor.take_out()
  if not @is_lid_held { @rotor.close_lid() }
  @phase = :idle
  unloaded
}

fn Cycle.load(self) -> Load { @rotor.load else panic("a run has a load") }

fn arm_seconds(load: Load) -> Size { arm_seconds_per_item * (load.seats.size + load.dummies.size) }
