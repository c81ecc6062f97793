// The rotor and its lid, with the interlocks between them. Other modules can't write the fields,
// and have to prove that they only open the lid or run the motor when that's safe.
must only panic explicitly

import ./loads { Load }
import ./tubes { Seconds }

pub type Lid = open | closed
pub type Speed = Int where 0 <= it <= 10_000  // In rpm.

// What acts on the rotor, and how fast that changes its speed.
pub table Drive | rpm_per_second: Int {
  motor         | 200
  coast         | 50
  brake         | 250
}

pub type Rotor {
  pub readonly lid: Lid = :closed,
  pub readonly speed: Speed = 0,
  pub readonly load: Load? = none,
  pub readonly seconds_at_speed: Size = 0,  // How long this load has spent at its full speed.
}
  // **The lid** is never open while the rotor turns.
  claim if @speed > 0 { @lid is :closed }

  // **Balance and recipes.** It only turns with a safe load, and never faster than its recipe says.
  claim if @speed > 0 {
    @load is some(load) and load.is_safe_to_spin() and @speed <= load.recipe.rpm
  }

  // Nothing is put in or taken out through a closed lid.
  claim every method {
    if old @lid is :closed { @load == old @load }
  }

  // **Time at speed** only grows by a second that began and ended at the recipe's speed.
  claim every method {
    if @seconds_at_speed > old @seconds_at_speed {
      @seconds_at_speed == old @seconds_at_speed + 1
        and @load is some(load)
        and old @speed == load.recipe.rpm
        and @speed == load.recipe.rpm
    }
  }

  // A load gets no credit for the one before it.
  claim every method {
    if @load != old @load { @seconds_at_speed == 0 }
  }

pub fn Rotor.new() -> Rotor { Rotor {} }

pub fn Rotor.open_lid(edit self) {
  proved require @speed == 0

  @lid = :open
}

pub fn Rotor.close_lid(edit self) { @lid = :closed }

pub fn Rotor.put_in(edit self, load: Load) {
  proved require @lid is :open and @load is none

  @load = load
  @seconds_at_speed = 0
}

pub fn Rotor.take_out(edit self) {
  proved require @lid is :open

  @load = none
  @seconds_at_speed = 0
}

pub fn Rotor.has_completed_spin(self) -> Bool {
  @load is some(load) and @seconds_at_speed >= load.recipe.seconds
}

// Lets one second pass.
pub fn Rotor.turn(edit self, drive: Drive) {
  proved require @lid is :closed

  // Every second at full speed does count, until the spin is complete.
  claim if drive is :motor and @load is some(load) and old @speed == load.recipe.rpm {
    old @has_completed_spin() or @seconds_at_speed == old @seconds_at_speed + 1
  }

  load = @load else return
  if drive is not :motor {
    @speed = max(@speed - drive.rpm_per_second, 0)
  } else if @speed < load.recipe.rpm {
    @speed = min(@speed + drive.rpm_per_second, load.recipe.rpm)
  } else if not @has_completed_spin() {
    @seconds_at_speed += 1
  }
}
