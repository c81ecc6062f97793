// The state of the whole machine, and the changes to it. A tube moves from the queue to the rotor,
// and from there to the rack, where it stays until it's taken.
import shared_state { Table, Visitor }
import ./batching { Queue }
import ./cycle { Correction, Cycle, Unloaded }
import ./loads { Seat }
import ./refusal { Refusal }
import ./reports { Report, Spin }
import ./rotor { Rotor }
import ./serials { Serials }
import ./tubes { Seconds, Tube, TubeWeight }
import ./waits { Ticket, Waits }

const max_tubes = 10_000

// When the machine's clock was last set going, by the real clock and by its own.
pub data Start { real_time: MonotonicTime, machine_time: Size }

pub type Machine {
  pub readonly now: Size = 0,                              // Seconds on the machine's own clock.
  pub readonly running_since: Start? = none,               // It's none while that clock is paused.
  pub readonly queue: Frozen<Queue> = Frozen.of(Queue()),  // Only copied by changes that edit it.
  pub readonly cycle: Cycle = Cycle(),
  pub readonly run: Size = 0,  // The number of the latest run. The first is 1.
  pub readonly rack: Table<Text, Spin> = Table(),
  pub readonly waits: Waits = Waits(),
  serials: Serials = Serials(),
}
  // ## Tubes
  // No tube is in two places, and the rack files each under its own id.
  claim every id: Text {
    Int(@queue.has(id)) + Int(@cycle.has(id)) + Int(@rack.has(id)) <= 1
  }
  claim every id: Text {
    if @rack.get(id) is some(spin) { spin.tube.id == id }
  }

  // Every tube is one that a caller presented, with the same weight, recipe and urgency, and no
  // queued one loses the time that it has waited. `reweigh` says what a correction changes.
  claim every method except [add, reweigh] { @has_only_tubes_of(old self) }
  claim every method except [add, reweigh] {
    every entry in @queue.entries { (old @queue.entries).has(entry) }
  }

  // A tube only leaves by being taken, and what's been reported of a finished one doesn't change.
  claim every method except [take_tube] { @has_lost_nothing_of(old self) }

  // Only the passing of time brings a tube out, and `tick` says what it comes out with.
  claim every method except [tick, advance_run] { @has_unloaded_nothing_since(old self) }

  // ## Waits
  // Every tube has a serial number, which lasts as long as it's here and never passes to another.
  claim every id: Text { @serials.has(id) == @has(id) }
  claim every method { @serials.follows_from(old @serials) }
  claim @waits.agrees_with(@serials)

  // A wait follows its own tube. Once that's unloaded or taken, nothing changes what it's told.
  claim every method except [end_wait] {
    every ticket: Ticket {
      if old @waits.has(ticket) {
        @waits.has(ticket) and @report_by(ticket) == @sequel_to((old self).report_by(ticket))
      }
    }
  }

  // ## The clock and the runs
  // Only a tick moves the clock, and only PAUSE and RESUME stop or start it.
  claim every method except [tick, advance_run] { @now == old @now }
  claim every method except [pause, resume] { @running_since == old @running_since }

  // The queue goes by the machine's clock, and its record of runs has every one.
  claim @queue.is_no_later_than(@now) and @queue.run_count() == @run

  // The rotor goes by that clock too. Nothing stops it faster than its brake can, and it counts no
  // time but a second that began and ended at the speed of the load that's still in it.
  claim every method {
    @now - old @now <= 1 and has_moved_for(@now - old @now, old @cycle.rotor, @cycle.rotor)
  }

  // Only a caller's OPEN holds the lid, and only its SAG puts off the end of a run.
  claim every method except [hold_lid] { old @cycle.is_lid_held or not @cycle.is_lid_held }
  claim every method except [sag] {
    @run > old @run or @cycle.most_seconds_left() <= old @cycle.most_seconds_left()
  }

spec fn Machine.has_only_tubes_of(self, before: Machine) -> Bool {
  every tube: Tube {
    if @holds(tube) { before.holds(tube) }
  }
}

spec fn Machine.has_lost_nothing_of(self, before: Machine) -> Bool {
  every id: Text {
    (not before.has(id) or @has(id))
      and (not before.rack.has(id) or @rack.get(id) == before.rack.get(id))
  }
}

spec fn Machine.has_unloaded_nothing_since(self, before: Machine) -> Bool {
  every id: Text {
    if @rack.has(id) { @rack.get(id) == before.rack.get(id) }
  }
}

// What a wait is owed after a change, given what it would have been told before.
spec fn Machine.sequel_to(self, before: Report?) -> Report? {
  match before {
    some(:queued(tube)) => @report(tube.id)
    some(:in_rotor(spin)) => @report(spin.tube.id)
    some(:finished(_)) | none => before
  }
}

spec fn has_moved_for(seconds: Int, before: Rotor, after: Rotor) -> Bool {
  is_at_speed = after.load is some(load) and before.speed == after.speed == load.recipe.rpm
  -250 * seconds <= after.speed - before.speed <= 200 * seconds
    and if after.load == before.load {
      0 <= after.seconds_at_speed - before.seconds_at_speed <= if is_at_speed { seconds } else { 0 }
    } else {
      after.seconds_at_speed == 0 and before.speed == 0
    }
}

pub fn Machine.new() -> Machine { Machine {} }

pub fn Machine.visit_tables(edit self, edit visitor: Visitor) {
  @rack.visit(edit visitor)
  @serials.visit_tables(edit visitor)
  @waits.visit_tables(edit visitor)
}

// ## Where the tubes are

pub fn Machine.report(self, id: Str) -> Report? {
  claim (result is not none) == @has(id)
  claim if result is some(report) { report.tube().id == id and @holds(report.tube()) }
  claim (result is some(:finished(_))) == @rack.has(id)
  claim if result is some(:finished(spin)) { @rack.get(id) == spin }
  claim if result is some(:in_rotor(spin)) {
    spin.seconds_at_speed == @cycle.rotor.seconds_at_speed
  }

  if @rack.get(id) is some(spin) { return :finished(spin) }
  if @queue.find(id) is some(tube) { return :queued(tube) }

  load = try @cycle.rotor.load
  :in_rotor(@spin_so_far(try load.seat_of(id)))
}

// What a wait that's under way would be told now. It's none if its tube was taken from the queue.
pub fn Machine.report_by(self, ticket: Ticket) -> Report? {
  awaited = try @waits.by_serial.get(ticket.serial)
  if @serials.get(awaited.id) == ticket.serial { return @report(awaited.id) }
  :finished(try awaited.taken)
}

fn Machine.has(self, id: Str) -> Bool { @queue.has(id) or @cycle.has(id) or @rack.has(id) }

// It has this very tube, and not just one with its id.
spec fn Machine.holds(self, tube: Tube) -> Bool {
  @queue.holds(tube) or @cycle.holds(tube) or @rack.get(tube.id)?.tube == tube
}

// Every tube in the machine, in order of id.
pub fn Machine.reports(self) -> List<Report> {
  var reports: List<Report> = @queue.entries.map(entry => :queued(entry.tube))
  if @cycle.rotor.load is some(load) {
    for seat in load.seats { reports.push(:in_rotor(@spin_so_far(seat))) }
  }

  @rack.each((_, spin) => reports.push(:finished(spin)))
  reports.sort_by(report => report.id())
  reports
}

fn Machine.spin_so_far(self, seat: Seat) -> Spin {
  seconds_at_speed = @cycle.rotor.seconds_at_speed
  Spin { tube: seat.tube, run: @run, bucket: seat.bucket, seconds_at_speed }
}

pub fn Machine.tube_count(self) -> Int {
  @queue.entries.size + (@cycle.rotor.load?.seats.size else 0) + @rack.size()
}

// ## Changes

pub fn Machine.add(edit self, tube: Tube) {
  // A tube is only refused if its id is in use, or there's no room for it.
  claim succeeds
    == (not (old self).has(tube.id)
      and old @queue.entries.size < 1_000
      and old @tube_count() < 10_000)
  claim if fails { identical(self, old self) }

  // Its wait begins now, at the back of the queue.
  claim if succeeds {
    @queue.entries.last() is some(entry)
      and @queue.entries == old @queue.entries + [entry]
      and entry.tube == tube
      and entry.arrived == @now
  }

  claim if succeeds {
    every id: Text { @has(id) == (id == tube.id or (old self).has(id)) }
  }

  // It's stored as it was presented, and no other tube changes.
  claim every other: Tube {
    @holds(other) == ((succeeds and other == tube) or (old self).holds(other))
  }

  if @has(tube.id) { fail Refusal.duplicate_id }
  if @tube_count() >= max_tubes { fail Refusal.machine_full }
  @queue.edit_value(queue => queue.add(tube, @now))
  @serials.issue(tube.id)
}

// Corrects the weight of a tube whose spin hasn't begun.
pub fn Machine.reweigh(edit self, id: Str, weight: TubeWeight) -> Correction {
  spec is_loading = (old @cycle).has(id) and (old @cycle).phase is :loading

  // Whatever the reply, a load never goes on to spin by a weight that it's been told is wrong.
  claim if is_loading {
    @cycle.phase is :unloading or (@report(id) is some(after) and after.tube().weight == weight)
  }

  // **Refused,** unless the tube is queued or being loaded. Nothing changes.
  claim fails == not (old @queue.has(id) or is_loading)
  claim if fails {
    identical(self, old self)
      and if (old self).has(id) { fails :too_late } else { fails :no_such_tube }
  }

  // **Aborted,** only if the weight unbalances the load. Its run ends, with the load as it was.
  claim if succeeds and result is :aborted {
    is_loading
      and not old @cycle.can_bear(id, weight)
      and @cycle.phase is :unloading
      and @cycle.rotor.load == old @cycle.rotor.load
      and identical(self, Machine { ..old self, cycle: @cycle })
  }

  // **Applied** otherwise. The run goes on, with one weight changed and every tube in its turn.
  claim if succeeds and result is :applied {
    @run == old @run
      and @cycle.phase == old @cycle.phase
      and @differs_by_one_weight(old self, id, weight)
      and @keeps_queue_of(old self)
      and @keeps_batch_of(old self, may_move: is_loading and not old @cycle.can_bear(id, weight))
  }

  report = @report(id) else fail Refusal.no_such_tube
  match report {
    :queued(_) => {
      @queue.edit_value(queue => queue.reweigh(id, weight))
      :applied
    }
    :in_rotor(_) => @cycle.reweigh(id, weight)
    :finished(_) => fail Refusal.too_late
  }
}

// Only the named tube has changed, and only in its weight.
spec fn Machine.differs_by_one_weight(self, before: Machine, id: Str, weight: TubeWeight) -> Bool {
  before.report(id) is some(report) and every tube: Tube {
    @holds(tube)
      == if tube.id == id { tube == Tube { ..report.tube(), weight } } else { before.holds(tube) }
  }
}

// Every queued tube has kept its place, and the time that it has waited.
spec fn Machine.keeps_queue_of(self, before: Machine) -> Bool {
  @queue.entries.map(entry => (entry.tube.id, entry.arrived))
    == before.queue.entries.map(entry => (entry.tube.id, entry.arrived))
}

// No tube has left or joined the run, and none has changed buckets unless they may move.
spec fn Machine.keeps_batch_of(self, before: Machine, may_move: Bool) -> Bool {
  old_load = before.cycle.rotor.load else return true
  @cycle.rotor.load is some(load)
    and load.seats.map(seat => seat.tube.id) == old_load.seats.map(seat => seat.tube.id)
    and (may_move or load.has_seats_of(old_load))
}

// Removes a tube from the queue or the rack, and returns its last report.
pub fn Machine.take_tube(edit self, id: Str) -> Report {
  claim succeeds == ((old self).has(id) and not old @cycle.has(id))
  claim if succeeds { result == (old self).report(id) } else { identical(self, old self) }
  claim if succeeds {
    every other: Text { @has(other) == (other != id and (old self).has(other)) }
  }

  report = @report(id) else fail Refusal.no_such_tube
  match report {
    :queued(_) => @queue.edit_value(queue => queue.remove(id))
    :in_rotor(_) => fail Refusal.in_rotor
    :finished(spin) => {
      @rack.remove(id)
      @waits.keep_if_awaited(@serials.at(id), spin)
    }
  }

  @serials.remove(id)
  report
}

// The ticket has to be given to `end_wait`, or the tube's last report would be kept for ever.
pub fn Machine.begin_wait(edit self, id: Str) -> Ticket {
  claim succeeds == (old self).has(id)
  claim if succeeds {
    not old @waits.has(result) and @waits.has(result) and @report_by(result) == @report(id)
  }

  serial = @serials.get(id) else fail Refusal.no_such_tube
  @waits.begin(id, serial)
}

pub fn Machine.end_wait(edit self, ticket: Ticket) {
  claim every other: Ticket {
    @waits.has(other) == (other != ticket and old @waits.has(other))
  }

  claim every other: Ticket {
    if @waits.has(other) { @report_by(other) == (old self).report_by(other) }
  }

  @waits.end(ticket)
}

pub fn Machine.abort(edit self) { @cycle.abort() }

pub fn Machine.sag(edit self, seconds: Seconds) { @cycle.sag(seconds) }

pub fn Machine.hold_lid(edit self) { @cycle.hold_lid() }

pub fn Machine.release_lid(edit self) {
  claim not @cycle.is_lid_held

  @cycle.release_lid()
}

pub fn Machine.is_paused(self) -> Bool { @running_since is none }

pub fn Machine.pause(edit self) {
  claim identical(self, Machine { ..old self, running_since: none })

  @running_since = none
}

pub fn Machine.resume(edit self, real_time: MonotonicTime) {
  claim identical(self, Machine { ..old self, running_since: @running_since })
  claim @running_since == (old @running_since else Start { real_time, machine_time: @now })

  if @is_paused() { @running_since = Start { real_time, machine_time: @now } }
}

// Lets one second pass.
pub fn Machine.tick(edit self) {
  claim @now == old @now + 1

  // No tube is lost on its way through the machine, and none appears.
  claim every id: Text { @has(id) == (old self).has(id) }

  // A tube comes out with the time that the rotor counted, at that tube's own speed.
  claim every id: Text {
    if not old @rack.has(id) and @rack.get(id) is some(spin) {
      old @cycle.rotor.load is some(load)
        and load.holds(spin.tube)
        and spin.tube.recipe == load.recipe
        and spin.seconds_at_speed == old @cycle.rotor.seconds_at_speed
    }
  }

  // A run in progress gets nearer to its end, unless it has made way for the next.
  claim if old @cycle.phase is not :idle and not @cycle.is_lid_held and @run == old @run {
    @cycle.most_seconds_left() < old @cycle.most_seconds_left()
  }

  // The machine doesn't stand ready and idle while a tube has waited its time.
  claim every entry in @queue.entries {
    spec patience = if entry.tube.urgency is :urgent { 15 } else { 300 }
    if @cycle.phase is :idle and not @cycle.is_lid_held { @now - entry.arrived < patience }
  }

  @advance_run()
  spec is_unloaded = @cycle.rotor.load is none
  @begin_run_if_due()

  // A load that has just come out can't be the next one too, since its tubes are in the rack.
  prove if is_unloaded and old @cycle.rotor.load is some(load) {
    @rack.has(load.seats[0].tube.id) and @cycle.rotor.load != load
  }
}

fn Machine.advance_run(edit self) {
  claim every id: Text { @has(id) == (old self).has(id) }

  @now += 1
  if @cycle.tick() is some(unloaded) { shelve(edit @rack, unloaded, @run) }
}

fn Machine.begin_run_if_due(edit self) {
  claim every id: Text { @has(id) == (old self).has(id) }
  claim identical(@rack, old @rack) and @now == old @now

  if @cycle.can_begin() and @queue.edit_value(queue => queue.take_load(@now)) is some(load) {
    @cycle.begin(load)
    @run += 1
  }
}

fn shelve(edit rack: Table<Text, Spin>, unloaded: Unloaded, run: Size) {
  claim is_shelved(old rack, rack, unloaded, unloaded.load.seats)

  Unloaded { load, seconds_at_speed } = unloaded
  for at, seat in load.seats {
    invariant is_shelved(old rack, rack, unloaded, load.seats[..at])

    rack.put(seat.tube.id, Spin { tube: seat.tube, run, bucket: seat.bucket, seconds_at_speed })
  }
}

// The rack has gained the tubes in these seats, and is otherwise the same.
spec fn is_shelved(
  before: Table<Text, Spin>,
  after: Table<Text, Spin>,
  unloaded: Unloaded,
  seats: [Seat],
) -> Bool {
  every id: Text {
    if seats.any(seat => seat.tube.id == id) {
      after.get(id) is some(spin)
        and spin.tube.id == id
        and unloaded.load.holds(spin.tube)
        and spin.seconds_at_speed == unloaded.seconds_at_speed
    } else {
      after.get(id) == before.get(id)
    }
  }
}
