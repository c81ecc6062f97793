// The tubes that wait for the rotor, and the choice of when to start a run and whom to put in it.
// Each run has a lead tube, which sets its recipe and is sure of a slot.
part proofs/batching

import ./loads { capacity, Load }
import ./planner
import ./refusal { Refusal }
import ./tubes { Recipe, Tube, TubeWeight }

// Every change to the queue copies it, so measure before you raise this.
const max_queued = 1_000

// How many runs in a row may leave the oldest overdue routine tube behind.
const max_passes = 2

pub data Entry {
  tube: Tube,
  arrived: Size,
  found_ahead: ProofOnly<Int>,  // How many tubes of its urgency were queued when it arrived.
}

fn Entry.is_urgent(self) -> Bool { @tube.urgency is :urgent }

fn Entry.is_overdue(self, now: Size) -> Bool { now - @arrived >= @tube.urgency.patience }

// Tells a queued tube from any other that had its id, and stays the same if its weight is
// corrected.
spec data Arrival { id: Text, time: Int }

spec fn Entry.arrival(self) -> Arrival { Arrival { id: @tube.id, time: @arrived } }

spec fn Entry.corrected(self, id: Str, weight: TubeWeight) -> Entry {
  Entry { ..self, tube: @tube.corrected(id, weight) }
}

// A run that has begun, and the oldest overdue routine tube of that moment.
spec data PastRun { began: Int, next_routine: Arrival? }

pub type Queue {
  pub readonly entries: List<Entry> = [],  // Oldest first.
  passes: Size = 0,  // How many runs have left the oldest routine tube behind.
  runs: ProofOnly<List<PastRun>> = proof_only([]),
}
  claim @entries.size <= max_queued
  claim @passes <= max_passes
  claim every i in 0..@entries.size {
    every j in 0..i { @entries[i].tube.id != @entries[j].tube.id }
  }

  claim every i in 0..@entries.size {
    every j in 0..i { @entries[j].arrived <= @entries[i].arrived }
  }

  claim every run in @runs {
    if run.next_routine is some(arrival) { arrival.time + 300 <= run.began }
  }

  // The counter is the number of runs that really left that tube behind, and no other's.
  claim if @oldest_routine() is none { @passes == 0 }
  claim every entry in @entries {
    @times_passed(entry) == if @oldest_routine() == entry { @passes } else { 0 }
  }

  // Each run that leaves a tube behind moves it up the line, or turns the counter in its favor.
  claim every entry in @entries { is_on_schedule(entry, @entries, @runs, @passes) }

  // Only `take_load` starts a run.
  claim every method except [take_load] { @runs == old @runs }

// However many tubes come later, the runs that begin without a tube are limited by the tubes that
// were there before it. A routine tube's are counted from the end of its 300 s.
pub proof fn no_tube_waits_for_ever(queue: Queue) {
  claim every entry in queue.entries {
    match entry.tube.urgency {
      :urgent => 2 * queue.runs_from(entry.arrived + 1) <= 3 * entry.found_ahead + 2
      :routine => queue.runs_from(entry.arrived + 300) <= 3 * entry.found_ahead + 2
    }
  }
}

// For a tube that's still queued, how many runs began when it was the oldest overdue routine one.
spec fn Queue.times_passed(self, entry: Entry) -> Int {
  @runs.count(run => run.next_routine == entry.arrival())
}

// How many runs began at this time or later.
spec fn Queue.runs_from(self, time: Int) -> Int { @runs.count(run => run.began >= time) }

// No tube arrived after this time, and no run began after it.
pub spec fn Queue.is_no_later_than(self, now: Int) -> Bool {
  (every entry in @entries { entry.arrived <= now }) and (every run in @runs { run.began <= now })
}

pub spec fn Queue.run_count(self) -> Int { @runs.size }

pub fn Queue.new() -> Queue { Queue {} }

pub fn Queue.has(self, id: Str) -> Bool { @entries.any(entry => entry.tube.id == id) }

// It has this very tube, with the same weight, recipe and urgency.
pub spec fn Queue.holds(self, tube: Tube) -> Bool {
  any entry in @entries { entry.tube == tube }
}

pub fn Queue.find(self, id: Str) -> Tube? {
  (try @entries.first_where(entry => entry.tube.id == id)).tube
}

pub fn Queue.add(edit self, tube: Tube, now: Size) {
  proved require not @has(tube.id) and @is_no_later_than(now)
  claim if succeeds {
    @entries.last() is some(entry)
      and @entries == old @entries + [entry]
      and entry.tube == tube
      and entry.arrived == now
      and entry.found_ahead == (old @entries).count(other => other.tube.urgency == tube.urgency)
  }

  if @entries.size >= max_queued { fail Refusal.queue_full }
  spec ahead = @entries.count(other => other.tube.urgency == tube.urgency)
  entry = Entry { tube, arrived: now, found_ahead: proof_only(ahead) }
  proof joins_at_the_back(@entries, entry)
  @entries.push(entry)
}

pub fn Queue.remove(edit self, id: Str) {
  claim every other: Text { @has(other) == (other != id and (old self).has(other)) }
  claim @entries == (old @entries).filter(entry => entry.tube.id != id)

  // The count is that tube's own, so the next one mustn't inherit it.
  if @oldest_routine() is some(oldest) and oldest.tube.id == id { @passes = 0 }
  proof all_move_up(@entries, entry => entry.tube.id != id)
  @entries.retain(entry => entry.tube.id != id)
}

pub fn Queue.reweigh(edit self, id: Str, weight: TubeWeight) {
  proved require @has(id)
  claim @entries == (old @entries).map(entry => entry.corrected(id, weight))
  claim @passes == old @passes

  at = @entries.find_where(entry => entry.tube.id == id) else panic("the tube is queued")
  @entries[at].tube.weight = weight
}

// Removes the next run's tubes and returns their load, unless it's better to go on waiting.
pub fn Queue.take_load(edit self, now: Size) -> Load? {
  proved require @is_no_later_than(now)

  // Every run goes on record.
  claim if result is not none {
    @runs
      == old @runs
        + [PastRun { began: now, next_routine: (old self).oldest_overdue_routine(now)?.arrival() }]
  }

  // A tube is never kept past its patience for the sake of a fuller batch.
  claim every entry in old @entries {
    spec patience = if entry.tube.urgency is :urgent { 15 } else { 300 }
    if now - entry.arrived >= patience { result is not none }
  }

  // The oldest urgent tube is in the run, unless it gives way to one that two runs left behind.
  claim if result is some(load) and (old self).oldest_urgent() is some(urgent) {
    load.has(urgent.tube.id)
      or ((old self).oldest_overdue_routine(now) is some(entry)
        and (old self).times_passed(entry) == 2
        and load.has(entry.tube.id))
  }

  // The oldest overdue routine tube is left behind by two runs at most.
  claim if result is some(load) and (old self).oldest_overdue_routine(now) is some(entry) {
    load.has(entry.tube.id) or @times_passed(entry) == (old self).times_passed(entry) + 1 <= 2
  }

  // A tube leaves the queue exactly when it's in the load, and the load has no others.
  claim if result is none { identical(self, old self) }
  claim if result is some(load) {
    every id: Text { (old self).has(id) == (@has(id) or load.has(id)) }
  }

  claim if result is some(load) {
    every id: Text { not (@has(id) and load.has(id)) }
  }

  // The tubes go as they were queued, and the rest keep their order and their times.
  claim if result is some(load) {
    (every seat in load.seats { (old self).holds(seat.tube) })
      and @entries == (old @entries).filter(entry => not load.has(entry.tube.id))
  }

  lead = try @choose_lead(now)
  line = @line_behind(lead.tube)
  load = planner.plan(line)
  prove every i in 0..load.seats.size { load.seats[i].tube == line[i] }
  prove load.has(lead.tube.id)
  proof run_keeps_schedule(self, load, now)
  next_routine = @oldest_overdue_routine(now)
  prove next_routine is none or next_routine == @oldest_routine()
  prove if next_routine is none { @passes == 0 }
  @runs = proof_only(@runs + [PastRun { began: now, next_routine: next_routine?.arrival() }])
  is_passed = next_routine is some(entry) and not load.has(entry.tube.id)
  @passes = if is_passed { @passes + 1 } else { 0 }
  @entries.retain(entry => not load.has(entry.tube.id))
  prove if is_passed { @oldest_routine() == next_routine }
  prove every entry in @entries {
    @runs.count(run => run.next_routine == entry.arrival())
      == (old self).times_passed(entry) + Int(next_routine == entry)
  }

  load
}

// A run is due once a tube is overdue or a recipe has enough tubes to fill the rotor. Whatever made
// it due, an urgent tube goes first, since it would otherwise have a whole run to wait.
fn Queue.choose_lead(self, now: Size) -> Entry? {
  claim if result is some(lead) { @entries.has(lead) }

  routine = @oldest_overdue_routine(now)
  if routine is not none and @passes >= max_passes { return routine }

  due = @entries.first_where(entry => entry.is_overdue(now)) else try @oldest_with_full_batch()
  @oldest_urgent() else due
}

fn Queue.oldest_urgent(self) -> Entry? { @entries.first_where(entry => entry.is_urgent()) }

fn Queue.oldest_routine(self) -> Entry? { @entries.first_where(entry => not entry.is_urgent()) }

fn Queue.oldest_overdue_routine(self, now: Size) -> Entry? {
  @entries.first_where(entry => not entry.is_urgent() and entry.is_overdue(now))
}

fn Queue.oldest_with_full_batch(self) -> Entry? {
  var counts = Map<Recipe, Int>()
  for entry in @entries { counts.increment(entry.tube.recipe) }
  @entries.first_where(entry => counts[entry.tube.recipe] >= capacity)
}

// The lead, and then the others with its recipe: urgent before routine, and oldest first.
fn Queue.line_behind(self, lead: Tube) -> List<Tube> {
  claim result.size >= 1 and result[0] == lead
  claim result.all_distinct(tube => tube.id)
  claim every tube in result {
    tube.recipe == lead.recipe and (tube == lead or @holds(tube))
  }

  others = @entries
    .map(entry => entry.tube)
    .filter(tube => tube.recipe == lead.recipe and tube.id != lead.id)
  urgent = others.filter(tube => tube.urgency is :urgent)
  routine = others.filter(tube => tube.urgency is :routine)
  proof filter_keeps_ids_distinct(
    @entries.map(entry => entry.tube),
    tube => tube.recipe == lead.recipe and tube.id != lead.id,
  )
  proof filter_keeps_ids_distinct(others, tube => tube.urgency is :urgent)
  proof filter_keeps_ids_distinct(others, tube => tube.urgency is :routine)
  [lead] + urgent + routine
}
