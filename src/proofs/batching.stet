// The lemmas that the queue's proofs use.
part of batching

proof fn filter_keeps_ids_distinct(tubes: [Tube], keep: fn(Tube) -> Bool) {
  require tubes.all_distinct(tube => tube.id)
  claim tubes.filter(keep).all_distinct(tube => tube.id)
}

// ## Why no tube waits for ever

// How many tubes of its urgency stand ahead of an entry.
spec fn count_ahead(entries: [Entry], entry: Entry) -> Int {
  claim result >= 0

  first = entries.first() else return 0
  if first == entry { return 0 }
  Int(first.tube.urgency == entry.tube.urgency) + count_ahead(entries[1..], entry)
}

// Of any three runs, two take the oldest urgent tube and one takes the oldest overdue routine tube.
spec fn is_on_schedule(entry: Entry, entries: [Entry], runs: [PastRun], passes: Int) -> Bool {
  places_gained = entry.found_ahead - count_ahead(entries, entry)
  match entry.tube.urgency {
    :urgent =>
      2 * runs.count(run => run.began >= entry.arrived + 1) <= 3 * places_gained + 2 - passes
    :routine => runs.count(run => run.began >= entry.arrived + 300) <= 3 * places_gained + passes
  }
}

proof fn joins_at_the_back(entries: [Entry], entry: Entry) {
  claim count_ahead(entries + [entry], entry)
    <= entries.count(other => other.tube.urgency == entry.tube.urgency)
  claim every other in entries {
    count_ahead(entries + [entry], other) == count_ahead(entries, other)
  }

  if entries.size > 0 { joins_at_the_back(entries[1..], entry) }
}

// An entry that stays never falls back, and it gains a place if the oldest of its urgency leaves.
spec fn has_moved_up(entry: Entry, before: [Entry], after: [Entry]) -> Bool {
  oldest = before.first_where(other => other.tube.urgency == entry.tube.urgency)
  count_ahead(after, entry) + Int(oldest is some(gone) and not after.has(gone))
    <= count_ahead(before, entry)
}

proof fn moves_up(entries: [Entry], keep: fn(Entry) -> Bool, entry: Entry) {
  require keep(entry)
  claim count_ahead(entries.filter(keep), entry) <= count_ahead(entries, entry)
  claim if entries.first_where(other => other.tube.urgency == entry.tube.urgency) is some(oldest) {
    keep(oldest) or count_ahead(entries.filter(keep), entry) < count_ahead(entries, entry)
  }

  if entries.size > 0 { moves_up(entries[1..], keep, entry) }
}

proof fn all_move_up(entries: [Entry], keep: fn(Entry) -> Bool) {
  claim every entry in entries.filter(keep) {
    has_moved_up(entry, entries, entries.filter(keep))
  } by {
    moves_up(entries, keep, entry)
  }
}

proof fn run_keeps_schedule(queue: Queue, load: Load, now: Size) {
  require queue.choose_lead(now) is some(lead) and load.has(lead.tube.id)

  spec next_routine = queue.oldest_overdue_routine(now)
  spec runs = queue.runs + [PastRun { began: now, next_routine: next_routine?.arrival() }]
  spec passes = if next_routine is some(entry) and not load.has(entry.tube.id) {
    queue.passes + 1
  } else {
    0
  }

  spec left = queue.entries.filter(entry => not load.has(entry.tube.id))

  require queue.is_no_later_than(now)

  claim every entry in left { is_on_schedule(entry, left, runs, passes) }

  prove next_routine is none or next_routine == queue.oldest_routine()
  prove if next_routine is none { queue.passes == 0 }
  all_move_up(queue.entries, entry => not load.has(entry.tube.id))
}
