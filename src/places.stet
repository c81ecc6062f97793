// Counts the callers that are connected, so that those who may have left can make room for others.
import tasks

pub shared port Places = Roster { enter, leave, is_crowded, wake_when_crowded }

// A connection has one of these for as long as it lasts.
pub unique type Place {
  number: Int,

  // A wait saw that the caller had closed its sending side. It may have hung up, or may still be
  // reading, and the server can't tell which until it replies.
  pub readonly may_have_left: Bool = false,
} cleanup Places.leave(number)
  // A close is never forgotten.
  claim every method { @may_have_left or not old @may_have_left }

pub fn Place.note_close(edit self) { @may_have_left = true }

// Has this woken whenever the server becomes crowded, in place of any that was given before.
pub fn Place.wake_when_crowded(self, notify: tasks.Notify) {
  Places.wake_when_crowded(@number, notify)
}

pub type Roster {
  crowded_above: Int,
  entered: Int = 0,
  present: Set<Int> = Set(),
  to_wake: Map<Int, tasks.Notify> = Map(),
}

// The last quarter is for callers that arrive while room is being made.
pub fn Roster.new(max_callers: Int) -> Roster {
  Roster { crowded_above: max_callers - max_callers / 4 }
}

pub fn Roster.enter(edit self) -> Place {
  was_crowded = @is_crowded()
  @entered += 1
  @present.add(@entered)
  if @is_crowded() and not was_crowded {
    for _, notify in @to_wake { notify.wake_all() }
  }

  Place { number: @entered }
}

pub fn Roster.leave(edit self, number: Int) {
  @present.swap_remove(number)
  @to_wake.swap_remove(number)
}

pub fn Roster.wake_when_crowded(edit self, number: Int, notify: tasks.Notify) {
  @to_wake[number] = notify
}

pub fn Roster.is_crowded(self) -> Bool { @present.size > @crowded_above }
