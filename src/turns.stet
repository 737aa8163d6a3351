// Gives each of one crew's jobs that are being worked on, or are due, its first free window in
// turn. Hours are the board's.
import ./board { Diary }
import ./hours { Hour, Span }

pub data Turn {
  urgency: Hour,
  windows: List<Span>,         // Those that the job may be given.
  after_any_wait: List<Span>,  // Those that it may have to wait for.
  old_booking: Span?,          // It's unworkable, but holds the crew until it's replaced.
  due_run: Span?,
}

// A job that can't be placed waits for its crew's first free window, if there's one.
type Slot = placed(Span) | waits_for(Span?)

fn Slot.window(self) -> Span? {
  if self is :placed(window) { window } else { none }
}

fn Slot.hours(self) -> Span? {
  if self is :waits_for(window) { window } else { @window() }
}

// Returns the window that each job is given, and adds all of the hours that they need to their
// crew's diary. `turns` has the most urgent first.
//
// A job may have hours that a later one is moved out of, but whether that one can move depends on
// what it's left. So this counts on every booking to move, and goes through again until just the
// hours that later jobs really take were reserved for them. That ends, since a job that has had its
// window reserved can only move to an earlier one.
pub fn take_turns(turns: [Turn], edit diary: Diary) -> List<Span?> {
  var reserved = List<Span?>.filled(turns.size, none)
  loop {
    var trial = copy diary, is_any_stuck = false, has_any_moved = false
    slots = go_through(turns, reserved, edit trial)
    for at, turn in turns {
      if reserved[at] is not none {
        if reserved[at] != (slots[at].window() else turn.old_booking) { has_any_moved = true }
      } else if is_stuck(turn, slots[at], slots[..at]) {
        reserved[at] = turn.old_booking
        is_any_stuck = true
      }
    }

    if is_any_stuck { continue }
    windows = slots.map(slot => slot.window())
    if not has_any_moved {
      diary = trial
      return windows
    }

    // A booking has moved after all. The places stand, and may now be bettered.
    reserved = windows
  }
}

// Whether a job is left with its old booking, in hours that an earlier one was given.
fn is_stuck(turn: Turn, slot: Slot, earlier: [Slot]) -> Bool {
  booking = turn.old_booking else return false
  slot is :waits_for(_) and earlier.any(it => it.hours() is some(span) and span.overlaps(booking))
}

// No job is given the hours that are reserved for a later one. One that can't be placed still needs
// its crew for its old booking, for going on as far as the next pause, and for a window after that.
fn go_through(turns: [Turn], reserved: [Span?], edit diary: Diary) -> List<Slot> {
  var slots = List<Slot>()
  hold_all(edit diary, reserved)
  for equally_urgent in turns.chunks_by(turn => turn.urgency) {
    var due_runs = List<Span?>()
    for turn in equally_urgent {
      if reserved[slots.size] is some(span) { diary.free(span) }
      if turn.windows.first_where(it => diary.is_free(it)) is some(window) {
        diary.hold(window)
        slots.push(:placed(window))
      } else {
        awaited: Span? = turn.after_any_wait.first_where(it => diary.is_free(it))
        hold_all(edit diary, [turn.old_booking, awaited])
        due_runs.push(turn.due_run)
        slots.push(:waits_for(awaited))
      }
    }

    // As in a confirmation, a job's due hours are only withheld from those that are less urgent.
    hold_all(edit diary, due_runs)
  }

  slots
}

fn hold_all(edit diary: Diary, spans: [Span?]) {
  for span in spans.filter_map(it => it) { diary.hold(span) }
}
