// Gives each of one crew's jobs that are being worked on, or are due, its first free window in
// turn. Hours are the board's, and no window here is one that a sound booking holds the crew in.
import ./board { Board }
import ./hours { Hour, Span }

pub data Turn {
  urgency: Hour,
  windows: List<Span>,         // Those that the job may be given.
  after_any_wait: List<Span>,  // Those that it may have to wait for.
  held: Span?,                 // Its unworkable booking holds the crew until it's replaced.
  due_run: Span?,
}

// A job that's held up has its crew's first free window kept for it, if there's one.
pub type Slot = placed(Span) | held_up(Span?)

fn Slot.window(self) -> Span? {
  if self is :placed(window) { window } else { none }
}

fn Slot.hours(self) -> Span? {
  if self is :held_up(kept) { kept } else { @window() }
}

// `turns` has the most urgent first. A job may have hours that a later one is moved out of, but
// whether that one can move depends on what it's left. So this counts on every booking to move, and
// goes through again until just the hours that later jobs really take were reserved for them. That
// ends, since a job that has had its window reserved can only move to an earlier one.
pub fn take_turns(turns: [Turn], hours: Size) -> List<Slot> {
  var reserved = List<Span?>.filled(turns.size, none)
  loop {
    slots = go_through(turns, reserved, hours)
    var is_any_stuck = false, has_any_moved = false
    for at, turn in turns {
      if reserved[at] is not none {
        if reserved[at] != (slots[at].window() else turn.held) { has_any_moved = true }
      } else if is_in_the_way(turn, slots[at], slots[..at]) {
        reserved[at] = turn.held
        is_any_stuck = true
      }
    }

    if is_any_stuck { continue }
    if not has_any_moved { return slots }

    // A booking has moved after all. The places stand, and may now be bettered.
    reserved = slots.map(slot => slot.window())
  }
}

// Whether a job is left with a booking in hours that an earlier one was given.
fn is_in_the_way(turn: Turn, slot: Slot, earlier: [Slot]) -> Bool {
  held = turn.held else return false
  slot is :held_up(_) and earlier.any(it => it.hours() is some(span) and span.overlaps(held))
}

// No job is given the hours that are reserved for a later one.
fn go_through(turns: [Turn], reserved: [Span?], hours: Size) -> List<Slot> {
  var board = Board(hours, [], 1), slots = List<Slot>(), due_runs = List<Span?>()
  hold(edit board, reserved)
  for at, turn in turns {
    // As in a confirmation, a job's due hours are only kept from those that are less urgent.
    if at > 0 and turns[at - 1].urgency < turn.urgency {
      hold(edit board, due_runs)
      due_runs.clear()
    }

    if reserved[at] is some(span) { board.free_crew(0, span) }
    if turn.windows.first_where(it => board.is_crew_free(0, it)) is some(window) {
      board.hold_crew(0, window)
      slots.push(:placed(window))
    } else {
      kept: Span? = turn.after_any_wait.first_where(it => board.is_crew_free(0, it))
      hold(edit board, [turn.held, kept])
      due_runs.push(turn.due_run)
      slots.push(:held_up(kept))
    }
  }

  slots
}

fn hold(edit board: Board, spans: [Span?]) {
  for span in spans.filter_map(it => it) { board.hold_crew(0, span) }
}
