// Finds the cheapest windows for a group of tasks while all of the others stay where they are, by
// branch and bound. This file has what the two kinds of search share.
part search/waiting, search/turbine_down

import ./board { Board, Cost }
import ./hours { Span, tightest }

// A job, reduced to what the search needs. Its windows are in the board's hours, earliest first.
pub data Task { turbine: Size, crew: Size, windows: List<Span> }

// What a search's tasks have in common.
pub trait Kind {
  // The hours that a window stops its task's turbine for.
  stop_for(window: Span) -> Span

  // The hours of the board that a turbine is stopped for if its task gets no place.
  stop_if_left_out(hours: Size) -> Span?

  // Drops any of a task's windows that aren't worth trying.
  narrow(edit windows: List<Span>)

  // This does the work of `Search.rearrange`.
  rearrange(edit search: Search<Self>, group: [Size], max_steps: Int) -> Outcome
}

// A step is one look at a window or an hour. Work is limited by steps and not by time, so that the
// same farm always gets the same plan.
pub type Search<K: Kind> {
  pub readonly tasks: List<Task>,
  pub readonly chosen: List<Span?>,
  pub readonly steps: Int = 0,
  board: Board,
}

pub fn Search.new(take tasks: List<Task>, take board: Board) -> Search<K> {
  chosen = List<Span?>.filled(tasks.size, none)
  Search { tasks, chosen, board }
}

fn Search.place(edit self, index: Size, window: Span) {
  @board.stop_turbine(@tasks[index].turbine, K.stop_for(window))
  @board.crews[@tasks[index].crew].hold(window)
  @chosen[index] = window
  @steps += @board.hours
}

// Returns what that saves, or none if the task had no place.
fn Search.lift(edit self, index: Size) -> Cost? {
  window = try @chosen[index].take()
  @board.restart_turbine(@tasks[index].turbine, K.stop_for(window))
  @board.crews[@tasks[index].crew].free(window)
  @steps += @board.hours
  @board.added_cost(@tasks[index].turbine, K.stop_for(window))
}

// If its turbine stays stopped, other tasks then add nothing to it.
pub fn Search.leave_out(edit self, index: Size) {
  if K.stop_if_left_out(@board.hours) is some(stop) {
    @board.stop_turbine(@tasks[index].turbine, stop)
  }
}

// Returns none if the crew is busy.
fn Search.cost_of(self, task: Task, window: Span) -> Cost? {
  if @board.crews[task.crew].is_free(window) {
    @board.added_cost(task.turbine, K.stop_for(window))
  } else {
    none
  }
}

fn beats(cost: Cost, best: Cost?) -> Bool { cost < (best else return true) }

// The windows that could beat `best` on top of `base`, with the cheapest and then the earliest
// first.
fn Search.options(edit self, index: Size, base: Cost, best: Cost?) -> List<(Cost, Span)> {
  task = @tasks[index]
  var options = List<(Cost, Span)>()
  for window in task.windows {
    cost = @cost_of(task, window) else continue
    if beats(base.plus(cost), best) { options.push((cost, window)) }
  }

  options.sort_by(option => option.0)
  @steps += task.windows.size + steps_to_sort * options.size
  options
}

const steps_to_sort = 10

// `is_complete` says that nothing better was left untried.
pub data Outcome { is_improved: Bool, is_complete: Bool }

// Moves the group to the cheapest windows that can be found in about `max_steps`. If one of its
// tasks has no place, any windows for all of them are an improvement. Otherwise nothing moves.
pub fn Search.rearrange(edit self, group: [Size], max_steps: Int) -> Outcome {
  K.rearrange(edit self, group, max_steps)
}

// The best places that are known for a group, and their cost if each task has one.
type Attempt {
  group: List<Size>,
  last_step: Int,
  places: List<Span?>,
  cost: Cost?,
  is_improved: Bool = false,
  is_complete: Bool = true,
}

// Takes the group off the board. The places that it had are the ones to beat.
fn Search.begin_attempt(edit self, take group: List<Size>, max_steps: Int) -> Attempt {
  places = group.map(index => @chosen[index])
  var cost: Cost? = Cost {}
  for index in group {
    saved = @lift(index)
    cost = if cost is some(sum) and saved is some(more) { sum.plus(more) } else { none }
  }

  Attempt { group, last_step: @steps + max_steps, places, cost }
}

// Puts the group back, in the best places that are known.
fn Search.end_attempt(edit self, attempt: Attempt) -> Outcome {
  for at, index in attempt.group {
    if attempt.places[at] is some(window) { @place(index, window) }
  }

  Outcome { is_improved: attempt.is_improved, is_complete: attempt.is_complete }
}

// Gives an unplaced task its cheapest free window, and returns false if it has none.
pub fn Search.place_cheapest(edit self, index: Size) -> Bool {
  require @chosen[index] is none

  (_, window) = @options(index, Cost {}, none).first() else return false
  @place(index, window)
  true
}

// Moves all of a crew's tasks to these places, which it has to be free in. They're by task.
pub fn Search.reset_crew(edit self, crew: Size, places: [Span?]) {
  for index, place in places {
    if @tasks[index].crew != crew { continue }
    _ = @lift(index)
    if place is some(window) { @place(index, window) }
  }
}
