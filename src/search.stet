// Finds the cheapest windows for a group of tasks while all of the others stay where they are, by
// branch and bound.
import ./board { Board, Cost }
import ./hours { Span }

// A job, reduced to what the search needs. Its windows are in the board's hours, earliest first.
pub data Task { turbine: Size, crew: Size, windows: List<Span> }

// What a search's tasks have in common. A turbine that's down is stopped from the first hour until
// its task's window ends, and none of that task's windows may end before an earlier one does.
pub type Kind = waiting | turbine_down

// A step is one look at a window or an hour. Work is limited by steps and not by time, so that the
// same farm always gets the same plan.
pub type Search {
  pub readonly tasks: List<Task>,
  pub readonly chosen: List<Span?>,
  pub readonly steps: Int = 0,
  kind: Kind,
  board: Board,
}

pub fn Search.new(kind: Kind, take tasks: List<Task>, take board: Board) -> Search {
  chosen = List<Span?>.filled(tasks.size, none)
  Search { tasks, chosen, kind, board }
}

// The hours that a window stops its task's turbine for.
fn Search.stop_for(self, window: Span) -> Span {
  if @kind is :turbine_down { Span { start: 0, end: window.end } } else { window }
}

fn Search.place(edit self, index: Size, window: Span) {
  @board.stop_turbine(@tasks[index].turbine, @stop_for(window))
  @board.crews[@tasks[index].crew].hold(window)
  @chosen[index] = window
  @steps += @board.hours
}

// Returns what that saves, or none if the task had no place.
fn Search.lift(edit self, index: Size) -> Cost? {
  window = try @chosen[index].take()
  @board.restart_turbine(@tasks[index].turbine, @stop_for(window))
  @board.crews[@tasks[index].crew].free(window)
  @steps += @board.hours
  @board.added_cost(@tasks[index].turbine, @stop_for(window))
}

// A dismantled turbine whose task gets no place stays stopped, so other tasks add nothing to it.
pub fn Search.leave_out(edit self, index: Size) {
  if @kind is :turbine_down {
    @board.stop_turbine(@tasks[index].turbine, Span { start: 0, end: @board.hours })
  }
}

// Returns none if the crew is busy.
fn Search.cost_of(self, task: Task, window: Span) -> Cost? {
  if @board.crews[task.crew].is_free(window) {
    @board.added_cost(task.turbine, @stop_for(window))
  } else {
    none
  }
}

// The least that a task could add to the board as it is.
data Floor { index: Size, turbine: Size, crew: Size, cost: Cost }

// Returns none if the crew is busy in all of the task's windows.
fn Search.floor_of(edit self, index: Size) -> Floor? {
  @steps += @tasks[index].windows.size
  task = @tasks[index]
  var least: Cost? = none
  for window in task.windows {
    cost = @cost_of(task, window) else continue
    if beats(cost, least) { least = cost }
  }

  Floor { index, turbine: task.turbine, crew: task.crew, cost: try least }
}

fn beats(cost: Cost, best: Cost?) -> Bool { cost < (best else return true) }

// The least that these tasks could add together. One crew's tasks can't share an hour, so their
// costs add up. Different crews on one turbine might share all of theirs, so only the dearest
// counts.
fn lower_bound(take floors: List<Floor>) -> Cost {
  floors.sort_by(floor => (floor.turbine, floor.crew))
  var total = Cost {}
  for on_turbine in floors.chunks_by(floor => floor.turbine) {
    var dearest = Cost {}
    for of_crew in on_turbine.chunks_by(floor => floor.crew) {
      var sum = Cost {}
      for floor in of_crew { sum = sum.plus(floor.cost) }
      if sum > dearest { dearest = sum }
    }

    total = total.plus(dearest)
  }

  total
}

// The best places that are known for a group, and their cost if each task has one.
type Attempt {
  group: List<Size>,
  last_step: Int,
  places: List<Span?>,
  cost: Cost?,
  is_improved: Bool = false,
  is_complete: Bool = true,
}

// Tries each way to place the rest of the group, unless it can't beat the best that's known.
// allow(may-not-terminate): each level places one more of the group, which has at most 500 tasks.
fn Search.branch(edit self, edit attempt: Attempt, spent: Cost) {
  var floors = List<Floor>()
  for index in attempt.group {
    if @chosen[index] is none { floors.push(@floor_of(index) else return) }
  }

  if not beats(spent.plus(lower_bound(floors)), attempt.cost) { return }

  // The dearest task has the most to lose, so it chooses first.
  next = floors.max_by(floor => floor.cost) else {
    attempt.places = attempt.group.map(index => @chosen[index])
    attempt.cost = spent
    attempt.is_improved = true
    return
  }

  elsewhere = spent.plus(lower_bound(floors.filter(floor => floor.turbine != next.turbine)))
  for (cost, window) in @options(next.index, elsewhere, attempt.cost) {
    if not beats(elsewhere.plus(cost), attempt.cost) { return }
    if @steps >= attempt.last_step {
      attempt.is_complete = false
      return
    }

    @place(next.index, window)
    @branch(edit attempt, spent.plus(cost))
    _ = @lift(next.index)
  }
}

// The windows that could beat `best` on top of `base`, with the cheapest and then the earliest
// first.
fn Search.options(edit self, index: Size, base: Cost, best: Cost?) -> List<(Cost, Span)> {
  task = @tasks[index]
  var options = List<(Cost, Span)>()
  for window in task.windows {
    cost = @cost_of(task, window) else continue
    if beats(base.plus(cost), best) { options.push((cost, window)) }
  }

  options.sort_by(option => option.0)
  @steps += task.windows.size + steps_to_sort * options.size
  options
}

const steps_to_sort = 10

// Dismantled tasks gain nothing by waiting, so only their order has to be chosen. This tries each
// order for those that are `left`. `places` has a window for each of the group, and for one that's
// left it's the first that it might still get, so no order from here on can beat `places` itself.
// allow(may-not-terminate): each level takes one from `left`, which has at most 500 tasks.
fn Search.try_orders(edit self, edit attempt: Attempt, places: [Span], left: [Size]) {
  cost = @cost_until_whole(attempt.group, places)
  if not attempt.is_beaten_by(cost, places) { return }

  soonest = left.min_by(at => places[at].end) else {
    attempt.places = places.map(window => some(window))
    attempt.cost = cost
    attempt.is_improved = true
    return
  }

  // A crew never waits for one task for so long that it could have done another.
  crew = @tasks[attempt.group[soonest]].crew
  for next in left {
    if @tasks[attempt.group[next]].crew != crew or places[next].start >= places[soonest].end {
      continue
    }

    if @steps >= attempt.last_step {
      attempt.is_complete = false
      return
    }

    rest = left.filter(at => at != next)
    moved = @put_behind(attempt.group, places, next, rest) else continue
    @try_orders(edit attempt, moved, rest)
  }
}

// Moves those of the rest that have the same crew as `next` to their first windows after it.
// Returns none if one of them has none.
fn Search.put_behind(
  edit self,
  group: [Size],
  places: [Span],
  next: Size,
  rest: [Size],
) -> List<Span>? {
  var moved = copy places
  for at in rest {
    if @tasks[group[at]].crew == @tasks[group[next]].crew and places[at].start < places[next].end {
      moved[at] = try @first_free(group[at], places[next].end)
    }
  }

  moved
}

fn Search.first_free(edit self, index: Size, from: Int) -> Span? {
  task = @tasks[index]
  later = task.windows[task.windows.partition_point(window => window.start < from)..]
  at = later.find_where(window => @board.crews[task.crew].is_free(window)) else later.size
  @steps += steps_to_sort + at
  later.get(at)
}

// Each turbine is charged once, up to the end of the last of its tasks.
fn Search.cost_until_whole(edit self, group: [Size], places: [Span]) -> Cost {
  @steps += steps_to_sort * group.size
  var ends = Map<Size, Int>(), total = Cost {}
  for at, index in group {
    edit end = ends.get_or_insert(@tasks[index].turbine, 0)
    end = max(end, places[at].end)
  }

  for turbine, end in ends {
    total = total.plus(@board.added_cost(turbine, Span { start: 0, end }))
  }

  total
}

// Between equal costs, the first task that differs has to start sooner.
fn Attempt.is_beaten_by(self, cost: Cost, places: [Span]) -> Bool {
  if @cost != some(cost) { return beats(cost, @cost) }
  for at, window in places {
    best = @places[at] else panic("a group that has a cost has places")
    if window != best { return window.start < best.start }
  }

  false
}

// `is_complete` says that nothing better was left untried.
pub data Outcome { is_improved: Bool, is_complete: Bool }

// Moves the group to the cheapest windows that can be found in about `max_steps`. If one of its
// tasks has no place, any windows for all of them are an improvement. Otherwise nothing moves.
pub fn Search.rearrange(edit self, indexes: [Size], max_steps: Int) -> Outcome {
  // Dismantled tasks break ties by their order in the group.
  group = if @kind is :turbine_down { indexes.sorted() } else { copy indexes }
  places = group.map(index => @chosen[index])
  var current: Cost? = Cost {}
  for index in group {
    saved = @lift(index)
    current = if current is some(sum) and saved is some(cost) { sum.plus(cost) } else { none }
  }

  var attempt = Attempt { group: copy group, last_step: @steps + max_steps, places, cost: current }
  match @kind {
    :waiting => @branch(edit attempt, Cost {})
    :turbine_down => {
      firsts = group.filter_map(index => @first_free(index, 0))
      if firsts.size == group.size {
        @try_orders(edit attempt, firsts, List.filled_by(group.size, at => Size(at)))
      }
    }
  }

  for at, index in group {
    if attempt.places[at] is some(window) { @place(index, window) }
  }

  Outcome { is_improved: attempt.is_improved, is_complete: attempt.is_complete }
}

// Gives an unplaced task its cheapest free window, and returns false if it has none.
pub fn Search.place_cheapest(edit self, index: Size) -> Bool {
  require @chosen[index] is none

  (_, window) = @options(index, Cost {}, none).first() else return false
  @place(index, window)
  true
}

// Moves all of a crew's tasks to these places, which it has to be free in. They're by task.
pub fn Search.reset_crew(edit self, crew: Size, places: [Span?]) {
  for index, place in places {
    if @tasks[index].crew != crew { continue }
    _ = @lift(index)
    if place is some(window) { @place(index, window) }
  }
}
