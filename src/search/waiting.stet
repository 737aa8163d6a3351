// The search for tasks whose turbines run until their windows begin. It tries each window for each
// task.
part of search

pub data Waiting {}

pub Waiting is Kind {
  fn stop_for(window: Span) -> Span { window }

  fn stop_if_left_out(_hours: Size) -> Span? { none }

  // A window that has another inside it only stops the turbine for longer.
  fn narrow(edit windows: List<Span>) { windows = tightest(windows) }

  fn rearrange(edit search: Search<Waiting>, group: [Size], max_steps: Int) -> Outcome {
    var attempt = search.begin_attempt(copy group, max_steps)
    try_windows(edit search, edit attempt, Cost {})
    search.end_attempt(attempt)
  }
}

// Tries each way to place the rest of the group, unless it can't beat the best that's known.
// allow(may-not-terminate): each level places one more of the group, which has at most 500 tasks.
fn try_windows(edit search: Search<Waiting>, edit attempt: Attempt, spent: Cost) {
  var floors = List<Floor>()
  for index in attempt.group {
    if search.chosen[index] is none { floors.push(floor_of(edit search, index) else return) }
  }

  if not beats(spent.plus(lower_bound(floors)), attempt.cost) { return }

  // The dearest task has the most to lose, so it chooses first.
  next = floors.max_by(floor => floor.cost) else {
    attempt.places = attempt.group.map(index => search.chosen[index])
    attempt.cost = spent
    attempt.is_improved = true
    return
  }

  elsewhere = spent.plus(lower_bound(floors.filter(floor => floor.turbine != next.turbine)))
  for (cost, window) in search.options(next.index, elsewhere, attempt.cost) {
    if not beats(elsewhere.plus(cost), attempt.cost) { return }
    if search.steps >= attempt.last_step {
      attempt.is_complete = false
      return
    }

    search.place(next.index, window)
    try_windows(edit search, edit attempt, spent.plus(cost))
    _ = search.lift(next.index)
  }
}

// The least that a task could add to the board as it is.
data Floor { index: Size, turbine: Size, crew: Size, cost: Cost }

// Returns none if the crew is busy in all of the task's windows.
fn floor_of(edit search: Search<Waiting>, index: Size) -> Floor? {
  search.steps += search.tasks[index].windows.size
  task = search.tasks[index]
  var least: Cost? = none
  for window in task.windows {
    cost = search.cost_of(task, window) else continue
    if beats(cost, least) { least = cost }
  }

  Floor { index, turbine: task.turbine, crew: task.crew, cost: try least }
}

// The least that these tasks could add together. One crew's tasks can't share an hour, so their
// costs add up. Different crews on one turbine might share all of theirs, so only the dearest
// counts.
fn lower_bound(take floors: List<Floor>) -> Cost {
  floors.sort_by(floor => (floor.turbine, floor.crew))
  var total = Cost {}
  for on_turbine in floors.chunks_by(floor => floor.turbine) {
    var dearest = Cost {}
    for of_crew in on_turbine.chunks_by(floor => floor.crew) {
      var sum = Cost {}
      for floor in of_crew { sum = sum.plus(floor.cost) }
      if sum > dearest { dearest = sum }
    }

    total = total.plus(dearest)
  }

  total
}
