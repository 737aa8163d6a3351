// The search for tasks whose turbines are stopped already, and stay so until their windows end.
// Those gain nothing by waiting, so only their order has to be chosen.
part of search

// None of such a task's windows may end before an earlier one does.
pub data TurbineDown {}

pub TurbineDown is Kind {
  fn stop_for(window: Span) -> Span { Span { start: 0, end: window.end } }

  fn stop_if_left_out(hours: Size) -> Span? { Span { start: 0, end: hours } }

  // A window that starts sooner costs the turbine nothing more.
  fn narrow(edit _windows: List<Span>) {}

  fn rearrange(edit search: Search<TurbineDown>, group: [Size], max_steps: Int) -> Outcome {
    // Ties are broken by the order in the group, so the most urgent has to be first.
    var attempt = search.begin_attempt(group.sorted(), max_steps)
    firsts = attempt.group.filter_map(index => next_free_window(edit search, index, 0))
    if firsts.size == group.size {
      try_orders(edit search, edit attempt, firsts, List.filled_by(group.size, at => Size(at)))
    }

    search.end_attempt(attempt)
  }
}

// Tries each order for the tasks that are `left`. `places` has a window for each of the group, and
// for one that's left it's the first that it might still get, so no order from here on can beat
// `places` itself.
// allow(may-not-terminate): each level takes one from `left`, which has at most 500 tasks.
fn try_orders(
  edit search: Search<TurbineDown>,
  edit attempt: Attempt,
  places: [Span],
  left: [Size],
) {
  cost = cost_until_whole(edit search, attempt.group, places)
  if not attempt.is_beaten_by(cost, places) { return }

  soonest = left.min_by(at => places[at].end) else {
    attempt.places = places.map(window => some(window))
    attempt.cost = cost
    attempt.is_improved = true
    return
  }

  // A crew never waits for one task for so long that it could have done another.
  crew = search.tasks[attempt.group[soonest]].crew
  for next in left {
    if search.tasks[attempt.group[next]].crew != crew or places[next].start >= places[soonest].end {
      continue
    }

    if search.steps >= attempt.last_step {
      attempt.is_complete = false
      return
    }

    rest = left.filter(at => at != next)
    moved = put_behind(edit search, attempt.group, places, next, rest) else continue
    try_orders(edit search, edit attempt, moved, rest)
  }
}

// Moves those of the rest that have the same crew as `next` to their first windows after it.
// Returns none if one of them has none.
fn put_behind(
  edit search: Search<TurbineDown>,
  group: [Size],
  places: [Span],
  next: Size,
  rest: [Size],
) -> List<Span>? {
  var moved = copy places
  for at in rest {
    if search.tasks[group[at]].crew == search.tasks[group[next]].crew
        and places[at].start < places[next].end {
      moved[at] = try next_free_window(edit search, group[at], places[next].end)
    }
  }

  moved
}

fn next_free_window(edit search: Search<TurbineDown>, index: Size, from: Int) -> Span? {
  task = search.tasks[index]
  later = task.windows[task.windows.partition_point(window => window.start < from)..]
  at = later.find_where(window => search.board.crews[task.crew].is_free(window)) else later.size
  search.steps += steps_to_sort + at
  later.get(at)
}

// Each turbine is charged once, up to the end of the last of its tasks.
fn cost_until_whole(edit search: Search<TurbineDown>, group: [Size], places: [Span]) -> Cost {
  search.steps += steps_to_sort * group.size
  var ends = Map<Size, Int>(), total = Cost {}
  for at, index in group {
    edit end = ends.get_or_insert(search.tasks[index].turbine, 0)
    end = max(end, places[at].end)
  }

  for turbine, end in ends {
    total = total.plus(search.board.added_cost(turbine, Span { start: 0, end }))
  }

  total
}

// Between equal costs, the first task that differs has to start sooner.
fn Attempt.is_beaten_by(self, cost: Cost, places: [Span]) -> Bool {
  if @cost != some(cost) { return beats(cost, @cost) }
  for at, window in places {
    best = @places[at] else panic("a group that has a cost has places")
    if window != best { return window.start < best.start }
  }

  false
}
