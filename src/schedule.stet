// Chooses windows for a whole farm's tasks. Trying every plan can take for ever, so this makes a
// good one by small moves, and then spends the steps that are left on trying to beat it. No move
// adds or drops a task.
import ./board { Board }
import ./fit { Fit, fit }
import ./hours { Span }
import ./search { Kind, Search, Task }

// `is_optimal` says that no other windows for the placed tasks lose less, and that each of the rest
// could only be placed by leaving out a more urgent one.
pub data Schedule { chosen: List<Span?>, is_optimal: Bool }

// How a schedule's steps are shared out. The last three count from its start, so each stage has
// whatever the one before didn't use.
data Budget { fit_per_task: Int, per_move: Int, admit_until: Int, improve_until: Int, total: Int }

fn Budget.new(total: Int) -> Budget {
  Budget {
    // Deciding which tasks are kept takes steps of its own. Each of the farm's 500 tasks brings its
    // crew a share, so that no crew can use up another's.
    fit_per_task: total / 500,

    // A hard move mustn't starve the others.
    per_move: total / 50,

    // The first places only have to be possible, so at least half is left for making them cheaper.
    admit_until: total / 2,

    // Only a search of whole groups can show that a plan is optimal, so a quarter is left for that.
    improve_until: total * 3 / 4,
    total,
  }
}

// The tasks are in order of urgency. Which of them are kept is settled before any price is looked
// at.
pub fn schedule<K: Kind>(take tasks: List<Task>, take board: Board, max_steps: Int) -> Schedule {
  budget = Budget(max_steps)
  fitted = fit_each_crew(tasks, board, budget.fit_per_task)
  for edit task in tasks { K.narrow(edit task.windows) }

  var search = Search<K>(tasks, board), is_optimal = fitted.is_sure
  for index, place in fitted.places {
    if place is none {
      search.leave_out(index)
    } else if search.chosen[index] is none and not admit(edit search, index, budget) {
      // The cheap places have left no room, so the crew starts from those that are known to fit.
      search.reset_crew(search.tasks[index].crew, fitted.places)
    }
  }

  improve(edit search, budget)

  // Small groups go first, and leave their unused steps to the large ones.
  groups = independent_groups(search).sorted_by(group => group.size)
  for done, group in groups {
    share = (budget.total - search.steps) / (groups.size - done)
    if group.size > 1 and not search.rearrange(group, share).is_complete { is_optimal = false }
  }

  Schedule { chosen: search.chosen, is_optimal }
}

fn fit_each_crew(tasks: [Task], board: Board, steps_per_task: Int) -> Fit {
  var all = Fit { places: List.filled(tasks.size, none) }
  for crew, indexes in List.filled_by(tasks.size, index => index).group_by(it => tasks[it].crew) {
    free = indexes.map(index => tasks[index].windows.filter(it => board.crews[crew].is_free(it)))
    found = fit(free, steps_per_task)
    for at, index in indexes { all.places[index] = found.places[at] }

    if not found.is_sure { all.is_sure = false }
  }

  all
}

fn placed_where<K: Kind>(search: Search<K>, is_wanted: fn(Task) -> Bool) -> List<Size> {
  var found = List<Size>()
  for index, task in search.tasks {
    if search.chosen[index] is not none and is_wanted(task) { found.push(index) }
  }

  found
}

// Finds a task a cheap place, and moves its crew's other tasks if it has to. Returns false if it
// finds none in time.
fn admit<K: Kind>(edit search: Search<K>, index: Size, budget: Budget) -> Bool {
  if search.place_cheapest(index) { return true }

  crew = search.tasks[index].crew
  others = placed_where(search, task => task.crew == crew)
  for other in others {
    if search.steps >= budget.admit_until { return false }
    if search.rearrange([index, other], budget.per_move).is_improved { return true }
  }

  search.rearrange(others + [index], budget.per_move).is_improved
}

fn are_linked(task: Task, other: Task) -> Bool {
  task.turbine == other.turbine or task.crew == other.crew
}

// Moves each turbine's tasks together, and each pair that shares a crew or a turbine. When that
// gains nothing more, it lets a third task move with each pair.
fn improve<K: Kind>(edit search: Search<K>, budget: Budget) {
  placed = placed_where(search, _ => true)
  var pairs = List<List<Size>>()
  for at, index in placed {
    for other in placed[..at] {
      if are_linked(search.tasks[index], search.tasks[other]) { pairs.push([other, index]) }
    }
  }

  moves = placed.group_by(index => search.tasks[index].turbine).values() + pairs
  loop {
    if try_moves(edit search, moves, budget) { continue }
    var is_improved = false
    for pair in pairs {
      if search.steps >= budget.improve_until { return }
      triples = placed
        .filter(third => third > pair[0] and third != pair[1])
        .filter(third => pair.any(index => are_linked(search.tasks[index], search.tasks[third])))
        .map(third => pair + [third])
      if try_moves(edit search, triples, budget) { is_improved = true }
    }

    if not is_improved { return }
  }
}

// Returns whether any of the moves gained something.
fn try_moves<K: Kind>(edit search: Search<K>, moves: [List<Size>], budget: Budget) -> Bool {
  var is_improved = false
  for group in moves {
    if search.steps >= budget.improve_until { break }
    if search.rearrange(group, budget.per_move).is_improved { is_improved = true }
  }

  is_improved
}

// Splits the placed tasks into groups that have no turbine or crew in common.
fn independent_groups<K: Kind>(search: Search<K>) -> List<List<Size>> {
  var groups = List<List<Size>>(), left = placed_where(search, _ => true)
  while left.pop() is some(first) {
    var group: List<Size> = [first], visited = 0
    while visited < group.size {
      task = search.tasks[group[visited]]
      group.append(left.filter(other => are_linked(task, search.tasks[other])))
      left.retain(other => not are_linked(task, search.tasks[other]))
      visited += 1
    }

    groups.push(group.sorted())
  }

  groups
}
