import ./small_farms { SmallFarm, TaskKind }

fn check_complete_search<K: Kind>(kind: TaskKind, farm: SmallFarm) {
  var search = Search<K>(farm.tasks(kind), farm.board())
  everyone = List.filled_by(search.tasks.size, index => Size(index))
  outcome = search.rearrange(everyone, 1_000_000_000)
  least = farm.least_loss(kind, List.filled(everyone.size, true))
  expect outcome == Outcome { is_improved: least is not none, is_complete: true }
  expect search.chosen.all(window => (window is none) == (least is none))
  if least is not none { expect farm.loss(kind, search.chosen) == least }

  found = copy search.chosen
  expect not search.rearrange(everyone, 1_000_000_000).is_improved and search.chosen == found
}

test "a complete search finds the least loss, or that there's no plan" (farm: SmallFarm) {
  check_complete_search<Waiting>(:waiting, farm)
  check_complete_search<TurbineDown>(:turbine_down, farm)
}

fn search_with_no_steps<K: Kind>() -> Outcome {
  task = Task { turbine: 0, crew: 0, windows: [Span { start: 0, end: 1 }] }
  var search = Search<K>([task], Board(1, [[5]], 1))
  search.rearrange([0], 0)
}

test "a search that runs out of steps says so" {
  cut_short = Outcome { is_improved: false, is_complete: false }
  expect search_with_no_steps<Waiting>() == cut_short
  expect search_with_no_steps<TurbineDown>() == cut_short
}
