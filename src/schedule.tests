import random
import ./search { TurbineDown, Waiting }
import ./small_farms { SmallFarm, TaskKind }

fn schedule_as(kind: TaskKind, tasks: List<Task>, board: Board, max_steps: Int) -> Schedule {
  match kind {
    :waiting => schedule<Waiting>(tasks, board, max_steps)
    :turbine_down => schedule<TurbineDown>(tasks, board, max_steps)
  }
}

// Each task is placed if that's possible along with the more urgent ones that are.
fn should_be_placed(kind: TaskKind, farm: SmallFarm) -> List<Bool> {
  var wanted = List.filled(farm.listed.size, false)
  for index in 0..wanted.size {
    wanted[index] = true
    if farm.least_loss(kind, wanted) is none { wanted[index] = false }
  }

  wanted
}

// Returns whether the schedule says that it's optimal.
fn check_schedule(kind: TaskKind, farm: SmallFarm, max_steps: Int) -> Bool {
  found = schedule_as(kind, farm.tasks(kind), farm.board(), max_steps)
  for index, task in farm.tasks(kind) {
    if found.chosen[index] is some(window) { expect task.windows.has(window) }
  }

  expect found.chosen[0] is not none and farm.loss(kind, found.chosen) is not none
  if found.is_optimal {
    wanted = should_be_placed(kind, farm)
    expect found.chosen.map(window => window is not none) == wanted
    expect farm.loss(kind, found.chosen) == farm.least_loss(kind, wanted)
  }

  found.is_optimal
}

test "a small farm gets the best of all plans" (farm: SmallFarm) {
  expect check_schedule(each(TaskKind.all), farm, 1_000_000_000)
}

test "with few steps, a plan is still possible, and is only called optimal if it is" (
  farm: SmallFarm,
) {
  kind = each(TaskKind.all)
  for max_steps in [0, 100, 400, 1500, 6000] { _ = check_schedule(kind, farm, max_steps) }
}

// A farm that has more work than hours, and too much of it to try every plan.
data CrowdedFarm { prices: List<List<Int>>, tasks: List<Task> }

const hour_count = 48
const crew_count = 3

// As with a job that may pause, a task's windows that start at different hours can end in the same.
fn crowded_farm(edit rng: random.Rng) -> CrowdedFarm {
  prices = List.filled_by(6, _ => List.filled_by(hour_count, _ => rng.below(10)))
  tasks = List.filled_by(20 + rng.below(40), _ => {
    (length, ends_on, gaps) = (1 + rng.below(4), 1 + rng.below(3), rng.below(8))
    var windows = List<Span>()
    for start in 0..hour_count - 6 {
      if rng.below(8) >= gaps {
        windows.push(Span { start, end: (start + length).round_up(ends_on) })
      }
    }

    Task { turbine: rng.below(prices.size), crew: rng.below(crew_count), windows }
  })

  CrowdedFarm { prices, tasks }
}

// Every crew is booked already for two hours in the middle.
const booked = Span { start: 20, end: 22 }

// Which of a crew's tasks are placed, with the most urgent first.
fn CrowdedFarm.kept(self, kind: TaskKind, max_steps: Int) -> List<List<Bool>> {
  var board = Board(hour_count, @prices, crew_count)
  for crew in 0..crew_count { board.crews[crew].hold(booked) }

  chosen = schedule_as(kind, @tasks, board, max_steps).chosen
  var kept = List.filled(crew_count, List<Bool>())
  var taken = List<List<Span>>.filled(crew_count, [booked])
  for index, task in @tasks {
    kept[task.crew].push(chosen[index] is not none)
    window = chosen[index] else continue
    expect task.windows.has(window) and not taken[task.crew].any(span => span.overlaps(window))
    taken[task.crew].push(window)
  }

  kept
}

fn CrowdedFarm.with_only(self, crew: Int) -> CrowdedFarm {
  CrowdedFarm { prices: @prices, tasks: @tasks.filter(task => task.crew == crew) }
}

fn CrowdedFarm.kept_by_earliest_windows(self, crew: Int) -> List<Bool> {
  var taken: List<Span> = [booked], kept = List<Bool>()
  for task in @with_only(crew).tasks {
    free = task.windows.first_where(window => not taken.any(span => span.overlaps(window)))
    kept.push(free is not none)
    if free is some(window) { taken.push(window) }
  }

  kept
}

fn for_crowded_farms(check: fn(CrowdedFarm, TaskKind, Int)) {
  var rng = random.new(1)
  for _ in 0..25 {
    farm = crowded_farm(edit rng)
    for kind in TaskKind.all {
      for max_steps in [0, 20_000, 300_000] { check(farm, kind, max_steps) }
    }
  }
}

test "a crew keeps its tasks at least as well as by giving each in turn its earliest free window" {
  for_crowded_farms((farm, kind, max_steps) => {
    for crew, kept in farm.kept(kind, max_steps) {
      expect kept >= farm.kept_by_earliest_windows(crew)
    }
  })
}

test "the same tasks are kept whatever the hours cost" {
  for_crowded_farms((farm, kind, max_steps) => {
    windless = CrowdedFarm { ..farm, prices: farm.prices.map(row => row.map(_ => 0)) }
    expect farm.kept(kind, max_steps) == windless.kept(kind, max_steps)
  })
}

test "a crew keeps the same tasks whatever the other crews have" {
  for_crowded_farms((farm, kind, max_steps) => {
    for crew, kept in farm.kept(kind, max_steps) {
      expect kept == farm.with_only(crew).kept(kind, max_steps)[crew]
    }
  })
}
