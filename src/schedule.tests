import ./small_farms { SmallFarm }

// Each task is placed if that's possible along with the more urgent ones that are.
fn should_be_placed(kind: Kind, farm: SmallFarm) -> List<Bool> {
  var wanted = List.filled(farm.listed.size, false)
  for index in 0..wanted.size {
    wanted[index] = true
    if farm.least_loss(kind, wanted) is none { wanted[index] = false }
  }

  wanted
}

// Returns whether the schedule says that it's optimal.
fn check_schedule(kind: Kind, farm: SmallFarm, max_steps: Int) -> Bool {
  found = schedule(kind, farm.tasks(kind), farm.board(), max_steps)
  for index, task in farm.tasks(kind) {
    if found.chosen[index] is some(window) { expect task.windows.has(window) }
  }

  expect found.chosen[0] is not none and farm.loss(kind, found.chosen) is not none
  if found.is_optimal {
    wanted = should_be_placed(kind, farm)
    expect found.chosen.map(window => window is not none) == wanted
    expect farm.loss(kind, found.chosen) == farm.least_loss(kind, wanted)
  }

  found.is_optimal
}

test "a small farm gets the best of all plans" (farm: SmallFarm) {
  expect check_schedule(each(Kind.all), farm, 1_000_000_000)
}

test "with few steps, a plan is still possible, and is only called optimal if it is" (
  farm: SmallFarm,
) {
  kind = each(Kind.all)
  for max_steps in [0, 100, 400, 1500, 6000] { _ = check_schedule(kind, farm, max_steps) }
}
