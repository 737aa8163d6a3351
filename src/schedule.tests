import ./small_farms { SmallFarm }

// Each task is placed if that's possible along with the more urgent ones that are.
fn should_be_placed(farm: SmallFarm) -> List<Bool> {
  var wanted = List.filled(farm.listed.size, false)
  for index in 0..wanted.size {
    wanted[index] = true
    if farm.least_loss(wanted) is none { wanted[index] = false }
  }

  wanted
}

// Returns whether the schedule says that it's optimal.
fn check_schedule(farm: SmallFarm, max_steps: Int) -> Bool {
  found = schedule(farm.tasks(), farm.board(), max_steps)
  for index, task in farm.tasks() {
    if found.chosen[index] is some(window) { expect task.windows.has(window) }
  }

  expect found.chosen[0] is not none and farm.loss(found.chosen) is not none
  if found.is_optimal {
    wanted = should_be_placed(farm)
    expect found.chosen.map(window => window is not none) == wanted
    expect farm.loss(found.chosen) == farm.least_loss(wanted)
  }

  found.is_optimal
}

test "a small farm gets the best of all plans" (farm: SmallFarm) {
  expect check_schedule(farm, 1_000_000_000)
}

test "with few steps, a plan is still possible, and is only called optimal if it is" (
  farm: SmallFarm,
) {
  for max_steps in [0, 100, 400, 1500, 6000] { _ = check_schedule(farm, max_steps) }
}
