// Compares plans with a model that tries every time for every stage. The model is written from the
// rules in NOTES.md, and calls none of the planner's code.
import ./job { Shift, Stage }
import ./power { Point, Wind }

const hour_count = 9

type Pick = Int where 0 <= it <= 1
type Hours = Int where 1 <= it <= 2
type Speed = Int where 0 <= it <= 4

data SmallStage { hours: Hours, max_wind: Speed, can_pause: Bool }
data SmallJob { turbine: Pick, crew: Pick, first: SmallStage, second: SmallStage? }
type SmallJobs = List<SmallJob> where 1 <= it.size <= 3

// Hour 0 is in progress. `gaps` are the hours that have no forecast.
data World { winds: [Speed; 9], gaps: List<Speed>, jobs: SmallJobs }

fn SmallJob.stages(self) -> List<SmallStage> {
  if @second is some(second) { [@first, second] } else { [@first] }
}

fn World.wind(self, hour: Int) -> Int? {
  if hour >= hour_count or @gaps.any(gap => 2 * gap == hour) { none } else { @winds[hour] }
}

fn World.allows(self, stage: SmallStage, start: Int) -> Bool {
  for hour in start..start + stage.hours {
    if not (@wind(hour) is some(wind) and wind <= stage.max_wind) { return false }
  }

  true
}

fn World.choices(self, job: SmallJob) -> List<List<Int>> {
  var found = List<List<Int>>()
  for start in 1..hour_count {
    if not @allows(job.first, start) { continue }
    second = job.second else {
      found.push([start])
      continue
    }

    ready = start + job.first.hours
    for next in ready..hour_count {
      if @allows(second, next) and (next == ready or job.first.can_pause) {
        found.push([start, next])
      }
    }
  }

  found
}

// In kWh, or none if a crew would be in two places. T0 generates 100 kW for each m/s, and T1 200.
fn World.loss(self, times: [(SmallJob, List<Int>)]) -> Int? {
  var stopped = Set<(Int, Int)>(), busy = Set<(Int, Int)>()
  for (job, starts) in times {
    for hour in starts[0]..starts[starts.size - 1] + (job.second else job.first).hours {
      if not busy.add((job.crew, hour)) { return none }
      stopped.add((job.turbine, hour))
    }
  }

  stopped.keys().sum(((turbine, hour)) => (turbine + 1) * 100 * (@wind(hour) else 4))
}

fn World.least_loss(self, jobs: [SmallJob]) -> Int? {
  var plans: List<List<(SmallJob, List<Int>)>> = [[]]
  for job in jobs {
    choices = @choices(job)
    plans = plans.flat_map(plan => choices.map(starts => plan + [(job, starts)]))
  }

  plans.filter_map(plan => @loss(plan)).min()
}

fn World.real_plan(self) -> Plan {
  var open = Map<Text, Job>(), tables = Map<Text, PowerTable>()
  for index, job in @jobs {
    stages = job.stages().map(stage => Stage {
      name: "work",
      hours: stage.hours,
      max_wind: Wind(stage.max_wind),
      can_pause_after: stage.can_pause,
    })

    (turbine, crew, shift) = ("T{job.turbine}", "C{job.crew}", Shift { from: 0, until: 24 })
    open["{index}"] = Job { turbine, crew, title: "Repair", stages, shift }
  }

  tables["T0"] = [Point { wind: 0, kw: 0 }, Point { wind: 4, kw: 400 }]
  tables["T1"] = [Point { wind: 0, kw: 0 }, Point { wind: 4, kw: 800 }]
  winds = List.filled_by(hour_count, hour => @wind(hour).map(speed => Wind(speed)))
  make_plan(open, tables, Forecast { first: 0, winds }, 0)
}

test "a plan places the oldest jobs that fit, at the times that lose the least" (world: World) {
  plan = world.real_plan()
  var placed = List<SmallJob>(), times = List<(SmallJob, List<Int>)>()
  for index, job in world.jobs {
    if world.least_loss(placed + [job]) is none {
      reason: Obstacle = if world.choices(job).is_empty() { :no_window } else { :crew_busy }
      expect plan.unplaced.get("{index}") == some(reason)
      continue
    }

    starts = plan.proposals.get("{index}") else panic("job {index} could have been placed")
    expect world.choices(job).has(starts)
    placed.push(job)
    times.push((job, starts))
  }

  expect plan.is_optimal and plan.proposals.size == placed.size
  expect world.loss(times) == world.least_loss(placed)
}
