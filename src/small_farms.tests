// Farms that are small enough to try every plan for, and a plain way to do that.
import ./board { Board }
import ./hours { Span }
import ./search { Task }

const hour_count = 10

// Which of the two searches a farm is for.
pub type TaskKind = waiting | turbine_down

pub type Pick = Int where 0 <= it <= 1
pub type Price = Int where 0 <= it <= 9
pub type Start = Int where 0 <= it <= 6
pub type Length = Int where 1 <= it <= 4
pub type Windows = List<(Start, Length)> where 1 <= it.size <= 5
pub data SmallTask { turbine: Pick, crew: Pick, windows: Windows }
pub type SmallTasks = List<SmallTask> where 1 <= it.size <= 5
pub data SmallFarm { prices: [[Price; 10]; 2], listed: SmallTasks }

pub fn SmallFarm.tasks(self, kind: TaskKind) -> List<Task> {
  @listed.map(task => {
    var windows =
      task.windows.sorted().map(((start, length)) => Span { start, end: start + length })
    if kind is :turbine_down {
      for at in 1..windows.size { windows[at].end = max(windows[at].end, windows[at - 1].end) }
    }

    Task { turbine: task.turbine, crew: task.crew, windows }
  })
}

pub fn SmallFarm.board(self) -> Board {
  Board(hour_count, @prices.map(row => row.map(price => Int(price))), 2)
}

// The watt-hours and the hours that a plan loses, or none if a crew would be in two places.
pub fn SmallFarm.loss(self, kind: TaskKind, plan: [Span?]) -> (Int, Int)? {
  var stopped = Set<(Int, Int)>(), busy = Set<(Int, Int)>()
  for index, task in @listed {
    if kind is :turbine_down {
      for hour in 0..(plan[index]?.end else hour_count) { stopped.add((task.turbine, hour)) }
    }

    window = plan[index] else continue
    for hour in window.start..window.end {
      if not busy.add((task.crew, hour)) { return none }
      stopped.add((task.turbine, hour))
    }
  }

  (stopped.keys().sum(((turbine, hour)) => Int(@prices[turbine][hour])), stopped.size)
}

// The least loss of any plan that places just the wanted tasks, or none if there's no such plan.
pub fn SmallFarm.least_loss(self, kind: TaskKind, wanted: [Bool]) -> (Int, Int)? {
  var plans: List<List<Span?>> = [[]]
  for index, task in @tasks(kind) {
    choices: List<Span?> = if wanted[index] {
      task.windows.map(window => some(window))
    } else {
      [none]
    }

    plans = plans.flat_map(plan => choices.map(choice => plan + [choice]))
  }

  plans.filter_map(plan => @loss(kind, plan)).min()
}
