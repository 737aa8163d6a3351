// Proposes times for every open job that has no sound booking. Sound bookings stay where they are.
import ./board { Board }
import ./breakdown { Breakdown }
import ./fit { tightest }
import ./forecast { Forecast }
import ./hours { Hour, Span }
import ./job { Job, span_of }
import ./power { PowerTable }
import ./resume { due_hour, due_run, urgency }
import ./schedule { schedule }
import ./search { Kind, Task }
import ./stops { Period, broken_hours, hourly_loss, sound_span, stopped_hours }
import ./turns { Turn, take_turns }
import ./windows { is_too_late, starts_in, windows_after_any_wait, windows_for }

// This takes about a quarter of a second, and up to a second more if crews have more jobs than fit.
// Dismantled and waiting jobs have as many each.
const search_steps = 50_000_000

pub type Obstacle = no_window | too_late | crew_busy

// The maps are by job id, and the first two have the most urgent first.
pub data Plan {
  proposals: Map<Text, List<Hour>> = Map(),
  unplaced: Map<Text, Obstacle> = Map(),
  delayed_by: Map<Text, List<Text>> = Map(),  // For repairs and jobs that are under way.
  is_optimal: Bool = true,
}

// Gives the search its numbers for turbines, crews and hours.
type Numbering {
  first_hour: Hour,
  turbines: Map<Text, Size> = Map(),
  crews: Map<Text, Size> = Map(),
}

fn Numbering.new(open: Map<Text, Job>, now: Hour) -> Numbering {
  var numbers = Numbering { first_hour: now + 1 }
  for _, job in open {
    _ = numbers.turbines.get_or_insert(job.turbine, numbers.turbines.size)
    _ = numbers.crews.get_or_insert(job.crew, numbers.crews.size)
  }

  numbers
}

fn Numbering.turbine(self, job: Job) -> Size {
  @turbines.get(job.turbine) else panic("it's numbered")
}

fn Numbering.crew(self, job: Job) -> Size { @crews.get(job.crew) else panic("it's numbered") }

// The board begins at the next hour, so this leaves out any part that has begun.
fn Numbering.on_board(self, span: Span) -> Span {
  Span { start: max(span.start - @first_hour, 0), end: max(span.end - @first_hour, 0) }
}

fn Numbering.off_board(self, span: Span) -> Span {
  Span { start: span.start + @first_hour, end: span.end + @first_hour }
}

fn empty_board(numbers: Numbering, tables: Map<Text, PowerTable>, forecast: Forecast) -> Board {
  hours = max(forecast.end() - numbers.first_hour, 0)
  prices = numbers.turbines.map((turbine, _) => {
    points = tables.get(turbine) else panic("each job's turbine has a power table")
    List.filled_by(hours, at => hourly_loss(points, forecast, numbers.first_hour + at).units)
  })

  Board(hours, prices, numbers.crews.size)
}

// A broken turbine that has no repair is stopped whatever the plan is.
fn stop_unrepaired(edit board: Board, numbers: Numbering, broken: [Text], open: Map<Text, Job>) {
  repaired = Set.of(open.filter_map((_, job) => if job.is_repair { job.turbine } else { none }))
  for turbine in broken {
    number = numbers.turbines.get(turbine) else continue
    if not repaired.has(turbine) {
      board.stop_turbine(number, Span { start: 0, end: board.hours })
    }
  }
}

// Marks the hours that a job stops its turbine for, as it's booked now. A repair's include the wait
// for it.
fn mark_stop(edit board: Board, numbers: Numbering, job: Job, forecast: Forecast, now: Hour) {
  period = Period { from: now }
  stopped: Span? = if job.is_repair {
    // The board has no past hours, so it doesn't matter when the turbine broke.
    broken_hours(Breakdown { turbine: job.turbine, since: now }, job, forecast, now, period)
  } else {
    stopped_hours(job, forecast, now, period)
  }

  if stopped is some(stop) {
    board.stop_turbine(numbers.turbine(job), numbers.on_board(stop))
  }
}

fn obstacle(job: Job, windows: [Span], now: Hour) -> Obstacle {
  if not windows.is_empty() { return :crew_busy }
  if is_too_late(job, now) { :too_late } else { :no_window }
}

// A stage that's being worked on, and could go on, is never begun again.
fn without_breaking_off(windows: [Span], now: Hour) -> [Span] {
  if windows.first() is some(first) and first.start <= now { windows[..1] } else { windows }
}

// `windows` are the job's own.
fn turn_for(job: Job, windows: [Span], numbers: Numbering, forecast: Forecast, now: Hour) -> Turn {
  Turn {
    urgency: urgency(job, forecast, now),
    windows: without_breaking_off(windows, now).map(window => numbers.on_board(window)),
    after_any_wait: windows_after_any_wait(job, forecast, now)
      .map(window => numbers.on_board(window)),
    old_booking: job.booked_span().map(span => numbers.on_board(span)),
    due_run: due_run(job, forecast, now).map(span => numbers.on_board(span)),
  }
}

// Proposes its crew's first free window for each of these jobs, which have the most urgent first,
// and marks the hours that they take.
fn Plan.add_first_free(
  edit self,
  jobs: [(Text, Job)],
  edit board: Board,
  numbers: Numbering,
  forecast: Forecast,
  now: Hour,
) {
  windows = jobs.map(((_, job)) => windows_for(job, forecast, now))
  var chosen = List<Span?>.filled(jobs.size, none)
  for crew, indexes in List
      .filled_by(jobs.size, index => index)
      .group_by(it => numbers.crew(jobs[it].1)) {
    turns = indexes.map(it => turn_for(jobs[it].1, windows[it], numbers, forecast, now))
    for at, window in take_turns(turns, edit board.crews[crew]) { chosen[indexes[at]] = window }
  }

  for index, (id, job) in jobs {
    var resumed = copy job
    match chosen[index] {
      some(given) => {
        // The board leaves out any part of a window that has begun.
        window = windows[index].first_where(it => numbers.on_board(it) == given)
          else panic("a job is given one of its own windows")
        starts = starts_in(job, forecast, window, now)
        resumed.book(starts)
        @proposals[id] = starts
      }
      none => @unplaced[id] = obstacle(job, windows[index], now)
    }

    mark_stop(edit board, numbers, resumed, forecast, now)
  }
}

// Proposes the times that lose the least between these jobs, around what's on the board. If they
// don't all fit, the first in the list are kept.
fn Plan.add_cheapest(
  edit self,
  kind: Kind,
  jobs: [(Text, Job)],
  take board: Board,
  numbers: Numbering,
  forecast: Forecast,
  now: Hour,
) {
  tasks = jobs.map(((_, job)) => Task {
    turbine: numbers.turbine(job),
    crew: numbers.crew(job),
    windows: windows_for(job, forecast, now).map(window => numbers.on_board(window)),
  })

  found = schedule(kind, tasks, board, search_steps)
  for index, (id, job) in jobs {
    match found.chosen[index] {
      some(window) => @proposals[id] = starts_in(job, forecast, numbers.off_board(window), now)
      none => @unplaced[id] = obstacle(job, tasks[index].windows, now)
    }
  }

  if not found.is_optimal { @is_optimal = false }
}

// The hours that a job's sound booking holds its crew for.
data Held { job: Text, crew: Text, span: Span }

// The jobs that hold a job's crew in the window that would end it soonest, earliest first.
fn in_the_way(job: Job, bookings: [Held], forecast: Forecast, now: Hour) -> List<Text> {
  window = tightest(windows_for(job, forecast, now)).first() else return []
  bookings
    .filter(held => held.crew == job.crew and held.span.overlaps(window))
    .sorted_by(held => held.span.start)
    .map(held => held.job)
}

// `open` has the oldest job first, which breaks ties in urgency. `broken` has turbines' ids, and
// `tables` is by turbine.
pub fn make_plan(
  open: Map<Text, Job>,
  broken: [Text],
  tables: Map<Text, PowerTable>,
  forecast: Forecast,
  now: Hour,
) -> Plan {
  numbers = Numbering(open, now)
  var board = empty_board(numbers, tables, forecast), plan = Plan {}
  stop_unrepaired(edit board, numbers, broken, open)

  var bookings = List<Held>()
  var going_on = List<(Text, Job)>()
  var dismantled = List<(Text, Job)>()
  var waiting = List<(Text, Job)>()
  for id, job in open {
    if sound_span(job, forecast, now) is some(booked) {
      mark_stop(edit board, numbers, job, forecast, now)
      board.crews[numbers.crew(job)].hold(numbers.on_board(booked))
      bookings.push(Held { job: id, crew: job.crew, span: booked })
    } else if job.is_at_work(now) or due_hour(job, forecast, now) is not none {
      going_on.push((id, job))
    } else if job.is_under_way() or job.is_repair {
      // A repair is planned as a dismantled job is, since its turbine too is stopped until it ends.
      dismantled.push((id, job))
    } else {
      waiting.push((id, job))
    }
  }

  for (id, job) in going_on + dismantled {
    plan.delayed_by[id] = in_the_way(job, bookings, forecast, now)
  }

  going_on.sort_by(((_, job)) => urgency(job, forecast, now))
  plan.add_first_free(going_on, edit board, numbers, forecast, now)

  plan.add_cheapest(:dismantled, dismantled, board, numbers, forecast, now)
  for (id, job) in dismantled {
    var resumed = copy job
    if plan.proposals.get(id) is some(starts) {
      resumed.book(starts)
      board.crews[numbers.crew(job)].hold(numbers.on_board(span_of(job.stages, starts)))
    }

    mark_stop(edit board, numbers, resumed, forecast, now)
  }

  waiting.sort_by(((_, job)) => job.finish_by else Int.max_value())
  plan.add_cheapest(:waiting, waiting, board, numbers, forecast, now)
  plan
}
