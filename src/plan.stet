// Proposes times for every open job that has no sound booking. Sound bookings stay where they are.
import ./board { Board }
import ./booking { is_sound }
import ./breakdown { Breakdown }
import ./forecast { Forecast }
import ./hours { Hour, Span, tightest }
import ./job { Job }
import ./power { PowerTable }
import ./resume { due_hour, due_run, urgency }
import ./schedule { schedule }
import ./search { Kind, Task, TurbineDown, Waiting }
import ./stops { Downtime, Period, broken_hours, hourly_loss, stopped_hours }
import ./turns { Turn, take_turns }
import ./windows { is_too_late, starts_in, windows_after_any_wait, windows_for }

// This takes about a quarter of a second, and up to a second more if crews have more jobs than fit.
// Each of the two groups that are searched has as many.
const search_steps = 50_000_000

pub type Obstacle = no_window | too_late | crew_busy

// The maps are by job id, and the first two have the most urgent first.
pub data Plan {
  proposals: Map<Text, List<Hour>> = Map(),
  unplaced: Map<Text, Obstacle> = Map(),
  delayed_by: Map<Text, List<Text>> = Map(),  // For jobs that keep a turbine down.
  is_optimal: Bool = true,
}

// A plan takes these in order, and fits each around the ones before it. The last three have no
// sound booking. A job that's `going_on` is being worked on or is due.
type Group = sound | going_on | turbine_down | waiting

fn group_of(job: Job, forecast: Forecast, now: Hour) -> Group {
  if is_sound(job, forecast, now) { return :sound }
  if job.is_at_work(now) or due_hour(job, forecast, now) is not none { return :going_on }
  if job.keeps_turbine_down() { :turbine_down } else { :waiting }
}

// Within a group, a lower rank is more urgent.
fn Group.rank(self, job: Job, forecast: Forecast, now: Hour) -> Hour {
  match self {
    :going_on => urgency(job, forecast, now)
    :waiting => job.finish_by else Int.max_value()
    :sound | :turbine_down => 0
  }
}

// An open job, with the board's numbers for its turbine and its crew.
data Entry { id: Str, job: read Job, group: Group, rank: Hour, turbine: Size, crew: Size }

data SoundBooking { job: Text, crew: Size, span: Span }

// A plan as it's being made. The board has the hours that its jobs have taken so far.
type Draft {
  forecast: read Forecast,
  now: Hour,
  board: Board,
  sound_bookings: List<SoundBooking> = [],
  plan: Plan = Plan {},
}

// `open` has the oldest job first, which breaks ties in urgency. `broken` has turbines' ids, and
// `tables` is by turbine.
pub fn make_plan(
  open: Map<Text, Job>,
  broken: [Text],
  tables: Map<Text, PowerTable>,
  forecast: Forecast,
  now: Hour,
) -> Plan {
  var turbines = Map<Text, Size>(), crews = Map<Text, Size>(), entries = List<Entry>()
  for id, job in open {
    group = group_of(job, forecast, now)
    entries.push(Entry {
      id,
      job,
      group,
      rank: group.rank(job, forecast, now),
      turbine: turbines.get_or_insert(job.turbine, turbines.size),
      crew: crews.get_or_insert(job.crew, crews.size),
    })
  }

  points =
    turbines.map((id, _) => tables.get(id) else panic("each job's turbine has a power table"))
  var draft = Draft(points, crews.size, forecast, now)
  draft.stop_unrepaired(broken.filter_map(id => turbines.get(id)), entries)

  entries.sort_by(entry => (Int(entry.group), entry.rank))
  for alike in entries.chunks_by(entry => entry.group) {
    match alike[0].group {
      :sound => draft.keep_bookings(alike)
      :going_on => draft.add_first_free(alike)
      :turbine_down => draft.add_cheapest<TurbineDown>(alike)
      :waiting => draft.add_cheapest<Waiting>(alike)
    }
  }

  draft.plan
}

// `tables` is by the board's number for each turbine.
fn Draft.new(tables: [PowerTable], crew_count: Size, forecast: Forecast, now: Hour) -> Draft {
  hours = max(forecast.end() - (now + 1), 0)
  prices = tables.map(points => {
    List.filled_by(hours, at => hourly_loss(points, forecast, now + 1 + at).units)
  })

  Draft { forecast, now, board: Board(hours, prices, crew_count) }
}

// The board begins at the next hour, so this leaves out any part that has begun.
fn Draft.on_board(self, span: Span) -> Span {
  Span { start: max(span.start - (@now + 1), 0), end: max(span.end - (@now + 1), 0) }
}

fn Draft.all_on_board(self, spans: [Span]) -> List<Span> { spans.map(span => @on_board(span)) }

// A broken turbine that has no repair is stopped whatever the plan is.
fn Draft.stop_unrepaired(edit self, broken: [Size], entries: [Entry]) {
  repaired = Set.of(entries.filter(entry => entry.job.is_repair).map(entry => entry.turbine))
  for turbine in broken {
    if not repaired.has(turbine) {
      @board.stop_turbine(turbine, Span { start: 0, end: @board.hours })
    }
  }
}

// Marks the hours that a job stops its turbine for, as it's booked. A repair's include the wait for
// it.
fn Draft.mark_stop(edit self, turbine: Size, job: Job) {
  period = Period { from: @now }
  stopped: Downtime? = if job.is_repair {
    // The board has no past hours, so it doesn't matter when the turbine broke.
    broken_hours(Breakdown { turbine: job.turbine, since: @now }, job, @forecast, @now, period)
  } else {
    stopped_hours(job, @forecast, @now, period)
  }

  if stopped is some(stop) { @board.stop_turbine(turbine, @on_board(stop.span)) }
}

fn Draft.keep_bookings(edit self, entries: [Entry]) {
  for entry in entries {
    span = entry.job.booked_span() else panic("the job has a sound booking")
    @board.crews[entry.crew].hold(@on_board(span))
    @mark_stop(entry.turbine, entry.job)
    @sound_bookings.push(SoundBooking { job: entry.id, crew: entry.crew, span })
  }
}

// Proposes its crew's first free window for each of these jobs, which have the most urgent first.
fn Draft.add_first_free(edit self, entries: [Entry]) {
  windows = entries.map(entry => windows_for(entry.job, @forecast, @now))
  var chosen = List<Span?>.filled(entries.size, none)
  by_crew = List.filled_by(entries.size, index => index).group_by(index => entries[index].crew)
  for crew, indexes in by_crew {
    turns = indexes.map(index => @turn_for(entries[index], windows[index]))
    for at, window in take_turns(turns, edit @board.crews[crew]) { chosen[indexes[at]] = window }
  }

  for index, entry in entries { @record(entry, windows[index], chosen[index]) }
}

fn Draft.turn_for(self, entry: Entry, windows: [Span]) -> Turn {
  Turn {
    urgency: entry.rank,
    windows: @all_on_board(without_breaking_off(windows, @now)),
    after_any_wait: @all_on_board(windows_after_any_wait(entry.job, @forecast, @now)),
    old_booking: entry.job.booked_span().map(span => @on_board(span)),
    due_run: due_run(entry.job, @forecast, @now).map(span => @on_board(span)),
  }
}

// A stage that's being worked on, and could go on, is never begun again.
fn without_breaking_off(windows: [Span], now: Hour) -> [Span] {
  if windows.first() is some(first) and first.start <= now { windows[..1] } else { windows }
}

// Proposes the times that lose the least between these jobs, around what's on the board. If they
// don't all fit, the first in the list are kept.
fn Draft.add_cheapest<K: Kind>(edit self, entries: [Entry]) {
  windows = entries.map(entry => windows_for(entry.job, @forecast, @now))
  var tasks = List<Task>()
  for index, entry in entries {
    tasks.push(Task {
      turbine: entry.turbine,
      crew: entry.crew,
      windows: @all_on_board(windows[index]),
    })
  }

  found = schedule<K>(tasks, @board, search_steps)
  if not found.is_optimal { @plan.is_optimal = false }
  for index, entry in entries {
    if found.chosen[index] is some(window) { @board.crews[entry.crew].hold(window) }
    @record(entry, windows[index], found.chosen[index])
  }
}

// Puts a job in the plan, and its stop on the board. `chosen` is one of its `windows`, in the
// board's hours, or none if it has no place.
fn Draft.record(edit self, entry: Entry, windows: [Span], chosen: Span?) {
  var job = copy entry.job
  if job.keeps_turbine_down() {
    @plan.delayed_by[entry.id] = @delayed_by(entry.crew, windows)
  }

  if chosen is some(given) {
    window = windows.first_where(it => @on_board(it) == given)
      else panic("a job is given one of its own windows")
    starts = starts_in(job, @forecast, window, @now)
    job.book(starts)
    @plan.proposals[entry.id] = starts
  } else {
    @plan.unplaced[entry.id] = obstacle(job, windows, @now)
  }

  @mark_stop(entry.turbine, job)
}

// The jobs whose sound bookings hold a crew in the window that ends soonest, earliest first.
fn Draft.delayed_by(self, crew: Size, windows: [Span]) -> List<Text> {
  window = tightest(windows).first() else return []
  @sound_bookings
    .filter(booking => booking.crew == crew and booking.span.overlaps(window))
    .sorted_by(booking => booking.span.start)
    .map(booking => booking.job)
}

fn obstacle(job: Job, windows: [Span], now: Hour) -> Obstacle {
  if not windows.is_empty() { return :crew_busy }
  if is_too_late(job, now) { :too_late } else { :no_window }
}
