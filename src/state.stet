// The stored data, and the rules that every change to it has to pass.
import server/saved_state { Tx }
import server/store
import ./access { is_by, is_by_its_crew, may_cancel }
import ./booking { clashes, is_double_booked, refusal }
import ./breakdown { Breakdown }
import ./forecast { Forecast, horizon }
import ./hours { Hour, Span, hour_of }
import ./job { Job, Stage, longest_stage, span_of }
import ./power { PowerTable, Wind }
import ./resume { calls_crew_away, clashes_in_due_hours }
import ./stops { is_stopped_since }

pub data Turbine { power_table: PowerTable }

pub data JobIndexes {
  list: store.Index<Text>,
  restarted: store.Index<Hour>,  // When a closed job's stop ended.
  repairs: store.Index<Text>,    // By turbine.
}

pub JobIndexes is store.Indexes<Text, Job> {
  fn add_keys(edit self, _id: Text, job: Job) {
    @list.add(if job.is_open() { "open" } else { "closed" })
    if job.progress is :finished(stop) | :canceled(some(stop)) { @restarted.add(stop.end) }
    if job.is_repair and job.is_open() { @repairs.add_unique(job.turbine) }
  }
}

pub data BreakdownIndexes {
  open: store.Index<Text>,  // By turbine.
  ended: store.Index<Hour>,
}

pub BreakdownIndexes is store.Indexes<Text, Breakdown> {
  fn add_keys(edit self, _id: Text, breakdown: Breakdown) {
    match breakdown.end {
      some(end) => @ended.add(end)
      none => @open.add_unique(breakdown.turbine)
    }
  }
}

pub type State {
  pub breakdowns: store.Table<Text, Breakdown, store.InMemory, BreakdownIndexes> = store.Table(),
  pub jobs: store.Table<Text, Job, store.InMemory, JobIndexes> = store.Table(),
  pub turbines: store.Table<Text, Turbine> = store.Table(),
  winds: store.Table<Hour, Wind> = store.Table(),  // Past hours keep the last forecast they had.
}

pub State is store.Tables

pub const database = saved_state.Database<State>.new()

// The open jobs by their ids, with the oldest first.
pub fn State.open_jobs(self) -> Map<Text, Job> {
  claim every id: Text {
    result.get(id) == if @jobs.row(id) is some(job) and job.is_open() { some(job) } else { none }
  }

  Map.of_pairs(@jobs.all_with_key(it => it.list, "open").to_list())
}

// The hours that jobs have stopped a turbine for so far. Stops that ended by `from` are left out.
pub fn State.job_stops(self, turbine: Str, from: Hour, now: Hour) -> List<Span> {
  var stops = List<Span>()
  for row in @jobs.all_with_key(it => it.list, "open") {
    if row.value().turbine == turbine { stops.push(row.value().stopped_so_far(now) else continue) }
  }

  for row in @jobs.all_by(it => it.restarted).after(from) {
    if row.value().turbine == turbine { stops.push(row.value().stopped_so_far(now) else continue) }
  }

  stops
}

pub fn State.power_table(self, turbine: Str) -> PowerTable {
  @turbines.get(turbine)?.power_table else panic("a turbine is never removed")
}

// The breakdown that a turbine has now, and its key.
pub fn State.open_breakdown(self, turbine: Str) -> (Text, Breakdown)? {
  @breakdowns.find(it => it.open, turbine)
}

// The breakdowns that haven't ended, in the order of their turbines' ids.
pub fn State.open_breakdowns(self) -> List<Breakdown> { @breakdowns.all_by(it => it.open).values() }

pub fn State.broken_turbines(self) -> List<Text> { @open_breakdowns().map(it => it.turbine) }

// The id of the open job that will mend a broken turbine.
pub fn State.repair_of(self, turbine: Str) -> Text? { @jobs.find(it => it.repairs, turbine)?.0 }

// Makes any repair of this turbine an ordinary job again.
pub fn State.drop_repair(edit self, turbine: Str) {
  if @repair_of(turbine) is some(id) { _ = @jobs.update(id, job => job.is_repair = false) }
}

pub fn State.end_breakdown(edit self, turbine: Str, now: Hour) {
  (key, was) = @open_breakdown(turbine) else panic("the turbine is broken")
  @breakdowns.put(key, Breakdown { ..was, end: was.end_so_far(now) })
  @drop_repair(turbine)
}

// The wind that's stored for an hour.
pub spec fn State.stored_wind(self, hour: Hour) -> Wind? { @winds.row(hour) }

// The forecast has each of the period's stored winds under its own hour, and nothing else.
pub spec fn State.is_read_as(self, forecast: Forecast, start: Int, end: Int) -> Bool {
  (every hour: Hour {
    forecast.expected(hour) == if start <= hour < end { @stored_wind(hour) } else { none }
  }) and (forecast.winds.size == 0 or forecast.winds[forecast.winds.size - 1] is not none)
}

// Every hour of work has a stored wind, which isn't above the limit of its stage.
pub spec fn State.is_calm_for(self, stages: [Stage], starts: [Hour]) -> Bool {
  every index in 0..stages.size {
    every hour: Hour {
      if starts[index] <= hour < starts[index] + stages[index].hours {
        @stored_wind(hour) is some(wind) and wind <= stages[index].max_wind
      }
    }
  }
}

pub fn State.forecast_for(self, period: Span) -> Forecast {
  claim @is_read_as(result, period.start, period.end)

  var winds = List<Wind?>()
  rows = @winds.all().from(period.start).before(period.end).to_list()
  for at, (hour, wind) in rows {
    invariant winds.size == if at == 0 { 0 } else { rows[at - 1].0 + 1 - period.start }
    invariant every i in 0..winds.size { winds[i] == @stored_wind(period.start + i) }

    prove every gap in period.start + winds.size..hour { @stored_wind(gap) is none }
    winds.grow_to(hour - period.start, none)
    winds.push(wind)
  }

  prove every gap in period.start + winds.size..period.end { @stored_wind(gap) is none }
  Forecast { first: period.start, winds }
}

// Covers every hour that a booking can be workable in, including those of a stage that has begun.
pub fn State.forecast_around(self, now: Hour) -> Forecast {
  // The longest stage takes 744 hours, and a forecast reaches 744 past the current one.
  claim @is_read_as(result, now - 744, now + 745)

  @forecast_for(Span { start: now - longest_stage, end: now + 1 + horizon })
}

// A new forecast often begins at the next hour, so the current one keeps its wind unless it's given
// another. Hours that have ended don't change.
pub fn State.replace_forecast(edit self, winds: Map<Hour, Wind>, now: Hour) {
  claim every hour: Hour {
    @stored_wind(hour)
      == if hour > now or (hour == now and winds.has(hour)) {
        winds.get(hour)
      } else {
        (old self).stored_wind(hour)
      }
  }

  outdated = @winds.all().after(now).keys()
  for at, hour in outdated {
    invariant every other: Hour {
      @stored_wind(other)
        == if outdated[..at].has(other) { none } else { (old self).stored_wind(other) }
    }

    @winds.remove(hour)
  }

  for hour, wind in winds {
    invariant every other: Hour {
      @stored_wind(other)
        == if other >= now and winds.has(other) and not _rest.has(other) {
          winds.get(other)
        } else if other > now {
          none
        } else {
          (old self).stored_wind(other)
        }
    }

    if hour >= now { @winds.put(hour, wind) }
  }
}

// Tests each job that a change has given new times.
fn all_new_bookings(before: State, after: State, rule: fn(Text, Job, List<Hour>) -> Bool) -> Bool {
  after.jobs.all_changes(before.jobs, (id, old_job, new_job) => {
    job = new_job else return true
    starts = job.booking else return true
    (old_job is some(was) and was.has_booking_of(job)) or rule(id, job, starts)
  })
}

fn guard_bookings(before: State, after: State, edit tx: Tx) {
  if all_new_bookings(before, after, (_, _, _) => false) { return }
  tx.guard_rule("only a controller confirms a booking", is_by(tx, :controller))

  now = hour_of(tx.now)
  forecast = after.forecast_around(now)

  // The new times are judged for the job as it was, or they'd count as those that it already had.
  is_workable = all_new_bookings(before, after, (id, job, starts) => {
    before.jobs.get(id) is some(was)
      and was.stages == job.stages
      and refusal(was, starts, forecast, now) is none
  })

  tx.guard_rule("a booking is workable when it's confirmed", is_workable)
  if not is_workable { return }

  open = after.open_jobs()
  crews_can_go_on = all_new_bookings(before, after, (id, job, starts) => {
    was = before.jobs.get(id) else panic("only a job that exists is booked")
    span = span_of(job.stages, starts)
    open.all((other_id, other) => {
      other_id == id or not calls_crew_away(was, span, other, forecast, now)
    })
  })

  tx.guard_rule("no crew is booked away from a job that has to go on", crews_can_go_on)
}

fn is_clear_of(open: Map<Text, Job>, id: Str, job: Job) -> Bool {
  claim if result {
    every other_id, other in open { other_id == id or not is_double_booked(job, other) }
  }

  open.all((other_id, other) => not clashes(job, other) or other_id == id)
}

fn guard_crews(before: State, after: State, edit tx: Tx) {
  // A booked job can come to clash by a change to its crew, as well as to its times.
  takes_no_new_hours = after.jobs.all_changes(before.jobs, (_, old_job, new_job) => {
    job = new_job else return true
    job.booking is none
      or (old_job is some(was) and was.crew == job.crew and was.has_booking_of(job))
  })

  if takes_no_new_hours { return }
  open = after.open_jobs()
  crews_are_free =
    after.jobs.all_changes(before.jobs, (id, _, job) => is_clear_of(open, id, job else return true))
  tx.guard_rule("no crew is booked for two jobs at once", crews_are_free)
}

// Tests each job that a change has given to another crew.
fn all_handovers(before: State, after: State, rule: fn(Text, Job) -> Bool) -> Bool {
  after.jobs.all_changes(before.jobs, (id, old_job, new_job) => {
    (some(was), some(job)) = (old_job, new_job) else return true
    job.crew == was.crew or rule(id, job)
  })
}

fn guard_handovers(before: State, after: State, edit tx: Tx) {
  now = hour_of(tx.now)
  crews_can_go_on = all_handovers(before, after, (id, job) => {
    forecast = after.forecast_around(now)
    after.open_jobs().all((other_id, other) => {
      other_id == id or not clashes_in_due_hours(job, other, forecast, now)
    })
  })

  tx.guard_rule("no handover takes a crew from a job that has to go on", crews_can_go_on)
}

fn are_late_stops_shared(before: State, after: State, now: Hour) -> Bool {
  after.jobs.all_changes(before.jobs, (_, old_job, new_job) => {
    (some(was), some(job)) = (old_job, new_job) else return true
    :under_way(since) = job.progress else return true
    was.is_under_way()
      or since >= now
      or is_stopped_since(before.job_stops(job.turbine, since, now), since, now)
  })
}

// Whether a stop runs from when a job's turbine was stopped to at least the end of the current
// hour.
fn covers_stop(stop: Span, job: Job, now: Hour) -> Bool {
  job.progress == :under_way(stop.start) and stop.end > now
}

inline fn is_stopped_first(before: State, after: State, tx: Tx) -> Bool {
  after.jobs.all_changes(before.jobs, (_, old_job, new_job) => {
    job = new_job else return true
    was = old_job else return job.done.is_empty() and job.progress is :not_started
    is_newly_finished = job.progress is :finished(_) and job.progress != was.progress
    (was.is_under_way() or (job.done == was.done and not is_newly_finished))
      and (not job.is_under_way() or job.progress == was.progress or is_by(tx, :controller))
  })
}

inline fn stays_stopped(before: State, after: State, tx: Tx) -> Bool {
  now = hour_of(tx.now)
  after.jobs.all_changes(before.jobs, (_, old_job, new_job) => {
    (some(was), some(job)) = (old_job, new_job) else return true
    not was.is_under_way() or match job.progress {
      :not_started => false
      :under_way(_) => job.progress == was.progress
      :finished(stop) => job.stages.is_empty() and covers_stop(stop, was, now)
      :canceled(kept) => may_cancel(tx, was) and kept is some(stop) and covers_stop(stop, was, now)
    }
  })
}

// A stop is for one turbine, and each stage is either done or still left.
inline fn keeps_its_work(before: State, after: State) -> Bool {
  after.jobs.all_changes(before.jobs, (_, old_job, new_job) => {
    (some(was), some(job)) = (old_job, new_job) else return true
    not (was.is_under_way() or job.is_under_way())
      or (job.turbine == was.turbine and job.done + job.stages == was.done + was.stages)
  })
}

inline fn respects_crews(before: State, after: State, tx: Tx) -> Bool {
  after.jobs.all_changes(before.jobs, (_, old_job, new_job) => {
    (some(was), some(job)) = (old_job, new_job) else return true
    (job.crew == was.crew or is_by(tx, :controller))
      and (job.done == was.done or is_by_its_crew(tx, was))
  })
}

// A stop is worked out from the jobs, the breakdowns and the forecast, so a change that hands a job
// over leaves all of those as they were, but for the crew.
inline fn hands_over_alone(before: State, after: State) -> Bool {
  keeps_crews = after.jobs.all_changes(before.jobs, (_, old_job, new_job) => {
    (some(was), some(job)) = (old_job, new_job) else return true
    job.crew == was.crew
  })

  changes_only_crews = after.jobs.all_changes(before.jobs, (_, old_job, new_job) => {
    (some(was), some(job)) = (old_job, new_job) else return false
    job == Job { ..was, crew: job.crew }
  })

  keeps_crews
    or (changes_only_crews
      and after.breakdowns.all_changes(before.breakdowns, (_, _, _) => false)
      and after.winds.all_changes(before.winds, (_, _, _) => false))
}

// Rule 2 looks back at these two fields, so editing either would let a forbidden pause through.
fn keeps_history(before: State, after: State, now: Hour) -> Bool {
  after.jobs.all_changes(before.jobs, (_, old_job, new_job) => {
    (some(was), some(job)) = (old_job, new_job) else return true
    if job.done != was.done {
      return job.done == was.done + was.stages.first_items(1)
        and job.resumes_at is some(due)
        and due <= now + 1
    }

    job.resumes_at == was.resumes_at
      or (not was.has_booking_of(job)
        and job.booking is some(starts)
        and job.resumes_at == starts.first())
  })
}

// A breakdown ends no sooner than the current hour does, and is then kept as it is for good.
inline fn keeps_breakdowns(before: State, after: State, now: Hour) -> Bool {
  after.breakdowns.all_changes(before.breakdowns, (_, old_breakdown, new_breakdown) => {
    was = old_breakdown else return true
    breakdown = new_breakdown else return false
    if was.end is not none { return breakdown == was }
    breakdown.turbine == was.turbine and match breakdown.end {
      some(end) => breakdown.since == was.since and end > was.since and end > now
      none => true
    }
  })
}

// Whether a change has finished the job that was a turbine's repair.
fn is_mended(before: State, after: State, turbine: Str) -> Bool {
  before.repair_of(turbine) is some(id) and after.jobs.get(id)?.progress is some(:finished(_))
}

fn has_no_stray_repair(state: State, turbine: Str) -> Bool {
  state.repair_of(turbine) is none or state.open_breakdown(turbine) is not none
}

fn guard_breakdowns(before: State, after: State, edit tx: Tx) {
  is_controller = is_by(tx, :controller)
  is_allowed = after.breakdowns.all_changes(before.breakdowns, (_, was, new_breakdown) => {
    is_controller
      or (was is not none
        and new_breakdown is some(breakdown)
        and breakdown.end is not none
        and is_mended(before, after, breakdown.turbine))
  })

  tx.guard_rule("only a controller changes a breakdown, unless its repair ends it", is_allowed)

  has_same_repairs = after.jobs.all_changes(before.jobs, (_, was, job) => {
    (was?.is_repair else false) == (job?.is_repair else false)
  })

  tx.guard_rule("only a controller says which job is a repair", has_same_repairs or is_controller)

  are_broken = after.jobs.all_changes(before.jobs, (_, _, job) => {
    has_no_stray_repair(after, job?.turbine else return true)
  })
    and after.breakdowns.all_old_rows(
      before.breakdowns,
      was => has_no_stray_repair(after, was.turbine),
    )
  tx.guard_rule("only a broken turbine has a repair", are_broken)
}

pub State is saved_state.Stored {
  fn rules(before: State, after: State, edit tx: Tx) {
    // A new table won't compile until it's listed here.
    State { breakdowns: _, jobs, turbines, winds } = after

    is_planner = is_by(tx, :planner)
    by_planner = turbines.all_changes(before.turbines, (_, _, _) => is_planner)
      and winds.all_changes(before.winds, (_, _, _) => is_planner)
    tx.guard_rule("only a planner changes a power table or the forecast", by_planner)

    tx.guard_rule(
      "the farm has at most 500 turbines",
      turbines.size() <= 500,
      message: "The farm already has 500 turbines.",
    )

    by_owner = jobs.all_changes(before.jobs, (_, old_job, new_job) => match (old_job, new_job) {
      (none, some(job)) => is_by_its_crew(tx, job)
      (some(job), some(_)) => job.is_open() and (is_by(tx, :controller) or is_by_its_crew(tx, job))
      (_, none) => false
    })

    tx.guard_rule("a job is changed only while it's open, by its crew or a controller", by_owner)

    none_released = jobs.all_changes(before.jobs, (_, old_job, new_job) => {
      (some(was), some(job)) = (old_job, new_job) else return true
      was.booking is none or job.booking is not none or not job.is_open()
    })

    tx.guard_rule("only a controller releases a booking", none_released or is_by(tx, :controller))

    guard_bookings(before, after, edit tx)
    guard_crews(before, after, edit tx)
    guard_handovers(before, after, edit tx)
    tx.guard_rule(
      "only a report or a new booking changes when a job is due to go on",
      keeps_history(before, after, hour_of(tx.now)),
    )

    tx.guard_rule(
      "a stop is only recorded late if other jobs have had its turbine stopped since",
      are_late_stops_shared(before, after, hour_of(tx.now)),
    )

    kept_stopped_first = tx.keeps_rule(
      "no work is recorded until a controller has stopped the turbine",
      is_stopped_first(before, after, tx),
    )
    proved require kept_stopped_first

    kept_stop = tx.keeps_rule(
      "a stop lasts until the last stage is done or a controller cancels",
      stays_stopped(before, after, tx),
    )
    proved require kept_stop

    kept_work = tx.keeps_rule(
      "a job keeps its turbine and its stages once the turbine is stopped",
      keeps_its_work(before, after),
    )
    proved require kept_work

    kept_crews = tx.keeps_rule(
      "only a controller changes a job's crew, and only its present crew reports its stages",
      respects_crews(before, after, tx),
    )
    proved require kept_crews

    kept_the_rest =
      tx.keeps_rule("a handover changes only the crew", hands_over_alone(before, after))
    proved require kept_the_rest

    guard_breakdowns(before, after, edit tx)
    kept_breakdowns = tx.keeps_rule(
      "a breakdown keeps its hours when it ends, and for good",
      keeps_breakdowns(before, after, hour_of(tx.now)),
    )
    proved require kept_breakdowns

    tx.guard_rule(
      "at most 500 jobs are open",
      jobs.count_by(it => it.list, "open") <= 500,
      message: "500 jobs are already open.",
    )
  }
}
