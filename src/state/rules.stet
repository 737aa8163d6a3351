// The rules that every change to the stored data has to pass. `State.rules` lists them by subject,
// and each one's test follows in the same order.
part of state

pub State is saved_state.Stored {
  // Each rule is checked on every change. One that uses `keeps_rule` is also proved of every route.
  fn rules(before: State, after: State, edit tx: Tx) {
    // A new table won't compile until it's listed here.
    State { breakdowns: _, jobs, turbines, winds: _ } = after
    now = hour_of(tx.now)

    // Who may change each table.
    tx.guard_rule(
      "only a planner changes a power table or the forecast",
      is_planners_change(before, after, tx),
    )
    tx.guard_rule(
      "a job is changed only while it's open, by its crew or a controller",
      is_owners_change(before, after, tx),
    )
    tx.guard_rule(
      "only a controller changes a breakdown, unless its repair ends it",
      may_change_breakdowns(before, after, tx),
    )

    // Bookings.
    tx.guard_rule(
      "only a controller confirms a booking",
      is_by(tx, :controller) or books_nothing(before, after),
    )
    tx.guard_rule(
      "only a controller releases a booking",
      is_by(tx, :controller) or releases_nothing(before, after),
    )
    tx.guard_rule("a booking is workable when it's confirmed", are_workable(before, after, now))
    tx.guard_rule("no crew is booked for two jobs at once", are_crews_free(before, after))
    tx.guard_rule(
      "no crew is booked away from a job that has to go on",
      books_no_crew_away(before, after, now),
    )
    tx.guard_rule(
      "only a report or a new booking changes when a job is due to go on",
      keeps_history(before, after, now),
    )

    // Handovers.
    kept_crews = tx.keeps_rule(
      "only a controller changes a job's crew, and only its present crew reports its stages",
      respects_crews(before, after, tx),
    )
    proved require kept_crews

    kept_the_rest =
      tx.keeps_rule("a handover changes only the crew", hands_over_alone(before, after))
    proved require kept_the_rest

    tx.guard_rule(
      "no handover takes a crew from a job that has to go on",
      hands_no_crew_away(before, after, now),
    )

    // Stops.
    kept_stopped_first = tx.keeps_rule(
      "no work is recorded until a controller has stopped the turbine",
      is_stopped_first(before, after, tx),
    )
    proved require kept_stopped_first

    tx.guard_rule(
      "a stop is only recorded late if other jobs have had its turbine stopped since",
      are_late_stops_shared(before, after, now),
    )

    kept_stop = tx.keeps_rule(
      "a stop lasts until the last stage is done or a controller cancels",
      stays_stopped(before, after, tx),
    )
    proved require kept_stop

    kept_work = tx.keeps_rule(
      "a job keeps its turbine and its stages once the turbine is stopped",
      keeps_its_work(before, after),
    )
    proved require kept_work

    // Breakdowns.
    tx.guard_rule(
      "only a controller says which job is a repair",
      is_by(tx, :controller) or has_same_repairs(before, after),
    )
    tx.guard_rule("only a broken turbine has a repair", repairs_only_the_broken(before, after))
    kept_breakdowns = tx.keeps_rule(
      "a breakdown keeps its hours when it ends, and for good",
      keeps_breakdowns(before, after, now),
    )
    proved require kept_breakdowns

    // Limits. An honest request can go over these, so they have messages.
    tx.guard_rule(
      "the farm has at most 500 turbines",
      turbines.size() <= 500,
      message: "The farm already has 500 turbines.",
    )

    tx.guard_rule(
      "at most 500 jobs are open",
      jobs.count_by(it => it.list, "open") <= 500,
      message: "500 jobs are already open.",
    )
  }
}

// Tests each job that a change has edited, given its id, what it was and what it is now.
inline fn all_edits(before: State, after: State, rule: fn(Text, Job, Job) -> Bool) -> Bool {
  after.jobs.all_changes(before.jobs, (id, old_job, new_job) => {
    (some(was), some(job)) = (old_job, new_job) else return true
    rule(id, was, job)
  })
}

// Who may change each table.

fn is_planners_change(before: State, after: State, tx: Tx) -> Bool {
  is_by(tx, :planner)
    or (after.turbines.all_changes(before.turbines, (_, _, _) => false)
      and after.winds.all_changes(before.winds, (_, _, _) => false))
}

fn is_owners_change(before: State, after: State, tx: Tx) -> Bool {
  after.jobs.all_changes(before.jobs, (_, old_job, new_job) => match (old_job, new_job) {
    (none, some(job)) => is_by_its_crew(tx, job)
    (some(job), some(_)) => job.is_open() and (is_by(tx, :controller) or is_by_its_crew(tx, job))
    (_, none) => false
  })
}

fn may_change_breakdowns(before: State, after: State, tx: Tx) -> Bool {
  is_by(tx, :controller)
    or after.breakdowns.all_changes(before.breakdowns, (_, was, new_breakdown) => {
      was is not none
        and new_breakdown is some(breakdown)
        and breakdown.end is not none
        and is_mended(before, after, breakdown.turbine)
    })
}

// Whether a change has finished the job that was a turbine's repair.
fn is_mended(before: State, after: State, turbine: Str) -> Bool {
  before.repair_of(turbine) is some(id) and after.jobs.get(id)?.progress is some(:finished(_))
}

// Bookings.

// Like `all_edits`, for each job that a change has given new times, which `rule` gets too. A job
// that's added with a booking fails any test.
fn all_new_bookings(
  before: State,
  after: State,
  rule: fn(Text, Job, Job, List<Hour>) -> Bool,
) -> Bool {
  after.jobs.all_changes(before.jobs, (id, old_job, new_job) => {
    job = new_job else return true
    starts = job.booking else return true
    old_job is some(was) and (was.has_booking_of(job) or rule(id, was, job, starts))
  })
}

fn books_nothing(before: State, after: State) -> Bool {
  all_new_bookings(before, after, (_, _, _, _) => false)
}

fn releases_nothing(before: State, after: State) -> Bool {
  all_edits(before, after, (_, was, job) => {
    was.booking is none or job.booking is not none or not job.is_open()
  })
}

// The new times are judged for the job as it was, or they'd count as those that it already had.
fn are_workable(before: State, after: State, now: Hour) -> Bool {
  if books_nothing(before, after) { return true }
  forecast = after.forecast_around(now)
  all_new_bookings(before, after, (_, was, job, starts) => {
    was.stages == job.stages and refusal(was, starts, forecast, now) is none
  })
}

fn are_crews_free(before: State, after: State) -> Bool {
  // A booked job can come to clash by a change to its crew, as well as to its times.
  takes_no_new_hours = books_nothing(before, after)
    and all_edits(before, after, (_, was, job) => job.crew == was.crew or job.booking is none)
  if takes_no_new_hours { return true }

  open = after.open_jobs()
  after.jobs.all_changes(before.jobs, (id, _, job) => is_clear_of(open, id, job else return true))
}

fn is_clear_of(open: Map<Text, Job>, id: Str, job: Job) -> Bool {
  claim if result {
    every other_id, other in open { other_id == id or not is_double_booked(job, other) }
  }

  open.all((other_id, other) => not clashes(job, other) or other_id == id)
}

fn books_no_crew_away(before: State, after: State, now: Hour) -> Bool {
  if books_nothing(before, after) { return true }
  (open, forecast) = (after.open_jobs(), after.forecast_around(now))
  all_new_bookings(before, after, (id, was, job, starts) => {
    span = span_of(job.stages, starts)
    open.all((other_id, other) => {
      other_id == id or not calls_crew_away(was, span, other, forecast, now)
    })
  })
}

// Rule 2 looks back at these two fields, so editing either would let a forbidden pause through.
fn keeps_history(before: State, after: State, now: Hour) -> Bool {
  all_edits(before, after, (_, was, job) => {
    if job.done != was.done {
      return job.done == was.done + was.stages.first_items(1)
        and job.resumes_at is some(due)
        and due <= now + 1
    }

    job.resumes_at == was.resumes_at
      or (not was.has_booking_of(job)
        and job.booking is some(starts)
        and job.resumes_at == starts.first())
  })
}

// Handovers.

inline fn respects_crews(before: State, after: State, tx: Tx) -> Bool {
  all_edits(before, after, (_, was, job) => {
    (job.crew == was.crew or is_by(tx, :controller))
      and (job.done == was.done or is_by_its_crew(tx, was))
  })
}

// A stop is worked out from the jobs, the breakdowns and the forecast, so a change that hands a job
// over leaves all of those as they were, but for the crew.
inline fn hands_over_alone(before: State, after: State) -> Bool {
  keeps_crews = all_edits(before, after, (_, was, job) => job.crew == was.crew)

  // Unlike `all_edits`, this counts a job that's added or removed.
  changes_only_crews = after.jobs.all_changes(before.jobs, (_, old_job, new_job) => {
    (some(was), some(job)) = (old_job, new_job) else return false
    job == Job { ..was, crew: job.crew }
  })

  keeps_crews
    or (changes_only_crews
      and after.breakdowns.all_changes(before.breakdowns, (_, _, _) => false)
      and after.winds.all_changes(before.winds, (_, _, _) => false))
}

fn hands_no_crew_away(before: State, after: State, now: Hour) -> Bool {
  all_edits(before, after, (id, was, job) => {
    if job.crew == was.crew { return true }
    forecast = after.forecast_around(now)
    after.open_jobs().all((other_id, other) => {
      other_id == id or not clashes_in_due_hours(job, other, forecast, now)
    })
  })
}

// Stops.

inline fn is_stopped_first(before: State, after: State, tx: Tx) -> Bool {
  after.jobs.all_changes(before.jobs, (_, old_job, new_job) => {
    job = new_job else return true
    was = old_job else return job.done.is_empty() and job.progress is :not_started
    is_newly_finished = job.progress is :finished(_) and job.progress != was.progress
    (was.is_under_way() or (job.done == was.done and not is_newly_finished))
      and (not job.is_under_way() or job.progress == was.progress or is_by(tx, :controller))
  })
}

fn are_late_stops_shared(before: State, after: State, now: Hour) -> Bool {
  all_edits(before, after, (_, was, job) => {
    :under_way(since) = job.progress else return true
    was.is_under_way()
      or since >= now
      or is_stopped_since(before.job_stops(job.turbine, since, now), since, now)
  })
}

inline fn stays_stopped(before: State, after: State, tx: Tx) -> Bool {
  now = hour_of(tx.now)
  all_edits(before, after, (_, was, job) => {
    not was.is_under_way() or match job.progress {
      :not_started => false
      :under_way(_) => job.progress == was.progress
      :finished(stop) => job.stages.is_empty() and covers_stop(stop, was, now)
      :canceled(kept) => may_cancel(tx, was) and kept is some(stop) and covers_stop(stop, was, now)
    }
  })
}

// Whether a stop runs from when a job's turbine was stopped to at least the end of the current
// hour.
fn covers_stop(stop: Span, job: Job, now: Hour) -> Bool {
  job.progress == :under_way(stop.start) and stop.end > now
}

// A stop is for one turbine, and each stage is either done or still left.
inline fn keeps_its_work(before: State, after: State) -> Bool {
  all_edits(before, after, (_, was, job) => {
    not (was.is_under_way() or job.is_under_way())
      or (job.turbine == was.turbine and job.done + job.stages == was.done + was.stages)
  })
}

// Breakdowns.

fn has_same_repairs(before: State, after: State) -> Bool {
  after.jobs.all_changes(before.jobs, (_, was, job) => {
    (was?.is_repair else false) == (job?.is_repair else false)
  })
}

// A repair can be left with no breakdown by a change to either table.
fn repairs_only_the_broken(before: State, after: State) -> Bool {
  by_jobs = after.jobs.all_changes(before.jobs, (_, _, job) => {
    has_no_stray_repair(after, job?.turbine else return true)
  })

  by_jobs
    and after.breakdowns.all_old_rows(
      before.breakdowns,
      was => has_no_stray_repair(after, was.turbine),
    )
}

fn has_no_stray_repair(state: State, turbine: Str) -> Bool {
  state.repair_of(turbine) is none or state.open_breakdown(turbine) is not none
}

// A breakdown ends no sooner than the current hour does, and is then kept as it is for good.
inline fn keeps_breakdowns(before: State, after: State, now: Hour) -> Bool {
  after.breakdowns.all_changes(before.breakdowns, (_, old_breakdown, new_breakdown) => {
    was = old_breakdown else return true
    breakdown = new_breakdown else return false
    if was.end is not none { return breakdown == was }
    breakdown.turbine == was.turbine and match breakdown.end {
      some(end) => breakdown.since == was.since and end > was.since and end > now
      none => true
    }
  })
}
