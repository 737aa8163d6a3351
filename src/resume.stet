// When a job has to go on, after a finished stage that allows no pause. A run is the stages that
// are left, up to the first pause that the crew allows.
import ./booking { is_calm_hour, takes_crew }
import ./forecast { Forecast }
import ./hours { Hour, Span }
import ./job { Job, Shift, Stage, first_run, longest_stage }

pub spec fn is_calm_run(stages: [Stage], start: Int, forecast: Forecast) -> Bool {
  stage = stages.first() else return true
  (every hour in start..start + stage.hours { is_calm_hour(stage, forecast, hour) })
    and (stage.can_pause_after or is_calm_run(stages[1..], start + stage.hours, forecast))
}

pub spec fn is_run_on_shift(stages: [Stage], start: Int, shift: Shift) -> Bool {
  stage = stages.first() else return true
  (every hour in start..start + stage.hours { is_shift_hour(shift, hour) })
    and (stage.can_pause_after or is_run_on_shift(stages[1..], start + stage.hours, shift))
}

// Madrid's clocks can't be read for every number, and a proof has to know that.
pub spec fn is_shift_hour(shift: Shift, hour: Int) -> Bool {
  opaque
  Int.min_value() <= hour <= Int.max_value() and shift.has(hour) returns _ and shift.has(hour)
}

// A stage can be given an hour that's still to come. It can also keep its time if that has come,
// until an hour after the end of the first stage that's left.
pub spec fn is_open_hour(job: Job, index: Int, hour: Int, now: Hour) -> Bool {
  hour > now
    or (job.progress is :under_way(_)
      and job.booking is some(booked)
      and booked.get(index) == some(hour)
      and booked[0] <= now < booked[0] + job.stages[0].hours + 1)
}

pub spec fn could_go_on(job: Job, hour: Int, forecast: Forecast, now: Hour) -> Bool {
  is_open_hour(job, 0, hour, now)
    and hour >= (job.not_before else hour)
    and is_calm_run(job.stages, hour, forecast)
    and is_run_on_shift(job.stages, hour, job.shift)
}

// The last finished stage allows no pause, and the weather lets the job go on when it's due to.
pub spec fn must_go_on(job: Job, forecast: Forecast, now: Hour) -> Bool {
  job.done.size > 0
    and not job.done[job.done.size - 1].can_pause_after
    and is_calm_run(job.stages, job.resumes_at else now + 1, forecast)
}

pub spec fn pauses_needlessly(job: Job, start: Hour, forecast: Forecast, now: Hour) -> Bool {
  must_go_on(job, forecast, now)
    and start > (job.resumes_at else now + 1)
    and any sooner in now - longest_stage..start { could_go_on(job, sooner, forecast, now) }
}

fn is_calm_from(stages: [Stage], start: Hour, forecast: Forecast) -> Bool {
  claim result == is_calm_run(stages, start, forecast)

  var ready = start
  for index, stage in stages {
    invariant is_calm_run(stages, start, forecast) == is_calm_run(stages[index..], ready, forecast)

    for hour in ready..ready + stage.hours {
      if not (forecast.wind_at(hour) is some(wind) and wind <= stage.max_wind) { return false }
    }

    if stage.can_pause_after { break }
    ready += stage.hours
  }

  true
}

proof fn one_hour_spoils_a_run(stages: [Stage], start: Int, shift: Shift, hour: Int) {
  require stages.size > 0, start <= hour < start + stages[0].hours, not is_shift_hour(shift, hour)
  claim not is_run_on_shift(stages, start, shift)
}

fn is_on_shift_from(job: Job, start: Hour) -> Bool {
  claim result == is_run_on_shift(job.stages, start, job.shift)

  var ready = start
  for index, stage in job.stages {
    invariant is_run_on_shift(job.stages, start, job.shift)
      == is_run_on_shift(job.stages[index..], ready, job.shift)

    for hour in ready..ready + stage.hours {
      if not job.shift.has(hour) {
        proof one_hour_spoils_a_run(job.stages[index..], ready, job.shift, hour)
        return false
      }
    }

    if stage.can_pause_after { break }
    ready += stage.hours
  }

  true
}

// The hour in which the next stage has to begin. Returns none if the job may pause here, or if the
// weather rules that hour out, and so forces a pause.
pub fn due_hour(job: Job, forecast: Forecast, now: Hour) -> Hour? {
  claim (result is not none) == must_go_on(job, forecast, now)
  claim if result is some(due) { due == (job.resumes_at else now + 1) }

  if (try job.done.last()).can_pause_after { return none }
  due = job.resumes_at else now + 1
  if is_calm_from(job.stages, due, forecast) { due } else { none }
}

// The first of these hours in which the job could go on, as far as its next pause.
fn first_hour_to_go_on(job: Job, hours: Span, forecast: Forecast, now: Hour) -> Hour? {
  claim if result is some(hour) {
    hours.start <= hour < hours.end and could_go_on(job, hour, forecast, now)
  }

  claim every hour in hours.start..(result else hours.end) {
    not could_go_on(job, hour, forecast, now)
  }

  for hour in hours.start..hours.end {
    if not job.may_start(0, hour, now) { continue }
    if job.not_before is some(earliest) and hour < earliest { continue }
    if is_calm_from(job.stages, hour, forecast) and is_on_shift_from(job, hour) { return hour }
  }

  none
}

// Whether beginning the next stage at `start` makes a pause that nothing forces. The hour that it's
// due in may have passed, or be off shift, so the first one that's still possible is allowed too.
pub fn is_put_off(job: Job, start: Hour, forecast: Forecast, now: Hour) -> Bool {
  claim result == pauses_needlessly(job, start, forecast, now)

  due = due_hour(job, forecast, now) else return false
  sooner = Span { start: job.working_since(now) else now + 1, end: start }
  start > due and first_hour_to_go_on(job, sooner, forecast, now) is not none
}

// The hours that a crew needs for going on with a job that's due, whether or not they're booked.
pub fn due_run(job: Job, forecast: Forecast, now: Hour) -> Span? {
  require job.stages.size > 0
  claim if result is some(run) {
    must_go_on(job, forecast, now) and could_go_on(job, run.start, forecast, now)
  }

  // A crew that can go on in the next hour, and has to, is needed then.
  claim if must_go_on(job, forecast, now)
      and job.resumes_at == some(now + 1)
      and could_go_on(job, now + 1, forecast, now) {
    result is some(run) and run.start <= now + 1
  }

  due = try due_hour(job, forecast, now)
  hours = Span { start: job.working_since(now) else max(due, now + 1), end: forecast.end() }
  start = try first_hour_to_go_on(job, hours, forecast, now)
  Span { start, end: start + first_run(job.stages) }
}

// Lower is more urgent. A crew goes first to a stage that's being worked on, then to the jobs that
// have to go on, by when they're due, and then to the rest.
pub fn urgency(job: Job, forecast: Forecast, now: Hour) -> Hour {
  if job.working_since(now) is not none { return Int.min_value() }
  due_hour(job, forecast, now) else Int.max_value()
}

// Whether booking `job` for `span` would take its crew from a more urgent job that has to go on.
pub fn calls_crew_away(job: Job, span: Span, other: Job, forecast: Forecast, now: Hour) -> Bool {
  job.crew == other.crew
    and due_run(other, forecast, now) is some(run)
    and run.overlaps(span)
    and urgency(other, forecast, now) < urgency(job, forecast, now)
}

spec fn is_in(hours: Span?, hour: Int) -> Bool {
  hours is some(span) and span.start <= hour < span.end
}

// Whether one of these jobs has to go on in hours that the other needs their crew for. Unlike a
// confirmation, a handover makes no exception for the more urgent job.
pub fn clashes_in_due_hours(job: Job, other: Job, forecast: Forecast, now: Hour) -> Bool {
  require job.stages.size > 0 and other.stages.size > 0

  // In no hour that either job has to go on in is their crew booked or kept for the other.
  claim if job.crew == other.crew and not result {
    (run, other_run) = (due_run(job, forecast, now), due_run(other, forecast, now))
    every hour: Int {
      not (is_in(run, hour) and (takes_crew(other, hour) or is_in(other_run, hour)))
        and not (is_in(other_run, hour) and takes_crew(job, hour))
    }
  }

  claim if result {
    job.crew == other.crew and (must_go_on(job, forecast, now) or must_go_on(other, forecast, now))
  }

  job.crew == other.crew
    and (meets_due_run(job, other, forecast, now) or meets_due_run(other, job, forecast, now))
}

// Whether a job is booked for, or keeps its crew for, any of the hours that `due` has to go on in.
fn meets_due_run(job: Job, due: Job, forecast: Forecast, now: Hour) -> Bool {
  run = due_run(due, forecast, now) else return false
  (job.booked_span() is some(booked) and booked.overlaps(run))
    or (due_run(job, forecast, now) is some(kept) and kept.overlaps(run))
}
