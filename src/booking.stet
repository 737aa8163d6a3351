// Decides whether a job may be booked at some times. `starts` always has the first hour of each
// stage, and `now` is the hour that's in progress.
import ./forecast { Forecast }
import ./hours { Hour }
import ./job { Job, Stage, end_of_work }
import ./resume {
  due_hour, is_open_hour, is_put_off, is_shift_hour, must_go_on, could_go_on, pauses_needlessly,
}

pub type Fault =
  | no_forecast
  | too_windy
  | out_of_order
  | forbidden_pause
  | already_begun
  | before_not_before
  | after_finish_by
  | off_shift
  | missed

// `stage` is a position in the job's stages.
pub data Problem { fault: Fault, stage: Int, hour: Hour }

// Every hour of work has a forecast, which isn't above the limit of its stage.
pub spec fn is_calm(stages: [Stage], starts: [Hour], forecast: Forecast) -> Bool {
  every index in 0..stages.size {
    every hour in starts[index]..starts[index] + stages[index].hours {
      is_calm_hour(stages[index], forecast, hour)
    }
  }
}

pub spec fn is_calm_hour(stage: Stage, forecast: Forecast, hour: Int) -> Bool {
  forecast.winds.get(hour - forecast.first) is some(some(wind)) and wind <= stage.max_wind
}

// Each stage starts once the one before has ended, and at once if that one allows no pause.
pub spec fn is_in_order(stages: [Stage], starts: [Hour]) -> Bool {
  every index in 1..stages.size {
    starts[index] == starts[index - 1] + stages[index - 1].hours
      or (stages[index - 1].can_pause_after
        and starts[index] > starts[index - 1] + stages[index - 1].hours)
  }
}

// Stages that are in order never share an hour.
proof fn stages_keep_apart(stages: [Stage], starts: [Hour]) {
  claim if starts.size == stages.size and is_in_order(stages, starts) {
    every later in 0..stages.size {
      every index in 0..later { starts[index] + stages[index].hours <= starts[later] }
    }
  }

  if starts.size == stages.size and stages.size > 1 {
    stages_keep_apart(stages[..stages.size - 1], starts[..stages.size - 1])
  }
}

// The problem names an hour of its stage, and what's really wrong with that hour.
spec fn is_bad_weather(
  problem: Problem,
  stages: [Stage],
  starts: [Hour],
  forecast: Forecast,
) -> Bool {
  Problem { fault, stage, hour } = problem
  0 <= stage < stages.size
    and starts[stage] <= hour < starts[stage] + stages[stage].hours
    and match forecast.expected(hour) {
      some(wind) => fault is :too_windy and wind > stages[stage].max_wind
      none => fault is :no_forecast
    }
}

fn weather_problem(stages: [Stage], starts: [Hour], forecast: Forecast) -> Problem? {
  require starts.size == stages.size
  claim (result is none) == is_calm(stages, starts, forecast)
  claim if result is some(problem) { is_bad_weather(problem, stages, starts, forecast) }

  for index, stage in stages {
    for hour in starts[index]..starts[index] + stage.hours {
      wind = forecast.wind_at(hour) else return Problem { fault: :no_forecast, stage: index, hour }
      if wind > stage.max_wind { return Problem { fault: :too_windy, stage: index, hour } }
    }
  }

  none
}

fn order_problem(stages: [Stage], starts: [Hour]) -> Problem? {
  require starts.size == stages.size
  claim (result is none) == is_in_order(stages, starts)

  for index in 1..stages.size {
    (hour, previous) = (starts[index], stages[index - 1])
    ready = starts[index - 1] + previous.hours
    if hour < ready { return Problem { fault: :out_of_order, stage: index, hour } }
    if hour > ready and not previous.can_pause_after {
      return Problem { fault: :forbidden_pause, stage: index, hour }
    }
  }

  none
}

pub spec fn keeps_dates(job: Job, starts: [Hour], now: Hour) -> Bool {
  (every index in 0..starts.size { is_open_hour(job, index, starts[index], now) })
    and starts[0] >= (job.not_before else starts[0])
    and if job.progress is not :under_way(_)
        and not job.is_repair
        and job.finish_by is some(deadline) {
          end_of_work(job.stages, starts) <= deadline
        }
}

pub spec fn is_on_shift(job: Job, starts: [Hour]) -> Bool {
  every index in 0..job.stages.size {
    every hour in starts[index]..starts[index] + job.stages[index].hours {
      is_shift_hour(job.shift, hour)
    }
  }
}

fn date_problem(job: Job, starts: [Hour], now: Hour) -> Problem? {
  require starts.size == job.stages.size and starts.size > 0
  claim (result is none) == keeps_dates(job, starts, now)

  for index, hour in starts {
    if not job.may_start(index, hour, now) {
      return Problem { fault: :already_begun, stage: index, hour }
    }
  }

  if job.not_before is some(earliest) and starts[0] < earliest {
    return Problem { fault: :before_not_before, stage: 0, hour: starts[0] }
  }

  last = starts.size - 1
  if job.deadline() is some(deadline) and starts[last] + job.stages[last].hours > deadline {
    return Problem { fault: :after_finish_by, stage: last, hour: starts[last] }
  }

  none
}

fn shift_problem(job: Job, starts: [Hour]) -> Problem? {
  require starts.size == job.stages.size
  claim (result is none) == is_on_shift(job, starts)

  for index, stage in job.stages {
    for hour in starts[index]..starts[index] + stage.hours {
      if not job.shift.has(hour) { return Problem { fault: :off_shift, stage: index, hour } }
    }
  }

  none
}

fn resume_problem(job: Job, start: Hour, forecast: Forecast, now: Hour) -> Problem? {
  if not is_put_off(job, start, forecast, now) { return none }
  Problem { fault: :forbidden_pause, stage: 0, hour: start }
}

// Returns why these times can't be confirmed for the job, or none if they can.
pub fn refusal(job: Job, starts: [Hour], forecast: Forecast, now: Hour) -> Problem? {
  require starts.size == job.stages.size and starts.size > 0

  // Times are accepted exactly when all of these hold.
  claim (result is none)
    == (is_calm(job.stages, starts, forecast)
      and is_in_order(job.stages, starts)
      and keeps_dates(job, starts, now)
      and is_on_shift(job, starts)
      and not pauses_needlessly(job, starts[0], forecast, now))

  // The only stages that may be in the past are those that have begun, and keep their times.
  claim every index in 0..starts.size {
    if result is none and starts[index] <= now {
      job.progress is :under_way(_)
        and job.booking is some(booked)
        and booked.get(index) == some(starts[index])
    }
  }

  // Nothing is confirmed that would be unworkable at once.
  claim if result is none { can_go_ahead(job, starts, forecast, now) }

  // A crew that has just finished a stage that allows no pause, and can go on, isn't left waiting.
  claim if job.done.last()?.can_pause_after == some(false)
      and job.resumes_at == some(now + 1)
      and could_go_on(job, now + 1, forecast, now)
      and result is none {
    starts[0] <= now + 1
  }

  order_problem(job.stages, starts)
    else date_problem(job, starts, now)
    else weather_problem(job.stages, starts, forecast)
    else shift_problem(job, starts)
    else resume_problem(job, starts[0], forecast, now)
}

// The turbine has to be stopped by the end of the booking's first hour, and each stage has to be
// reported within an hour of its end.
pub spec fn is_overdue(job: Job, start: Hour, now: Hour) -> Bool {
  (job.progress is not :under_way(_) and start + 1 <= now) or start + job.stages[0].hours + 1 <= now
}

fn is_missed(job: Job, start: Hour, now: Hour) -> Bool {
  require job.stages.size > 0
  claim result == is_overdue(job, start, now)

  if job.is_under_way() { job.stages[0].overdue_at(start) <= now } else { start < now }
}

pub spec fn can_go_ahead(job: Job, starts: [Hour], forecast: Forecast, now: Hour) -> Bool {
  not is_overdue(job, starts[0], now)
    and is_calm(job.stages, starts, forecast)
    and not pauses_needlessly(job, starts[0], forecast, now)
}

pub type Mark = sound | unworkable(Problem)

// Returns none if the job has no booking. Marks are never stored, so none can outlive the forecast
// or the hour that it was made for.
pub fn mark(job: Job, forecast: Forecast, now: Hour) -> Mark? {
  claim (result is none) == (job.booking is none)
  claim if job.booking is some(starts) {
    (result is some(:sound)) == can_go_ahead(job, starts, forecast, now)
  }

  claim if job.booking is some(starts) {
    (result is some(:unworkable(Problem { fault: :missed, .. }))) == is_overdue(job, starts[0], now)
  }

  // A crew on a stopped turbine has an hour from the end of whichever stage is called missed.
  claim if job.progress is :under_way(_)
      and job.booking is some(starts)
      and result is some(:unworkable(Problem { fault: :missed, stage, .. })) {
    now >= starts[stage] + job.stages[stage].hours + 1
  }

  // No stage of a sound booking has had its time go by, and the hour for its report too.
  claim if result is some(:sound)
      and job.booking is some(starts)
      and is_in_order(job.stages, starts) {
    every index in 0..job.stages.size { now <= starts[index] + job.stages[index].hours }
  }

  starts = try job.booking
  if is_missed(job, starts[0], now) {
    return :unworkable(Problem { fault: :missed, stage: 0, hour: starts[0] })
  }

  // This includes the past hours of a stage that isn't done, since the crew couldn't work in a
  // windy one, and now needs longer. A stage that's finished early can leave a pause before the
  // next.
  found =
    weather_problem(job.stages, starts, forecast) else resume_problem(job, starts[0], forecast, now)
  match found {
    some(problem) => :unworkable(problem)
    none => :sound
  }
}

pub fn is_sound(job: Job, forecast: Forecast, now: Hour) -> Bool {
  claim result == (job.booking is some(starts) and can_go_ahead(job, starts, forecast, now))

  mark(job, forecast, now) is some(:sound)
}

// An unworkable booking frees its crew for other jobs, unless they're in the middle of any of its
// stages, or between two that allow no pause.
pub fn holds_crew(job: Job, forecast: Forecast, now: Hour) -> Bool {
  require if job.booking is some(starts) { starts.size == job.stages.size }
  claim if job.booking is some(starts) {
    result
      == (can_go_ahead(job, starts, forecast, now)
        or (job.progress is :under_way(_)
          and (is_worked_on(job, now) or is_worked_on(job, now - 1)))
        or must_go_on(job, forecast, now))
  }

  is_sound(job, forecast, now) or job.is_at_work(now) or due_hour(job, forecast, now) is not none
}

// A booking takes its crew from the start of its first stage to the end of its last.
pub spec fn takes_crew(job: Job, hour: Int) -> Bool {
  job.booking is some(starts)
    and 0 < starts.size == job.stages.size
    and starts[0] <= hour < end_of_work(job.stages, starts)
}

spec fn is_worked_on(job: Job, hour: Int) -> Bool {
  job.booking is some(starts) and any index in 0..job.stages.size {
    starts[index] <= hour < starts[index] + job.stages[index].hours
  }
}

pub spec fn is_double_booked(job: Job, other: Job) -> Bool {
  job.crew == other.crew and any hour: Int { takes_crew(job, hour) and takes_crew(other, hour) }
}

spec fn has_ordered_booking(job: Job) -> Bool {
  job.booking is some(starts)
    and starts.size == job.stages.size
    and starts.size > 0
    and is_in_order(job.stages, starts)
}

// Whether two jobs' bookings need the same crew in the same hour.
pub fn clashes(job: Job, other: Job) -> Bool {
  claim if result {
    job.crew == other.crew and job.booking is not none and other.booking is not none
  }

  claim if is_double_booked(job, other) { result }
  claim if result and has_ordered_booking(job) and has_ordered_booking(other) {
    is_double_booked(job, other)
  }

  // A crew never has two stages to work on in one hour without that being a clash.
  claim if not result
      and job.crew == other.crew
      and has_ordered_booking(job)
      and has_ordered_booking(other) {
    every hour: Int { not (is_worked_on(job, hour) and is_worked_on(other, hour)) }
  }

  proof if job.booking is some(starts) and other.booking is some(other_starts) {
    stages_keep_apart(job.stages, starts)
    stages_keep_apart(other.stages, other_starts)
  }

  prove if has_ordered_booking(job)
      and has_ordered_booking(other)
      and job.booking is some(a)
      and other.booking is some(b) {
    (takes_crew(job, max(a[0], b[0])) and takes_crew(other, max(a[0], b[0])))
      == (a[0] < end_of_work(other.stages, b) and b[0] < end_of_work(job.stages, a))
  }

  job.crew == other.crew
    and job.booked_span() is some(span)
    and other.booked_span() is some(other_span)
    and span.overlaps(other_span)
}
