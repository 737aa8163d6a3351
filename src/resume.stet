// When a job has to go on, after a finished stage that allows no pause. A run is the stages that
// are left, up to the first pause that the crew allows.
import ./forecast { Forecast }
import ./hours { Hour }
import ./job { Job, Stage }

fn is_calm_from(stages: [Stage], start: Hour, forecast: Forecast) -> Bool {
  var ready = start
  for stage in stages {
    for hour in ready..ready + stage.hours {
      if not (forecast.wind_at(hour) is some(wind) and wind <= stage.max_wind) { return false }
    }

    if stage.can_pause_after { break }
    ready += stage.hours
  }

  true
}

fn is_on_shift_from(job: Job, start: Hour) -> Bool {
  var ready = start
  for stage in job.stages {
    for hour in ready..ready + stage.hours {
      if not job.shift.has(hour) { return false }
    }

    if stage.can_pause_after { break }
    ready += stage.hours
  }

  true
}

// The hour in which the next stage has to begin. Returns none if the job may pause here, or if the
// weather rules that hour out, and so forces a pause.
pub fn due_hour(job: Job, forecast: Forecast, now: Hour) -> Hour? {
  if (try job.done.last()).can_pause_after { return none }
  due = job.resumes_at else now + 1
  if is_calm_from(job.stages, due, forecast) { due } else { none }
}

// Whether beginning the next stage at `start` makes a pause that nothing forces. The hour that it's
// due in may have passed, or be off shift, so the first one that's still possible is allowed too.
pub fn is_put_off(job: Job, start: Hour, forecast: Forecast, now: Hour) -> Bool {
  due = due_hour(job, forecast, now) else return false
  if start <= due { return false }

  in_progress = job.working_since(now)
  for hour in (in_progress else now + 1)..start {
    if hour <= now and in_progress != some(hour) { continue }
    if job.not_before is some(earliest) and hour < earliest { continue }
    if is_calm_from(job.stages, hour, forecast) and is_on_shift_from(job, hour) { return true }
  }

  false
}
