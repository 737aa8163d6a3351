// Finds the times at which the weather and its shift allow a job, whatever else is booked.
import ./forecast { Forecast, horizon }
import ./hours { Hour, Span }
import ./job { Job, span_of }
import ./power { Wind }
import ./resume { due_hour }

// `next_start[stage][hour - first]` is the earliest hour, from that one on, at which the stage can
// begin, along with any stages that have to follow it at once.
type Timetable { first: Hour, next_start: List<List<Hour?>> }

fn Timetable.earliest(self, stage: Size, from: Hour) -> Hour? {
  try @next_start[stage].get(from - @first)
}

fn Timetable.new(job: Job, forecast: Forecast, first: Hour, now: Hour) -> Timetable {
  size = max(forecast.end() - first, 0)
  winds = List.filled_by(size, at => {
    if job.shift.has(first + at) { forecast.wind_at(first + at) } else { none }
  })

  var timetable = Timetable { first, next_start: List.filled(job.stages.size, List<Hour?>()) }
  for index, stage in reverse job.stages {
    may_pause = stage.can_pause_after or index + 1 == job.stages.size
    var starts = List<Hour?>(), next: Hour? = none, calm_hours = 0
    for at in reverse 0..size {
      calm_hours = if winds[at] is some(wind) and wind <= stage.max_wind {
        calm_hours + 1
      } else {
        0
      }

      end = first + at + stage.hours
      if calm_hours >= stage.hours
          and job.may_start(index, first + at, now)
          and (may_pause or timetable.earliest(index + 1, end) == some(end)) {
        next = first + at
      }

      starts.push(next)
    }

    starts.reverse()
    timetable.next_start[index] = starts
  }

  timetable
}

fn Timetable.starts_from(self, job: Job, start: Hour) -> List<Hour>? {
  if @earliest(0, start) != some(start) { return none }
  var starts = List<Hour>(), ready = start
  for index, stage in job.stages {
    hour = try @earliest(index, ready)
    starts.push(hour)
    ready = hour + stage.hours
  }

  starts
}

// A window for each hour that the job can start in, with the earliest first. Each ends as soon as
// it can, since a longer one would only hold the turbine and the crew for more hours.
pub fn windows_for(job: Job, forecast: Forecast, now: Hour) -> List<Span> {
  windows_by(due_hour(job, forecast, now), job, forecast, now)
}

// These include the later ones that a job which is due can't be booked for, but may have to wait
// for.
pub fn windows_after_any_wait(job: Job, forecast: Forecast, now: Hour) -> List<Span> {
  windows_by(none, job, forecast, now)
}

// The windows that start by the hour `due`, or else the first one.
fn windows_by(due: Hour?, job: Job, forecast: Forecast, now: Hour) -> List<Span> {
  timetable = Timetable(job, forecast, job.working_since(now) else now + 1, now)
  var windows = List<Span>()
  for start in timetable.first..forecast.end() {
    if due is some(latest) and start > latest and not windows.is_empty() { break }
    if job.not_before is some(earliest) and start < earliest { continue }
    window = span_of(job.stages, timetable.starts_from(job, start) else continue)
    if job.deadline() is some(deadline) and window.end > deadline { break }
    windows.push(window)
  }

  windows
}

// When each stage starts, in one of the windows that `windows_for` found.
pub fn starts_in(job: Job, forecast: Forecast, window: Span, now: Hour) -> List<Hour> {
  Timetable(job, forecast, window.start, now).starts_from(job, window.start)
    else panic("the job fits in its own window")
}

// The soonest that a new job could end, with no wind and whatever its `finish_by`. Returns none if
// it's too long for one forecast to cover.
pub fn soonest_end(job: Job, now: Hour) -> Hour? {
  first = max(now + 1, job.not_before else now)

  // The extra day lets it begin at any time of day.
  calm = Forecast { first, winds: List.filled(horizon + 24, some(Wind(0))) }
  windows = windows_for(Job { ..job, finish_by: none }, calm, first - 1)
  windows.first_where(window => window.end - window.start <= horizon)?.end
}

// Whether a job couldn't meet its date even with no wind, from the next hour on.
pub fn is_too_late(job: Job, now: Hour) -> Bool {
  deadline = job.deadline() else return false
  match soonest_end(job, now) {
    some(end) => deadline < end

    // The job has grown longer than a forecast, as it can while its time spans a clock change.
    none => deadline <= now + 1 + horizon
  }
}
