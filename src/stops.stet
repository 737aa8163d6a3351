// When turbines stand still, and the electricity that's lost by it.
import ./booking { can_go_ahead, is_calm, is_sound }
import ./breakdown { Breakdown }
import ./forecast { Forecast }
import ./hours { Hour, Span }
import ./job { Job, end_of_work }
import ./power { Kwh, Output, PowerTable, Wind, highest_output, is_highest, is_output, output }

// The end of the current hour, if the turbine is dismantled. The clock may have been set back.
spec fn lost_until(job: Job, now: Hour) -> Int? {
  if job.progress is :under_way(since) { max(since, now) + 1 } else { none }
}

// The hours that someone asks about, which they needn't give an end to.
pub data Period { from: Hour, until: Hour? = none }

// The hours that a job or a breakdown stops a turbine for. They're open-ended if it's dismantled or
// broken, and nobody knows until when.
pub data Downtime { span: Span, is_open_ended: Bool = false }

// A turbine that's down now stays so until the booking that will put it right ends. With none, it's
// down to the period's end. If there's no end, that's for as far as the forecast goes, and at least
// for the period's first hour.
fn still_down(so_far: Span, booked: Span?, forecast: Forecast, period: Period) -> Downtime {
  end = booked?.end else period.until else max(forecast.end(), period.from + 1)
  Downtime {
    span: Span { start: so_far.start, end: max(so_far.end, end) },
    is_open_ended: booked is none,
  }
}

fn sound_span(job: Job, forecast: Forecast, now: Hour) -> Span? {
  if is_sound(job, forecast, now) { job.booked_span() } else { none }
}

// The hours in which a job has stopped its turbine, or is expected to. That includes its pauses. A
// turbine that's dismantled, with no sound booking, stays stopped to the period's open end.
pub fn stopped_hours(job: Job, forecast: Forecast, now: Hour, period: Period) -> Downtime? {
  // A dismantled turbine is stopped now, whatever has become of its booking.
  claim if job.progress is :under_way(since) {
    result?.span is some(stop) and stop.start == since and stop.end > max(since, now)
  }

  // Every hour between the first and last stages of a sound booking is a stopped one.
  claim if job.is_open() and is_sound(job, forecast, now) and job.booking is some(starts) {
    result?.span is some(stop)
      and (job.is_under_way() or stop.start == starts[0])
      and stop.end >= end_of_work(job.stages, starts)
  }

  // Nor is it any longer than that, or than the hours that have already been lost.
  claim if job.is_open() and is_sound(job, forecast, now) and job.booking is some(starts) {
    result?.span is some(stop)
      and (stop.end == end_of_work(job.stages, starts) or lost_until(job, now) == some(stop.end))
  }

  // With no sound booking, a job stops its turbine only if that's already dismantled.
  claim if job.is_open() and not is_sound(job, forecast, now) {
    match lost_until(job, now) {
      some(end) => result?.span is some(stop) and match period.until {
        some(until) => stop.end == max(end, until)
        none => stop.end == max(end, max(forecast.first + forecast.winds.size, period.from + 1))
      }
      none => result is none
    }
  }

  // Whatever the forecast covers, such a turbine never seems to run again before a given end.
  claim if job.progress is :under_way(since)
      and not is_sound(job, forecast, now)
      and period.until is some(until) {
    result?.span is some(stop) and every hour in since..until { stop.start <= hour < stop.end }
  }

  // A closed job keeps the stop that it had, whatever the forecast or the time.
  claim if job.progress is :finished(stop) { result?.span == some(stop) }
  claim if job.progress is :canceled(stop) { result?.span == stop }

  // No sound booking is charged for an hour to come that the forecast doesn't reach.
  claim if job.is_open() and is_sound(job, forecast, now) and result?.span is some(stop) {
    stop.end <= forecast.first + forecast.winds.size or lost_until(job, now) == some(stop.end)
  }

  // Only a dismantled turbine with no sound booking has a stop whose end nobody knows.
  claim if result is some(down) {
    down.is_open_ended == (job.is_under_way() and not is_sound(job, forecast, now))
  }

  if not job.is_open() { return Downtime { span: try job.stopped_so_far(now) } }
  booked = sound_span(job, forecast, now)
  so_far = job.stopped_so_far(now) else return Downtime { span: try booked }
  still_down(so_far, booked, forecast, period)
}

// The hours in which a breakdown has stopped its turbine, or is expected to. `repair` is the open
// job that will mend that turbine, if there's one.
pub fn broken_hours(
  breakdown: Breakdown,
  repair: read Job?,
  forecast: Forecast,
  now: Hour,
  period: Period,
) -> Downtime {
  // Whatever has become of its repair, a broken turbine has been stopped since it broke.
  claim result.span.start == breakdown.since

  // An ended breakdown keeps its hours, whatever the forecast, the time or a later repair.
  claim if breakdown.end is some(end) { result.span.end == end }

  // An open one lasts through the current hour, and to the end of its repair's sound booking, or
  // else to the period's open end.
  claim if breakdown.end is none {
    result.span.end == max(
      max(breakdown.since, now) + 1,
      if repair is some(job) and is_sound(job, forecast, now) and job.booking is some(starts) {
        end_of_work(job.stages, starts)
      } else {
        period.until else max(forecast.first + forecast.winds.size, period.from + 1)
      },
    )
  }

  // A turbine that nobody is booked to mend never seems to run again before a given end.
  claim if breakdown.end is none
      and not (repair is some(job) and is_sound(job, forecast, now))
      and period.until is some(until) {
    every hour in breakdown.since..until { result.span.start <= hour < result.span.end }
  }

  // Its end is unknown just while it's open and has no repair that's soundly booked.
  claim result.is_open_ended
    == (breakdown.end is none and not (repair is some(job) and is_sound(job, forecast, now)))

  if breakdown.end is some(end) {
    return Downtime { span: Span { start: breakdown.since, end } }
  }

  booked = if repair is some(job) { sound_span(job, forecast, now) } else { none }
  still_down(
    Span { start: breakdown.since, end: breakdown.end_so_far(now) },
    booked,
    forecast,
    period,
  )
}

// Whichever crew has a job, it stops its turbine for the same hours.
pub proof fn stop_ignores_crew(
  job: Job,
  crew: Text,
  forecast: Forecast,
  now: Hour,
  period: Period,
) {
  claim stopped_hours(Job { ..job, crew }, forecast, now, period)
    == stopped_hours(job, forecast, now, period)
}

// So does a breakdown, whichever crew has its repair.
pub proof fn breakdown_ignores_crew(
  breakdown: Breakdown,
  repair: Job,
  crew: Text,
  forecast: Forecast,
  now: Hour,
  period: Period,
) {
  claim {
    handed = Job { ..repair, crew }
    if broken_hours(breakdown, repair, forecast, now, period) returns _
        and broken_hours(breakdown, handed, forecast, now, period) returns _ {
      broken_hours(breakdown, handed, forecast, now, period)
        == broken_hours(breakdown, repair, forecast, now, period)
    }
  }
}

pub fn hourly_loss(points: PowerTable, forecast: Forecast, hour: Hour) -> Output {
  claim match forecast.expected(hour) {
    some(wind) => is_output(points, wind, result)
    none => is_highest(points, result)
  }

  // A gap in the forecast never looks cheaper than any wind would be.
  claim if forecast.expected(hour) is none {
    every wind: Wind { output(points, wind) <= result }
  }

  wind = forecast.wind_at(hour) else return highest_output(points)
  output(points, wind)
}

spec fn is_needed(needed: [Span], hour: Int) -> Bool {
  any span in needed { span.start <= hour < span.end }
}

spec fn is_all_needed(needed: [Span], span: Span, from: Int, until: Int) -> Bool {
  from <= span.start < span.end <= until
    and every hour in span.start..span.end { is_needed(needed, hour) }
}

pub data Stop { span: Span, lost: Kwh }

spec fn is_covered(stops: [Stop], hour: Int) -> Bool {
  any stop in stops { stop.span.start <= hour < stop.span.end }
}

// Joins the hours that one turbine's jobs need into unbroken stops, and prices them. Only the hours
// inside the period count.
pub fn combine(needed: [Span], period: Span, points: PowerTable, forecast: Forecast) -> List<Stop> {
  require period.start <= period.end

  // The stops cover exactly the hours that some job needs, and no hour is in two of them.
  claim every stop in result { is_all_needed(needed, stop.span, period.start, period.end) }
  claim every hour in period.start..period.end {
    if is_needed(needed, hour) { is_covered(result, hour) }
  }

  claim every i in 0..result.size {
    every j in 0..i { result[j].span.end < result[i].span.start }
  }

  // Each of those hours is charged once, however many jobs need it.
  claim result.sum(stop => stop.lost.units) == range_list(period.start, period.end).sum(hour => {
    if is_needed(needed, hour) { hourly_loss(points, forecast, hour).units } else { 0 }
  })

  var stops = List<Stop>()
  for hour in period.start..period.end {
    invariant every stop in stops { is_all_needed(needed, stop.span, period.start, hour) }

    if not needed.any(span => span.has(hour)) { continue }
    var stop = Stop {
      span: Span { start: hour, end: hour + 1 },
      lost: hourly_loss(points, forecast, hour),
    }

    if stops.last()?.span.end == some(hour) {
      earlier = stops.pop() else panic("there's a last stop")
      stop.span.start = earlier.span.start
      stop.lost += earlier.lost
    }

    stops.push(stop)
  }

  stops
}

// Whether these stops have kept a turbine still from an hour to the end of the current one.
pub fn is_stopped_since(stops: [Span], since: Hour, now: Hour) -> Bool {
  claim result == every hour in since..now + 1 { is_needed(stops, hour) }

  every hour in since..now + 1 { stops.any(stop => stop.has(hour)) }
}

// The hour that a job's stop counts from if it's recorded now, or none if it can't be. It's never
// after the booking's first hour. `shared` has the stops that its turbine has had for other jobs.
pub fn first_stopped_hour(job: Job, shared: [Span], forecast: Forecast, now: Hour) -> Hour? {
  require job.progress is :not_started and job.done.is_empty()

  // No stop is recorded for work that the wind rules out, or for an hour that the turbine ran in.
  claim if result is some(since) {
    job.booking is some(starts)
      and is_calm(job.stages, starts, forecast)
      and since == min(starts[0], now)
      and (since == now or every hour in since..now + 1 { is_needed(shared, hour) })
  }

  // It can be in time for any sound booking, or late in a shared stop until a report is overdue.
  claim (result is not none)
    == (job.booking is some(starts)
      and (can_go_ahead(job, starts, forecast, now)
        or (starts[0] < now <= starts[0] + job.stages[0].hours
          and is_calm(job.stages, starts, forecast)
          and every hour in starts[0]..now + 1 { is_needed(shared, hour) })))

  since = min((try job.booking)[0], now)
  if not is_sound(Job { ..job, progress: :under_way(since) }, forecast, now) { return none }
  if since == now or is_stopped_since(shared, since, now) { since } else { none }
}
