// When turbines stand still, and the electricity that's lost by it.
import ./booking { is_sound }
import ./forecast { Forecast }
import ./hours { Hour, Span }
import ./job { Job }
import ./power { Kwh, Output, PowerTable, highest_output, output }

// The hours in which a job has stopped its turbine, or is expected to. That includes its pauses. A
// turbine that's dismantled, with no sound booking, stays stopped for as far as the forecast goes.
pub fn stopped_hours(job: Job, forecast: Forecast, now: Hour) -> Span? {
  booked = if is_sound(job, forecast, now) { job.booked_span() } else { none }
  so_far = job.stopped_so_far(now) else return booked
  if not job.is_under_way() { return so_far }
  Span { start: so_far.start, end: max(so_far.end, booked?.end else forecast.end()) }
}

pub fn hourly_loss(points: PowerTable, forecast: Forecast, hour: Hour) -> Output {
  wind = forecast.wind_at(hour) else return highest_output(points)
  output(points, wind)
}

pub data Stop { span: Span, lost: Kwh }

// Joins the hours that one turbine's jobs need into unbroken stops, and prices them. Only the hours
// inside the period count.
pub fn combine(needed: [Span], period: Span, points: PowerTable, forecast: Forecast) -> List<Stop> {
  var stops = List<Stop>()
  for hour in period.start..period.end {
    if not needed.any(span => span.has(hour)) { continue }
    var stop = Stop {
      span: Span { start: hour, end: hour + 1 },
      lost: hourly_loss(points, forecast, hour),
    }

    if stops.last()?.span.end == some(hour) {
      earlier = stops.pop() else panic("there's a last stop")
      stop.span.start = earlier.span.start
      stop.lost += earlier.lost
    }

    stops.push(stop)
  }

  stops
}
