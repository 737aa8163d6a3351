// The route that estimates lost production.
import error
import json { Json }
import server/http { Request, SignedIn }
import server/verbs { Verbs }
import /src/forecast { horizon }
import /src/hours { Hour, Span, Stamp, hour_of }
import /src/job { Job }
import /src/power { Kwh }
import /src/state { State, database }
import /src/stops { Downtime, Period, broken_hours, combine, stopped_hours }

pub fn add_routes(edit router: http.Router<Text>) { router.read("GET /stops", show) }

pub data StopReply {
  turbine: Text,
  start: Stamp,
  end: Stamp,
  hours: Int,
  lost_kwh: Kwh,
  breakdown_kwh: Kwh,  // The part of that which falls in a breakdown's hours.
  hours_without_forecast: Int,
  open_ended: Bool,  // The turbine is dismantled or broken, and nobody knows until when.
  jobs: List<Text>,
}

pub data Estimate {
  from: Stamp,
  until: Stamp,
  lost_kwh: Kwh,
  breakdown_kwh: Kwh,
  stops: List<StopReply>,
}

pub Estimate is Json

// A period with no end is shown for as far as a forecast can reach.
fn hours_in(period: Period, now: Hour) -> Span {
  Span { start: period.from, end: period.until else now + 1 + horizon }
}

// Hours that a turbine is stopped in. `job` is none if that's for a breakdown.
data Need { job: Text?, down: Downtime }

// The needs of these open jobs, and of the state's closed jobs and breakdowns, by turbine.
fn needs_in(
  state: State,
  open: Map<Text, Job>,
  period: Period,
  now: Hour,
) -> Map<Text, List<Need>> {
  shown = hours_in(period, now)
  current = state.forecast_around(now)
  var needs = Map<Text, List<Need>>()
  for id, job in open {
    down = stopped_hours(job, current, now, period) else continue
    needs.get_or_insert(job.turbine, []).push(Need { job: id, down })
  }

  for row in state.jobs.all_by(it => it.restarted).after(shown.start) {
    job = row.value()
    down =
      stopped_hours(job, current, now, period) else panic("only a job with a stop is in this index")
    if down.span.overlaps(shown) {
      needs.get_or_insert(job.turbine, []).push(Need { job: row.key(), down })
    }
  }

  ended = state.breakdowns.all_by(it => it.ended).after(shown.start).values()
  for breakdown in state.open_breakdowns() + ended {
    repair = if state.repair_of(breakdown.turbine) is some(id) { open.get(id) } else { none }
    down = broken_hours(breakdown, repair, current, now, period)
    if down.span.overlaps(shown) {
      needs.get_or_insert(breakdown.turbine, []).push(Need { job: none, down })
    }
  }

  needs
}

// What these open jobs, and the state's closed jobs and breakdowns, lose in a period.
pub fn estimate(state: State, open: Map<Text, Job>, period: Period, now: Hour) -> Estimate {
  shown = hours_in(period, now)
  forecast = state.forecast_for(shown)
  var stops = List<StopReply>()
  for turbine, needed in needs_in(state, open, period, now) {
    points = state.power_table(turbine)
    for stop in combine(needed.map(need => need.down.span), shown, points, forecast) {
      sharing = needed.filter(need => need.down.span.overlaps(stop.span))
      broken = sharing.filter(need => need.job is none).map(need => need.down.span)
      stops.push(StopReply {
        turbine,
        start: Stamp(stop.span.start),
        end: Stamp(stop.span.end),
        hours: stop.span.end - stop.span.start,
        lost_kwh: stop.lost,
        breakdown_kwh: combine(broken, stop.span, points, forecast).sum(part => part.lost),
        hours_without_forecast: forecast.count_missing(stop.span),
        open_ended: sharing.any(need => need.down.is_open_ended),
        jobs: sharing.filter_map(need => need.job),
      })
    }
  }

  stops.sort_by(stop => (stop.start.hour, stop.turbine[..]))
  lost_kwh = stops.sum(stop => stop.lost_kwh)
  breakdown_kwh = stops.sum(stop => stop.breakdown_kwh)
  Estimate { from: Stamp(shown.start), until: Stamp(shown.end), lost_kwh, breakdown_kwh, stops }
}

data PeriodQuery is http.Query { from: Stamp?, until: Stamp? }

fn show(_: SignedIn<Text>, request: Request, query: PeriodQuery) -> Estimate {
  now = hour_of(Clock.now())
  period = Period { from: query.from?.hour else now, until: query.until?.hour }
  shown = hours_in(period, now)
  error.check(1 <= shown.end - shown.start <= 366 * 24, "the period must be 1 hour to 366 days")
  database.read(request, state => estimate(state, state.open_jobs(), period, now))
}
