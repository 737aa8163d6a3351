// The routes for the farm's forecast.
import error
import format
import json { Json }
import server/http { Request, Response, SignedIn }
import server/verbs { Verbs }
import /src/access { Planner }
import /src/booking { mark }
import /src/forecast { horizon }
import /src/hours { Hour, Stamp, hour_of }
import /src/power { Wind }
import /src/state { State, database }
import ./plans { PlanReply, plan_reply }
import ./replies { MarkReply, mark_reply }

pub fn add_routes(edit router: http.Router<Text>) {
  router.read("GET /forecast", show)

  // The reply has a plan in it, which can take longer than a request usually may.
  router.with(http.Options { cpu: 10s }, group => group.write("PUT /forecast", replace_forecast))
}

data Reading { time: Stamp, wind: Wind }
data Readings is Json { hours: List<Reading> }

fn show(_: SignedIn<Text>) -> Readings {
  now = hour_of(Clock.now())
  forecast = database.state().forecast_around(now)
  var readings = List<Reading>()
  for hour in now..forecast.end() {
    if forecast.wind_at(hour) is some(wind) { readings.push(Reading { time: Stamp(hour), wind }) }
  }

  Readings { hours: readings }
}

fn winds_in(readings: [Reading], now: Hour) -> Map<Hour, Wind> {
  claim if succeeds {
    (every reading in readings { result.get(reading.time.hour) == some(reading.wind) })
      and result.size == readings.size
  }

  var winds = Map<Hour, Wind>()
  for index, reading in readings {
    hour = reading.time.hour
    if winds.has(hour) {
      fail error.with_field(error.bad_request("is listed twice"), "hours[{index}].time")
    }

    if hour > now + horizon {
      fail error.with_field(error.bad_request("is more than 31 days ahead"), "hours[{index}].time")
    }

    winds[hour] = reading.wind
  }

  winds
}

data MarkedJob { job: Text, turbine: Text, booking: format.Flat<MarkReply> }
data Review is Json { bookings: List<MarkedJob>, plan: format.Flat<PlanReply> }

fn review(state: State, now: Hour) -> Review {
  forecast = state.forecast_around(now)
  bookings = state.open_jobs().filter_map((id, job) => {
    marked = mark_reply(job, try mark(job, forecast, now))
    MarkedJob { job: id, turbine: job.turbine, booking: format.Flat(marked) }
  })

  Review { bookings, plan: format.Flat(plan_reply(state, now)) }
}

// The forecast is saved before anything is planned, so that trouble with a plan can never leave an
// older forecast in force, or keep other writers waiting.
fn replace_forecast(planner: Planner, request: Request, new: Readings) -> Response {
  saved = database.write(request, planner.caller, (state, tx) => {
    now = hour_of(tx.now)
    state.replace_forecast(winds_in(new.hours, now), now)
    http.empty(204)
  })

  if saved.status != 204 { return saved }
  http.json_of(200, review(database.state(), hour_of(Clock.now())))
}
