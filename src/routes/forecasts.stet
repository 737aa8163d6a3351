// The routes for the farm's forecast.
import error
import format
import json { Json }
import server/http { Request, Response, SignedIn }
import server/verbs { Verbs }
import /src/access { Planner }
import /src/booking { mark }
import /src/forecast { horizon }
import /src/hours { Hour, Stamp, hour_of }
import /src/power { Wind }
import /src/state { database }
import ./replies { MarkReply, mark_reply }

pub fn add_routes(edit router: http.Router<Text>) {
  router.read("GET /forecast", show)
  router.write("PUT /forecast", replace_forecast)
}

data Reading { time: Stamp, wind: Wind }
data Readings is Json { hours: List<Reading> }

fn show(_: SignedIn<Text>) -> Readings {
  now = hour_of(Clock.now())
  forecast = database.state().forecast_around(now)
  var readings = List<Reading>()
  for hour in now..forecast.end() {
    if forecast.wind_at(hour) is some(wind) { readings.push(Reading { time: Stamp(hour), wind }) }
  }

  Readings { hours: readings }
}

fn winds_in(readings: [Reading], now: Hour) -> Map<Hour, Wind> {
  var winds = Map<Hour, Wind>()
  for index, reading in readings {
    hour = reading.time.hour
    if winds.has(hour) {
      fail error.with_field(error.bad_request("is listed twice"), "hours[{index}].time")
    }

    if hour > now + horizon {
      fail error.with_field(error.bad_request("is more than 31 days ahead"), "hours[{index}].time")
    }

    winds[hour] = reading.wind
  }

  winds
}

data MarkedJob { job: Text, turbine: Text, booking: format.Flat<MarkReply> }
data Review is Json { bookings: List<MarkedJob> }

fn replace_forecast(planner: Planner, request: Request, new: Readings) -> Response {
  database.write(request, planner.caller, (state, tx) => {
    now = hour_of(tx.now)
    state.replace_forecast(winds_in(new.hours, now), now)
    forecast = state.forecast_around(now)
    bookings = state.open_jobs().filter_map((id, job) => {
      marked = mark_reply(job, try mark(job, forecast, now))
      MarkedJob { job: id, turbine: job.turbine, booking: format.Flat(marked) }
    })

    http.json_of(200, Review { bookings })
  })
}
