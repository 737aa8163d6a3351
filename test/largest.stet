// Runs the largest farm that the limits allow through the built server: 500 turbines with 200
// points each, 744 hours of forecast, and 500 open jobs of 20 stages. Then it kills the server, and
// checks that the bookings were really on the disk. Last, it plans as many jobs for one crew, as
// many that are due to go on, as many dismantled ones, which are all handed to other crews, and as
// many repairs of turbines that have been broken for a year.
import exec
import json
import settings
import web

fn token(role: Str) -> Text { "{role}-0123456789abcdef" }

const crew_count = 50  // One more has a token, and submits nothing.

fn start() -> exec.Child {
  program = settings.program("PROGRAM") else panic("PROGRAM isn't set")
  crews = List.filled_by(crew_count + 1, number => "crew{number}:{token("crew{number}")}")
  options = exec.Start {
    output: :pipe,
    error: :discard,
    overrides: exec.any_environment(),
    env: [
      exec.Variable { name: "CREW_TOKENS", value: crews.join(",") },
      exec.Variable { name: "PLANNER_TOKENS", value: "planner:{token("planner")}" },
      exec.Variable { name: "CONTROLLER_TOKENS", value: "controller:{token("controller")}" },
    ],
  }

  :started(server) = exec.start(program, options) else panic("the server didn't start")
  if Exec.stream(server, :output)?.next() is none { panic("the server didn't start") }
  server
}

fn client(name: Str) -> web.Client {
  url = settings.url("URL") else panic("URL isn't set")
  web.Client { site: web.site(url), auth: web.bearer_from_secret(token(name), url) }
}

fn add_turbines() {
  points = List.filled_by(200, wind => "\{\"wind\":{wind / 2}.{wind % 2 * 5},\"kw\":{wind * 250}}")
  body: Text = "\{\"power_table\":[{points.join(",")}]}"
  for number in 0..500 {
    _ = client("planner")
      .request("/turbines/T{number}", web.Request { method: "PUT", body: :json(body) })
  }
}

fn add_jobs(turbine_count: Int = 250, crews: Int = crew_count) {
  stages = List.filled_by(20, index => {
    json.object()
      .put("name", "\u{1}".repeat(200))  // JSON spells each of these in six bytes.
      .put("hours", 1)
      .put("max_wind", 12 + index % 5)
      .put("can_pause_after", index % 2 == 1)
      .finish()
  })

  for number in 0..500 {
    fields = "\"turbine\":\"T{number % turbine_count}\",\"title\":\"Overhaul\",\"shift\":\{\"from\":0,\"until\":24}"
    body: Text = "\{{fields},\"stages\":[{stages.join(",")}]}"
    _ = client("crew{number * 7 / 5 % crews}").post("/jobs", :json(body))
  }
}

fn upload_forecast(extra_wind: Int, first_wind: Int = 99) -> json.Doc {
  now = Clock.now().round_down(1h)
  hours = List.filled_by(744, at => {
    // Nothing can be booked in the first hour, in case that begins while this runs.
    wind = if at == 0 { first_wind } else { (at % 53 - 26).abs() / 2 + at % 3 + extra_wind }
    "\{\"time\":\"{now + 1h * (at + 1)}\",\"wind\":{wind}}"
  })

  body: Text = "\{\"hours\":[{hours.join(",")}]}"
  request = web.Request { method: "PUT", body: :json(body) }
  json.parse(client("planner").request("/forecast", request).body)
}

fn lost_kwh() -> Text {
  json.parse(client("controller").get("/stops").body).at("lost_kwh").json()
}

fn year_of_stops(from: Moment) -> json.Doc {
  json.parse(client("controller").get("/stops?from={from}&until={from + 24h * 366}").body)
}

// Sends a controller's request about each job that a plan has a proposal for.
fn for_each_job(plan: json.Doc, method: Str, action: Str) {
  for proposal in plan.at("proposals").items() {
    id = proposal.at("job").text()
    _ = client("controller").request("/jobs/{id}/{action}", web.Request { method })
  }
}

// Hands each crew's jobs to the next, beginning with the last crew, so that the next is always
// free.
fn hand_all_over(plan: json.Doc) {
  from = Clock.now().round_down(1h)
  stops = year_of_stops(from).root().json()
  for number in reverse 0..crew_count {
    body = json.object().put("crew", "crew{number + 1}").finish()
    for proposal in plan.at("proposals").items() {
      if proposal.at("crew").text() != "crew{number}" { continue }
      id = proposal.at("job").text()
      _ = client("controller")
        .request("/jobs/{id}/crew", web.Request { method: "PUT", body: :json(body) })
    }
  }

  if year_of_stops(from).root().json() != stops { panic("a handover changed the stops") }
}

fn cancel_all(plan: json.Doc) {
  for_each_job(plan, "POST", "cancel")
  for job in plan.at("unplaced").items() {
    _ = client("controller")
      .request("/jobs/{job.at("job").text()}/cancel", web.Request { method: "POST" })
  }
}

// The forecast has room for 37 of these jobs at most.
fn check_one_crew() {
  add_jobs(crews: 1)
  plan = upload_forecast(0)
  if plan.at("proposals").items().count() < 30 { panic("a busy crew was left idle") }
  _ = client("controller").post("/bookings", :json(plan.root().json()))
  cancel_all(plan)
}

// Each job's first stage allows no pause, and is reported early, so all of them are due at once.
fn check_due() {
  add_jobs()
  booked = upload_forecast(0)
  _ = client("controller").post("/bookings", :json(booked.root().json()))
  for_each_job(booked, "POST", "stop-turbine")

  // They're due in the next hour, which mustn't begin while this runs.
  left = Clock.now().round_down(1h) + 1h - Clock.now()
  if left < 1m { _ = Timer.sleep(left + 1s) }
  for proposal in booked.at("proposals").items() {
    path: Url = "/jobs/{proposal.at("job").text()}/stages/1/done"
    _ = client(proposal.at("crew").text()).request(path, web.Request { method: "POST" })
  }

  plan = upload_forecast(0, first_wind: 0)
  if plan.at("unplaced").items().count() < 400 { panic("a crew was given several due jobs") }
  _ = client("controller").post("/bookings", :json(plan.root().json()))
  for_each_job(booked, "POST", "cancel")
}

fn check_dismantled() {
  add_jobs()
  booked = upload_forecast(0)
  _ = client("controller").post("/bookings", :json(booked.root().json()))
  for_each_job(booked, "POST", "stop-turbine")
  hand_all_over(booked)
  for_each_job(booked, "DELETE", "booking")

  year = year_of_stops(Clock.now().round_down(1h))
  if year.at("stops").items().map(stop => stop.at("hours").int()) != List.filled(250, 366 * 24) {
    panic("a dismantled turbine wasn't stopped for the whole period")
  }

  plan = upload_forecast(0)
  if plan.at("proposals").items().count() != 500 { panic("some dismantled jobs weren't placed") }
  if plan.at("optimal").bool() {
    panic("an order that can't be known to be best was called so")
  }

  _ = client("controller").post("/bookings", :json(plan.root().json()))
  for_each_job(plan, "POST", "cancel")
}

fn check_broken() {
  add_jobs(500)
  since = Clock.now().round_down(1h) - 24h * 365
  for proposal in upload_forecast(0).at("proposals").items() {
    body = json.object().put("since", "{since}").put("repair", proposal.at("job").text()).finish()
    path: Url = "/turbines/{proposal.at("turbine").text()}/breakdown"
    _ = client("controller").request(path, web.Request { method: "PUT", body: :json(body) })
  }

  year = year_of_stops(since)
  if year.at("stops").items().map(stop => stop.at("hours").int()) != List.filled(500, 366 * 24) {
    panic("a broken turbine wasn't stopped for the whole period")
  }

  if year.at("breakdown_kwh").json() != year.at("lost_kwh").json() {
    panic("some of a breakdown's hours were reported as planned work")
  }

  plan = upload_forecast(0)
  if plan.at("proposals").items().count() != 500 { panic("some repairs weren't placed") }
  _ = client("controller").post("/bookings", :json(plan.root().json()))
  if lost_kwh() != plan.at("estimate").at("lost_kwh").json() { panic("the estimate was wrong") }

  for number in 0..500 {
    _ = client("controller")
      .request("/turbines/T{number}/breakdown", web.Request { method: "DELETE" })
  }

  hours = year_of_stops(since).at("stops").items().map(stop => stop.at("hours").int()).sum()
  if hours < 500 * 365 * 24 { panic("an ended breakdown lost its hours") }
}

fn main() {
  var server = start()
  add_turbines()
  add_jobs()
  plan = upload_forecast(0)
  if plan.at("proposals").items().count() != 500 { panic("some jobs weren't placed") }
  if plan.at("optimal").bool() {
    panic("a search that can't have finished was called optimal")
  }

  _ = client("controller").post("/bookings", :json(plan.root().json()))

  _ = exec.stop(server, :kill, 0s)
  server = start()
  _ = client("controller").get("/plan")
  _ = client("controller").get("/jobs?limit=200")

  review = upload_forecast(3)
  if review.at("bookings").items().count() != 500 { panic("some bookings were lost") }
  _ = client("controller").post("/bookings", :json(review.root().json()))
  if lost_kwh() != review.at("estimate").at("lost_kwh").json() { panic("the estimate was wrong") }

  for_each_job(plan, "POST", "cancel")
  check_one_crew()
  check_due()
  check_dismantled()
  check_broken()
  if exec.stop(server, :term, 10s) is not :exited(0) { panic("the server didn't stop cleanly") }
}
