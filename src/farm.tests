// What the scenes share. They run the real server on a simulated network, disk and clock, which
// starts on Monday 2027-03-01 just after 10:00 in Madrid.
import json
import server/scenarios { Reply, TestClient, as_user, wait }
import ./main

fn token(name: Str) -> Text { "{name}-0123456789abcdef" }

pub fn with_server(scene: fn()) {
  settings = [
    "CREW_TOKENS=norte:{token("norte")},sur:{token("sur")}",
    "PLANNER_TOKENS=pilar:{token("pilar")}",
    "CONTROLLER_TOKENS=carmen:{token("carmen")}",
  ]

  scenarios.run(main.main, settings: settings, scene)
}

fn client(name: Str) -> TestClient {
  as_user(name).with_header("authorization", "Bearer {token(name)}")
}

pub fn crew(name: Str = "norte") -> TestClient { client(name) }
pub fn planner() -> TestClient { client("pilar") }
pub fn controller() -> TestClient { client("carmen") }

// Up to 20 m/s, this generates 100 kW for each m/s.
pub const power_table = `{"power_table":[{"wind":0,"kw":0},{"wind":20,"kw":2000}]}`

// A time in Madrid, in hours after midnight on the scene's first day. So 32 is 08:00 on Tuesday.
pub fn at(hour: Int) -> Text {
  "2027-03-{(1 + hour / 24).zero_pad(2)}T{(hour % 24).zero_pad(2)}:00:00+01:00"
}

// Each run is its first hour, the hour after its last, and its wind. Later runs override earlier.
pub fn forecast_body(runs: [(Int, Int, Int)]) -> Text {
  var winds = Map<Int, Int>()
  for (start, end, wind) in runs {
    for hour in start..end { winds[hour] = wind }
  }

  readings = winds.map((hour, wind) => "\{\"time\":\"{at(hour)}\",\"wind\":{wind}}")
  "\{\"hours\":[{readings.join(",")}]}"
}

pub fn upload(runs: [(Int, Int, Int)]) -> Reply { planner().put("/forecast", forecast_body(runs)) }

// A farm that has the turbines T1 and T2.
pub fn with_farm(scene: fn()) {
  with_server(() => {
    for id in ["T1", "T2"] {
      expect planner().put("/turbines/{id}", power_table).status() == 201
    }

    scene()
  })
}

// That farm, with a forecast of 5 m/s from 10:00 on Monday to the end of Wednesday.
pub fn with_calm(scene: fn()) {
  with_farm(() => {
    _ = upload([(10, 72, 5)])
    scene()
  })
}

// Each stage is its hours, its wind limit and whether work can pause after it. `more` has any other
// fields, each after a comma.
pub fn job_body(turbine: Str, stages: [(Int, Int, Bool)], more: Str = "") -> Text {
  listed = stages.map(((hours, max_wind, can_pause)) => {
    json.object()
      .put("name", "work")
      .put("hours", hours)
      .put("max_wind", max_wind)
      .put("can_pause_after", can_pause)
      .finish()
  })

  "\{\"turbine\":\"{turbine}\",\"title\":\"Repair\",\"stages\":[{listed.join(",")}]{more}}"
}

// Returns the new job's id.
pub fn add_job(crew_name: Str, turbine: Str, stages: [(Int, Int, Bool)], more: Str = "") -> Text {
  crew(crew_name).post("/jobs", job_body(turbine, stages, more)).text_at("id")
}

pub fn status_of(id: Str) -> Text { crew().get("/jobs/{id}").text_at("status") }

// Each proposal is a job's id and the start of each of its stages.
pub fn booking_body(proposals: [(Text, List<Int>)]) -> Text {
  listed = proposals.map(((id, starts)) => {
    stages = starts.map(start => "\{\"start\":\"{at(start)}\"}")
    "\{\"job\":\"{id}\",\"stages\":[{stages.join(",")}]}"
  })

  "\{\"proposals\":[{listed.join(",")}]}"
}

pub fn book_at(id: Str, starts: List<Int>) -> Reply {
  controller().post("/bookings", booking_body([(id, starts)]))
}

// Confirms the plan as it is, and returns it. Each new booking has to be sound, and the farm's
// stops have to be those that the plan estimated.
pub fn confirm_plan() -> Reply {
  plan = controller().get("/plan")
  reply = controller().post("/bookings", plan.body)
  expect reply.status() == 200 and reply.int_at("confirmed.size") == plan.int_at("proposals.size")
  for index in 0..reply.int_at("confirmed.size") {
    expect reply.text_at("confirmed.{index}.booking.mark") == "sound"
  }

  expect crew().get("/stops").body == plan.json_at("estimate")
  plan
}

pub fn release(id: Str) {
  expect controller().delete("/jobs/{id}/booking").status() == 204
}

pub fn stop_for(id: Str) -> Reply { controller().post("/jobs/{id}/stop-turbine", "") }

pub fn report_done(id: Str, stage: Int, crew_name: Str = "norte") -> Reply {
  crew(crew_name).post("/jobs/{id}/stages/{stage}/done", "")
}

// Adds a job on T1 whose first two stages take two hours each, with no pause between, and books it
// from `start`. Norte reports the first at 12:50, so the second is due from 13:00 to 15:00,
// whatever it's booked for. `later` has any stages after those two, and their starts.
pub fn due_job(start: Int = 11, later: [((Int, Int, Bool), Int)] = []) -> Text {
  id = add_job("norte", "T1", [(2, 10, false), (2, 10, true)] + later.map(it => it.0))
  expect book_at(id, [start, start + 2] + later.map(it => it.1)).status() == 200
  expect stop_for(id).status() == 200
  wait(2h + 50m)
  expect report_done(id, 1).status() == 200
  id
}

pub fn crew_body(name: Str) -> Text { json.object().put("crew", name).finish() }

pub fn hand_to(id: Str, name: Str) -> Reply { controller().put("/jobs/{id}/crew", crew_body(name)) }

pub fn crew_of(id: Str) -> Text { crew().get("/jobs/{id}").text_at("crew") }

pub fn record_breakdown(turbine: Str, since: Int? = none, repair: Text? = none) -> Reply {
  var body = json.object()
  if since is some(hour) { body = body.put("since", at(hour)) }
  if repair is some(id) { body = body.put("repair", id) }
  controller().put("/turbines/{turbine}/breakdown", body.finish())
}

pub fn end_breakdown(turbine: Str) -> Reply { controller().delete("/turbines/{turbine}/breakdown") }

// The ids of the broken turbines, as JSON.
pub fn broken() -> Text { crew().get("/turbines").json_at("broken") }

// Asks for the stops, and leaves out each of the period's ends that's none.
pub fn stops_between(from: Int?, until: Int?) -> Reply {
  given = [("from", from), ("until", until)].filter_map(((name, hour)) => {
    "{name}={at(try hour).percent_encode()}"
  })

  crew().get("/stops?{given.join("&")}")
}

// Each stop is its turbine, its first hour, the hour after its last, and the kWh that it loses.
pub fn expect_stops(reply: Reply, stops: [(Text, Int, Int, Int)], path: Str = "") {
  expect reply.int_at("{path}stops.size") == stops.size
  for index, (turbine, start, end, lost) in stops {
    stop = "{path}stops.{index}"
    expect reply.text_at("{stop}.turbine") == turbine
    expect (reply.text_at("{stop}.start"), reply.text_at("{stop}.end")) == (at(start), at(end))
    expect reply.json_at("{stop}.lost_kwh") == "{lost}.000"
  }

  expect reply.json_at("{path}lost_kwh") == "{stops.sum(stop => stop.3)}.000"
}

// Each stop's part that falls in a breakdown's hours, in kWh.
pub fn expect_breakdown_kwh(reply: Reply, parts: [Int], path: Str = "") {
  expect reply.int_at("{path}stops.size") == parts.size
  for index, part in parts {
    expect reply.json_at("{path}stops.{index}.breakdown_kwh") == "{part}.000"
  }

  expect reply.json_at("{path}breakdown_kwh") == "{parts.sum()}.000"
}
