import server/scenarios { wait }
import /src/farm {
  add_job, book_at, controller, crew, end_breakdown, expect_breakdown_kwh, expect_stops, planner,
  record_breakdown, release, report_done, stop_for, stops_between, upload, with_calm, with_farm,
}

with scenarios

test "jobs that share a turbine's hours are charged for them once" {
  with_farm(() => {
    _ = upload([(11, 48, 5)])
    for (crew_name, turbine, start) in [
      ("norte", "T1", 11),
      ("sur", "T1", 12),
      ("norte", "T1", 14),
      ("sur", "T2", 14),
      ("sur", "T1", 17),
    ] {
      expect book_at(add_job(crew_name, turbine, [(2, 10, true)]), [start]).status() == 200
    }

    reply = crew().get("/stops")
    expect_stops(reply, [("T1", 11, 16, 2500), ("T2", 14, 16, 1000), ("T1", 17, 19, 1000)])
    expect reply.int_at("stops.0.jobs.size") == 3
  })
}

test "a night's pause is charged, and at the highest output where it has no forecast" {
  with_farm(() => {
    _ = upload([(11, 48, 5), (20, 32, 15)])
    _ = book_at(add_job("norte", "T1", [(1, 10, true), (1, 10, true)]), [19, 32])
    expect_stops(crew().get("/stops"), [("T1", 19, 33, 2 * 500 + 12 * 1500)])

    _ = upload([(11, 30, 5), (20, 30, 15), (32, 33, 5)])
    expect_stops(crew().get("/stops"), [("T1", 19, 33, 2 * 500 + 10 * 1500 + 2 * 2000)])
    expect crew().get("/stops").int_at("stops.0.hours_without_forecast") == 2

    // The booking is now unworkable, so the turbine won't be stopped for it.
    _ = upload([(11, 48, 15)])
    expect_stops(crew().get("/stops"), [])
  })
}

test "a dismantled turbine stays stopped when its booking fails, until the job is closed" {
  with_farm(() => {
    _ = upload([(10, 48, 5)])
    id = add_job("norte", "T1", [(1, 10, true), (1, 10, true)])
    _ = book_at(id, [11, 32])
    wait(1h)
    _ = stop_for(id)
    _ = report_done(id, 1)
    expect crew().get("/stops").json_at("stops.0.open_ended") == "false"

    _ = upload([(12, 40, 15)])
    expect_stops(crew().get("/stops"), [("T1", 11, 40, 500 + 28 * 1500)])
    expect crew().get("/stops").json_at("stops.0.open_ended") == "true"

    wait(2h)
    closing = each("cancel", "stages/2/done")
    client = if closing == "cancel" { controller() } else { crew() }
    expect client.post("/jobs/{id}/{closing}", "").status() == 200
    wait(48h)
    expect_stops(crew().get("/stops"), [])
    expect_stops(crew().get("/stops?from=2027-03-01T00:00:00Z"), [("T1", 11, 14, 500 + 2 * 1500)])
    one_hour = "from=2027-03-01T12:00:00Z&until=2027-03-01T13:00:00Z"
    expect_stops(crew().get("/stops?{one_hour}"), [("T1", 13, 14, 1500)])
  })
}

test "a past stop keeps the winds that it had, and is priced by the current power table" {
  with_calm(() => {
    id = add_job("norte", "T1", [(2, 10, true)])
    _ = book_at(id, [11])
    _ = stop_for(id)
    wait(2h + 50m)
    expect report_done(id, 1).status() == 200
    wait(2h)
    expect upload([(10, 72, 9)]).status() == 200
    expect_stops(stops_between(10, 20), [("T1", 10, 13, 1500)])

    doubled = `{"power_table":[{"wind":0,"kw":0},{"wind":20,"kw":4000}]}`
    expect planner().put("/turbines/T1", doubled).status() == 200
    expect_stops(stops_between(10, 20), [("T1", 10, 13, 3000)])
  })
}

test "a period that's empty or too long is refused" {
  with_farm(() => {
    expect crew().get("/stops?until=2027-03-01T00:00:00Z").status() == 400
    expect crew().get("/stops?from=0000-01-01T00:00:00Z").status() == 400
  })
}

test "the last hour that a forecast can reach is booked and charged" {
  with_farm(() => {
    _ = add_job("norte", "T1", [(1, 10, true)])
    plan = planner().put("/forecast", `{"hours":[{"time":"2027-04-01T09:00:00Z","wind":5}]}`)
    expect controller().post("/bookings", plan.body).int_at("confirmed.size") == 1
    expect crew().get("/stops").json_at("lost_kwh") == "500.000"
  })
}

// The forecast ends at 20:00, and T1 is dismantled with no booking.
fn left_dismantled() {
  _ = upload([(10, 20, 5)])
  id = add_job("norte", "T1", [(2, 10, true)])
  _ = book_at(id, [11])
  _ = stop_for(id)
  release(id)
}

test "a turbine that's left dismantled is stopped to the end of the period that's asked for" {
  with_farm(() => {
    left_dismantled()
    night = stops_between(22, 30)
    expect_stops(night, [("T1", 22, 30, 16_000)])
    expect night.json_at("stops.0.open_ended") == "true"
    expect night.int_at("stops.0.hours") == 8
    expect night.int_at("stops.0.hours_without_forecast") == 8
    expect_stops(stops_between(18, 22), [("T1", 18, 22, 5000)])
  })
}

test "an open-ended stop with no until covers the forecast, this hour and the period's first" {
  with_farm(() => {
    left_dismantled()
    expect_stops(stops_between(22, none), [("T1", 22, 23, 2000)])
    expect_stops(stops_between(none, none), [("T1", 10, 20, 5000)])

    wait(12h)
    expect_stops(stops_between(18, none), [("T1", 18, 23, 2 * 500 + 3 * 2000)])
    expect_stops(crew().get("/plan"), [("T1", 22, 23, 2000)], "estimate.")
  })
}

test "a broken turbine is stopped with no job, and its hours are kept once that ends" {
  with_calm(() => {
    _ = record_breakdown("T1", since: 8)
    open = stops_between(8, 14)
    expect_stops(open, [("T1", 8, 14, 6000)])
    expect open.json_at("stops.0.open_ended") == "true" and open.json_at("stops.0.jobs") == "[]"
    expect open.int_at("stops.0.hours") == 6 and open.int_at("stops.0.hours_without_forecast") == 2
    expect_stops(crew().get("/plan"), [("T1", 10, 72, 31_000)], "estimate.")

    wait(2h + 5m)
    _ = end_breakdown("T1")
    wait(each(0h, 100h))
    ended = stops_between(8, 14)
    expect_stops(ended, [("T1", 8, 13, 5500)])
    expect_breakdown_kwh(ended, [5500])
    expect ended.json_at("stops.0.open_ended") == "false"
  })
}

test "hours that two breakdowns and a job share are charged once" {
  with_calm(() => {
    _ = book_at(add_job("norte", "T1", [(4, 10, true)]), [12])
    wait(1h)
    _ = record_breakdown("T1", since: 10)
    _ = end_breakdown("T1")
    wait(1h)
    _ = record_breakdown("T1", since: 11)
    _ = end_breakdown("T1")
    reply = stops_between(0, none)
    expect_stops(reply, [("T1", 10, 16, 3000)])
    expect_breakdown_kwh(reply, [1500])
  })
}
