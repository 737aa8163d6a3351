import tasks
import server/scenarios { kill, start, wait }
import /src/farm {
  add_job, at, book_at, broken, controller, crew, end_breakdown, expect_breakdown_kwh, expect_stops,
  planner, power_table, record_breakdown, report_done, stop_for, stops_between, upload, with_calm,
  with_farm,
}

with scenarios

fn breakdown_of(turbine: Str) -> Text { crew().get("/turbines/{turbine}").json_at("breakdown") }

test "a turbine is broken until a controller ends that, whatever happens to its power table" {
  with_farm(() => {
    recorded = record_breakdown("T1", since: 8)
    expect recorded.status() == 200 and recorded.text_at("breakdown.since") == at(8)
    expect recorded.body == crew().get("/turbines/T1").body
    expect planner().put("/turbines/T1", power_table).body == recorded.body
    kill()
    start([])
    expect broken() == `["T1"]` and breakdown_of("T1") == recorded.json_at("breakdown")
    expect not crew().get("/turbines/T2").contains("breakdown")

    ended = end_breakdown("T1")
    expect ended.status() == 200 and ended.body == crew().get("/turbines/T1").body
    expect broken() == "[]" and not ended.contains("breakdown")
    again = end_breakdown("T1")
    expect again.status() == 409 and again.text_at("error") == "not_broken"
  })
}

test "a breakdown begins in the current hour, until that's corrected" {
  with_farm(() => {
    body = each("\{}", "")
    expect controller().put("/turbines/T2/breakdown", body).text_at("breakdown.since") == at(10)
    wait(2h)
    expect record_breakdown("T2").text_at("breakdown.since") == at(10)
    since = each(3, 12)
    expect record_breakdown("T2", since: since).text_at("breakdown.since") == at(since)
    _ = record_breakdown("T1")
    expect broken() == `["T1","T2"]`
  })
}

test "only a controller records or ends a breakdown, and only of a turbine that exists" {
  with_farm(() => {
    for client in [crew(), planner()] {
      expect client.put("/turbines/T1/breakdown", "\{}").status() == 403
      expect client.delete("/turbines/T1/breakdown").status() == 403
    }

    expect record_breakdown("T3").status() == 404 and end_breakdown("T3").status() == 404
    expect broken() == "[]"
  })
}

test "a breakdown begins on the hour, and not in the future or more than 366 days ago" {
  with_farm(() => {
    expect record_breakdown("T1", since: 11).status() == 400
    for since in [`"2026-02-28T08:00:00Z"`, `"2027-03-01T08:30:00Z"`, `null`, `9`] {
      expect controller().put("/turbines/T1/breakdown", "\{\"since\":{since}}").status() == 400
    }

    expect broken() == "[]"
    oldest = `{"since":"2026-02-28T09:00:00Z"}`
    expect controller().put("/turbines/T1/breakdown", oldest).status() == 200

    // It can still be corrected once it's older than that.
    wait(1h)
    expect record_breakdown("T1").text_at("breakdown.since") == "2026-02-28T10:00:00+01:00"
  })
}

test "controllers who act at the same time record one breakdown, and end it once" {
  with_farm(() => {
    recorded = simulate(only: [], () => tasks.map_index(2, _ => record_breakdown("T1").status()))
    expect recorded == [200, 200] and broken() == `["T1"]`
    ended = simulate(only: [], () => tasks.map_index(2, _ => end_breakdown("T1").status()))
    expect ended.sorted() == [200, 409] and broken() == "[]"
  })
}

test "a repair has to be an open job on that turbine" {
  with_farm(() => {
    (closed, elsewhere) =
      (add_job("norte", "T1", [(2, 10, true)]), add_job("norte", "T2", [(2, 10, true)]))
    _ = crew().post("/jobs/{closed}/cancel", "")
    for id in [Text("unknown"), closed, elsewhere] {
      expect record_breakdown("T1", repair: id).status() == 400
    }

    expect controller().put("/turbines/T1/breakdown", `{"repair":null}`).status() == 400
    expect broken() == "[]"
  })
}

test "a breakdown lasts until its repair is reported, and shares its hours with other jobs" {
  with_calm(() => {
    (repair, other) =
      (add_job("norte", "T1", [(2, 10, true)]), add_job("sur", "T1", [(4, 10, true)]))
    _ = record_breakdown("T1", since: 9)
    named = record_breakdown("T1", repair: repair)
    expect named.text_at("breakdown.since") == at(9) and named.text_at("breakdown.repair") == repair
    expect record_breakdown("T1", since: 9).body == named.body
    for (id, start) in [(copy repair, 11), (other, 12)] {
      expect book_at(id, [start]).status() == 200 and stop_for(id).status() == 200
    }

    before = stops_between(10, none)
    wait(2h + 50m)
    expect report_done(repair, 1).status() == 200 and broken() == "[]"
    for reply in [before, stops_between(10, none)] {
      expect_stops(reply, [("T1", 10, 16, 3000)])
      expect_breakdown_kwh(reply, [1500])
    }
  })
}

test "a breakdown is open-ended once its repair is unworkable, or canceled" {
  with_calm(() => {
    id = add_job("norte", "T1", [(2, 10, true)])
    _ = record_breakdown("T1", repair: id)
    _ = book_at(id, [11])
    is_under_way = each(false, true)
    if is_under_way { expect stop_for(id).status() == 200 }
    expect_stops(stops_between(none, 20), [("T1", 10, 13, 1500)])
    expect stops_between(none, 20).json_at("stops.0.open_ended") == "false"

    expect upload([(10, 72, 5), (11, 12, 15)]).text_at("bookings.0.mark") == "unworkable"
    unworkable = stops_between(none, 20)
    client = if is_under_way { controller() } else { crew() }
    expect client.post("/jobs/{id}/cancel", "").status() == 200
    expect breakdown_of("T1") == "\{\"since\":\"{at(10)}\"}"
    for reply in [unworkable, stops_between(none, 20)] {
      expect_stops(reply, [("T1", 10, 20, 6000)])
      expect reply.json_at("stops.0.open_ended") == "true"
    }
  })
}

test "a job that's no longer the repair ends no breakdown" {
  with_calm(() => {
    id = add_job("norte", "T1", [(1, 10, true), (1, 10, true)])
    _ = record_breakdown("T1", repair: id)
    _ = book_at(id, [11, 12])
    _ = stop_for(id)
    expect report_done(id, 1).status() == 200 and broken() == `["T1"]`
    if each(true, false) {
      _ = record_breakdown("T1", repair: add_job("sur", "T1", [(1, 10, true)]))
    } else {
      _ = end_breakdown("T1")
      expect not record_breakdown("T1").contains("repair")
    }

    expect report_done(id, 2).text_at("status") == "finished" and broken() == `["T1"]`
  })
}
