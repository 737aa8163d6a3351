import tasks
import server/scenarios { kill, start, wait }
import /src/farm {
  at, broken, controller, crew, end_breakdown, planner, power_table, record_breakdown, with_farm,
}

with scenarios

fn breakdown_of(turbine: Str) -> Text { crew().get("/turbines/{turbine}").json_at("breakdown") }

test "a turbine is broken until a controller ends that, whatever happens to its power table" {
  with_farm(() => {
    recorded = record_breakdown("T1", since: 8)
    expect recorded.status() == 200 and recorded.text_at("breakdown.since") == at(8)
    expect recorded.body == crew().get("/turbines/T1").body
    expect planner().put("/turbines/T1", power_table).body == recorded.body
    kill()
    start([])
    expect broken() == `["T1"]` and breakdown_of("T1") == recorded.json_at("breakdown")
    expect not crew().get("/turbines/T2").contains("breakdown")

    ended = end_breakdown("T1")
    expect ended.status() == 200 and ended.body == crew().get("/turbines/T1").body
    expect broken() == "[]" and not ended.contains("breakdown")
    again = end_breakdown("T1")
    expect again.status() == 409 and again.text_at("error") == "not_broken"
  })
}

test "a breakdown begins in the current hour, until that's corrected" {
  with_farm(() => {
    body = each("\{}", "")
    expect controller().put("/turbines/T2/breakdown", body).text_at("breakdown.since") == at(10)
    wait(2h)
    expect record_breakdown("T2").text_at("breakdown.since") == at(10)
    since = each(3, 12)
    expect record_breakdown("T2", since: since).text_at("breakdown.since") == at(since)
    _ = record_breakdown("T1")
    expect broken() == `["T1","T2"]`
  })
}

test "only a controller records or ends a breakdown, and only of a turbine that exists" {
  with_farm(() => {
    for client in [crew(), planner()] {
      expect client.put("/turbines/T1/breakdown", "\{}").status() == 403
      expect client.delete("/turbines/T1/breakdown").status() == 403
    }

    expect record_breakdown("T3").status() == 404 and end_breakdown("T3").status() == 404
    expect broken() == "[]"
  })
}

test "a breakdown begins on the hour, and not in the future or more than 366 days ago" {
  with_farm(() => {
    expect record_breakdown("T1", since: 11).status() == 400
    for since in [`"2026-02-28T08:00:00Z"`, `"2027-03-01T08:30:00Z"`, `null`, `9`] {
      expect controller().put("/turbines/T1/breakdown", "\{\"since\":{since}}").status() == 400
    }

    expect broken() == "[]"
    oldest = `{"since":"2026-02-28T09:00:00Z"}`
    expect controller().put("/turbines/T1/breakdown", oldest).status() == 200

    // It can still be corrected once it's older than that.
    wait(1h)
    expect record_breakdown("T1").text_at("breakdown.since") == "2026-02-28T10:00:00+01:00"
  })
}

test "controllers who act at the same time record one breakdown, and end it once" {
  with_farm(() => {
    recorded = simulate(only: [], () => tasks.map_index(2, _ => record_breakdown("T1").status()))
    expect recorded == [200, 200] and broken() == `["T1"]`
    ended = simulate(only: [], () => tasks.map_index(2, _ => end_breakdown("T1").status()))
    expect ended.sorted() == [200, 409] and broken() == "[]"
  })
}
