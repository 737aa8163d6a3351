import json
import server/scenarios { Reply, wait }
import /src/farm {
  add_job, at, book_at, confirm_plan, controller, crew, due_job, end_breakdown,
  expect_breakdown_kwh, expect_stops, planner, power_table, record_breakdown, release, report_done,
  status_of, stop_for, upload, with_calm, with_farm,
}

with scenarios

// Confirms the plan, which has to be optimal and have these stops.
fn confirm_optimal(stops: [(Text, Int, Int, Int)]) -> Reply {
  plan = confirm_plan()
  expect plan.json_at("optimal") == "true"
  expect_stops(plan, stops, "estimate.")
  plan
}

test "a job gets the cheapest window in its shift, and the earliest of equals" {
  with_farm(() => {
    _ = upload([(11, 72, 8), (24, 30, 0), (36, 38, 4), (60, 62, 4)])
    _ = add_job("norte", "T1", [(2, 10, true)])
    _ = confirm_optimal([("T1", 36, 38, 800)])
    expect controller().get("/plan").int_at("proposals.size") == 0
  })
}

test "two jobs share a stop that neither would choose alone" {
  with_farm(() => {
    _ = upload([(11, 72, 15), (12, 14, 3), (34, 36, 5), (58, 60, 4)])
    _ = add_job("norte", "T1", [(2, 10, true)], ",\"finish_by\":\"{at(48)}\"")
    _ = add_job("sur", "T1", [(2, 10, true)], ",\"not_before\":\"{at(24)}\"")
    expect confirm_optimal([("T1", 34, 36, 1000)]).int_at("estimate.stops.0.jobs.size") == 2
  })
}

test "a new job joins a stop that's already booked" {
  with_farm(() => {
    _ = upload([(11, 48, 9), (12, 14, 1)])
    _ = book_at(add_job("norte", "T1", [(3, 10, true)]), [33])
    _ = add_job("sur", "T1", [(2, 10, true)])
    _ = confirm_optimal([("T1", 33, 36, 2700)])
  })
}

test "a night left dismantled is weighed against a windier day" {
  with_farm(() => {
    _ = upload([(11, 72, 12), (18, 20, 1), (32, 34, 1), (60, 64, 9)])
    _ = add_job("norte", "T1", [(2, 10, true), (2, 10, true)])
    expect_stops(controller().get("/plan"), [("T1", 60, 64, 3600)], "estimate.")

    _ = upload([(11, 72, 12), (18, 34, 1), (60, 64, 9)])
    _ = confirm_optimal([("T1", 18, 34, 1600)])
  })
}

test "a crew's only calm window goes to the job that needs it, and the most urgent of those" {
  with_farm(() => {
    _ = upload([(11, 20, 12), (11, 13, 2), (18, 20, 11)])
    _ = add_job("norte", "T1", [(2, 20, true)], ",\"finish_by\":\"{at(30)}\"")
    older = add_job("norte", "T1", [(2, 5, true)])
    _ = add_job("norte", "T2", [(2, 5, true)], ",\"finish_by\":\"{at(40)}\"")
    _ = add_job("sur", "T2", [(2, 1, true)])
    plan = confirm_optimal([("T2", 11, 13, 400), ("T1", 18, 20, 2200)])
    expect plan.text_at("unplaced.0.job") == older
    expect plan.text_at("unplaced.0.reason") == "crew_busy"
    expect plan.text_at("unplaced.1.reason") == "no_window"
  })
}

test "with no forecast, nothing is proposed" {
  with_farm(() => {
    _ = add_job("norte", "T1", [(2, 10, true)])
    expect confirm_optimal([]).text_at("unplaced.0.reason") == "no_window"
  })
}

test "a dismantled turbine is finished first, and other jobs use its stop for nothing" {
  with_calm(() => {
    id = add_job("norte", "T1", [(1, 10, true), (2, 6, true)])
    _ = book_at(id, [11, 32])
    wait(1h)
    _ = stop_for(id)
    _ = report_done(id, 1)
    _ = add_job("sur", "T1", [(2, 10, true)])
    _ = upload([(12, 72, 9), (36, 38, 6), (60, 64, 0)])
    plan = confirm_optimal([("T1", 11, 38, 500 + 24 * 900 + 2 * 600)])
    expect plan.int_at("proposals.0.stages.0.number") == 2
  })
}

test "a crew in the middle of a stage isn't sent elsewhere, and keeps that stage's time" {
  with_farm(() => {
    _ = upload([(10, 48, 5)])
    id = add_job("norte", "T1", [(6, 10, true), (1, 5, true)])
    _ = book_at(id, [11, 17])
    wait(1h)
    _ = stop_for(id)
    other = add_job("norte", "T2", [(1, 10, true)])
    _ = upload([(12, 48, 7), (13, 14, 6)])
    expect controller().get("/plan").text_at("proposals.0.stages.0.start") == at(18)
    expect book_at(other, [13]).text_at("error") == "crew_busy"

    _ = upload([(12, 48, 7), (19, 20, 5)])
    plan = confirm_optimal([("T1", 11, 20, 2 * 500 + 7 * 700), ("T2", 32, 33, 700)])
    expect plan.text_at("proposals.0.stages.0.start") == at(11)
  })
}

test "a crew isn't sent elsewhere between two stages that allow no pause" {
  with_farm(() => {
    _ = upload([(10, 48, 5)])
    id = add_job("norte", "T1", [(2, 10, false), (2, 10, true), (1, 5, true)])
    _ = book_at(id, [11, 13, 15])
    _ = stop_for(id)
    wait(2h + 50m)
    _ = report_done(id, 1)

    // The last stage now has no window, but the second can go on.
    other = add_job("norte", "T2", [(1, 10, true)])
    plan = upload([(13, 48, 7)])
    expect plan.text_at("unplaced.0.job") == id
    expect plan.text_at("proposals.0.stages.0.start") == at(16)
    expect book_at(other, [13]).text_at("error") == "crew_busy"
  })
}

test "a job that can't pause gets its crew before an older dismantled one" {
  with_calm(() => {
    older = add_job("norte", "T2", [(1, 10, true), (2, 10, true)])
    id = add_job("norte", "T1", [(1, 10, false), (1, 10, true)])
    _ = book_at(older, [11, 12])
    _ = stop_for(older)
    wait(1h)
    _ = report_done(older, 1)
    release(older)
    _ = book_at(id, [12, 13])
    _ = stop_for(id)
    wait(1h)
    _ = report_done(id, 1)
    release(id)
    plan = confirm_optimal([("T1", 12, 14, 1000), ("T2", 12, 16, 2000)])
    expect plan.int_at("unplaced.size") == 0
  })
}

test "each turbine is planned and charged by its own power table" {
  with_farm(() => {
    doubled = `{"power_table":[{"wind":0,"kw":0},{"wind":20,"kw":4000}]}`
    expect planner().put("/turbines/T2", doubled).status() == 200
    _ = upload([(11, 12, 2), (12, 13, 5)])
    for turbine in ["T1", "T2"] { _ = add_job("norte", turbine, [(1, 10, true)]) }

    _ = confirm_optimal([("T2", 11, 12, 400), ("T1", 12, 13, 500)])
  })
}

// The job's next stage is due at 13:00, but has no booking for that hour: either it was released,
// or the report was early. A last stage needs 5 m/s or less.
fn due_without_its_hours(is_released: Bool) -> Text {
  start = if is_released { 11 } else { 32 }
  id = due_job(start, later: [((1, 5, true), start + 4)])
  if is_released { release(id) }
  id
}

test "a plan leaves a crew the hours that it has to go on in, even if they aren't booked" {
  with_calm(() => {
    id = due_without_its_hours(each(true, false))
    _ = add_job("norte", "T2", [(1, 10, true)])

    // The last stage now has no window, but the second can go on.
    plan = upload([(13, 48, 7)])
    expect plan.text_at("unplaced.0.job") == id
    expect plan.text_at("proposals.0.stages.0.start") == at(15)
    expect controller().post("/bookings", plan.body).status() == 200
  })
}

test "a controller can't book another job in the unbooked hours that a crew has to go on in" {
  with_calm(() => {
    id = due_without_its_hours(each(true, false))
    other = add_job("norte", "T2", [(1, 10, true)])
    refused = book_at(other, [each(13, 14)])
    expect refused.status() == 409 and refused.text_at("error") == "crew_busy"
    expect book_at(add_job("sur", "T2", [(1, 10, true)]), [13]).status() == 200
    expect book_at(other, [16]).status() == 200
    expect book_at(id, [13, 15]).status() == 200
  })
}

test "a plan doesn't break off a stage because a later one has to wait for the crew" {
  with_calm(() => {
    id = add_job("norte", "T1", [(4, 10, true), (1, 5, true)])
    _ = book_at(id, [11, 15])
    _ = book_at(add_job("norte", "T2", [(1, 10, true)]), [32])
    _ = stop_for(id)
    wait(2h)

    // The first stage can go on. The second has to wait until after the crew's other booking.
    _ = add_job("norte", "T2", [(1, 10, true)])
    plan = upload([(13, 72, 7), (40, 41, 5)])
    expect plan.int_at("proposals.size") == 1
    expect plan.text_at("unplaced.0.job") == id and plan.text_at("unplaced.0.reason") == "crew_busy"
    expect plan.text_at("proposals.0.stages.0.start") == at(16)
    expect controller().post("/bookings", plan.body).status() == 200

    wait(2h)
    _ = report_done(id, 1)
    expect controller().get("/plan").text_at("proposals.0.stages.0.start") == at(40)
  })
}

// Adds one of norte's jobs, whose turbine is stopped and whose booking has been released.
fn dismantled(turbine: Str, hours: Int, more: Str = "") -> Text {
  id = add_job("norte", turbine, [(hours, 10, true)], more)
  expect book_at(id, [11]).status() == 200 and stop_for(id).status() == 200
  release(id)
  id
}

fn booked_start(id: Str) -> Text { crew().get("/jobs/{id}").text_at("stages.0.start") }

test "a crew's dismantled turbines are finished in the order that loses the least" {
  with_calm(() => {
    (long, short) = (dismantled("T1", 8), dismantled("T2", 1))
    _ = confirm_optimal([("T1", 10, 20, 5000), ("T2", 10, 12, 1000)])
    expect booked_start(short) == at(11) and booked_start(long) == at(12)
  })
}

test "a longer dismantled job goes first if its turbine loses more" {
  with_farm(() => {
    tenth = `{"power_table":[{"wind":0,"kw":0},{"wind":20,"kw":200}]}`
    expect planner().put("/turbines/T2", tenth).status() == 200
    _ = upload([(10, 72, 5)])
    (long, short) = (dismantled("T1", 8), dismantled("T2", 1))
    _ = confirm_optimal([("T1", 10, 19, 4500), ("T2", 10, 20, 500)])
    expect booked_start(long) == at(11) and booked_start(short) == at(19)
  })
}

test "among equal losses, the order with fewer stopped hours wins, and then the older job" {
  with_farm(() => {
    _ = upload([(10, 72, 0)])
    older = dismantled("T1", 2)
    if each(true, false) {
      _ = dismantled("T2", 1)
      _ = confirm_optimal([("T1", 10, 14, 0), ("T2", 10, 12, 0)])
    } else {
      _ = dismantled("T1", 1)
      _ = confirm_optimal([("T1", 10, 14, 0)])
      expect booked_start(older) == at(11)
    }
  })
}

test "if a crew's dismantled turbines can't all be finished, the oldest are" {
  with_farm(() => {
    _ = upload([(10, 19, 5)])
    _ = dismantled("T1", 8)
    short = dismantled("T2", 1)
    plan = confirm_optimal([("T1", 10, 19, 4500), ("T2", 10, 19, 4500)])
    expect plan.text_at("unplaced.0.job") == short
    expect plan.text_at("unplaced.0.reason") == "crew_busy"
  })
}

test "an older dismantled job moves to make room for a newer one" {
  with_calm(() => {
    (short, long) = (dismantled("T1", 1), dismantled("T2", 3))
    _ = upload([(10, 16, 5), (14, 15, 15)])
    _ = confirm_optimal([("T1", 10, 16, 4000), ("T2", 10, 14, 2000)])
    expect booked_start(long) == at(11) and booked_start(short) == at(15)
  })
}

// In a steady wind, and on turbines that are alike, it's best to do the shortest job first.
test "a crew's many dismantled turbines get a good order, which is optimal only if that's known" {
  with_farm(() => {
    _ = upload([(10, 400, 5)])
    count = each(8, 30)
    lengths = List.filled_by(count, index => 1 + (count - index) * 7 % 10)
    for index, hours in lengths {
      _ = planner().put("/turbines/D{index}", power_table)
      _ = dismantled("D{index}", hours, `,"shift":{"from":0,"until":24}`)
    }

    var stopped_hours = 0, ready = 1
    for hours in lengths.sorted() {
      ready += hours
      stopped_hours += ready
    }

    plan = controller().get("/plan")
    expect plan.json_at("estimate.lost_kwh") == "{500 * stopped_hours}.000"
    expect plan.json_at("optimal") == "{count == 8}"
  })
}

fn unplaced_reason() -> Text { controller().get("/plan").text_at("unplaced.0.reason") }

test "a job is too late once even calm couldn't meet its date, and stays open" {
  with_farm(() => {
    _ = upload([(10, 72, 5), (10, 20, 15)])
    id = add_job("norte", "T1", [(2, 10, true)], ",\"finish_by\":\"{at(14)}\"")
    wait(1h + 5m)
    expect unplaced_reason() == "no_window"
    wait(1h)
    expect unplaced_reason() == "too_late" and status_of(id) == "waiting"

    calm = upload([(10, 72, 0)])
    expect calm.text_at("unplaced.0.reason") == "too_late" and calm.int_at("proposals.size") == 0
    expect crew().post("/jobs/{id}/cancel", "").status() == 200
    expect controller().get("/plan").int_at("unplaced.size") == 0
  })
}

test "a job isn't too late if its turbine is stopped for it" {
  with_calm(() => {
    _ = dismantled("T1", 2, ",\"finish_by\":\"{at(14)}\"")
    _ = upload([(10, 72, 15)])
    wait(6h)
    expect unplaced_reason() == "no_window"
  })
}

test "a repair doesn't wait for calm, and another job joins it for nothing" {
  with_farm(() => {
    _ = upload([(10, 24, 8), (24, 72, 2)])
    (repair, other) =
      (add_job("norte", "T1", [(2, 10, true)]), add_job("sur", "T1", [(2, 10, true)]))
    running = controller().get("/plan")
    expect_stops(running, [("T1", 32, 34, 400)], "estimate.")
    expect_breakdown_kwh(running, [0], "estimate.")

    _ = record_breakdown("T1", repair: repair)
    expect_breakdown_kwh(confirm_optimal([("T1", 10, 13, 2400)]), [2400], "estimate.")
    expect booked_start(repair) == at(11) and booked_start(other) == at(11)
    expect report_done(repair, 1).text_at("error") == "turbine_running"
  })
}

test "a job on a broken turbine that has no repair adds no loss, so it doesn't wait either" {
  with_farm(() => {
    _ = upload([(10, 24, 8), (24, 72, 2)])
    id = add_job("norte", "T1", [(2, 10, true)])
    _ = record_breakdown("T1")
    _ = confirm_optimal([("T1", 10, 72, 14 * 800 + 48 * 200)])
    expect booked_start(id) == at(11)
  })
}

test "a repair and a dismantled job get the order that loses the least" {
  with_calm(() => {
    long = dismantled("T1", 8)
    repair = add_job("norte", "T2", [(1, 10, true)])
    _ = record_breakdown("T2", repair: repair)
    if each(true, false) {
      plan = confirm_optimal([("T1", 10, 20, 5000), ("T2", 10, 12, 1000)])
      expect_breakdown_kwh(plan, [0, 1000], "estimate.")
      expect booked_start(repair) == at(11) and booked_start(long) == at(12)
    } else {
      _ = planner().put("/turbines/T2", `{"power_table":[{"wind":0,"kw":0},{"wind":20,"kw":200}]}`)
      plan = confirm_optimal([("T1", 10, 19, 4500), ("T2", 10, 20, 500)])
      expect_breakdown_kwh(plan, [0, 500], "estimate.")
      expect booked_start(long) == at(11) and booked_start(repair) == at(19)
    }
  })
}

test "a repair is never too late, and keeps its late booking once it's an ordinary job again" {
  with_farm(() => {
    _ = upload([(10, 72, 5), (10, 20, 15)])
    id = add_job("norte", "T1", [(2, 10, true)], ",\"finish_by\":\"{at(14)}\"")
    wait(2h + 5m)
    expect unplaced_reason() == "too_late"

    _ = record_breakdown("T1", repair: id)
    expect upload([(10, 72, 15)]).text_at("unplaced.0.reason") == "no_window"
    _ = upload([(10, 72, 5), (10, 20, 15)])
    _ = confirm_optimal([("T1", 12, 34, 8 * 1500 + 14 * 500)])
    expect end_breakdown("T1").status() == 200
    expect booked_start(id) == at(32)
      and crew().get("/jobs/{id}").text_at("booking.mark") == "sound"

    release(id)
    expect unplaced_reason() == "too_late"
      and book_at(id, [32]).text_at("error") == "after_finish_by"
  })
}

test "a sound booking isn't moved for a repair, but the plan says what to release" {
  with_calm(() => {
    routine = add_job("norte", "T2", [(6, 10, true)])
    _ = book_at(routine, [11])
    _ = record_breakdown("T1", repair: add_job("norte", "T1", [(4, 10, true)]))
    held_up = controller().get("/plan")
    expect held_up.text_at("proposals.0.stages.0.start") == at(32)
    expect held_up.json_at("proposals.0.delayed_by") == json.encode([routine])
    expect held_up.json_at("estimate.lost_kwh") == "16000.000"

    release(routine)
    freed = controller().get("/plan")
    expect freed.text_at("proposals.0.stages.0.start") == at(11)
    expect freed.json_at("proposals.0.delayed_by") == "[]"
    expect not freed.json_at("proposals.1").contains("delayed_by")
    expect freed.json_at("estimate.lost_kwh") == "5500.000"
  })
}

test "a repair is delayed by its crew's sound bookings in its shortest window, earliest first" {
  with_farm(() => {
    _ = upload([(10, 20, 5)])
    ids = [(19, 10), (18, 10), (17, 5), (11, 10)].map(((start, limit)) => {
      id = add_job("norte", "T2", [(1, limit, true)])
      expect book_at(id, [start]).status() == 200
      id
    })

    expect book_at(add_job("sur", "T2", [(1, 10, true)]), [18]).status() == 200
    _ = record_breakdown("T1", repair: add_job("norte", "T1", [(2, 10, true), (1, 4, true)]))

    // Its last stage can only be at 19:00, and the booking at 17:00 is now unworkable.
    plan = upload([(10, 20, 6), (19, 20, 4)])
    expect plan.text_at("unplaced.0.reason") == "crew_busy"
    expect plan.json_at("unplaced.0.delayed_by") == json.encode([ids[1], ids[0]])

    too_windy = upload([(10, 20, 5)])
    expect too_windy.text_at("unplaced.0.reason") == "no_window"
    expect too_windy.json_at("unplaced.0.delayed_by") == "[]"
  })
}

// Adds jobs of four hours for norte, each on a turbine of its own. Returns their ids.
fn backlog(count: Size) -> List<Text> {
  List.filled_by(count, number => {
    _ = planner().put("/turbines/N{number}", power_table)
    add_job("norte", "N{number}", [(4, 10, true)])
  })
}

// The time at which a plan proposes to begin each job, by the job's id.
fn proposed_starts(plan: Reply) -> Map<Text, Text> {
  Map.of_pairs(List.filled_by(plan.int_at("proposals.size"), index => {
    (plan.text_at("proposals.{index}.job"), plan.text_at("proposals.{index}.stages.0.start"))
  }))
}

test "jobs that just fill a crew's days are all placed, though cheap hours lie across them" {
  set_time_limit(120s)
  with_farm(() => {
    (days, lost) = each((3, 24_000), (7, 56_000))
    midnights = List.filled_by(days, day => 24 * (day + 1))
    _ = upload(midnights.flat_map(hour => [(hour, hour + 24, 8), (hour + 10, hour + 14, 4)]))
    _ = backlog(3 * days)

    plan = controller().get("/plan")
    expect proposed_starts(plan).values().sorted()
      == midnights.flat_map(hour => [at(hour + 8), at(hour + 12), at(hour + 16)])
    expect plan.json_at("estimate.lost_kwh") == "{lost}.000"
    expect controller().post("/bookings", plan.body).status() == 200
  })
}

test "one crew's backlog doesn't cost another crew's job its only window" {
  set_time_limit(120s)
  with_farm(() => {
    _ = upload([(24, 96, 8), (34, 38, 4)])
    waiting = backlog(each(40, 400))
    (a, b) = (add_job("sur", "T1", [(4, 10, true)]), add_job("sur", "T2", [(4, 5, true)]))

    plan = controller().get("/plan")
    starts = proposed_starts(plan)
    expect starts.keys() == waiting[..9] + [a, copy b] and starts.get(b) == some(at(34))
    expect plan.json_at("estimate.lost_kwh") == "32000.000"
  })
}

// What a plan says of one job, as the path of its proposal or of its entry in `unplaced`.
fn entry_for(plan: Reply, id: Str) -> Text {
  for list in ["proposals", "unplaced"] {
    for index in 0..plan.int_at("{list}.size") {
      if plan.text_at("{list}.{index}.job") == id { return "{list}.{index}" }
    }
  }

  panic("the plan doesn't have that job")
}

fn expect_held_up(id: Str, blocker: Text) -> Reply {
  plan = controller().get("/plan")
  expect plan.text_at("{entry_for(plan, id)}.reason") == "crew_busy"
  expect plan.json_at("{entry_for(plan, id)}.delayed_by") == json.encode([blocker])
  plan
}

test "a due job that's held up keeps its crew's first free window, and is told what to release" {
  with_farm(() => {
    for id in ["T3", "T4"] { _ = planner().put("/turbines/{id}", power_table) }

    _ = upload([(10, 168, 5)])
    a = add_job("norte", "T1", [(2, 10, false), (2, 10, true)])
    (b, c) = (add_job("norte", "T2", [(4, 10, true)]), add_job("norte", "T3", [(12, 10, true)]))
    expect book_at(a, [11, 13]).status() == 200
    expect book_at(b, [16]).status() == 200 and book_at(c, [32]).status() == 200
    _ = stop_for(a)
    wait(2h + 50m)
    _ = report_done(a, 1)
    wait(3h)
    _ = stop_for(b)
    wait(20m)

    d = add_job("norte", "T4", [(12, 10, true)])
    expect proposed_starts(controller().get("/plan")).get(d) == some(at(80))
    expect controller().post("/bookings", expect_held_up(a, b).body).status() == 200

    // What a controller may confirm by hand hasn't changed.
    expect book_at(a, [56]).text_at("error") == "forbidden_pause"
    by_hand = add_job("norte", "T4", [(1, 10, true)])
    expect book_at(by_hand, [56]).status() == 200
    _ = controller().post("/jobs/{by_hand}/cancel", "")

    wait(3h + 40m)
    _ = report_done(b, 1)
    _ = expect_held_up(a, c)

    wait(12h)
    _ = stop_for(c)
    wait(12h)
    _ = report_done(c, 1)
    plan = controller().get("/plan")
    expect proposed_starts(plan).get(a) == some(at(56))
    expect plan.json_at("{entry_for(plan, a)}.delayed_by") == "[]"
  })
}

test "a due job gets the hour that the same plan moves a missed job out of" {
  with_calm(() => {
    a = add_job("norte", "T1", [(1, 10, false), (1, 10, true)])
    b = add_job("norte", "T2", [(1, 10, true), (3, 10, true)])
    expect book_at(a, [11, 12]).status() == 200 and book_at(b, [13, 14]).status() == 200
    expect stop_for(a).status() == 200 and stop_for(b).status() == 200
    wait(5h + 10m)
    _ = report_done(a, 1)

    plan = confirm_optimal([("T1", 15, 17, 1000), ("T2", 15, 35, 10_000)])
    expect plan.int_at("unplaced.size") == 0
    expect booked_start(a) == at(16) and booked_start(b) == at(17)
    expect plan.text_at("{entry_for(plan, b)}.stages.1.start") == at(32)
  })
}

test "a due job gets the hour that's left free because a job that's due as soon can't go on" {
  with_calm(() => {
    longer = add_job("norte", "T1", [(1, 10, false), (3, 10, true)])
    shorter = add_job("norte", "T2", [(1, 10, false), (1, 10, true)])
    for id in [copy longer, copy shorter] {
      expect book_at(id, [32, 33]).status() == 200 and stop_for(id).status() == 200
      expect report_done(id, 1).status() == 200
      release(id)
      if id == longer {
        // Wind lets another job be booked in the hours that this one is due in, and then drops.
        _ = upload([(10, 72, 5), (13, 14, 15)])
        expect book_at(add_job("norte", "T2", [(1, 20, true)]), [13]).status() == 200
        _ = upload([(10, 72, 5)])
      }
    }

    plan = controller().get("/plan")
    expect proposed_starts(plan).get(shorter) == some(at(11))
    expect plan.text_at("{entry_for(plan, longer)}.reason") == "crew_busy"
    expect controller().post("/bookings", plan.body).status() == 200
  })
}

test "a repair starts as soon as it can, even if that costs a waiting job its only window" {
  with_farm(() => {
    _ = upload([(10, 96, 12), (11, 13, 9), (80, 96, 5)])
    repair = add_job("norte", "T1", [(1, 15, true), (2, 8, true)])
    _ = record_breakdown("T1", repair: repair)
    waiting = add_job("norte", "T2", [(2, 10, true)], ",\"finish_by\":\"{at(72)}\"")

    plan = confirm_optimal([("T1", 10, 82, 84_400)])
    expect proposed_starts(plan).get(repair) == some(at(11))
    expect plan.text_at("{entry_for(plan, repair)}.stages.1.start") == at(80)
    expect plan.text_at("{entry_for(plan, waiting)}.reason") == "crew_busy"
  })
}

test "the window that's kept for a held-up job doesn't go to a job that's due in it" {
  with_calm(() => {
    for id in ["T3", "T4"] { _ = planner().put("/turbines/{id}", power_table) }

    a = add_job("norte", "T1", [(1, 10, false), (2, 10, true)])
    b = add_job("norte", "T2", [(1, 10, false), (2, 10, true)])
    expect book_at(a, [32, 33]).status() == 200 and book_at(b, [36, 37]).status() == 200
    expect stop_for(a).status() == 200 and stop_for(b).status() == 200
    c = add_job("norte", "T3", [(3, 20, true)])
    expect book_at(c, [11]).status() == 200

    // Wind forces a pause on B, which is then due at 14:00.
    _ = upload([(10, 72, 5), (11, 12, 15)])
    expect report_done(b, 1).status() == 200
    release(b)
    expect book_at(b, [14]).status() == 200
    release(b)

    _ = upload([(10, 72, 5)])
    expect report_done(a, 1).status() == 200
    d = add_job("norte", "T4", [(2, 10, true)])
    plan = expect_held_up(a, c)
    expect plan.text_at("{entry_for(plan, b)}.reason") == "crew_busy"
    expect proposed_starts(plan).get(d) == some(at(18))
    expect book_at(b, [14]).status() == 200
  })
}
