import server/scenarios { Reply, wait }
import /src/farm {
  add_job, at, book_at, confirm_plan, controller, crew, due_job, expect_stops, record_breakdown,
  release, report_done, status_of, stop_for, stops_between, upload, with_calm, with_farm,
}

with scenarios

fn booking_of(id: Str, field: Str) -> Text { crew().get("/jobs/{id}").text_at("booking.{field}") }

test "a controller stops the turbine, and then its crew reports each stage in turn" {
  with_farm(() => {
    _ = upload([(11, 48, 5)])
    id = add_job("norte", "T1", [(2, 10, true), (1, 10, true)])
    expect stop_for(id).text_at("error") == "not_sound"
    _ = book_at(id, [11, 32])
    expect report_done(id, 1).text_at("error") == "turbine_running"
    expect crew().post("/jobs/{id}/stop-turbine", "").status() == 403
    expect stop_for(id).text_at("status") == "under_way"
    expect stop_for(id).status() == 409

    wait(2h)
    expect report_done(id, 1, "sur").status() == 403
    expect report_done(id, 2).text_at("error") == "wrong_stage"
    halfway = report_done(id, 1)
    expect halfway.int_at("done.size") == 1 and halfway.text_at("stages.0.start") == at(32)
    expect report_done(id, 1).text_at("error") == "wrong_stage"

    wait(20h)
    expect booking_of(id, "mark") == "sound"
    expect report_done(id, 2).text_at("status") == "finished"
    expect report_done(id, 3).text_at("error") == "closed"
  })
}

test "a turbine isn't stopped for an unworkable booking" {
  with_farm(() => {
    _ = upload([(11, 48, 5)])
    id = add_job("norte", "T1", [(2, 10, true)])
    _ = book_at(id, [11])
    _ = upload([(11, 48, 11)])
    expect stop_for(id).text_at("error") == "not_sound"
  })
}

test "a stage that the wind interrupted stays unworkable once the wind has passed" {
  with_farm(() => {
    _ = upload([(11, 48, 5)])
    id = add_job("norte", "T1", [(4, 10, true)], ",\"finish_by\":\"{at(15)}\"")
    _ = book_at(id, [11])
    _ = stop_for(id)
    _ = upload([(11, 48, 5), (12, 13, 15)])
    wait(3h)
    expect booking_of(id, "problem.reason") == "too_windy"
    wait(2h)
    expect booking_of(id, "problem.reason") == "too_windy"
    wait(1h)
    expect booking_of(id, "problem.reason") == "missed"

    // The turbine is dismantled, so the job may now run past its date.
    expect book_at(id, [32]).text_at("confirmed.0.booking.mark") == "sound"
  })
}

test "a stage that's being worked on keeps its time when a later one moves" {
  with_farm(() => {
    _ = upload([(11, 48, 5)])
    id = add_job("norte", "T1", [(3, 10, true), (1, 10, true)])
    _ = book_at(id, [11, 32])
    _ = stop_for(id)
    wait(2h)
    _ = upload([(13, 48, 5), (32, 33, 15)])
    expect book_at(id, [12, 33]).text_at("error") == "already_begun"
    expect book_at(id, [11, 33]).text_at("confirmed.0.booking.mark") == "sound"
  })
}

test "only a controller cancels a job whose turbine is stopped" {
  with_farm(() => {
    _ = upload([(11, 48, 5)])
    id = add_job("norte", "T1", [(2, 10, true)])
    _ = book_at(id, [11])
    _ = stop_for(id)
    expect crew().post("/jobs/{id}/cancel", "").status() == 403
    expect controller().post("/jobs/{id}/cancel", "").status() == 200
    expect status_of(id) == "canceled"
  })
}

fn proposed_start() -> Text {
  controller().get("/plan").text_at("proposals.0.stages.0.start")
}

test "releasing a booking doesn't allow a pause that the crew ruled out" {
  with_calm(() => {
    id = due_job()
    release(id)
    for start in [14, 32, 56] {
      expect book_at(id, [start]).text_at("error") == "forbidden_pause"
    }

    expect proposed_start() == at(13)
    expect book_at(id, [13]).text_at("confirmed.0.booking.mark") == "sound"
  })
}

test "a stage that should have followed at once, and didn't, gets the first hour that it can" {
  with_calm(() => {
    id = due_job()
    if each(true, false) { release(id) }
    wait(4h)
    expect book_at(id, [18]).text_at("error") == "forbidden_pause"
    expect proposed_start() == at(17)

    // The shift is too nearly over, and the morning begins with a windy hour.
    wait(2h)
    _ = upload([(19, 72, 5), (32, 33, 15)])
    expect book_at(id, [34]).text_at("error") == "forbidden_pause"
    expect proposed_start() == at(33)
    expect book_at(id, [33]).text_at("confirmed.0.booking.mark") == "sound"
  })
}

test "the weather can force a pause, and the stage is then due at its new time" {
  with_calm(() => {
    id = due_job()
    _ = if each(true, false) { upload([(13, 72, 5), (14, 15, 11)]) } else { upload([(15, 72, 5)]) }
    wait(each(0h, 5h))
    expect book_at(id, [34]).text_at("confirmed.0.booking.mark") == "sound"

    release(id)
    expect book_at(id, [56]).text_at("error") == "forbidden_pause"
    expect book_at(id, [each(33, 34)]).text_at("confirmed.0.booking.mark") == "sound"
  })
}

test "wind in a later stage doesn't excuse a pause before the stage that's due" {
  with_calm(() => {
    id = due_job(later: [((1, 10, true), 32)])
    _ = upload([(13, 72, 5), (32, 33, 15)])
    wait(each(0h, 1h))
    expect book_at(id, [each(14, 33), 36]).text_at("error") == "forbidden_pause"
    expect book_at(id, [13, 36]).text_at("confirmed.0.booking.mark") == "sound"
  })
}

test "a stage that's finished early doesn't leave a sound booking with a pause in it" {
  with_calm(() => {
    can_pause = each(false, true)
    id = add_job("norte", "T1", [(2, 10, can_pause), (2, 10, true)])
    _ = book_at(id, [56, 58])
    _ = stop_for(id)
    wait(2h)
    reply = report_done(id, 1)
    if can_pause {
      expect reply.text_at("booking.mark") == "sound"
      return
    }

    expect reply.text_at("booking.problem.reason") == "forbidden_pause"
    expect upload([(13, 72, 5), (13, 14, 11)]).text_at("bookings.0.mark") == "sound"
    expect upload([(13, 72, 5)]).text_at("bookings.0.mark") == "unworkable"
    expect proposed_start() == at(13)
    expect book_at(id, [13]).text_at("confirmed.0.booking.mark") == "sound"
  })
}

test "a pause that the weather forced stays sound when the weather clears" {
  with_calm(() => {
    id = due_job()
    _ = upload([(13, 72, 5), (13, 20, 15)])
    _ = book_at(id, [32])
    expect upload([(13, 72, 5)]).text_at("bookings.0.mark") == "sound"
  })
}

test "a report that comes after the next stage has begun doesn't let that stage be put off" {
  with_farm(() => {
    _ = upload([(10, 48, 5)])
    id = add_job("norte", "T1", [(2, 10, false), (2, 10, true), (1, 10, true)])
    _ = book_at(id, [11, 13, 32])
    _ = stop_for(id)
    wait(3h + 10m)
    _ = report_done(id, 1)
    _ = upload([(13, 48, 5), (32, 33, 15)])
    expect book_at(id, [14, 33]).text_at("error") == "forbidden_pause"
    expect book_at(id, [13, 33]).status() == 200
  })
}

test "a crew that's late with a report isn't taken off its next stage" {
  with_farm(() => {
    _ = upload([(10, 48, 12), (11, 13, 5)])
    id = add_job("norte", "T1", [(2, 8, false), (3, 15, true)])
    _ = book_at(id, [11, 13])
    _ = stop_for(id)
    other = add_job("norte", "T2", [(1, 15, true)])

    // It's 14:05. The lift ended on time, and it's now too windy to plan it again.
    wait(4h + 5m)
    expect booking_of(id, "problem.reason") == "missed"
    expect proposed_start() == at(16)
    expect book_at(other, [15]).text_at("error") == "crew_busy"
    expect report_done(id, 1).text_at("booking.mark") == "sound"
  })
}

test "a report that's sent again doesn't call a booking sound after a windy forecast" {
  with_farm(() => {
    _ = upload([(10, 48, 5)])
    id = add_job("norte", "T1", [(1, 10, true), (1, 10, true)])
    _ = book_at(id, [11, 12])
    _ = stop_for(id)
    wait(1h + 50m)
    sender = crew().with_header("idempotency-key", "report")
    expect sender.post("/jobs/{id}/stages/1/done", "").text_at("booking.mark") == "sound"

    _ = upload([(12, 48, 15)])
    again = sender.post("/jobs/{id}/stages/1/done", "")
    expect again.status() == 200 and again.int_at("done.size") == 1
    expect again.text_at("booking.mark") == "unworkable"
  })
}

// Stages of six hours and one are booked for 11:00 and 18:00, and T1 is stopped. The crew's other
// job has no booking. Returns both ids.
fn long_stage_and_other_job() -> (Text, Text) {
  id = add_job("norte", "T1", [(6, 10, true), (1, 10, true)])
  expect book_at(id, [11, 18]).status() == 200
  expect stop_for(id).status() == 200
  (id, add_job("norte", "T2", [(1, 10, true)]))
}

test "a stage that has just ended isn't planned again, and its crew isn't sent elsewhere" {
  with_calm(() => {
    (id, other) = long_stage_and_other_job()
    wait(7h + each(5m, 59m))
    expect booking_of(id, "mark") == "sound"
    plan = controller().get("/plan")
    expect plan.int_at("proposals.size") == 1 and plan.text_at("proposals.0.job") == other
    expect plan.json_at("estimate.lost_kwh") == "1500.000"
    expect book_at(other, [18]).text_at("error") == "crew_busy"
  })
}

test "a stage is missed an hour after its end, until it's reported" {
  with_calm(() => {
    (id, _) = long_stage_and_other_job()
    wait(8h + 5m)
    expect booking_of(id, "problem.reason") == "missed"
    expect crew().get("/jobs/{id}").int_at("booking.problem.stage") == 1
    expect report_done(id, 1).text_at("booking.mark") == "sound"
  })
}

test "there's no extra hour for stopping the turbine" {
  with_calm(() => {
    id = add_job("norte", "T1", [(each(1, 6), 10, true), (1, 10, true)])
    _ = book_at(id, [11, 18])
    wait(2h + 5m)
    expect booking_of(id, "problem.reason") == "missed"
    expect stop_for(id).text_at("error") == "not_sound"
  })
}

fn expect_first_proposal(plan: Reply, id: Str, starts: List<Int>) {
  expect plan.text_at("proposals.0.job") == id
  for index, start in starts {
    expect plan.text_at("proposals.0.stages.{index}.start") == at(start)
  }
}

test "a stage that waits for its report keeps its time, whatever the wind is in that hour" {
  with_calm(() => {
    (id, _) = long_stage_and_other_job()
    wait(6h + 30m)
    _ = upload([(10, 72, 5), (17, 19, 15)])
    wait(35m)
    expect booking_of(id, "problem.reason") == "too_windy"
    expect crew().get("/jobs/{id}").int_at("booking.problem.stage") == 2
    expect_first_proposal(confirm_plan(), id, [11, 19])
  })
}

test "a later stage whose time has come keeps it, while an earlier one waits for its report" {
  with_calm(() => {
    id = add_job("norte", "T1", [(2, 10, each(false, true)), (2, 10, true), (1, 10, true)])
    _ = book_at(id, [11, 13, 15])
    _ = stop_for(id)
    wait(2h + 30m)
    _ = upload([(10, 72, 5), (15, 16, 15)])
    wait(35m)
    expect_first_proposal(confirm_plan(), id, [11, 13, 16])
  })
}

test "no stage is moved into the hour for an earlier one's report, which has begun" {
  with_calm(() => {
    (id, _) = long_stage_and_other_job()
    wait(7h + 5m)
    _ = upload([(10, 72, 5), (18, 19, 15)])
    refused = book_at(id, [11, 17])
    expect refused.text_at("error") == "already_begun"
    expect refused.text_at("field") == "proposals[0].stages[1]"
    expect_first_proposal(confirm_plan(), id, [11, 19])
  })
}

test "a later stage has its own hour, even once an earlier one is missed" {
  with_calm(() => {
    id = add_job("norte", "T1", [(2, 10, false), (2, 10, true), (1, 10, true)])
    _ = book_at(id, [11, 13, 17])
    _ = stop_for(id)
    wait(5h + 5m)
    expect booking_of(id, "problem.reason") == "missed"
    expect book_at(add_job("norte", "T2", [(1, 10, true)]), [17]).text_at("error") == "crew_busy"
    expect report_done(id, 1).text_at("booking.mark") == "sound"
  })
}

// Norte's job of two hours on T1, and sur's of four, are both booked at 11:00. Returns their ids.
fn booked_together(turbine_for_sur: Str = "T1") -> (Text, Text) {
  a = add_job("norte", "T1", [(2, 10, true)])
  b = add_job("sur", turbine_for_sur, [(4, 10, true)])
  expect book_at(a, [11]).status() == 200 and book_at(b, [11]).status() == 200
  (a, b)
}

test "a stop is recorded late for a job whose turbine has been stopped for another" {
  with_calm(() => {
    (a, b) = booked_together()
    _ = stop_for(a)
    wait(2h + 10m)
    expect booking_of(b, "problem.reason") == "missed"
    expect report_done(b, 1, "sur").text_at("error") == "turbine_running"

    late = stop_for(b)
    expect late.status() == 200
    expect late.text_at("status") == "under_way" and late.text_at("booking.mark") == "sound"
    expect (late.text_at("stages.0.start"), late.text_at("stages.0.end")) == (at(11), at(15))

    wait(40m)
    expect report_done(a, 1).status() == 200
    wait(2h)
    expect report_done(b, 1, "sur").status() == 200
    expect_stops(stops_between(10, 20), [("T1", 10, 15, 2500)])
  })
}

test "a stop can be recorded late in the hour in which the other job's stop ended" {
  with_calm(() => {
    (a, b) = booked_together()
    _ = stop_for(a)
    wait(2h + 50m)
    expect report_done(a, 1).status() == 200
    wait(5m)

    late = stop_for(b)
    expect late.status() == 200 and late.text_at("booking.mark") == "sound"
    expect_stops(stops_between(10, 20), [("T1", 10, 15, 2500)])
  })
}

type Obstacle = restarted | other_turbine | only_broken | windy

test "no stop is recorded late for a turbine that has run or is only broken, or a windy booking" {
  with_calm(() => {
    obstacle = each(Obstacle.all)
    (a, b) = booked_together(if obstacle is :other_turbine { "T2" } else { "T1" })
    first = if obstacle is :only_broken { record_breakdown("T1") } else { stop_for(a) }
    expect first.status() == 200
    wait(2h + 5m)
    if obstacle is :windy { _ = upload([(10, 72, 5), (14, 15, 15)]) }
    wait(5m)
    if obstacle is :restarted {
      wait(40m)
      expect report_done(a, 1).status() == 200
      wait(20m)
    }

    refused = stop_for(b)
    expect refused.status() == 409 and refused.text_at("error") == "not_sound"
    expect status_of(b) == "booked" and booking_of(b, "problem.reason") == "missed"
  })
}
