import tasks
import server/scenarios { Reply, kill, start, wait }
import /src/farm {
  add_job, at, book_at, controller, crew, crew_body, crew_of, due_job, expect_stops, hand_to,
  planner, record_breakdown, release, report_done, stop_for, stops_between, upload, with_calm,
}

with scenarios

fn short_job(crew_name: Str, turbine: Str) -> Text { add_job(crew_name, turbine, [(2, 10, true)]) }

test "a job that's handed over is the new crew's for good, and only they may cancel it" {
  with_calm(() => {
    id = short_job("norte", "T1")
    handed = hand_to(id, "sur")
    expect handed.status() == 200
    expect handed.text_at("crew") == "sur" and handed.text_at("status") == "waiting"
    expect controller().get("/plan").text_at("proposals.0.crew") == "sur"

    kill()
    start([])
    expect crew_of(id) == "sur"
    again = hand_to(id, "sur")
    expect again.status() == 200 and again.body == handed.body

    expect crew("norte").post("/jobs/{id}/cancel", "").status() == 403
    expect crew("sur").post("/jobs/{id}/cancel", "").status() == 200
    closed = hand_to(id, each("norte", "sur"))
    expect closed.status() == 409 and closed.text_at("error") == "closed"
  })
}

test "a booked job keeps its booking, and frees its old crew" {
  with_calm(() => {
    id = short_job("norte", "T1")
    _ = book_at(id, [11])
    expect_stops(crew().get("/stops"), [("T1", 11, 13, 1000)])

    handed = hand_to(id, "sur")
    expect handed.text_at("status") == "booked" and handed.text_at("booking.mark") == "sound"
    expect (handed.text_at("stages.0.start"), handed.text_at("stages.0.end")) == (at(11), at(13))
    expect_stops(crew().get("/stops"), [("T1", 11, 13, 1000)])
    expect book_at(short_job("norte", "T2"), [11]).status() == 200
    expect book_at(short_job("sur", "T2"), [11]).text_at("error") == "crew_busy"
  })
}

test "a job keeps its shift and its dates" {
  with_calm(() => {
    dates = ",\"not_before\":\"{at(22)}\",\"finish_by\":\"{at(48)}\""
    id = add_job("norte", "T1", [(2, 10, true)], dates + `,"shift":{"from":22,"until":6}`)
    before = crew().get("/jobs/{id}").body
    expect hand_to(id, "sur").body == before.replace(`"crew":"norte"`, `"crew":"sur"`)
  })
}

test "a dismantled turbine stays stopped, and only the new crew finishes the job" {
  with_calm(() => {
    id = add_job("norte", "T1", [(2, 10, true), (2, 10, true)])
    _ = book_at(id, [11, 32])
    _ = stop_for(id)
    wait(2h + 50m)
    expect report_done(id, 1).status() == 200

    handed = hand_to(id, "sur")
    expect handed.text_at("status") == "under_way" and handed.text_at("booking.mark") == "sound"
    expect handed.int_at("done.size") == 1
    expect_stops(stops_between(10, none), [("T1", 10, 34, 12_000)])
    expect crew(each("norte", "sur")).post("/jobs/{id}/cancel", "").status() == 403

    wait(21h)
    expect report_done(id, 2, "norte").status() == 403
    expect report_done(id, 2, "sur").text_at("status") == "finished"
  })
}

test "a repair that's held up goes ahead once it, or the job in its way, is handed over" {
  with_calm(() => {
    routine = add_job("norte", "T2", [(6, 10, true)])
    _ = book_at(routine, [11])
    repair = add_job("norte", "T1", [(4, 10, true)])
    _ = record_breakdown("T1", repair: repair)
    held_up = controller().get("/plan")
    expect held_up.text_at("proposals.0.stages.0.start") == at(32)
    expect held_up.json_at("proposals.0.delayed_by") == json.encode([copy routine])

    expect hand_to(each(repair, routine), "sur").status() == 200
    expect crew().get("/turbines/T1").text_at("breakdown.repair") == repair
    freed = controller().get("/plan")
    expect freed.text_at("proposals.0.stages.0.start") == at(11)
    expect freed.json_at("proposals.0.delayed_by") == "[]"
    expect freed.json_at("estimate.lost_kwh") == "5500.000"
  })
}

test "a job keeps its age" {
  with_calm(() => {
    (older, newer) = (short_job("sur", "T1"), short_job("norte", "T2"))
    _ = record_breakdown("T1", repair: older)
    _ = record_breakdown("T2", repair: newer)
    expect hand_to(older, "norte").status() == 200

    plan = controller().get("/plan")
    expect plan.text_at("proposals.0.job") == older and plan.text_at("proposals.1.job") == newer
    expect plan.text_at("proposals.0.stages.0.start") == at(11)
    expect plan.text_at("proposals.1.stages.0.start") == at(13)
    expect plan.json_at("estimate.lost_kwh") == "4000.000"
  })
}

test "an unworkable booking is kept, and can be sound again for the new crew" {
  with_calm(() => {
    id = short_job("norte", "T1")
    _ = book_at(id, [11])
    _ = upload([(10, 72, 5), (11, 12, 15)])
    handed = hand_to(id, "sur")
    expect handed.text_at("booking.mark") == "unworkable"
    expect handed.text_at("booking.problem.reason") == "too_windy"

    _ = upload([(10, 72, 5)])
    expect crew().get("/jobs/{id}").text_at("booking.mark") == "sound" and crew_of(id) == "sur"
  })
}

test "only a controller hands a job over, and only to a crew that has a token" {
  with_calm(() => {
    id = short_job("norte", "T1")
    for caller in [crew("norte"), crew("sur"), planner()] {
      expect caller.put("/jobs/{id}/crew", crew_body("sur")).status() == 403
    }

    expect hand_to("nothing", "sur").status() == 404
    for body in ["", "\{}", `{"crew":null}`] {
      expect controller().put("/jobs/{id}/crew", body).status() == 400
    }

    for name in ["este", "Sur", "sur ", "", "pilar", "carmen"] {
      reply = hand_to(id, name)
      expect reply.status() == 400 and reply.text_at("field") == "crew"
    }

    expect crew_of(id) == "norte"
  })
}

fn expect_crew_busy(id: Str, name: Str) {
  before = crew().get("/jobs").body
  reply = hand_to(id, name)
  expect reply.status() == 409 and reply.text_at("error") == "crew_busy"
  expect crew().get("/jobs").body == before
}

test "a crew isn't handed a job that's booked over one of its own, even in a pause" {
  with_calm(() => {
    paused = add_job("norte", "T1", [(1, 10, true), (1, 10, true)])
    other = short_job("sur", "T2")
    first = each(11..=18)
    expect book_at(paused, [13, 17]).status() == 200 and book_at(other, [first]).status() == 200

    (id, name) = each((copy paused, "sur"), (copy other, "norte"))
    if 12 <= first <= 17 {
      expect_crew_busy(id, name)
      release(each(paused, other))
    }

    expect hand_to(id, name).text_at("crew") == name
  })
}

test "overlapping bookings block a handover even if unworkable, since both could be sound again" {
  with_calm(() => {
    (id, other) = (short_job("norte", "T1"), short_job("sur", "T2"))
    _ = book_at(id, [11])
    _ = book_at(other, [12])
    windy = each(11, 12, 13)
    _ = upload([(10, 72, 5), (windy, windy + 1, 15)])
    expect_crew_busy(id, "sur")
  })
}

test "when a handover races bookings that would put its crew in two places, one is refused" {
  with_calm(() => {
    (id, other) = (short_job("norte", "T1"), short_job("sur", "T2"))
    if each(true, false) { _ = book_at(id, [12]) }
    replies = simulate(only: [], () => tasks.map_index(3, i => match i {
      0 => hand_to(id, "sur")
      1 => book_at(other, [12])
      else => book_at(id, [12])
    }))

    expect replies.count(reply => reply.status() == 200) == 2
    expect replies.first_where(reply => reply.status() == 409)?.text_at("error")
      == some("crew_busy")
    expect crew_of(id) == if replies[0].status() == 200 { "sur" } else { "norte" }
  })
}

test "a job that has to go on is still due for its new crew, who are kept for it" {
  with_calm(() => {
    id = due_job()
    expect hand_to(id, "sur").text_at("booking.mark") == "sound"
    release(id)
    expect book_at(id, [14]).text_at("error") == "forbidden_pause"
    expect book_at(short_job("sur", "T2"), [13]).text_at("error") == "crew_busy"
    expect book_at(short_job("norte", "T2"), [13]).status() == 200
  })
}

test "no handover leaves a crew booked in the hours that a job has to go on in" {
  with_calm(() => {
    // A job that's reported early is due all the same, whatever its booking says.
    is_early = each(true, false)
    due = due_job(if is_early { 56 } else { 11 })
    if not is_early { release(due) }
    other = short_job("sur", "T2")
    first = each(13..=15)
    expect book_at(other, [first]).status() == 200

    (id, name) = each((copy due, "sur"), (copy other, "norte"))
    if first < 15 {
      expect_crew_busy(id, name)
      release(other)
    }

    expect hand_to(id, name).text_at("crew") == name
    expect book_at(due, [13]).status() == 200
  })
}

test "a job that the weather has paused can be handed to a crew that's booked then" {
  with_calm(() => {
    id = due_job()
    release(id)
    _ = book_at(add_job("sur", "T2", [(2, 20, true)]), [13])
    expect_crew_busy(id, "sur")
    _ = upload([(10, 72, 5), (13, 14, 15)])
    expect hand_to(id, "sur").status() == 200
  })
}

test "a stage that's being worked on is no exception, as it is in a confirmation" {
  with_calm(() => {
    working = add_job("sur", "T2", [(4, 10, true)])
    _ = book_at(working, [11])
    _ = stop_for(working)
    id = due_job(56)
    expect_crew_busy(id, "sur")
    expect controller().get("/plan").text_at("proposals.0.stages.0.start") == at(13)
  })
}

test "naming a job's own crew gets 200, even if they're booked away from it" {
  with_calm(() => {
    _ = book_at(short_job("norte", "T2"), [13])
    id = due_job(56)
    expect controller().get("/plan").text_at("unplaced.0.reason") == "crew_busy"
    expect hand_to(id, "norte").body == crew().get("/jobs/{id}").body
  })
}

// Its stages of one hour and two allow no pause, and are booked at 11:00 and 12:00. Its turbine is
// stopped.
fn lift(crew_name: Str, turbine: Str) -> Text {
  id = add_job(crew_name, turbine, [(1, 10, false), (2, 10, true)])
  expect book_at(id, [11, 12]).status() == 200 and stop_for(id).status() == 200
  id
}

fn report_and_release(id: Str, crew_name: Str) {
  expect report_done(id, 1, crew_name).status() == 200
  release(id)
}

fn expect_noon(plan: Reply, index: Int, id: Str, crew_name: Str) {
  expect plan.text_at("proposals.{index}.job") == id
  expect plan.text_at("proposals.{index}.crew") == crew_name
  expect plan.text_at("proposals.{index}.stages.0.start") == at(12)
}

test "a due job and one that's being worked on aren't put on one crew" {
  with_calm(() => {
    (a, b) = (lift("norte", "T1"), add_job("sur", "T2", [(6, 10, true)]))
    expect book_at(b, [11]).status() == 200 and stop_for(b).status() == 200
    wait(1h + 50m)
    report_and_release(a, "norte")
    expect_crew_busy(a, "sur")
    expect_crew_busy(b, "norte")

    plan = controller().get("/plan")
    expect_noon(plan, 0, a, "norte")
    expect plan.json_at("estimate.lost_kwh") == "4500.000"
  })
}

test "a due job can be handed to a crew whose booking begins once it's over" {
  with_calm(() => {
    a = lift("norte", "T1")
    expect book_at(add_job("sur", "T2", [(6, 10, true)]), [14]).status() == 200
    wait(1h + 50m)
    report_and_release(a, "norte")
    expect hand_to(a, "sur").status() == 200
    expect_noon(controller().get("/plan"), 0, a, "sur")
  })
}

test "two jobs that are due in the same hours aren't put on one crew, though neither is booked" {
  with_calm(() => {
    (a, b) = (lift("norte", "T1"), lift("sur", "T2"))
    wait(1h + 50m)
    report_and_release(a, "norte")
    report_and_release(b, "sur")
    expect_crew_busy(a, "sur")

    plan = controller().get("/plan")
    expect_noon(plan, 0, a, "norte")
    expect_noon(plan, 1, b, "sur")
    expect plan.json_at("estimate.lost_kwh") == "3000.000"
  })
}
