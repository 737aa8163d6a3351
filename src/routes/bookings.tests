import tasks
import server/scenarios
import /src/farm {
  add_job, at, book_at, booking_body, controller, crew, expect_stops, status_of, upload, with_calm,
  with_farm,
}

with scenarios

test "a controller confirms a booking, and can release it" {
  with_farm(() => {
    _ = upload([(11, 48, 5)])
    id = add_job("norte", "T1", [(2, 10, true), (1, 10, true)])
    expect crew().post("/bookings", booking_body([(id, [18, 32])])).status() == 403
    expect book_at(id, [18, 32]).text_at("confirmed.0.stages.1.end") == at(33)
    expect status_of(id) == "booked"

    expect book_at(id, [18, 32]).status() == 200
    expect book_at(id, [12, 14]).text_at("error") == "already_booked"
    expect crew().delete("/jobs/{id}/booking").status() == 403
    expect controller().delete("/jobs/{id}/booking").status() == 204
    expect status_of(id) == "waiting"
    expect book_at(id, [12, 14]).status() == 200
  })
}

test "a refusal says what's wrong, and confirms none of the request" {
  with_farm(() => {
    _ = upload([(10, 24, 5), (14, 15, 11), (32, 34, 5)])
    (good, bad) = (add_job("sur", "T1", [(1, 10, true)]), add_job("norte", "T1", [(2, 10, true)]))
    for (start, code) in [
      (13, "too_windy"),
      (33, "no_forecast"),
      (10, "already_begun"),
      (19, "off_shift"),
    ] {
      reply = controller().post("/bookings", booking_body([(good, [11]), (bad, [start])]))
      expect reply.status() == 409 and reply.text_at("error") == code
      expect reply.text_at("field") == "proposals[1].stages[0]"
    }

    expect status_of(good) == "waiting"
    expect book_at(bad, []).text_at("error") == "stages"
    expect book_at("nothing", [11]).status() == 400
    _ = crew().post("/jobs/{bad}/cancel", "")
    expect book_at(bad, [11]).text_at("error") == "closed"
  })
}

test "a confirmation may list a job twice, but only at the same times" {
  with_calm(() => {
    id = add_job("norte", "T1", [(2, 10, true)])
    refused = controller().post("/bookings", booking_body([(id, [11]), (id, [14])]))
    expect refused.status() == 409 and refused.text_at("error") == "already_booked"
    expect refused.text_at("field") == "proposals[1]" and status_of(id) == "waiting"

    twice = controller().post("/bookings", booking_body([(id, [11]), (id, [11])]))
    expect twice.status() == 200 and twice.int_at("confirmed.size") == 2
    expect_stops(crew().get("/stops"), [("T1", 11, 13, 1000)])
  })
}

test "a crew has one job at a time, even during a pause" {
  with_farm(() => {
    _ = upload([(11, 48, 5)])
    long = add_job("norte", "T1", [(1, 10, true), (1, 10, true)])
    short = add_job("norte", "T2", [(1, 10, true)])
    both = booking_body([(long, [11, 15]), (short, [13])])
    expect controller().post("/bookings", both).text_at("error") == "crew_busy"
    expect book_at(long, [11, 15]).status() == 200
    expect book_at(short, [13]).text_at("error") == "crew_busy"
    expect book_at(short, [16]).status() == 200
  })
}

test "an unworkable booking gives way to another of its crew's, and doesn't come back" {
  with_farm(() => {
    _ = upload([(11, 48, 5)])
    (lift, oil) = (add_job("norte", "T1", [(2, 8, true)]), add_job("norte", "T2", [(2, 20, true)]))
    _ = book_at(lift, [12])
    _ = upload([(11, 48, 9)])
    expect book_at(oil, [13]).text_at("released.0") == lift
    _ = upload([(11, 48, 5)])
    expect status_of(lift) == "waiting"
  })
}

test "a repeated confirmation says what the first one released" {
  with_farm(() => {
    _ = upload([(11, 48, 5)])
    (lift, oil) = (add_job("norte", "T1", [(2, 8, true)]), add_job("norte", "T2", [(2, 20, true)]))
    _ = book_at(lift, [12])
    _ = upload([(11, 48, 9)])
    sender = controller().with_header("idempotency-key", "oil")
    first = sender.post("/bookings", booking_body([(oil, [13])]))
    again = sender.post("/bookings", booking_body([(oil, [13])]))
    expect again.body == first.body and again.text_at("released.0") == lift
    expect again.contains("x-already-done") and not first.contains("x-already-done")
  })
}

test "when two requests book one crew for the same hour, only one succeeds" {
  with_farm(() => {
    _ = upload([(11, 48, 5)])
    ids = ["T1", "T2"].map(turbine => add_job("norte", turbine, [(2, 10, true)]))
    statuses = simulate(only: [], () => tasks.map_index(2, i => book_at(ids[i], [12]).status()))
    expect statuses.has(200) and statuses.has(409)
  })
}
