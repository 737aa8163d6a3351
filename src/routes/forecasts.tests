import server/scenarios { wait }
import /src/farm {
  add_job, at, book_at, controller, crew, expect_stops, forecast_body, planner, upload, with_farm,
  with_server,
}

with scenarios

fn expect_forecast(expected: [(Int, Int)]) {
  reply = crew().get("/forecast")
  expect reply.int_at("hours.size") == expected.size
  for index, (hour, wind) in expected {
    expect reply.text_at("hours.{index}.time") == at(hour)
    expect reply.json_at("hours.{index}.wind") == "{wind}.00"
  }
}

test "a forecast replaces every hour to come, but may leave the current one as it is" {
  with_server(() => {
    _ = upload([(8, 15, 5)])
    expect_forecast([(10, 5), (11, 5), (12, 5), (13, 5), (14, 5)])

    wait(1h)
    _ = upload([(13, 14, 7)])
    expect_forecast([(11, 5), (13, 7)])

    _ = upload([(11, 12, 9)])
    expect_forecast([(11, 9)])
  })
}

test "a bad forecast is refused whole" {
  with_server(() => {
    _ = upload([(12, 13, 5)])
    for (time, wind) in [
      ("2027-03-01T12:00:00Z", "5"),  // This is the first reading's hour again.
      ("2027-03-01T14:30:00Z", "5"),
      ("2027-03-01T14:00:00", "5"),
      ("2027-04-01T10:00:00Z", "5"),
      ("9999-12-31T23:00:00Z", "5"),
      (at(14), "-1"),
      (at(14), "null"),
    ] {
      first = "\{\"time\":\"{at(13)}\",\"wind\":1}"
      body = "\{\"hours\":[{first},\{\"time\":\"{time}\",\"wind\":{wind}}]}"
      expect planner().put("/forecast", body).status() == 400
    }

    expect_forecast([(12, 5)])
  })
}

test "only a planner uploads a forecast" {
  with_server(() => {
    expect crew().put("/forecast", forecast_body([])).status() == 403
    expect controller().put("/forecast", forecast_body([])).status() == 403
  })
}

test "each new forecast marks the bookings as sound or unworkable" {
  with_farm(() => {
    _ = upload([(11, 48, 5)])
    lift = add_job("norte", "T1", [(1, 20, true), (2, 8, true)])
    oil = add_job("sur", "T2", [(2, 20, true)])
    _ = add_job("sur", "T2", [(2, 20, true)])
    _ = book_at(lift, [12, 32])
    _ = book_at(oil, [32])

    gusty = upload([(11, 48, 5), (33, 34, 9)])
    expect gusty.int_at("bookings.size") == 2 and gusty.text_at("bookings.0.job") == lift
    expect gusty.text_at("bookings.0.mark") == "unworkable"
    expect gusty.json_at("bookings.0.problem")
      == "\{\"reason\":\"too_windy\",\"stage\":2,\"time\":\"{at(33)}\"}"
    expect gusty.text_at("bookings.1.mark") == "sound"
    expect crew().get("/jobs/{lift}").text_at("booking.mark") == "unworkable"

    expect upload([(11, 33, 5)]).text_at("bookings.1.problem.reason") == "no_forecast"
    expect upload([(11, 48, 8)]).text_at("bookings.0.mark") == "sound"
  })
}

test "a booking is missed once its first hour has passed" {
  with_farm(() => {
    _ = upload([(11, 48, 5)])
    id = add_job("norte", "T1", [(3, 10, true)])
    _ = book_at(id, [11])
    wait(1h)
    expect crew().get("/jobs").text_at("jobs.0.booking.mark") == "sound"
    wait(1h)
    expect crew().get("/jobs").text_at("jobs.0.booking.problem.reason") == "missed"
    expect upload([(12, 48, 5)]).text_at("bookings.0.problem.reason") == "missed"
  })
}

test "a forecast proposes a replacement for an unworkable booking, and moves nothing by itself" {
  with_farm(() => {
    _ = upload([(11, 48, 5)])
    (lift, oil) = (add_job("norte", "T1", [(2, 8, true)]), add_job("sur", "T2", [(2, 20, true)]))
    _ = book_at(lift, [12])
    _ = book_at(oil, [12])

    reply = upload([(11, 48, 12), (34, 36, 7)])
    expect reply.int_at("proposals.size") == 1 and reply.text_at("proposals.0.job") == lift
    expect reply.json_at("proposals.0.replaces_booking") == "true"
    expect_stops(reply, [("T2", 12, 14, 2400), ("T1", 34, 36, 1400)], "estimate.")
    expect crew().get("/jobs/{lift}").text_at("stages.0.start") == at(12)

    confirmed = controller().post("/bookings", reply.body)
    expect confirmed.text_at("confirmed.0.stages.0.start") == at(34)
    expect confirmed.text_at("confirmed.0.booking.mark") == "sound"
  })
}

test "a proposal isn't confirmed once a newer forecast rules it out" {
  with_farm(() => {
    _ = add_job("norte", "T1", [(2, 8, true)])
    stale = upload([(11, 48, 5)])
    _ = upload([(11, 48, 9)])
    expect controller().post("/bookings", stale.body).text_at("error") == "too_windy"
  })
}
