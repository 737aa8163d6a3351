import server/scenarios { wait }
import /src/farm { at, controller, crew, forecast_body, planner, upload, with_server }

with scenarios

fn expect_forecast(expected: [(Int, Int)]) {
  reply = crew().get("/forecast")
  expect reply.int_at("hours.size") == expected.size
  for index, (hour, wind) in expected {
    expect reply.text_at("hours.{index}.time") == at(hour)
    expect reply.json_at("hours.{index}.wind") == "{wind}.00"
  }
}

test "a forecast replaces every hour to come, but may leave the current one as it is" {
  with_server(() => {
    _ = upload([(8, 15, 5)])
    expect_forecast([(10, 5), (11, 5), (12, 5), (13, 5), (14, 5)])

    wait(1h)
    _ = upload([(13, 14, 7)])
    expect_forecast([(11, 5), (13, 7)])

    _ = upload([(11, 12, 9)])
    expect_forecast([(11, 9)])
  })
}

test "a bad forecast is refused whole" {
  with_server(() => {
    _ = upload([(12, 13, 5)])
    for (time, wind) in [
      ("2027-03-01T12:00:00Z", "5"),  // This is the first reading's hour again.
      ("2027-03-01T14:30:00Z", "5"),
      ("2027-03-01T14:00:00", "5"),
      ("2027-04-01T10:00:00Z", "5"),
      ("9999-12-31T23:00:00Z", "5"),
      (at(14), "-1"),
      (at(14), "null"),
    ] {
      first = "\{\"time\":\"{at(13)}\",\"wind\":1}"
      body = "\{\"hours\":[{first},\{\"time\":\"{time}\",\"wind\":{wind}}]}"
      expect planner().put("/forecast", body).status() == 400
    }

    expect_forecast([(12, 5)])
  })
}

test "only a planner uploads a forecast" {
  with_server(() => {
    expect crew().put("/forecast", forecast_body([])).status() == 403
    expect controller().put("/forecast", forecast_body([])).status() == 403
  })
}
