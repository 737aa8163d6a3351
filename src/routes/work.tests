import server/scenarios { wait }
import /src/farm {
  add_job, at, book_at, controller, crew, report_done, status_of, stop_for, upload, with_farm,
}

with scenarios

fn booking_of(id: Str, field: Str) -> Text { crew().get("/jobs/{id}").text_at("booking.{field}") }

test "a controller stops the turbine, and then its crew reports each stage in turn" {
  with_farm(() => {
    _ = upload([(11, 48, 5)])
    id = add_job("norte", "T1", [(2, 10, true), (1, 10, true)])
    expect stop_for(id).text_at("error") == "not_sound"
    _ = book_at(id, [11, 32])
    expect report_done(id, 1).text_at("error") == "turbine_running"
    expect crew().post("/jobs/{id}/stop-turbine", "").status() == 403
    expect stop_for(id).text_at("status") == "under_way"
    expect stop_for(id).status() == 409

    wait(2h)
    expect report_done(id, 1, "sur").status() == 403
    expect report_done(id, 2).text_at("error") == "wrong_stage"
    halfway = report_done(id, 1)
    expect halfway.int_at("done.size") == 1 and halfway.text_at("stages.0.start") == at(32)
    expect report_done(id, 1).text_at("error") == "wrong_stage"

    wait(20h)
    expect booking_of(id, "mark") == "sound"
    expect report_done(id, 2).text_at("status") == "finished"
    expect report_done(id, 3).text_at("error") == "closed"
  })
}

test "a turbine isn't stopped for an unworkable booking" {
  with_farm(() => {
    _ = upload([(11, 48, 5)])
    id = add_job("norte", "T1", [(2, 10, true)])
    _ = book_at(id, [11])
    _ = upload([(11, 48, 11)])
    expect stop_for(id).text_at("error") == "not_sound"
  })
}

test "a stage that the wind interrupted stays unworkable once the wind has passed" {
  with_farm(() => {
    _ = upload([(11, 48, 5)])
    id = add_job("norte", "T1", [(4, 10, true)], ",\"finish_by\":\"{at(15)}\"")
    _ = book_at(id, [11])
    _ = stop_for(id)
    _ = upload([(11, 48, 5), (12, 13, 15)])
    wait(3h)
    expect booking_of(id, "problem.reason") == "too_windy"
    wait(2h)
    expect booking_of(id, "problem.reason") == "missed"

    // The turbine is dismantled, so the job may now run past its date.
    expect book_at(id, [16]).text_at("confirmed.0.booking.mark") == "sound"
  })
}

test "a stage that's being worked on keeps its time when a later one moves" {
  with_farm(() => {
    _ = upload([(11, 48, 5)])
    id = add_job("norte", "T1", [(3, 10, true), (1, 10, true)])
    _ = book_at(id, [11, 32])
    _ = stop_for(id)
    wait(2h)
    _ = upload([(13, 48, 5), (32, 33, 15)])
    expect book_at(id, [12, 33]).text_at("error") == "already_begun"
    expect book_at(id, [11, 33]).text_at("confirmed.0.booking.mark") == "sound"
  })
}

test "only a controller cancels a job whose turbine is stopped" {
  with_farm(() => {
    _ = upload([(11, 48, 5)])
    id = add_job("norte", "T1", [(2, 10, true)])
    _ = book_at(id, [11])
    _ = stop_for(id)
    expect crew().post("/jobs/{id}/cancel", "").status() == 403
    expect controller().post("/jobs/{id}/cancel", "").status() == 200
    expect status_of(id) == "canceled"
  })
}
