import random
import server/scenarios { wait }
import /src/farm {
  add_job, at, book_at, controller, crew, hand_to, job_body, planner, status_of, stop_for, upload,
  with_calm, with_farm,
}

with scenarios

test "a submitted job waits, and shows what its crew sent" {
  with_farm(() => {
    id = add_job("sur", "T1", [(2, 12, false), (3, 8, true)], `,"finish_by":"2027-03-05T11:00:00Z"`)
    job = controller().get("/jobs/{id}")
    expect job.text_at("status") == "waiting" and job.text_at("crew") == "sur"
    expect job.text_at("finish_by") == at(4 * 24 + 12)
    expect job.json_at("shift") == `{"from":8,"until":20}`
    expect job.json_at("stages.1")
      == `{"number":2,"name":"work","hours":3,"max_wind":8.00,"can_pause_after":true}`
    expect controller().post("/jobs", job_body("T1", [(2, 12, true)])).status() == 403
  })
}

test "a job that could never be booked is refused" {
  with_farm(() => {
    too_soon = ",\"not_before\":\"{at(32)}\",\"finish_by\":\"{at(33)}\""
    for (body, field) in [
      (job_body("T9", [(2, 10, true)]), "turbine"),
      (job_body("T1", []), "stages"),
      (job_body("T1", [(0, 10, true)]), "stages[0].hours"),
      (job_body("T1", [(7, 10, false), (6, 10, true)]), "stages"),
      (job_body("T1", [(2, 10, true)], `,"shift":{"from":8,"until":8}`), "shift"),
      (job_body("T1", [(2, 10, true)], too_soon), "finish_by"),
    ] {
      reply = crew().post("/jobs", body)
      expect reply.status() == 400 and reply.text_at("field") == field
    }

    expect crew().post("/jobs", job_body("T1", [(7, 10, true), (12, 10, true)])).status() == 201
    all_day = `,"shift":{"from":0,"until":24}`
    expect crew().post("/jobs", job_body("T1", [(30, 10, true)], all_day)).status() == 201
  })
}

test "a job whose time has gone, or that no forecast could cover, is refused" {
  with_farm(() => {
    all_day = `,"shift":{"from":0,"until":24}`
    overnight = ",\"not_before\":\"{at(19)}\",\"finish_by\":\"{at(33)}\""
    for (body, field) in [
      (job_body("T1", [(2, 10, true)], ",\"finish_by\":\"{at(9)}\""), "finish_by"),
      (job_body("T1", [(2, 10, true)], ",\"finish_by\":\"{at(12)}\""), "finish_by"),
      (job_body("T1", [(2, 10, true)], overnight), "finish_by"),
      (job_body("T1", [(744, 10, true), (1, 10, true)], all_day), "stages"),
    ] {
      reply = crew().post("/jobs", body)
      expect reply.status() == 400 and reply.text_at("field") == field
    }

    expect crew().post("/jobs", job_body("T1", [(744, 10, true)], all_day)).status() == 201

    // The calendar ends with the year 9999, so no shift comes after that.
    for (time, status) in [("9999-12-31T10:00:00Z", 201), ("9999-12-31T23:00:00Z", 400)] {
      body = job_body("T1", [(2, 10, true)], ",\"not_before\":\"{time}\"")
      expect crew().post("/jobs", body).status() == status
    }

    // A job that was just in time isn't refused when its request is repeated.
    sender = crew().with_header("idempotency-key", "urgent")
    urgent = job_body("T1", [(2, 10, true)], ",\"finish_by\":\"{at(13)}\"")
    id = sender.post("/jobs", urgent).text_at("id")
    wait(1h)
    expect sender.post("/jobs", urgent).text_at("id") == id
  })
}

test "a job is accepted exactly when calm weather would let it be booked" {
  var rng = random.new(each(0..4)), accepted = 0
  with_farm(() => {
    _ = upload([(11, 60, 0)])
    for _ in 0..40 {
      stages = List.filled_by(1 + rng.below(3), _ => (1 + rng.below(4), 10, rng.below(2) == 0))
      (from, until) = [(8, 20), (22, 6), (0, 24)][rng.below(3)]
      (not_before, finish_by) = (rng.below(30), rng.below(60))

      // Does each stretch of work as soon as it's all on shift.
      var ready = max(not_before, 11), run = 0
      for index, (hours, _, can_pause) in stages {
        run += hours
        if not can_pause and index + 1 < stages.size { continue }
        while ready <= finish_by and any hour in ready..ready + run {
          (hour - from).floor_mod(24) > (until - 1 - from).floor_mod(24)
        } {
          ready += 1
        }

        ready += run
        run = 0
      }

      dates = ",\"not_before\":\"{at(not_before)}\",\"finish_by\":\"{at(finish_by)}\""
      shift = ",\"shift\":\{\"from\":{from},\"until\":{until}}"
      reply = crew().post("/jobs", job_body("T1", stages, dates + shift))
      expect reply.status() == if ready <= finish_by { 201 } else { 400 }
      if reply.status() == 400 { continue }

      accepted += 1
      expect controller().get("/plan").text_at("proposals.0.job") == reply.text_at("id")
      _ = crew().post("/jobs/{reply.text_at("id")}/cancel", "")
    }
  })

  expect 10 <= accepted <= 30
}

test "its crew or a controller cancels a job, which moves to the closed list" {
  with_farm(() => {
    ids = List.filled_by(3, _ => add_job("norte", "T1", [(2, 10, true)]))
    expect crew("sur").post("/jobs/{ids[0]}/cancel", "").status() == 403
    expect planner().post("/jobs/{ids[0]}/cancel", "").status() == 403
    expect crew().post("/jobs/{ids[0]}/cancel", "").status() == 200
    expect crew().post("/jobs/{ids[0]}/cancel", "").status() == 409
    expect controller().post("/jobs/{ids[1]}/cancel", "").status() == 200
    expect status_of(ids[1]) == "canceled"

    open = crew().get("/jobs")
    expect open.int_at("jobs.size") == 1 and open.text_at("jobs.0.id") == ids[2]
    first = crew().get("/jobs?closed=true&limit=1")
    second = crew().get("/jobs?closed=true&limit=1&from={first.text_at("next")}")
    expect first.text_at("jobs.0.id") == ids[0] and second.text_at("jobs.0.id") == ids[1]
  })
}

test "a canceled job has no booking to release, and can't be worked on or canceled again" {
  with_calm(() => {
    id = add_job("norte", "T1", [(2, 10, true)])
    expect controller().delete("/jobs/{id}/booking").status() == 404
    expect book_at(id, [11]).status() == 200
    expect crew().post("/jobs/{id}/cancel", "").status() == 200

    expect controller().delete("/jobs/{id}/booking").status() == 404
    stopped = stop_for(id)
    expect stopped.status() == 409 and stopped.text_at("error") == "not_waiting"
    for action in ["stages/1/done", "cancel"] {
      refused = crew("norte").post("/jobs/{id}/{action}", "")
      expect refused.status() == 409 and refused.text_at("error") == "closed"
      expect crew("sur").post("/jobs/{id}/{action}", "").status() == 403
    }

    expect hand_to(id, "este").status() == 400
  })
}
