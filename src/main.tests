// Scenes that are about the whole server. Each route's own are beside it, in src/routes.
import io
import tasks
import server/access_test { Customer }
import server/request_search
import server/scenarios { Reply, kill, run_command, start, wait }
import ./farm {
  add_job, at, book_at, booking_body, broken, confirm_plan, controller, crew, crew_body, crew_of,
  end_breakdown, forecast_body, hand_to, job_body, planner, power_table, record_breakdown,
  report_done, status_of, stop_for, upload, with_calm, with_farm, with_server,
}

with scenarios

fn submit_once(key: Int) -> Reply {
  crew().with_header("idempotency-key", "key-{key}").post("/jobs", job_body("T1", [(2, 10, true)]))
}

test "whatever fails, an acknowledged job is kept, and a retry doesn't add it twice" {
  with_farm(() => {
    replies = simulate(() => tasks.map_index(2, key => submit_once(key)))
    for reply in replies {
      if reply.end is :status(201) { expect status_of(reply.text_at("id")) == "waiting" }
    }

    for key in 0..2 { expect submit_once(key).status() == 201 }
    expect crew().get("/jobs").int_at("jobs.size") == 2
  })
}

test "whatever fails, a plan is confirmed whole or not at all, and so is a forecast" {
  with_farm(() => {
    ids = ["T1", "T2"].map(turbine => add_job("norte", turbine, [(2, 10, true)]))
    plan = upload([(11, 20, 5)])
    (confirmed, uploaded) = simulate(() => {
      (controller().post("/bookings", plan.body), upload([(32, 34, 5)]))
    })

    expect status_of(ids[0]) == status_of(ids[1])
    if confirmed.end is :status(200) { expect status_of(ids[0]) == "booked" }

    hours = crew().get("/forecast").int_at("hours.size")
    expect hours == 2 or (hours == 9 and uploaded.end is not :status(200))
  })
}

test "whatever fails, a repair's last report and the end of its breakdown are saved together" {
  with_farm(() => {
    _ = upload([(11, 20, 5)])
    id = add_job("norte", "T1", [(2, 10, true)])
    _ = record_breakdown("T1", repair: id)
    _ = book_at(id, [11])
    _ = stop_for(id)
    _ = simulate(() => report_done(id, 1))
    expect broken() == if status_of(id) == "finished" { "[]" } else { `["T1"]` }
  })
}

test "a booking that races a windy forecast is refused, or that forecast marks it" {
  with_farm(() => {
    _ = upload([(11, 20, 5)])
    id = add_job("norte", "T1", [(2, 10, true)])
    replies = simulate(only: [], () => {
      tasks.map_index(2, i => if i == 0 { book_at(id, [12]) } else { upload([(11, 20, 15)]) })
    })

    if replies[0].status() == 200 {
      expect replies[1].text_at("bookings.0.mark") == "unworkable"
    } else {
      expect replies[0].text_at("error") == "too_windy" and status_of(id) == "waiting"
    }
  })
}

// Sends each kind of write in a job's life, under a key of its own, and stops after `count` of
// them.
fn send_writes(count: Int, id: Str, other: Text) -> List<Reply> {
  List.filled_by(count, step => {
    client = [
      controller(),
      controller(),
      controller(),
      crew(),
      planner(),
      controller(),
      crew(),
      controller(),
    ][step].with_header("idempotency-key", "step-{step}")
    match step {
      0 => client.post("/bookings", booking_body([(copy id, [12, 13])]))
      1 => client.post("/bookings", booking_body([(copy id, [12, 13]), (other, [15])]))
      2 => client.post("/jobs/{id}/stop-turbine", "")
      3 => client.post("/jobs/{id}/stages/1/done", "")
      4 => client.put("/forecast", forecast_body([(11, 20, 5)]))
      5 => client.delete("/jobs/{other}/booking")
      6 => client.post("/jobs/{other}/cancel", "")
      else => client.put("/jobs/{id}/crew", crew_body("sur"))
    }
  })
}

test "no repeated write shows a booking as sound once it isn't" {
  with_farm(() => {
    _ = upload([(11, 20, 5)])
    id = add_job("norte", "T1", [(1, 10, true), (1, 10, true)])
    other = add_job("norte", "T2", [(1, 10, true)])
    count = each(1..=8)
    first = send_writes(count, id, other)
    expect first.all(reply => reply.status() is 200 | 204) and first[0].body.contains(`"sound"`)

    match each(0..3) {
      0 => _ = upload([(11, 20, 15)])
      1 => _ = upload([])
      else => wait(10h)
    }

    for index, repeat in send_writes(count, id, other) {
      expect repeat.status() == first[index].status() and not repeat.body.contains(`"sound"`)
    }
  })
}

test "no repeated write names a job's old crew, or hands it back" {
  with_farm(() => {
    _ = upload([(11, 20, 5)])
    id = submit_once(0).text_at("id")
    sender = controller().with_header("idempotency-key", "keep")
    expect sender.put("/jobs/{id}/crew", crew_body("norte")).status() == 200
    expect hand_to(id, "sur").status() == 200

    submitted = submit_once(0)
    expect submitted.status() == 201 and submitted.contains("x-already-done")
    expect submitted.text_at("id") == id and submitted.text_at("crew") == "sur"
    expect sender.put("/jobs/{id}/crew", crew_body("norte")).text_at("crew") == "sur"
    expect crew_of(id) == "sur" and crew().get("/jobs").int_at("jobs.size") == 1
  })
}

test "a repeated submission gets the first reply, until the job has another crew" {
  with_calm(() => {
    first = submit_once(0)
    expect book_at(first.text_at("id"), [11]).status() == 200
    again = submit_once(0)
    expect again.status() == 201 and again.body == first.body
    expect again.text_at("status") == "waiting"

    expect hand_to(first.text_at("id"), "sur").status() == 200
    latest = submit_once(0)
    expect latest.status() == 201 and latest.text_at("crew") == "sur"
    expect latest.text_at("status") == "booked" and latest.text_at("booking.mark") == "sound"
  })
}

test "a token that's listed for two roles stops the server before it makes its data folder" {
  settings = [
    "CREW_TOKENS=norte:shared-0123456789abcdef",
    "PLANNER_TOKENS=pilar:shared-0123456789abcdef",
    "CONTROLLER_TOKENS=carmen:carmen-0123456789abcdef",
  ]

  scenarios.run(main, autostart: false, settings: settings, () => {
    // A scene's own data folder is there from the start.
    ended = run_command("DATA=new_data")
    expect ended.exit_code == 1
    expect ended.stderr.contains("a token is listed for more than one role")
    expect not io.exists("new_data")
  })
}

type Few = Int where 0 <= it <= 3

type Event =
  | submit(Few, Bool, Bool)
  | new_wind(Few, Few)
  | confirm_plan
  | start_work
  | report
  | hand_over(Few)
  | pass(Few)

type Events = List<Event> where it.size <= 25

// Each open job that's in this status, with its crew and its next stage.
fn jobs_that_are(status: Str) -> List<(Text, Text, Int)> {
  reply = crew().get("/jobs")
  List
    .filled_by(reply.int_at("jobs.size"), index => "jobs.{index}")
    .filter(job => reply.text_at("{job}.status") == status)
    .map(job => {
      (
        reply.text_at("{job}.id"),
        reply.text_at("{job}.crew"),
        reply.int_at("{job}.stages.0.number"),
      )
    })
}

test "whatever has happened, the plan can be confirmed, and loses what it said" (events: Events) {
  set_time_limit(5m)
  with_farm(() => {
    _ = add_job("norte", "T1", [(3, 10, true), (2, 6, true)])
    _ = upload([(10, 60, 5)])
    _ = confirm_plan()
    for event in events {
      match event {
        :submit(size, is_south, can_pause) => {
          stages = [(size + 1, 10, can_pause), (1, 6, true)]
          _ = add_job(if is_south { "sur" } else { "norte" }, "T{1 + size % 2}", stages)
        }
        :new_wind(from, length) => {
          _ = upload([(10, 60, 5), (12 + from, 13 + from + 7 * length, 8 + from)])
        }
        :confirm_plan => _ = confirm_plan()
        :start_work => for (id, _, _) in jobs_that_are("booked") { _ = stop_for(id) }
        :report => for (id, name, stage) in jobs_that_are("under_way") {
          expect report_done(id, stage, name).status() == 200
        }
        :hand_over(index) => {
          open = ["under_way", "booked", "waiting"].flat_map(status => jobs_that_are(status))
          (id, name, _) = open.get(index) else continue
          reply = hand_to(id, if name == "sur" { "norte" } else { "sur" })
          expect reply.status() == 200 or reply.text_at("error") == "crew_busy"
        }
        :pass(hours) => wait(1h * (hours + 1))
      }
    }

    _ = confirm_plan()
  })
}

// Passes through every state of a job, so that the two searches below can reach each route.
fn set_up(name: Str) -> Customer {
  _ = planner().put("/turbines/{name}", power_table)
  _ = upload([(10, 48, 5)])
  first = if name == access_test.names[0] { 11 } else { 32 }
  for step in 0..4 {
    dates = ",\"not_before\":\"{at(11)}\",\"finish_by\":\"{at(48)}\""
    id = add_job("norte", name, [(1, 10, true), (1, 10, true)], dates)
    _ = record_breakdown(name, repair: id)
    if step == 3 { continue }
    _ = book_at(id, [first + 2 * step, first + 2 * step + 1])
    if step == 2 { continue }
    _ = stop_for(id)
    _ = report_done(id, 1)
    if step == 0 { _ = report_done(id, 2) }
  }

  _ = hand_to(add_job("norte", name, [(1, 10, true)]), "sur")
  _ = record_breakdown(name, since: 8)
  _ = end_breakdown(name)
  _ = record_breakdown(name, repair: add_job("norte", name, [(1, 10, true)]))
  Customer {
    people: [controller(), planner(), crew()],
    refused: [
      (crew(), "PUT DELETE /*"),
      (crew(), "POST /bookings"),
      (crew(), "POST /jobs/:id/stop-turbine"),
      (planner(), "POST DELETE /*"),
      (planner(), "PUT /turbines/:id/breakdown"),
      (planner(), "PUT /jobs/:id/crew"),
      (controller(), "PUT /* except /turbines/:id/breakdown /jobs/:id/crew"),
      (controller(), "POST /jobs"),
      (controller(), "POST /jobs/:id/stages/:number/done"),
    ],
  }
}

test "each route refuses strangers, and the roles that it isn't for" {
  set_time_limit(5m)
  access_test.run(with_server, set_up, [:shared("/*")])
}

test "no sequence of requests breaks a rule" (seed: request_search.Seed) {
  set_time_limit(5m)
  request_search.run(with_server, seed, set_up)
}
