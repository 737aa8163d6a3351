// The routes for submitting, reading and canceling jobs.
import error
import json { Json }
import server/http { Created, Reply, Request, Response, SignedIn }
import server/verbs { Verbs }
import /src/access { Crew }
import /src/hours { Hour, Stamp, hour_of, start_of }
import /src/job { Job, Name, Shift, Stage, day_shift, longest_run }
import /src/state { State, database }
import /src/windows { soonest_end }
import ./replies { JobReply, check_open, job_reply, refresh_repeat, reply_for }

pub fn add_routes(edit router: http.Router<Text>) {
  router.read("GET /jobs", list)
  router.read("GET /jobs/:id", show)
  router.write("POST /jobs", submit)
  router.write("POST /jobs/:id/cancel", cancel)
}

type PageSize = Int where 1 <= it <= 200
data ListQuery is http.Query { closed: Bool = false, from: Text = "", limit: PageSize = 50 }

data JobsReply { jobs: List<JobReply>, next: Text? }
JobsReply is Json { writes_null = true }

fn list(_: SignedIn<Text>, request: Request, query: ListQuery) -> JobsReply {
  now = hour_of(Clock.now())
  database.read(request, state => {
    forecast = state.forecast_around(now)
    rows = state.jobs.all_with_key(it => it.list, if query.closed { "closed" } else { "open" })
    page = rows.page(query.from, query.limit, (id, job) => some(job_reply(id, job, forecast, now)))
    JobsReply { jobs: page.items, next: page.next }
  })
}

fn show(_: SignedIn<Text>, id: Str) -> JobReply { reply_for(database.state(), id, Clock.now()) }

type Stages = List<Stage> where 1 <= it.size <= 20

data NewJob is Json {
  turbine: Text,
  title: Name,
  stages: Stages,
  shift: Shift = day_shift,
  not_before: Stamp?,
  finish_by: Stamp?,
}

// Refuses a job that couldn't be booked in any weather.
fn check_possible(job: Job, now: Hour) {
  run = longest_run(job.stages)
  if job.shift.hours() is some(hours) and run > hours {
    fail error.with_field(
      error.bad_request("need {run} hours with no pause, and the shift has {hours}"),
      "stages",
    )
  }

  end = soonest_end(job, now)
    else fail error.with_field(error.bad_request("take longer than a forecast can reach"), "stages")
  if job.finish_by is some(deadline) and deadline < end {
    fail error.with_field(
      error.bad_request("is before the soonest end, {start_of(end)}"),
      "finish_by",
    )
  }
}

fn submit(crew: Crew, request: Request, new: NewJob) -> Response {
  job = Job {
    turbine: new.turbine,
    crew: crew.caller.id,
    title: new.title,
    stages: new.stages,
    shift: new.shift,
    not_before: new.not_before?.hour,
    finish_by: new.finish_by?.hour,
  }

  response = database.write(request, crew.caller, (state, tx) => {
    check_possible(job, hour_of(tx.now))
    if not state.turbines.has(job.turbine) {
      fail error.with_field(error.bad_request("has no power table"), "turbine")
    }

    id = tx.new_id()
    state.jobs.insert(id, job)
    Created(reply_for(state, id, tx.now)).respond()
  })

  // The first reply has no mark, so it stands for as long as it names the job's crew.
  refresh_repeat(response, first => {
    latest = reply_for(database.state(), json.parse(first).at("id").text(), Clock.now())
    if latest.crew == crew.caller.id { none } else { Created(latest).respond() }
  })
}

fn cancel(caller: SignedIn<Text>, request: Request, id: Str) -> Response {
  database.write(request, caller, (state, tx) => {
    var job = error.found(state.jobs.get(id))
    if not access.may_cancel(tx, job) {
      fail error.forbidden(
        "only a controller may cancel, or its crew before the stop",
        code: "not_allowed",
      )
    }

    check_open(job)
    job.cancel(hour_of(tx.now))
    state.jobs.put(id, job)
    http.json_of(200, reply_for(state, id, tx.now))
  })
}
