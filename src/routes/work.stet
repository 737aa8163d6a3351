// The routes that record a job's progress: the turbine is stopped, and then each stage is done.
import error
import server/http { Request, Response }
import server/verbs { Verbs }
import /src/access { Controller, Crew, is_by, is_by_its_crew }
import /src/hours { hour_of }
import /src/state { database }
import /src/stops { first_stopped_hour }
import ./replies { check_open, refresh_job, reply_for }

pub fn add_routes(edit router: http.Router<Text>) {
  router.write("POST /jobs/:id/stop-turbine", stop_turbine)
  router.write("POST /jobs/:id/stages/:number/done", finish_stage)
}

fn stop_turbine(controller: Controller, request: Request, id: Str) -> Response {
  response = database.write(request, controller.caller, (state, tx) => {
    // The proof of rule 6 can't see who was admitted to the route.
    if not is_by(tx, :controller) { panic("only a controller is admitted") }

    var job = error.found(state.jobs.get(id))
    now = hour_of(tx.now)
    if job.progress is not :not_started {
      fail error.conflict("the job is under way or closed", code: "not_waiting")
    }

    shared = state.job_stops(job.turbine, job.booked_span()?.start else now, now)
    since = first_stopped_hour(job, shared, state.forecast_around(now), now)
      else fail error.conflict("the job has no sound booking", code: "not_sound")
    job.stop_turbine(since)
    state.jobs.put(id, job)
    http.json_of(200, reply_for(state, id, tx.now))
  })

  refresh_job(response, id)
}

// The path names the stage, so that a report that's sent twice can't finish the next one too.
fn finish_stage(crew: Crew, request: Request, id: Str, number: Int) -> Response {
  response = database.write(request, crew.caller, (state, tx) => {
    var job = error.found(state.jobs.get(id))
    if not is_by_its_crew(tx, job) {
      fail error.forbidden("only its crew reports on a job", code: "not_allowed")
    }

    check_open(job)
    if not job.is_under_way() {
      fail error.conflict("a controller has to stop the turbine first", code: "turbine_running")
    }

    next = job.stage_number(0)
    if number != next {
      fail error.conflict("the next stage is {next}", code: "wrong_stage")
    }

    now = hour_of(tx.now)
    job.finish_stage(now)
    state.jobs.put(id, job)
    if job.is_repair and not job.is_open() { state.end_breakdown(job.turbine, now) }
    http.json_of(200, reply_for(state, id, tx.now))
  })

  refresh_job(response, id)
}
