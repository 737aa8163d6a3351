// The route by which a controller hands a job to another crew.
import error
import json { Json }
import settings
import server/http { Request, Response }
import server/verbs { Verbs }
import /src/access { Controller, Tokens, is_by }
import /src/booking { clashes }
import /src/hours { Hour, hour_of }
import /src/job { Job }
import /src/resume { clashes_in_due_hours }
import /src/state { State, database }
import ./replies { check_open, refresh_job, reply_for }

pub fn add_routes(edit router: http.Router<Text>) { router.write("PUT /jobs/:id/crew", hand_over) }

data Handover is Json { crew: Text }

// Refuses a job that its new crew isn't free for. An unworkable booking counts too, since a later
// forecast could make it sound.
fn check_crew_is_free(state: State, id: Str, handed: Job, now: Hour) {
  forecast = state.forecast_around(now)
  for other_id, other in state.open_jobs() {
    if other_id == id { continue }
    if clashes(handed, other) {
      fail error.conflict("its booking overlaps another of that crew's", code: "crew_busy")
    }

    if clashes_in_due_hours(handed, other, forecast, now) {
      fail error.conflict("it would take that crew from a job that has to go on", code: "crew_busy")
    }
  }
}

fn hand_over(controller: Controller, request: Request, id: Str, sent: Handover) -> Response {
  response = database.write(request, controller.caller, (state, tx) => {
    // The proof of rule 9 can't see who was admitted to the route.
    if not is_by(tx, :controller) { panic("only a controller is admitted") }

    if not settings.Given<Tokens>.get().has_crew(sent.crew) {
      fail error.with_field(error.bad_request("must be the name of a crew with a token"), "crew")
    }

    job = error.found(state.jobs.get(id))
    check_open(job)
    if job.crew != sent.crew {
      handed = Job { ..job, crew: sent.crew }
      check_crew_is_free(state, id, handed, hour_of(tx.now))
      state.jobs.put(id, handed)
    }

    http.json_of(200, reply_for(state, id, tx.now))
  })

  refresh_job(response, id)
}
