// The routes by which controllers record and end breakdowns.
import error
import json { Json }
import server/http { Request, Response }
import server/verbs { Verbs }
import /src/access { Controller }
import /src/breakdown { Breakdown }
import /src/hours { Hour, Stamp, hour_of }
import /src/state { State, database }
import ./turbines { TurbineId, turbine_reply }

pub fn add_routes(edit router: http.Router<Text>) {
  router.write("PUT /turbines/:id/breakdown", record)
  router.write("DELETE /turbines/:id/breakdown", end)
}

// A null is refused, since its sender might expect it to clear the field.
data Report { since: Stamp? = none, repair: Text? = none }
Report is Json { null_is_none = false }

fn check_since(since: Hour, now: Hour) {
  if not now - 366 * 24 <= since <= now {
    reason = error.bad_request("must be the current hour, or at most 366 days before it")
    fail error.with_field(reason, "since")
  }
}

fn name_repair(edit state: State, turbine: Str, id: Str) {
  if not (state.jobs.get(id) is some(job) and job.is_open() and job.turbine == turbine) {
    fail error.with_field(error.bad_request("must be an open job on this turbine"), "repair")
  }

  state.drop_repair(turbine)
  _ = state.jobs.update(id, job => job.is_repair = true)
}

// Records a breakdown, or corrects the fields that are sent of one that's open.
fn record(
  controller: Controller,
  request: Request,
  id: TurbineId,
  body: http.Body,
  sent: http.Later<Report>,
) -> Response {
  report = if body.bytes.is_empty() { Report {} } else { sent.read() }
  database.write(request, controller.caller, (state, tx) => {
    if not state.turbines.has(id) { fail error.not_found() }
    now = hour_of(tx.now)
    if report.since is some(since) { check_since(since.hour, now) }
    if report.repair is some(repair) { name_repair(edit state, id, repair) }

    match state.open_breakdown(id) {
      some((key, was)) => {
        state.breakdowns.put(key, Breakdown { ..was, since: report.since?.hour else was.since })
      }
      none => {
        new = Breakdown { turbine: id, since: report.since?.hour else now }
        state.breakdowns.insert(tx.new_id(), new)
      }
    }

    http.json_of(200, turbine_reply(state, id))
  })
}

fn end(controller: Controller, request: Request, id: TurbineId) -> Response {
  database.write(request, controller.caller, (state, tx) => {
    if not state.turbines.has(id) { fail error.not_found() }
    if state.open_breakdown(id) is none {
      fail error.conflict("the turbine has no open breakdown", code: "not_broken")
    }

    state.end_breakdown(id, hour_of(tx.now))
    http.json_of(200, turbine_reply(state, id))
  })
}
