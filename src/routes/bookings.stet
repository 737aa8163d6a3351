// The routes by which controllers confirm and release bookings.
import error
import json { Json }
import server/http { Request, Response }
import server/verbs { Verbs }
import /src/access { Controller }
import /src/booking { Problem, clashes, holds_crew, is_sound, refusal }
import /src/forecast { Forecast }
import /src/hours { Hour, Stamp, hour_of, start_of }
import /src/job { Job }
import /src/resume { calls_crew_away }
import /src/state { State, database }
import ./replies { JobReply, job_reply, refresh_repeat }

pub fn add_routes(edit router: http.Router<Text>) {
  // A plan can be sent back as it is, although it has much more in it than this reads. The
  // largest is about 14 MB.
  options = http.Options { ignores_unknown_names: true, max_body: 16_000_000 }
  router.with(options, group => group.write("POST /bookings", confirm))
  router.write("DELETE /jobs/:id/booking", release)
}

data StageTime { start: Stamp }
data SentProposal { job: Text, stages: List<StageTime> }
type SentProposals = List<SentProposal> where it.size <= 500
data Confirmation is Json { proposals: SentProposals }

data Confirmed is Json { confirmed: List<JobReply>, released: List<Text> }

fn about_proposal(index: Int, take reason: error.Error) -> error.Error {
  error.with_field(reason, "proposals[{index}]")
}

fn explain(problem: Problem) -> error.Error {
  when = start_of(problem.hour)
  reason: error.Sentence = match problem.fault {
    :no_forecast => "has no forecast for {when}"
    :too_windy => "is above its wind limit at {when}"
    :out_of_order => "starts before the previous stage has ended"
    :forbidden_pause => "has to follow the previous stage with no pause"
    :already_begun => "starts in an hour that has already begun"
    :before_not_before => "starts before the job's not_before"
    :after_finish_by => "ends after the job's finish_by"
    :off_shift => "is outside the crew's shift at {when}"
    :missed => "was due at {when}"
  }

  error.conflict(reason, code: "{problem.fault}")
}

fn book(edit state: State, index: Int, proposal: SentProposal, forecast: Forecast, now: Hour) {
  proved require state.is_read_as(forecast, now - 744, now + 745)

  // The job has the times that were asked for, and the stored forecast allows them.
  claim if succeeds {
    state.jobs.row(proposal.job) is some(job)
      and job.booking is some(starts)
      and starts == proposal.stages.map(stage => stage.start.hour)
      and (old state).is_calm_for(job.stages, starts)
  }

  var job = state.jobs.get(proposal.job)
    else fail about_proposal(index, error.bad_request("names a job that doesn't exist"))
  if not job.is_open() {
    fail about_proposal(index, error.conflict("is for a job that's closed", code: "closed"))
  }

  starts = proposal.stages.map(stage => stage.start.hour)
  if starts.size != job.stages.size {
    reason = error.conflict("needs a start for each of {job.stages.size} stages", code: "stages")
    fail about_proposal(index, reason)
  }

  // A plan may be out of date, and mustn't undo what another controller has confirmed since.
  if is_sound(job, forecast, now) {
    if job.booking == some(starts) { return }
    fail about_proposal(index, error.conflict("has a sound booking", code: "already_booked"))
  }

  if refusal(job, starts, forecast, now) is some(problem) {
    fail error.with_field(explain(problem), "proposals[{index}].stages[{problem.stage}]")
  }

  job.book(starts)
  state.jobs.put(proposal.job, job)
}

// Refuses new times that a crew needs for going on with another job. `before` has the open jobs as
// they were, since it's a job's old booking that says how urgent it was.
fn check_crews_can_go_on(
  before: Map<Text, Job>,
  state: State,
  booked: [SentProposal],
  forecast: Forecast,
  now: Hour,
) {
  open = state.open_jobs()
  for index, proposal in booked {
    was = before.get(proposal.job) else panic("a job that was just booked was open")
    if is_sound(was, forecast, now) { continue }
    span = open.get(proposal.job)?.booked_span() else panic("the job was just booked")
    if open.any(
      (id, other) => calls_crew_away(was, span, other, forecast, now) and id != proposal.job
    ) {
      reason = error.conflict("takes its crew from a job that has to go on", code: "crew_busy")
      fail about_proposal(index, reason)
    }
  }
}

// An unworkable booking gives way to a new one for the same crew. It has to be released, or a later
// forecast could make both of them sound. Returns the ids of the jobs that lost their bookings.
fn free_crews(
  edit state: State,
  booked: [SentProposal],
  forecast: Forecast,
  now: Hour,
) -> List<Text> {
  open = state.open_jobs()
  var released = Set<Text>()
  for index, proposal in booked {
    job = open.get(proposal.job) else panic("a job that was just booked is open")
    for id, other in open {
      if not clashes(job, other) or id == proposal.job { continue }
      if holds_crew(other, forecast, now) {
        reason = error.conflict("overlaps another job of the same crew", code: "crew_busy")
        fail about_proposal(index, reason)
      }

      released.add(id)
    }
  }

  for id in released { _ = state.jobs.update(id, job => job.release()) }

  released.keys()
}

fn confirmed_reply(
  state: State,
  booked: [SentProposal],
  released: List<Text>,
  now: Hour,
) -> Response {
  forecast = state.forecast_around(now)
  confirmed = booked.map(proposal => {
    job = state.jobs.get(proposal.job) else panic("a job that was booked exists")
    job_reply(proposal.job, job, forecast, now)
  })

  http.json_of(200, Confirmed { confirmed, released })
}

// Confirms all of the proposals, or none of them.
fn confirm(controller: Controller, request: Request, sent: Confirmation) -> Response {
  response = database.write(request, controller.caller, (state, tx) => {
    now = hour_of(tx.now)
    forecast = state.forecast_around(now)
    before = state.open_jobs()
    for index, proposal in sent.proposals { book(edit state, index, proposal, forecast, now) }

    check_crews_can_go_on(before, state, sent.proposals, forecast, now)
    released = free_crews(edit state, sent.proposals, forecast, now)
    confirmed_reply(state, sent.proposals, released, now)
  })

  refresh_repeat(response, first => {
    released = json.parse(first).at("released").decode<List<Text>>()
    confirmed_reply(database.state(), sent.proposals, released, hour_of(Clock.now()))
  })
}

fn release(controller: Controller, request: Request, id: Str) -> Response {
  database.write(request, controller.caller, (state, _) => {
    var job = error.found(state.jobs.get(id))
    if job.booking is none { fail error.not_found("the job has no booking") }
    job.release()
    state.jobs.put(id, job)
    http.empty(204)
  })
}
