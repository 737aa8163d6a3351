// What several routes send. Replies have types of their own, so that a change to what's stored
// doesn't change the API.
import error
import json { Json }
import server/http { Response }
import /src/booking { Fault, Mark, can_go_ahead, mark }
import /src/forecast { Forecast }
import /src/hours { Hour, Stamp, hour_of }
import /src/job { Job, Shift, Stage }
import /src/power { Wind }
import /src/state { State, database }

pub type Status = waiting | booked | under_way | finished | canceled

pub data StageReply {
  number: Int,
  name: Text,
  hours: Int,
  max_wind: Wind,
  can_pause_after: Bool,
  start: Stamp?,
  end: Stamp?,
}

pub fn stage_replies(stages: [Stage], first_number: Int, starts: List<Hour>?) -> List<StageReply> {
  List.filled_by(stages.size, index => {
    Stage { name, hours, max_wind, can_pause_after } = stages[index]
    start = starts.map(all => Stamp(all[index]))
    end = start.map(first => Stamp(first.hour + hours))
    StageReply { number: first_number + index, name, hours, max_wind, can_pause_after, start, end }
  })
}

pub type Soundness = sound | unworkable
pub data ProblemReply { reason: Fault, stage: Int, time: Stamp }

pub data MarkReply { mark: Soundness, problem: ProblemReply? = none }

pub fn mark_reply(job: Job, marked: Mark) -> MarkReply {
  claim (result.mark is :sound) == (marked is :sound)

  match marked {
    :sound => MarkReply { mark: :sound }
    :unworkable(found) => MarkReply {
      mark: :unworkable,
      problem: ProblemReply {
        reason: found.fault,
        stage: job.stage_number(found.stage),
        time: Stamp(found.hour),
      },
    }
  }
}

pub data JobReply {
  id: Text,
  turbine: Text,
  crew: Text,
  title: Text,
  status: Status,
  booking: MarkReply?,
  shift: Shift,
  not_before: Stamp?,
  finish_by: Stamp?,
  done: List<StageReply>,
  stages: List<StageReply>,
}

pub JobReply is Json

pub fn job_reply(id: Str, job: Job, forecast: Forecast, now: Hour) -> JobReply {
  claim (result.booking is none) == (job.booking is none)
  claim if result.booking is some(shown) and job.booking is some(starts) {
    (shown.mark is :sound) == can_go_ahead(job, starts, forecast, now)
  }

  JobReply {
    id,
    turbine: job.turbine,
    crew: job.crew,
    title: job.title,
    status: match job.progress {
      :not_started => if job.booking is none { :waiting } else { :booked }
      :under_way(_) => :under_way
      :finished(_) => :finished
      :canceled(_) => :canceled
    },
    booking: mark(job, forecast, now).map(marked => mark_reply(job, marked)),
    shift: job.shift,
    not_before: job.not_before.map(hour => Stamp(hour)),
    finish_by: job.finish_by.map(hour => Stamp(hour)),
    done: stage_replies(job.done, 1, none),
    stages: stage_replies(job.stages, job.stage_number(0), job.booking),
  }
}

pub fn reply_for(state: State, id: Str, moment: Moment) -> JobReply {
  claim if succeeds and result.booking?.mark is some(:sound) {
    state.jobs.row(id) is some(job)
      and job.booking is some(starts)
      and state.is_calm_for(job.stages, starts)
  }

  now = hour_of(moment)
  job_reply(id, error.found(state.jobs.get(id)), state.forecast_around(now), now)
}

// Refuses a request that would change a closed job.
pub fn check_open(job: Job) {
  claim if succeeds { job.is_open() }

  if not job.is_open() {
    fail error.conflict("the job is already closed", code: "closed")
  }
}

// A repeated write gets the first one's reply, whose marks and crews may no longer be true.
// `latest` is given that reply's body, and returns the one to send in its place, or none if it
// still stands.
pub fn refresh_repeat<E>(
  take response: Response,
  latest: fn([u8]) -> Response? fails E,
) -> Response {
  if not (response.is_repeat and response.status is 200 | 201) { return response }
  fresh = latest(response.bytes() else panic("the reply has no secret in it")) else return response
  fresh.as_repeat()
}

// The same, for a write whose reply is this job.
pub fn refresh_job(take response: Response, id: Str) -> Response {
  refresh_repeat(response, _ => http.json_of(200, reply_for(database.state(), id, Clock.now())))
}
