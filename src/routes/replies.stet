// What several routes send. Replies have types of their own, so that a change to what's stored
// doesn't change the API.
import json { Json }
import /src/booking { Fault, Mark, can_go_ahead, mark }
import /src/forecast { Forecast }
import /src/hours { Hour, Stamp }
import /src/job { Job, Shift, Stage }
import /src/power { Wind }

pub type Status = waiting | booked | under_way | finished | canceled

pub data StageReply {
  number: Int,
  name: Text,
  hours: Int,
  max_wind: Wind,
  can_pause_after: Bool,
  start: Stamp?,
  end: Stamp?,
}

pub fn stage_replies(stages: [Stage], first_number: Int, starts: List<Hour>?) -> List<StageReply> {
  List.filled_by(stages.size, index => {
    Stage { name, hours, max_wind, can_pause_after } = stages[index]
    start = starts.map(all => Stamp(all[index]))
    end = start.map(first => Stamp(first.hour + hours))
    StageReply { number: first_number + index, name, hours, max_wind, can_pause_after, start, end }
  })
}

pub type Soundness = sound | unworkable
pub data ProblemReply { reason: Fault, stage: Int, time: Stamp }

pub data MarkReply { mark: Soundness, problem: ProblemReply? = none }

pub fn mark_reply(job: Job, marked: Mark) -> MarkReply {
  claim (result.mark is :sound) == (marked is :sound)

  match marked {
    :sound => MarkReply { mark: :sound }
    :unworkable(found) => MarkReply {
      mark: :unworkable,
      problem: ProblemReply {
        reason: found.fault,
        stage: job.stage_number(found.stage),
        time: Stamp(found.hour),
      },
    }
  }
}

pub data JobReply {
  id: Text,
  turbine: Text,
  crew: Text,
  title: Text,
  status: Status,
  booking: MarkReply?,
  shift: Shift,
  not_before: Stamp?,
  finish_by: Stamp?,
  done: List<StageReply>,
  stages: List<StageReply>,
}

pub JobReply is Json

pub fn job_reply(id: Str, job: Job, forecast: Forecast, now: Hour) -> JobReply {
  claim (result.booking is none) == (job.booking is none)
  claim if result.booking is some(shown) and job.booking is some(starts) {
    (shown.mark is :sound) == can_go_ahead(job, starts, forecast, now)
  }

  JobReply {
    id,
    turbine: job.turbine,
    crew: job.crew,
    title: job.title,
    status: match job.progress {
      :not_started => if job.booking is none { :waiting } else { :booked }
      :under_way(_) => :under_way
      :finished(_) => :finished
      :canceled(_) => :canceled
    },
    booking: mark(job, forecast, now).map(marked => mark_reply(job, marked)),
    shift: job.shift,
    not_before: job.not_before.map(hour => Stamp(hour)),
    finish_by: job.finish_by.map(hour => Stamp(hour)),
    done: stage_replies(job.done, 1, none),
    stages: stage_replies(job.stages, job.stage_number(0), job.booking),
  }
}
