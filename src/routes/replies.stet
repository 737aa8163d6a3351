// What several routes send. Replies have types of their own, so that a change to what's stored
// doesn't change the API.
import json { Json }
import /src/hours { Hour, Stamp }
import /src/job { Job, Shift, Stage }
import /src/power { Wind }

pub type Status = waiting | booked | canceled

pub data StageReply {
  name: Text,
  hours: Int,
  max_wind: Wind,
  can_pause_after: Bool,
  start: Stamp?,
  end: Stamp?,
}

pub fn stage_replies(stages: [Stage], starts: List<Hour>?) -> List<StageReply> {
  List.filled_by(stages.size, index => {
    Stage { name, hours, max_wind, can_pause_after } = stages[index]
    start = starts.map(all => Stamp(all[index]))
    end = start.map(first => Stamp(first.hour + hours))
    StageReply { name, hours, max_wind, can_pause_after, start, end }
  })
}

pub data JobReply {
  id: Text,
  turbine: Text,
  crew: Text,
  title: Text,
  status: Status,
  shift: Shift,
  not_before: Stamp?,
  finish_by: Stamp?,
  stages: List<StageReply>,
}

pub JobReply is Json

pub fn job_reply(id: Str, job: Job) -> JobReply {
  JobReply {
    id,
    turbine: job.turbine,
    crew: job.crew,
    title: job.title,
    status: match job.progress {
      :not_started => if job.booking is none { :waiting } else { :booked }
      :canceled => :canceled
    },
    shift: job.shift,
    not_before: job.not_before.map(hour => Stamp(hour)),
    finish_by: job.finish_by.map(hour => Stamp(hour)),
    stages: stage_replies(job.stages, job.booking),
  }
}
