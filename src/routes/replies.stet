// What several routes send. Replies have types of their own, so that a change to what's stored
// doesn't change the API.
import json { Json }
import /src/hours { Stamp }
import /src/job { Job, Shift }
import /src/power { Wind }

pub type Status = waiting | canceled

pub data StageReply { name: Text, hours: Int, max_wind: Wind, can_pause_after: Bool }

pub data JobReply {
  id: Text,
  turbine: Text,
  crew: Text,
  title: Text,
  status: Status,
  shift: Shift,
  not_before: Stamp?,
  finish_by: Stamp?,
  stages: List<StageReply>,
}

pub JobReply is Json

pub fn job_reply(id: Str, job: Job) -> JobReply {
  JobReply {
    id,
    turbine: job.turbine,
    crew: job.crew,
    title: job.title,
    status: match job.progress {
      :not_started => :waiting
      :canceled => :canceled
    },
    shift: job.shift,
    not_before: job.not_before.map(hour => Stamp(hour)),
    finish_by: job.finish_by.map(hour => Stamp(hour)),
    stages: job.stages.map(stage => StageReply {
      name: stage.name,
      hours: stage.hours,
      max_wind: stage.max_wind,
      can_pause_after: stage.can_pause_after,
    }),
  }
}
