// The route that proposes bookings. A plan isn't stored, so it's never out of date when it's read.
import json { Json }
import server/http { Request, SignedIn }
import server/verbs { Verbs }
import /src/hours { Hour, hour_of }
import /src/plan { Obstacle, make_plan }
import /src/state { State, database }
import /src/stops { Period }
import ./losses { Estimate, estimate }
import ./replies { StageReply, stage_replies }

pub fn add_routes(edit router: http.Router<Text>) { router.read("GET /plan", show) }

pub data Proposal {
  job: Text,
  turbine: Text,
  crew: Text,
  title: Text,
  replaces_booking: Bool,
  stages: List<StageReply>,
  delayed_by: List<Text>?,  // Only for a repair or a job that's under way, as in Unplaced.
}

pub data Unplaced {
  job: Text,
  turbine: Text,
  crew: Text,
  title: Text,
  reason: Obstacle,
  delayed_by: List<Text>?,
}

// The estimate is for the whole farm, if all of the proposals are confirmed.
pub data PlanReply {
  proposals: List<Proposal>,
  unplaced: List<Unplaced>,
  optimal: Bool,
  estimate: Estimate,
}

pub PlanReply is Json

pub fn plan_reply(state: State, now: Hour) -> PlanReply {
  var open = state.open_jobs()
  tables = Map.of(open.values(), job => (job.turbine, state.power_table(job.turbine)))
  plan = make_plan(open, state.broken_turbines(), tables, state.forecast_around(now), now)

  var proposals = List<Proposal>()
  for id, starts in plan.proposals {
    edit job = open.get(id) else panic("only open jobs are planned")
    proposals.push(Proposal {
      job: id,
      turbine: job.turbine,
      crew: job.crew,
      title: job.title,
      replaces_booking: job.booking is not none,
      stages: stage_replies(job.stages, job.stage_number(0), starts),
      delayed_by: plan.delayed_by.get(id),
    })

    job.book(starts)
  }

  unplaced = plan.unplaced.map((id, reason) => {
    job = open.get(id) else panic("only open jobs are planned")
    Unplaced {
      job: id,
      turbine: job.turbine,
      crew: job.crew,
      title: job.title,
      reason,
      delayed_by: plan.delayed_by.get(id),
    }
  })

  PlanReply {
    proposals,
    unplaced,
    optimal: plan.is_optimal,
    estimate: estimate(state, open, Period { from: now }, now),
  }
}

fn show(_: SignedIn<Text>, request: Request) -> PlanReply {
  now = hour_of(Clock.now())
  database.read(request, state => plan_reply(state, now))
}
