// Who is calling. Everyone who has a token may read everything, and each role has its own writes.
import error
import server/auth
import server/config
import server/http { SignedIn }
import server/saved_state { Tx }
import server/verbs
import ./job { Job }

// These are jobs and not ranks, so none of them includes another.
pub table Role | number: Int {
  crew         | 1
  planner      | 2
  controller   | 3
}

pub type Tokens { crews: config.Tokens, planners: config.Tokens, controllers: config.Tokens }

pub fn tokens_from_env() -> Tokens {
  crews = config.tokens_from_env("CREW_TOKENS")
  planners = config.tokens_from_env("PLANNER_TOKENS")
  controllers = config.tokens_from_env("CONTROLLER_TOKENS")
  if crews.overlaps(planners) or crews.overlaps(controllers) or planners.overlaps(controllers) {
    fail error.other("a token is listed for more than one role")
  }

  Tokens { crews, planners, controllers }
}

pub fn Tokens.has_crew(self, name: Str) -> Bool { @crews.has(name) }

pub fn sign_in(tokens: Tokens, request: http.SignInRequest) -> auth.SignIn<Text> {
  if auth.verify_token(request.bearer(), tokens.crews) is some(proof) {
    return auth.by_proof(proof, Role.crew.number)
  }

  if auth.verify_token(request.bearer(), tokens.planners) is some(proof) {
    return auth.by_proof(proof, Role.planner.number)
  }

  auth.by_proof(auth.verify_token(request.bearer(), tokens.controllers), Role.controller.number)
}

fn require_role(caller: SignedIn<Text>, role: Role) {
  if caller.role != role.number {
    fail error.forbidden("only a {role} may do this", code: "wrong_role")
  }
}

pub check Planner { pub caller: SignedIn<Text> }

pub Planner is verbs.Caller<Text> {
  checks = ["planner"]
  fn admit(take by: SignedIn<Text>, _given: (), edit _tx: verbs.NoDatabase) -> Planner {
    require_role(by, :planner)
    Planner { caller: by }
  }
}

pub check Crew { pub caller: SignedIn<Text> }

pub Crew is verbs.Caller<Text> {
  checks = ["crew"]
  fn admit(take by: SignedIn<Text>, _given: (), edit _tx: verbs.NoDatabase) -> Crew {
    require_role(by, :crew)
    Crew { caller: by }
  }
}

pub check Controller { pub caller: SignedIn<Text> }

pub Controller is verbs.Caller<Text> {
  checks = ["controller"]
  fn admit(take by: SignedIn<Text>, _given: (), edit _tx: verbs.NoDatabase) -> Controller {
    require_role(by, :controller)
    Controller { caller: by }
  }
}

pub fn is_by(tx: Tx, role: Role) -> Bool { tx.role == role.number }

pub fn is_by_its_crew(tx: Tx, job: Job) -> Bool { is_by(tx, :crew) and tx.user_id == job.crew }

// Canceling a job that's under way ends its turbine's stop, which only a controller may do.
pub fn may_cancel(tx: Tx, job: Job) -> Bool {
  is_by(tx, :controller) or (is_by_its_crew(tx, job) and not job.is_under_way())
}
