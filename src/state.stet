// The stored data, and the rules that every change to it has to pass.
import server/saved_state { Tx }
import server/store
import ./access { is_by, is_by_its_crew }
import ./forecast { Forecast, horizon }
import ./hours { Hour, Span }
import ./job { Job }
import ./power { PowerTable, Wind }

pub data Turbine { power_table: PowerTable }

pub data JobIndexes { list: store.Index<Text> }

pub JobIndexes is store.Indexes<Text, Job> {
  fn add_keys(edit self, _id: Text, job: Job) {
    @list.add(if job.is_open() { "open" } else { "closed" })
  }
}

pub type State {
  pub jobs: store.Table<Text, Job, store.InMemory, JobIndexes> = store.Table(),
  pub turbines: store.Table<Text, Turbine> = store.Table(),
  winds: store.Table<Hour, Wind> = store.Table(),  // Past hours keep the last forecast they had.
}

pub State is store.Tables

pub const database = saved_state.Database<State>.new()

pub fn State.forecast_for(self, period: Span) -> Forecast {
  var winds = List<Wind?>()
  for row in @winds.all().from(period.start).before(period.end) {
    winds.grow_to(row.key() - period.start, none)
    winds.push(row.value())
  }

  Forecast { first: period.start, winds }
}

pub fn State.forecast_from(self, now: Hour) -> Forecast {
  @forecast_for(Span { start: now, end: now + 1 + horizon })
}

// A new forecast often begins at the next hour, so the current one keeps its wind unless it's given
// another. Hours that have ended don't change.
pub fn State.replace_forecast(edit self, winds: Map<Hour, Wind>, now: Hour) {
  for hour in @winds.all().after(now).keys() { @winds.remove(hour) }
  for hour, wind in winds {
    if hour >= now { @winds.put(hour, wind) }
  }
}

pub State is saved_state.Stored {
  fn rules(before: State, after: State, edit tx: Tx) {
    // A new table won't compile until it's listed here.
    State { jobs, turbines, winds } = after

    is_planner = is_by(tx, :planner)
    by_planner = turbines.all_changes(before.turbines, (_, _, _) => is_planner)
      and winds.all_changes(before.winds, (_, _, _) => is_planner)
    tx.guard_rule("only a planner changes a power table or the forecast", by_planner)

    tx.guard_rule(
      "the farm has at most 500 turbines",
      turbines.size() <= 500,
      message: "The farm already has 500 turbines.",
    )

    by_owner = jobs.all_changes(before.jobs, (_, old_job, new_job) => match (old_job, new_job) {
      (none, some(job)) => is_by_its_crew(tx, job)
      (some(job), some(_)) => job.is_open() and (is_by(tx, :controller) or is_by_its_crew(tx, job))
      (_, none) => false
    })

    tx.guard_rule("a job is changed only while it's open, by its crew or a controller", by_owner)

    tx.guard_rule(
      "at most 500 jobs are open",
      jobs.count_by(it => it.list, "open") <= 500,
      message: "500 jobs are already open.",
    )
  }
}
