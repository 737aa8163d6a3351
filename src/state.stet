// The stored tables, and how their rows are found.
part state/rules, state/winds

import server/saved_state { Tx }
import server/store
import ./access { is_by, is_by_its_crew, may_cancel }
import ./booking { clashes, is_double_booked, refusal }
import ./breakdown { Breakdown }
import ./forecast { Forecast, horizon }
import ./hours { Hour, Span, hour_of }
import ./job { Job, Stage, longest_stage, span_of }
import ./power { PowerTable, Wind }
import ./resume { calls_crew_away, clashes_in_due_hours }
import ./stops { is_stopped_since }

pub data Turbine { power_table: PowerTable }

pub data JobIndexes {
  list: store.Index<Text>,
  restarted: store.Index<Hour>,  // When a closed job's stop ended.
  repairs: store.Index<Text>,    // By turbine.
}

pub JobIndexes is store.Indexes<Text, Job> {
  fn add_keys(edit self, _id: Text, job: Job) {
    @list.add(if job.is_open() { "open" } else { "closed" })
    if job.progress is :finished(stop) | :canceled(some(stop)) { @restarted.add(stop.end) }
    if job.is_repair and job.is_open() { @repairs.add_unique(job.turbine) }
  }
}

pub data BreakdownIndexes {
  open: store.Index<Text>,  // By turbine.
  ended: store.Index<Hour>,
}

pub BreakdownIndexes is store.Indexes<Text, Breakdown> {
  fn add_keys(edit self, _id: Text, breakdown: Breakdown) {
    match breakdown.end {
      some(end) => @ended.add(end)
      none => @open.add_unique(breakdown.turbine)
    }
  }
}

pub type State {
  pub breakdowns: store.Table<Text, Breakdown, store.InMemory, BreakdownIndexes> = store.Table(),
  pub jobs: store.Table<Text, Job, store.InMemory, JobIndexes> = store.Table(),
  pub turbines: store.Table<Text, Turbine> = store.Table(),
  winds: store.Table<Hour, Wind> = store.Table(),  // Past hours keep the last forecast they had.
}

pub State is store.Tables

pub const database = saved_state.Database<State>.new()

// The open jobs by their ids, with the oldest first.
pub fn State.open_jobs(self) -> Map<Text, Job> {
  claim every id: Text {
    result.get(id) == if @jobs.row(id) is some(job) and job.is_open() { some(job) } else { none }
  }

  Map.of_pairs(@jobs.all_with_key(it => it.list, "open").to_list())
}

// The hours that jobs have stopped a turbine for so far. Stops that ended by `from` are left out.
pub fn State.job_stops(self, turbine: Str, from: Hour, now: Hour) -> List<Span> {
  open = @jobs.all_with_key(it => it.list, "open")
  closed = @jobs.all_by(it => it.restarted).after(from)
  open.filter_map(row => stop_of(turbine, row.value(), now))
    + closed.filter_map(row => stop_of(turbine, row.value(), now))
}

fn stop_of(turbine: Str, job: Job, now: Hour) -> Span? {
  if job.turbine == turbine { job.stopped_so_far(now) } else { none }
}

pub fn State.power_table(self, turbine: Str) -> PowerTable {
  @turbines.get(turbine)?.power_table else panic("a turbine is never removed")
}

// The breakdown that a turbine has now, and its key.
pub fn State.open_breakdown(self, turbine: Str) -> (Text, Breakdown)? {
  @breakdowns.find(it => it.open, turbine)
}

// The breakdowns that haven't ended, in the order of their turbines' ids.
pub fn State.open_breakdowns(self) -> List<Breakdown> { @breakdowns.all_by(it => it.open).values() }

pub fn State.broken_turbines(self) -> List<Text> { @open_breakdowns().map(it => it.turbine) }

// The id of the open job that will mend a broken turbine.
pub fn State.repair_of(self, turbine: Str) -> Text? { @jobs.find(it => it.repairs, turbine)?.0 }

// Makes any repair of this turbine an ordinary job again.
pub fn State.drop_repair(edit self, turbine: Str) {
  if @repair_of(turbine) is some(id) { _ = @jobs.update(id, job => job.is_repair = false) }
}

pub fn State.end_breakdown(edit self, turbine: Str, now: Hour) {
  (key, was) = @open_breakdown(turbine) else panic("the turbine is broken")
  @breakdowns.put(key, Breakdown { ..was, end: was.end_so_far(now) })
  @drop_repair(turbine)
}
