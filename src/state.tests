// These tests break each rule in `State.rules` on purpose, since the routes never do.
import ./access { Role }
import ./job { Progress, Shift, Stage }
import ./power { Point }

fn is_allowed(before: State, role: Role, make_edit: fn(edit State)) -> Bool {
  var after = copy before, tx = saved_state.fake_tx("norte", Moment.epoch(), role: role.number)
  make_edit(edit after)
  saved_state.run_rules(before, after, edit tx)
  tx.broken_rule is none
}

fn add_turbines(edit state: State, count: Int) {
  power_table: PowerTable = [Point { wind: 3, kw: 0 }, Point { wind: 13, kw: 1000 }]
  for number in 0..count { state.turbines.put("T{number}", Turbine { power_table }) }
}

test "only a planner changes a power table or the forecast" {
  role = each(Role.all)
  expect is_allowed(State {}, role, state => add_turbines(edit state, 1)) == (role is :planner)
  expect is_allowed(State {}, role, state => state.winds.put(1, 5)) == (role is :planner)
}

test "the farm has at most 500 turbines" {
  expect is_allowed(State {}, :planner, state => add_turbines(edit state, 500))
  expect not is_allowed(State {}, :planner, state => add_turbines(edit state, 501))
}

// A job of two hours, which needs a wind of 10 m/s or less.
fn job_for(crew: Str) -> Job {
  stage = Stage { name: "work", hours: 2, max_wind: 10, can_pause_after: true }
  Job { turbine: "T0", crew, title: "Repair", stages: [stage] }
}

fn with_job(job: Job) -> State {
  var state = State {}
  state.jobs.put("a", job)
  state
}

fn cancel(edit state: State) { _ = state.jobs.update("a", job => job.cancel(0)) }

test "a job is changed only while it's open, by its crew or a controller" {
  expect is_allowed(State {}, :crew, state => state.jobs.put("a", job_for("norte")))
  expect not is_allowed(State {}, :crew, state => state.jobs.put("a", job_for("sur")))
  expect is_allowed(with_job(job_for("norte")), :crew, cancel)
  expect is_allowed(with_job(job_for("sur")), :controller, cancel)
  expect not is_allowed(with_job(job_for("sur")), :crew, cancel)
  expect not is_allowed(with_job(job_for("norte")), :planner, cancel)

  var closed = with_job(job_for("norte"))
  cancel(edit closed)
  expect not is_allowed(closed, :controller, state => state.jobs.put("a", job_for("norte")))
  expect not is_allowed(closed, :controller, state => state.jobs.remove("a"))
}

test "at most 500 jobs are open" {
  count = each(500, 501)
  is_saved = is_allowed(State {}, :crew, state => {
    for number in 0..count { state.jobs.put("{number}", job_for("norte")) }
  })

  expect is_saved == (count == 500)
}

// The clock is in hour 0, which is 01:00 in Madrid. Hours 8 to 11 are calm, and 12 is windy.
fn with_weather(job: Job) -> State {
  var state = with_job(job)
  for hour in 8..12 { state.winds.put(hour, 10) }
  state.winds.put(12, 10.01)
  state
}

fn book(edit state: State, id: Str, start: Hour) {
  _ = state.jobs.update(id, job => job.book([start]))
}

test "only a controller confirms a booking, and only a workable one" {
  before = with_weather(job_for("norte"))
  expect is_allowed(before, :controller, state => book(edit state, "a", 10))
  expect not is_allowed(before, :crew, state => book(edit state, "a", 10))
  expect not is_allowed(before, :controller, state => book(edit state, "a", each(7, 11)))
}

test "a booked stage can't be changed to one that its times don't suit" {
  var before = with_weather(job_for("norte"))
  book(edit before, "a", 10)
  expect not is_allowed(before, :controller, state => {
    edit_job(edit state, job => job.stages[0].max_wind = 9)
  })
}

test "a job that's under way isn't booked in the past, or after a pause that it can't make" {
  var job = Job { ..job_for("norte"), progress: :under_way(-1) }
  var before = with_weather(job)
  for hour in 0..2 { before.winds.put(hour, 10) }
  _ = before.jobs.update("a", it => it.shift = Shift { from: 0, until: 24 })
  expect is_allowed(before, :controller, state => book(edit state, "a", 9))
  expect not is_allowed(before, :controller, state => book(edit state, "a", 0))

  job.done = [Stage { ..job.stages[0], can_pause_after: false }]
  job.resumes_at = 8
  expect is_allowed(with_weather(job), :controller, state => book(edit state, "a", 8))
  expect not is_allowed(with_weather(job), :controller, state => book(edit state, "a", 9))
}

test "no crew is booked for two jobs at once" {
  var before = with_weather(job_for("norte"))
  book(edit before, "a", 8)
  before.jobs.put("b", job_for("norte"))
  before.jobs.put("c", job_for("sur"))
  expect not is_allowed(before, :controller, state => book(edit state, "b", 9))
  expect is_allowed(before, :controller, state => book(edit state, "b", 10))
  expect is_allowed(before, :controller, state => book(edit state, "c", 9))

  // A job can also clash by being given to another crew, with the times that it had.
  book(edit before, "c", 9)
  expect not is_allowed(before, :controller, state => {
    _ = state.jobs.update("c", job => job.crew = "norte")
  })
}

test "no crew is booked away from a job that has to go on" {
  lift = Stage { name: "lift", hours: 1, max_wind: 10, can_pause_after: false }
  due = Job { ..job_for("norte"), done: [lift], progress: :under_way(0), resumes_at: 8 }
  var before = with_weather(due)
  before.jobs.put("b", job_for("norte"))
  before.jobs.put("c", job_for("sur"))
  before.jobs.put("d", Job { ..due, resumes_at: 10 })
  before.jobs.put("e", due)
  expect not is_allowed(before, :controller, state => book(edit state, each("b", "d"), 9))
  expect is_allowed(before, :controller, state => book(edit state, "c", 9))
  expect is_allowed(before, :controller, state => book(edit state, "d", 10))

  // Of two that are due in the same hour, either may have the crew.
  expect is_allowed(before, :controller, state => book(edit state, each("a", "e"), 8))
}

fn edit_job(edit state: State, change: fn(edit Job)) { _ = state.jobs.update("a", change) }

fn hand_over(edit state: State, id: Str, crew: Str) {
  _ = state.jobs.update(id, job => job.crew = crew)
}

test "no handover takes a crew from a job that has to go on" {
  lift = Stage { name: "lift", hours: 1, max_wind: 10, can_pause_after: false }
  due = Job { ..job_for("norte"), done: [lift], progress: :under_way(0), resumes_at: 8 }
  var before = with_weather(due)
  before.jobs.put("b", job_for("sur"))
  start = each(9, 10)
  book(edit before, "b", start)
  (id, crew) = each(("a", "sur"), ("b", "norte"))
  expect is_allowed(before, :controller, state => hand_over(edit state, id, crew)) == (start == 10)
}

// A job of two hours, and the hours that it's booked for or keeps its crew for. A booking in hour 0
// is being worked on.
fn job_with_hours(crew: Str, due: Hour?, booked: Hour?) -> (Job, Set<Hour>) {
  var job = Job { ..job_for(crew), shift: Shift { from: 0, until: 24 }, progress: :under_way(0) }
  var hours = Set<Hour>()
  if booked is some(start) {
    job.book([start])
    hours.extend([start, start + 1])
  }

  if due is some(start) {
    job.done = [Stage { name: "lift", hours: 1, max_wind: 10, can_pause_after: false }]
    job.resumes_at = start
    if booked != some(0) { hours.extend([start, start + 1]) }
  }

  (job, hours)
}

test "a job is handed over just when the two crews' jobs need no hour in common" {
  dues: List<Hour?> = [none, 1, 2, 3, 5]
  bookings: List<Hour?> = [none, 0, 1, 2, 4, 6]
  situations = dues.flat_map(due => bookings.map(booked => (due, booked)))
  for (due, booked) in situations {
    for (other_due, other_booked) in situations {
      (job, hours) = job_with_hours("norte", due, booked)
      (other, other_hours) = job_with_hours("sur", other_due, other_booked)
      var before = with_job(job)
      before.jobs.put("b", other)
      for hour in 0..8 { before.winds.put(hour, 10) }

      is_handed = is_allowed(before, :controller, state => hand_over(edit state, "a", "sur"))
      expect is_handed == not hours.has_any(other_hours)
    }
  }
}

test "only a controller changes a job's crew" {
  role = each(Role.all)
  (from, to) = each(("norte", "sur"), ("sur", "norte"))
  is_handed = is_allowed(with_job(job_for(from)), role, state => hand_over(edit state, "a", to))
  expect is_handed == (role is :controller)
}

test "only its present crew reports a job's stages" {
  (role, crew) = (each(Role.all), each("norte", "sur"))
  before = with_job(Job { ..job_for(crew), progress: :under_way(0) })
  is_reported = is_allowed(before, role, state => edit_job(edit state, job => job.finish_stage(0)))
  expect is_reported == (role is :crew and crew == "norte")
}

test "a handover changes only the crew" {
  var before = with_weather(Job { ..job_for("norte"), progress: :under_way(0) })
  book(edit before, "a", 8)
  before.jobs.put("b", job_for("norte"))
  before.breakdowns.put("b", Breakdown { turbine: "T0", since: -5 })
  (change, crew) = (each(0..5), each("norte", "sur"))
  is_saved = is_allowed(before, :controller, state => {
    hand_over(edit state, "a", crew)
    match change {
      0 => cancel(edit state)
      1 => edit_job(edit state, job => job.release())
      2 => edit_job(edit state, job => job.is_repair = true)
      3 => book(edit state, "b", 10)
      else => state.end_breakdown("T0", 0)
    }
  })

  expect is_saved == (crew == "norte")
}

test "no work is recorded until a controller has stopped the turbine" {
  before = with_job(job_for("norte"))
  expect is_allowed(before, :controller, state => edit_job(edit state, job => job.stop_turbine(0)))
  expect not is_allowed(before, :crew, state => edit_job(edit state, job => job.stop_turbine(0)))
  expect not is_allowed(before, :crew, state => edit_job(edit state, job => job.done = job.stages))
}

test "a stop is only recorded late if other jobs have had its turbine stopped since" {
  var before = broken_since(-5)
  before.jobs.put("a", job_for("norte"))
  (turbine, end, since) = (each("T0", "T1"), each(-2, -1), each(-5..0))
  before.jobs.put("b", Job {
    ..job_for("sur"),
    turbine,
    progress: :canceled(Span { start: -4, end }),
  })

  before.jobs.put("c", Job { ..job_for("sur"), turbine, progress: :under_way(-1) })
  is_recorded =
    is_allowed(before, :controller, state => edit_job(edit state, job => job.stop_turbine(since)))
  expect is_recorded == (turbine == "T0" and since >= if end == -1 { -4 } else { -1 })
}

test "a stop lasts until the last stage is done or a controller cancels" {
  before = with_job(Job { ..job_for("norte"), progress: :under_way(0) })
  expect is_allowed(before, :crew, state => edit_job(edit state, job => job.finish_stage(0)))
  expect is_allowed(before, :controller, cancel)
  expect not is_allowed(before, :crew, cancel)

  progress = each(
    Progress.not_started,
    :under_way(1),
    :finished(Span { start: 0, end: 1 }),
    :canceled(none),
    :canceled(Span { start: 0, end: 0 }),
    :canceled(Span { start: 1, end: 2 }),
  )

  expect not is_allowed(before, :controller, state => {
    edit_job(edit state, job => job.progress = progress)
  })
}

test "no job is finished without its turbine having been stopped" {
  expect not is_allowed(with_job(job_for("norte")), each(Role.crew, :controller), state => {
    edit_job(edit state, job => job.progress = :finished(Span { start: 0, end: 1 }))
  })
}

test "a stop isn't moved to another turbine, or ended by dropping stages" {
  var job = job_for("norte")
  job.stages += job.stages
  expect not is_allowed(with_job(job), :controller, state => edit_job(edit state, it => {
    it.turbine = "T1"
    it.stop_turbine(0)
  }))

  job.stop_turbine(0)
  expect not is_allowed(with_job(job), :controller, state => edit_job(edit state, it => {
    match each(0..3) {
      0 => it.turbine = "T1"
      1 => _ = it.stages.pop()
      else => {
        it.stages.clear()
        it.progress = :finished(Span { start: 0, end: 1 })
      }
    }
  }))
}

test "only a controller releases a booking" {
  var before = with_weather(job_for("norte"))
  book(edit before, "a", 10)
  role = each(Role.crew, :controller)
  is_released = is_allowed(before, role, state => edit_job(edit state, job => job.release()))
  expect is_released == (role is :controller)
  expect is_allowed(before, role, cancel)
}

test "only a report or a new booking changes when a job is due to go on" {
  stage = Stage { name: "work", hours: 1, max_wind: 10, can_pause_after: false }
  var before =
    with_weather(Job { ..job_for("norte"), stages: [stage, stage], progress: :under_way(0) })
  expect is_allowed(before, :crew, state => edit_job(edit state, job => job.finish_stage(0)))
  expect not is_allowed(before, :crew, state => edit_job(edit state, job => job.finish_stage(1)))

  edit_job(edit before, job => job.finish_stage(0))
  expect is_allowed(before, :controller, state => book(edit state, "a", 9))
  expect not is_allowed(before, :controller, state => edit_job(edit state, job => job.done.clear()))
  expect not is_allowed(before, :controller, state => {
    edit_job(edit state, job => job.resumes_at = each(none, some(9)))
  })
}

fn broken_since(since: Hour) -> State {
  var state = State {}
  state.breakdowns.put("b", Breakdown { turbine: "T0", since })
  state
}

fn edit_breakdown(edit state: State, change: fn(edit Breakdown)) {
  _ = state.breakdowns.update("b", change)
}

test "only a controller records, corrects or resets a breakdown" {
  role = each(Role.all)
  is_controller = role is :controller
  new = Breakdown { turbine: "T0", since: 0 }
  expect is_allowed(State {}, role, state => state.breakdowns.put("b", new)) == is_controller

  before = broken_since(-5)
  expect is_allowed(before, role, state => edit_breakdown(edit state, it => it.since = 0))
    == is_controller
  expect is_allowed(before, role, state => state.end_breakdown("T0", 0)) == is_controller
}

test "a breakdown keeps its hours when it ends, and for good" {
  var before = broken_since(-5)
  if each(true, false) { before.end_breakdown("T0", -2) }
  expect not is_allowed(before, :controller, state => match each(0..4) {
    0 => state.breakdowns.remove("b")
    1 => edit_breakdown(edit state, it => it.turbine = "T1")
    2 => edit_breakdown(edit state, it => it.end = 0)
    else => state.breakdowns.put("b", Breakdown { turbine: "T0", since: -3, end: 1 })
  })
}

test "an ended breakdown isn't opened again, and one that's ahead of the clock keeps an hour" {
  var before = broken_since(3)
  expect not is_allowed(before, :controller, state => edit_breakdown(edit state, it => it.end = 1))
  expect is_allowed(before, :controller, state => state.end_breakdown("T0", 0))

  before.end_breakdown("T0", 0)
  expect not is_allowed(before, :controller, state => {
    edit_breakdown(edit state, it => it.end = none)
  })
}

fn under_repair(progress: Progress) -> State {
  var state = broken_since(-5)
  state.jobs.put("a", Job { ..job_for("norte"), progress, is_repair: true })
  state
}

test "a crew ends a breakdown only by finishing its repair" {
  (is_repair, is_finished) = (each(true, false), each(true, false))
  var before = under_repair(if is_finished { :under_way(0) } else { :not_started })
  if not is_repair { before.drop_repair("T0") }
  is_ended = is_allowed(before, :crew, state => {
    edit_job(edit state, job => if is_finished { job.finish_stage(0) } else { job.cancel(0) })
    state.end_breakdown("T0", 0)
  })

  expect is_ended == (is_repair and is_finished)
}

test "only a controller says which job is a repair" {
  role = each(Role.crew, :controller)
  var before = under_repair(:not_started)
  expect is_allowed(before, role, state => state.drop_repair("T0")) == (role is :controller)

  before.drop_repair("T0")
  is_named = is_allowed(before, role, state => edit_job(edit state, job => job.is_repair = true))
  expect is_named == (role is :controller)
}

test "only a broken turbine has a repair" {
  expect not is_allowed(with_job(job_for("norte")), :controller, state => {
    edit_job(edit state, job => job.is_repair = true)
  })

  before = under_repair(:not_started)
  expect is_allowed(before, :controller, state => state.end_breakdown("T0", 0))
  expect not is_allowed(before, :controller, state => edit_breakdown(edit state, it => it.end = 1))
}
