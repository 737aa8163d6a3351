// Compares plans with a model that tries every time for every stage. The model is written from the
// rules in NOTES.md, and calls none of the planner's code.
import random
import ./job { Shift, Stage }
import ./power { Point, Wind }

// Hour 0 is 01:00 in Madrid.
const now = 1
const hour_count = 12

type Pick = Int where 0 <= it <= 1
type Hours = Int where 1 <= it <= 2
type Speed = Int where 0 <= it <= 4
type Time = Int where 0 <= it < hour_count
type BookedTime = Int where -1 <= it < hour_count  // The earliest leaves time to miss a report.

// The short night makes a job that pauses in it leave its turbine dismantled for three hours.
table Rota         | from: Int | until: Int {
  around_the_clock | 0         | 24
  with_a_night     | 9         | 6
  mornings         | 4         | 11
}

// A job that has `lifted` has finished a stage that allows no pause, and the next was due then.
type Phase = waiting | stopped | paused | lifted(Time)

data SmallStage { hours: Hours, max_wind: Speed, can_pause: Bool }

data SmallJob {
  turbine: Pick,
  crew: Pick,
  first: SmallStage,
  second: SmallStage?,
  rota: Rota,
  not_before: Time?,
  finish_by: Time?,
  phase: Phase,
  booked: (BookedTime, Speed)?,  // Its start, and the hours that it pauses for if it may.
  is_repair: Bool = false,
}

type SmallJobs = List<SmallJob> where 1 <= it.size <= 4

// `gaps` are the hours that have no forecast, and `is_broken` is by turbine.
data World {
  winds: [Speed; 12],
  gaps: List<Time>,
  jobs: SmallJobs,
  is_broken: [Bool; 2] = [false, false],
}

fn SmallJob.stages(self) -> List<SmallStage> {
  if @second is some(second) { [@first, second] } else { [@first] }
}

fn SmallJob.is_dismantled(self) -> Bool { @phase is not :waiting }

// Whether its turbine stands still until the job is over.
fn SmallJob.is_awaited(self) -> Bool { @is_dismantled() or @is_repair }

fn SmallJob.booking(self) -> List<Int>? {
  (start, pause) = try @booked
  if @second is none { return [start] }
  [start, start + @first.hours + if @first.can_pause { pause } else { 0 }]
}

fn SmallJob.end(self, starts: [Int]) -> Int {
  starts[starts.size - 1] + (@second else @first).hours
}

// That includes the hour after the stage, which the crew has for its report.
fn SmallJob.is_working(self) -> Bool {
  @is_dismantled() and @booked is some((start, _)) and start <= now <= start + @first.hours
}

fn SmallJob.is_at_work(self) -> Bool {
  starts = @booking() else return false
  @is_dismantled() and @work(starts).any(((hour, _)) => now - 1 <= hour <= now)
}

// Each hour of work, with its wind limit. `starts` may be for just the first stage.
fn SmallJob.work(self, starts: [Int]) -> List<(Int, Int)> {
  var work = List<(Int, Int)>()
  for index, start in starts {
    stage = @stages()[index]
    for hour in start..start + stage.hours { work.push((hour, stage.max_wind)) }
  }

  work
}

fn SmallJob.keeps_its_hours(self, starts: [Int]) -> Bool {
  starts[0] >= (@not_before else starts[0]) and @work(starts).all(((hour, _)) => {
    (hour + 1 - @rota.from).floor_mod(24) <= (@rota.until - 1 - @rota.from).floor_mod(24)
  })
}

// The starts of the stages that can't be parted from the first.
fn SmallJob.run(self, start: Int) -> List<Int> {
  if @second is none or @first.can_pause { [start] } else { [start, start + @first.hours] }
}

fn SmallJob.may_begin(self, start: Int) -> Bool {
  start > now or (@is_working() and @booked?.0 == some(start))
}

// A bit for each hour to come of each turbine, or of each crew.
fn bits(owner: Pick, start: Int, end: Int) -> u64 {
  var found: u64 = 0
  for hour in max(start, now + 1)..end { found |= 1 << (owner * 32 + hour) }

  found
}

fn SmallJob.crew_hours(self, starts: [Int]) -> u64 { bits(@crew, starts[0], @end(starts)) }

fn SmallJob.turbine_hours(self, starts: [Int]) -> u64 {
  bits(@turbine, if @is_awaited() { now } else { starts[0] }, @end(starts))
}

fn World.wind(self, hour: Int) -> Int? {
  if not 0 <= hour < hour_count or @gaps.has(hour) { none } else { @winds[hour] }
}

fn World.is_calm(self, job: SmallJob, starts: [Int]) -> Bool {
  job.work(starts).all(((hour, limit)) => @wind(hour) is some(wind) and wind <= limit)
}

fn World.must_go_on(self, job: SmallJob) -> Bool {
  job.phase is :lifted(due) and @is_calm(job, job.run(due))
}

fn World.pauses_needlessly(self, job: SmallJob, start: Int) -> Bool {
  @must_go_on(job) and job.phase is :lifted(due) and start > due and any sooner in 0..start {
    job.may_begin(sooner)
      and job.keeps_its_hours(job.run(sooner))
      and @is_calm(job, job.run(sooner))
  }
}

fn World.is_sound(self, job: SmallJob) -> Bool {
  starts = job.booking() else return false
  (starts[0] >= now or job.is_working())
    and @is_calm(job, starts)
    and not @pauses_needlessly(job, starts[0])
}

fn World.held_hours(self, job: SmallJob) -> u64 {
  starts = job.booking() else return 0
  if @is_sound(job) or job.is_at_work() or @must_go_on(job) { job.crew_hours(starts) } else { 0 }
}

// When the job has to go on, or the end of time if it needn't.
fn World.due(self, job: SmallJob) -> Int {
  if @must_go_on(job) and job.phase is :lifted(due) { due } else { Int.max_value() }
}

// The crew's hours for going on, whether or not they're booked.
fn World.due_hours(self, job: SmallJob) -> u64 {
  if not @must_go_on(job) { return 0 }
  for start in 0..hour_count {
    run = job.run(start)
    if job.may_begin(start)
        and (start >= @due(job) or job.is_working())
        and job.keeps_its_hours(run)
        and @is_calm(job, run) {
      return bits(job.crew, start, start + job.work(run).size)
    }
  }

  0
}

// Every booking that could be confirmed for the job, with the earliest first.
fn World.choices(self, job: SmallJob) -> List<List<Int>> {
  @workable_times(job).filter(starts => not @pauses_needlessly(job, starts[0]))
}

// These include the times that a job which is due could only get by waiting for them.
fn World.workable_times(self, job: SmallJob) -> List<List<Int>> {
  var found = List<List<Int>>()
  for start in 0..hour_count {
    if job.second is none or not job.first.can_pause {
      found.push(job.run(start))
    } else {
      for next in start + job.first.hours..hour_count { found.push([start, next]) }
    }
  }

  found.filter(starts => {
    job.may_begin(starts[0])
      and (starts.size == 1 or starts[1] > now or job.booking() == some(starts))
      and job.keeps_its_hours(starts)
      and (job.is_awaited() or job.end(starts) <= (job.finish_by else hour_count))
      and @is_calm(job, starts)
  })
}

data Usage { stopped: u64 = 0, busy: u64 = 0 }

// Returns none if the crew would be in two places.
fn Usage.plus(self, job: SmallJob, starts: [Int]) -> Usage? {
  if (@busy & job.crew_hours(starts)) != 0 { return none }
  Usage { stopped: @stopped | job.turbine_hours(starts), busy: @busy | job.crew_hours(starts) }
}

// The kWh and the hours that are lost. T0 generates 100 kW for each m/s, and T1 200.
fn World.loss(self, stopped: u64) -> (Int, Int) {
  var kwh = 0, hours = 0
  for turbine in 0..2 {
    for hour in 0..hour_count {
      if (stopped & bits(turbine, hour, hour + 1)) == 0 { continue }
      kwh += (turbine + 1) * 100 * (@wind(hour) else 4)
      hours += 1
    }
  }

  (kwh, hours)
}

// Drops the bookings that could never have been confirmed, and the repairs that couldn't be named.
fn World.made_possible(self) -> World {
  var world = copy self, busy: u64 = 0, needs_repair = @is_broken
  for edit job in world.jobs {
    job.is_repair = job.is_repair and needs_repair[job.turbine]
    if job.is_repair { needs_repair[job.turbine] = false }

    starts = job.booking() else continue
    hours = bits(job.crew, starts[0] + now + 2, job.end(starts) + now + 2)  // Past ones count too.
    if (busy & hours) == 0 and job.keeps_its_hours(starts) {
      busy |= hours
    } else {
      job.booked = none
    }
  }

  world
}

fn SmallJob.real(self) -> Job {
  stages = @stages().map(stage => Stage {
    name: "work",
    hours: stage.hours,
    max_wind: Wind(stage.max_wind),
    can_pause_after: stage.can_pause,
  })

  finished = Stage { name: "lift", hours: 1, max_wind: 4, can_pause_after: @phase is :paused }
  Job {
    turbine: "T{@turbine}",
    crew: "C{@crew}",
    title: "Repair",
    stages,
    done: if @phase is :paused | :lifted(_) { [finished] } else { [] },
    shift: Shift { from: @rota.from, until: @rota.until },
    not_before: @not_before.map(hour => Int(hour)),
    finish_by: @finish_by.map(hour => Int(hour)),
    progress: if @is_dismantled() { :under_way(0) } else { :not_started },
    booking: @booking(),
    resumes_at: if @phase is :lifted(due) { due } else { none },
    is_repair: @is_repair,
  }
}

fn World.real_plan(self) -> Plan {
  var open = Map<Text, Job>(), tables = Map<Text, PowerTable>()
  for index, job in @jobs { open["{index}"] = job.real() }

  tables["T0"] = [Point { wind: 0, kw: 0 }, Point { wind: 4, kw: 400 }]
  tables["T1"] = [Point { wind: 0, kw: 0 }, Point { wind: 4, kw: 800 }]
  winds = List.filled_by(hour_count, hour => @wind(hour).map(speed => Wind(speed)))
  broken: List<Text> = [0, 1].filter(turbine => @is_broken[turbine]).map(turbine => "T{turbine}")
  make_plan(open, broken, tables, Forecast { first: 0, winds }, now)
}

fn World.expect_unplaced(self, plan: Plan, index: Int) {
  job = @jobs[index]
  calm = World { ..self, winds: [0; 12], gaps: [] }
  reason: Obstacle = if not @choices(job).is_empty() {
    :crew_busy
  } else if not job.is_awaited() and job.finish_by is not none and calm.choices(job).is_empty() {
    :too_late
  } else {
    :no_window
  }

  expect plan.unplaced.get("{index}") == some(reason)
}

fn World.goes_first(self, job: SmallJob) -> Bool { job.is_at_work() or @must_go_on(job) }

fn World.urgency(self, job: SmallJob) -> Int {
  if job.is_working() { -1 } else { @due(job) }
}

// The hours that a job that goes first takes its crew for, once the plan is confirmed.
fn World.hours_in(self, plan: Plan, index: Int) -> u64 {
  job = @jobs[index]
  plan.proposals.get("{index}").map(starts => job.crew_hours(starts)) else @held_hours(job)
}

// The first of these times that has none of the busy hours.
fn SmallJob.first_free(self, times: [List<Int>], busy: u64) -> List<Int>? {
  times.first_where(starts => (@crew_hours(starts) & busy) == 0)
}

// The same, unless that would break off a stage that could go on.
fn SmallJob.first_to_propose(self, choices: [List<Int>], busy: u64) -> List<Int>? {
  starts = try @first_free(choices, busy)
  if starts[0] <= now or choices.all(it => it[0] > now) { starts } else { none }
}

fn is_no_later(starts: List<Int>?, other: List<Int>?) -> Bool {
  other is none or (starts is some(these) and other is some(those) and these <= those)
}

// The hours that the breakdowns with no repair and the sound bookings take, whatever the plan is.
fn World.fixed_usage(self) -> Usage {
  var usage = Usage {}
  for turbine in 0..2 {
    if @is_broken[turbine] and not @jobs.any(job => job.is_repair and job.turbine == turbine) {
      usage.stopped |= bits(turbine, now, hour_count)
    }
  }

  for job in @jobs {
    if @is_sound(job) and job.booking() is some(starts) {
      usage.stopped |= job.turbine_hours(starts)
      usage.busy |= job.crew_hours(starts)
    }
  }

  usage
}

fn union(hours: [u64]) -> u64 {
  var all: u64 = 0
  for these in hours { all |= these }

  all
}

// A job that goes first gets the first window that the finished plan leaves free. `as_planned` has
// the hours that it doesn't.
fn World.check_gets_first_free(self, plan: Plan, index: Int, as_planned: u64) {
  job = @jobs[index]
  proposed = plan.proposals.get("{index}")
  expect proposed == job.first_to_propose(@choices(job), as_planned)
  if proposed is none { @expect_unplaced(plan, index) }
}

// The jobs that go after it can only have delayed it, or the window that's kept for it, by hours
// that they were booked for. `as_booked` has those in place of the ones that the plan gives them.
fn World.check_not_overtaken(self, plan: Plan, index: Int, as_planned: u64, as_booked: u64) {
  (job, proposed) = (@jobs[index], plan.proposals.get("{index}"))
  expect is_no_later(proposed, job.first_to_propose(@choices(job), as_booked))
  if proposed is none {
    times = @workable_times(job)
    expect is_no_later(job.first_free(times, as_planned), job.first_free(times, as_booked))
  }
}

// If a crew has three or more jobs that go first, and one's booking moves, the third may have to
// have the second's hours in order to free the first's.
fn World.allows_overtaking(self, plan: Plan, first_jobs: [Int], crew: Pick) -> Bool {
  of_crew = first_jobs.filter(index => @jobs[index].crew == crew)
  of_crew.size >= 3
    and of_crew.any(index => plan.proposals.has("{index}") and @held_hours(@jobs[index]) != 0)
}

// Checks each of the jobs that go first, and adds the hours that they take.
fn World.check_first_jobs(self, plan: Plan, unsound: [Int], fixed: Usage) -> Usage {
  first_jobs =
    unsound.filter(index => @goes_first(@jobs[index])).sorted_by(index => @urgency(@jobs[index]))
  var usage = fixed, unplaced = List<SmallJob>()
  for at, index in first_jobs {
    (job, later) = (@jobs[index], first_jobs[at + 1..])
    more_urgent = unplaced.filter(other => @urgency(other) < @urgency(job))
    taken = usage.busy | union(more_urgent.map(other => @due_hours(other)))
    as_planned = taken | union(later.map(other => @hours_in(plan, other)))
    as_booked = taken | union(later.map(other => @held_hours(@jobs[other])))

    @check_gets_first_free(plan, index, as_planned)
    if not @allows_overtaking(plan, first_jobs, job.crew) {
      @check_not_overtaken(plan, index, as_planned, as_booked)
    }

    usage.busy |= @hours_in(plan, index)
    if plan.proposals.get("{index}") is some(starts) {
      usage.stopped |= job.turbine_hours(starts)
    } else {
      unplaced.push(job)
      usage.stopped |= bits(job.turbine, now, hour_count)
      kept = job.first_free(@workable_times(job), as_planned)
      if kept is some(starts) { usage.busy |= job.crew_hours(starts) }
    }
  }

  usage.busy |= union(unplaced.map(job => @due_hours(job)))
  usage
}

// Tries every time for each of the other repairs and dismantled jobs, and adds the hours that the
// best ones take.
fn World.check_awaited(self, plan: Plan, unsound: [Int], taken: Usage) -> Usage {
  // Of the times that take the same hours, this keeps those that have the older jobs go first.
  var possible = Map.of_pairs([(taken, List<List<Int>>())])
  var proposed = List<List<Int>>(), left_stopped: u64 = 0
  for index in unsound {
    job = @jobs[index]
    if not job.is_awaited() or @goes_first(job) { continue }
    choices = @choices(job)
    var with_job = Map<Usage, List<List<Int>>>()
    for usage, times in possible {
      for starts in choices {
        _ = with_job.get_or_insert(usage.plus(job, starts) else continue, times + [starts])
      }
    }

    if with_job.is_empty() {
      @expect_unplaced(plan, index)
      left_stopped |= bits(job.turbine, now, hour_count)
    } else {
      possible = with_job
      proposed.push(plan.proposals.get("{index}") else panic("job {index} could have been placed"))
    }
  }

  ranked = possible.map(
    (usage, times) => (Usage { ..usage, stopped: usage.stopped | left_stopped }, times)
  )
  (best, best_times) = ranked.min_by(((usage, times)) => (@loss(usage.stopped), times))
    else panic("there's always a way")
  expect proposed == best_times
  best
}

// Tries every time for each of the waiting jobs, around the hours that are taken.
fn World.check_waiting(self, plan: Plan, unsound: [Int], taken: Usage) {
  var proposed = taken, possible: List<Usage> = [taken]
  waiting = unsound
    .filter(index => not @jobs[index].is_awaited())
    .sorted_by(index => @jobs[index].finish_by else hour_count)
  for index in waiting {
    job = @jobs[index]
    choices = @choices(job)
    with_job = possible.flat_map(usage => choices.filter_map(starts => usage.plus(job, starts)))
    if with_job.is_empty() {
      @expect_unplaced(plan, index)
      continue
    }

    possible = Set.of(with_job).keys()
    starts = plan.proposals.get("{index}") else panic("job {index} could have been placed")
    expect choices.has(starts)
    proposed = proposed.plus(job, starts) else panic("job {index}'s crew is in two places")
  }

  stops = Set.of(possible.map(usage => usage.stopped)).keys()
  expect some(@loss(proposed.stopped)) == stops.map(stopped => @loss(stopped)).min()
}

// Whatever becomes of a job that could go on in the next hour, and has to, its crew isn't sent to
// one that could wait.
fn World.check_nobody_is_called_away(self, plan: Plan) {
  for index, job in @jobs {
    run = job.run(now + 1)
    if @due(job) != now + 1 or job.is_working() or not job.keeps_its_hours(run) { continue }
    for other_index, other in @jobs {
      starts = plan.proposals.get("{other_index}") else continue
      if other_index == index or other.is_working() or @due(other) <= now + 1 { continue }
      expect job.work(run).all(((hour, _)) => {
        (other.crew_hours(starts) & bits(job.crew, hour, hour + 1)) == 0
      })
    }
  }
}

// Only the weather breaks off a stage. Until then it keeps its time, and nothing else gets its
// crew.
fn World.check_no_stage_is_broken_off(self, plan: Plan) {
  for index, job in @jobs {
    (start, _) = job.booked else continue
    if not job.is_working() or not @is_calm(job, job.run(start)) { continue }
    for other_index, other in @jobs {
      starts = plan.proposals.get("{other_index}") else continue
      if other_index == index {
        expect starts[0] == start
      } else {
        expect (other.crew_hours(starts) & bits(job.crew, start, start + job.first.hours)) == 0
      }
    }
  }
}

// The sound bookings that hold a job's crew in the times that end soonest, and start last.
fn World.delayed_by(self, awaited: SmallJob) -> List<Text> {
  best = @choices(awaited).min_by(starts => (awaited.end(starts), -starts[0])) else return []
  var found = List<Text>()
  for hour in best[0]..awaited.end(best) {
    for index, job in @jobs {
      starts = job.booking() else continue
      if job.crew == awaited.crew and @is_sound(job) and starts[0] <= hour < job.end(starts) {
        found.push_unique("{index}")
      }
    }
  }

  found
}

fn World.check_plan(self) -> Plan {
  plan = @real_plan()
  for index, job in @jobs {
    expect plan.delayed_by.get("{index}")
      == if job.is_awaited() and not @is_sound(job) { some(@delayed_by(job)) } else { none }
  }

  @check_no_stage_is_broken_off(plan)
  @check_nobody_is_called_away(plan)
  unsound = List.filled_by(@jobs.size, index => index).filter(index => not @is_sound(@jobs[index]))
  expect plan.is_optimal and plan.proposals.size + plan.unplaced.size == unsound.size

  with_first_jobs = @check_first_jobs(plan, unsound, @fixed_usage())
  with_awaited = @check_awaited(plan, unsound, with_first_jobs)
  @check_waiting(plan, unsound, with_awaited)
  plan
}

test "a plan places the most urgent jobs that fit, at the times that lose the least" (
  world: World,
) {
  _ = world.made_possible().check_plan()
}

// Generated values lean toward zero, which leaves few jobs with a window. These are mostly
// workable.
fn busy_world(edit rng: random.Rng) -> World {
  var jobs = List<SmallJob>()
  for _ in 0..2 + rng.below(3) {
    stages = List.filled_by(2, _ => SmallStage {
      hours: 1 + rng.below(2),
      max_wind: 2 + rng.below(3),
      can_pause: rng.below(3) > 0,
    })

    jobs.push(SmallJob {
      turbine: rng.below(2),
      crew: rng.below(2),
      first: stages[0],
      second: if rng.below(2) == 0 { stages[1] } else { none },
      rota: Rota.all[rng.below(3)],
      not_before: if rng.below(4) == 0 { rng.below(8) } else { none },
      finish_by: if rng.below(3) == 0 { 4 + rng.below(8) } else { none },
      phase: match rng.below(8) {
        0 => :stopped
        1 => :paused
        2 | 3 => :lifted(rng.below(5))
        else => :waiting
      },
      booked: if rng.below(2) == 0 { (rng.below(9) - 1, rng.below(5)) } else { none },
    })
  }

  var winds: [Speed; 12] = [0; 12]
  for edit wind in winds { wind = rng.below(5) }

  World { winds, gaps: [rng.below(12)], jobs }.made_possible()
}

test "plans match the model on busy farms, with bookings, dismantled turbines, nights and dates" {
  var rng = random.new(1), seen = Map<Text, Int>()
  for _ in 0..3000 {
    world = busy_world(edit rng)
    plan = world.check_plan()
    if plan.unplaced.values().has(:too_late) { seen.increment("too late") }
    for index, job in world.jobs {
      starts = plan.proposals.get("{index}") else continue
      hours = job.turbine_hours(starts)
      shares_a_stop = world.jobs.any(other => {
        world.is_sound(other)
          and other.booking() is some(booked)
          and (other.turbine_hours(booked) & hours) != 0
      })

      if shares_a_stop and not job.is_dismantled() { seen.increment("shared stop") }
      if job.is_dismantled() { seen.increment("dismantled") }
      if world.must_go_on(job) { seen.increment("no pause") }
      if job.rota is :with_a_night and starts[0] < 5 and job.end(starts) > 8 {
        seen.increment("night")
      }

      if job.finish_by == some(job.end(starts)) { seen.increment("just in time") }
    }
  }

  // Each kind of case has to come up often, or this would pass without trying it.
  expect seen.size == 6 and seen.values().all(count => count >= 50)
}

test "plans match the model when a crew is in the middle of a stage, and has other bookings" {
  var rng = random.new(2), waits = 0
  for _ in 0..3000 {
    var world = busy_world(edit rng)
    for edit job in world.jobs {
      job.crew = 0
      job.rota = :around_the_clock
    }

    edit worked_on = world.jobs[0]
    worked_on.phase = :stopped
    worked_on.not_before = none
    worked_on.first = SmallStage { hours: 2, max_wind: 4, can_pause: true }
    worked_on.second = SmallStage { hours: 1, max_wind: rng.below(2), can_pause: true }
    worked_on.booked = (rng.below(2), 0)
    plan = world.made_possible().check_plan()
    if plan.unplaced.get("0") == some(:crew_busy) { waits += 1 }
  }

  expect waits >= 50
}

test "plans match the model when a stage that ended an hour or two ago is still unreported" {
  var rng = random.new(3), kept = 0, redone = 0
  for _ in 0..3000 {
    var world = busy_world(edit rng)
    edit unreported = world.jobs[0]
    unreported.phase = if rng.below(2) == 0 { :stopped } else { :lifted(0) }
    unreported.rota = :around_the_clock
    unreported.not_before = none
    unreported.first = SmallStage { hours: 1, max_wind: 4, can_pause: true }
    unreported.booked = (rng.below(2) - 1, rng.below(3))
    starts = world.made_possible().check_plan().proposals.get("0") else continue
    if starts[0] <= now { kept += 1 } else { redone += 1 }
  }

  expect kept >= 50 and redone >= 50
}

test "plans match the model when nearly all of the turbines are dismantled" {
  var rng = random.new(4), overtaken = 0, left_out = 0
  for _ in 0..3000 {
    var world = busy_world(edit rng)
    for edit job in world.jobs {
      if rng.below(6) == 0 { continue }
      job.phase = :paused
      job.booked = none
    }

    // Half of the farms have a day with no wind, on which every order loses the same electricity.
    if rng.below(2) == 0 { world.winds = [0; 12] }
    plan = world.check_plan()
    if plan.unplaced.values().has(:crew_busy) { left_out += 1 }
    if world.jobs[0].crew == world.jobs[1].crew
        and plan.proposals.get("0") is some(older)
        and plan.proposals.get("1") is some(younger)
        and younger[0] < older[0] {
      overtaken += 1
    }
  }

  expect overtaken >= 50 and left_out >= 50
}

test "plans match the model when turbines are broken, with repairs and without" {
  var rng = random.new(5), seen = Map<Text, Int>()
  for _ in 0..4000 {
    var drawn = busy_world(edit rng)
    drawn.is_broken = [true, rng.below(2) == 0]
    for edit job in drawn.jobs { job.is_repair = rng.below(2) == 0 }

    world = drawn.made_possible()
    plan = world.check_plan()
    for index, job in world.jobs {
      if not job.is_repair { continue }
      if world.is_sound(job) { seen.increment("booked") }
      if plan.delayed_by.get("{index}")?.size is some(1..=3) { seen.increment("delayed") }
      if world.goes_first(job) { seen.increment("goes first") }
      if plan.unplaced.get("{index}") == some(:crew_busy) { seen.increment("left out") }
      starts = plan.proposals.get("{index}") else continue
      if not job.is_dismantled() and job.end(starts) > (job.finish_by else hour_count) {
        seen.increment("late")
      }

      for other_index, other in world.jobs[..index] {
        older = plan.proposals.get("{other_index}") else continue
        if other.is_awaited() and other.crew == job.crew and starts[0] < older[0] {
          seen.increment("overtakes")
        }
      }
    }

    if not world.jobs.any(job => job.is_repair) { seen.increment("no repair") }
  }

  expect seen.size == 7 and seen.values().all(count => count >= 50)
}

// One crew has all of the jobs, and the first is due, with a short booking in or near its hours.
fn world_with_a_due_job(edit rng: random.Rng) -> World {
  var world = busy_world(edit rng)
  for edit job in world.jobs {
    job.crew = 0
    if rng.below(3) > 0 { job.rota = :around_the_clock }
  }

  for edit wind in world.winds { wind = min(wind, rng.below(5)) }

  world.jobs[0].phase = :lifted(rng.below(4))
  world.jobs[0].booked = none
  world.jobs[1].second = none
  world.jobs[1].booked = (2 + rng.below(2), 0)
  world.made_possible()
}

test "plans match the model when a crew is booked in the hours that a job has to go on in" {
  var rng = random.new(6), held_up = 0
  for _ in 0..3000 {
    plan = world_with_a_due_job(edit rng).check_plan()
    if plan.unplaced.get("0") == some(:crew_busy) and not plan.proposals.is_empty() { held_up += 1 }
  }

  expect held_up >= 200
}

// One crew has several jobs that are due or have a missed stage, often in each other's way.
fn world_of_first_jobs(edit rng: random.Rng) -> World {
  var world = world_with_a_due_job(edit rng)
  for edit job in world.jobs[1..] {
    job.rota = :around_the_clock
    job.phase = if rng.below(3) == 0 { :stopped } else { :lifted(rng.below(6)) }
    job.booked = if rng.below(4) == 0 { none } else { (max(rng.below(11) - 4, -1), rng.below(3)) }
    if rng.below(2) == 0 { job.first.hours = 1 }
  }

  world.made_possible()
}

test "plans match the model when due jobs need hours that other jobs are moved out of" {
  var rng = random.new(7), vacated = 0, stayed = 0
  for _ in 0..6000 {
    world = world_of_first_jobs(edit rng)
    plan = world.check_plan()
    wanted = world.jobs[0].crew_hours(world.choices(world.jobs[0]).first() else continue)
    if not world.jobs.any(
      job => not world.is_sound(job) and (world.held_hours(job) & wanted) != 0
    ) {
      continue
    }

    if plan.proposals.has("0") { vacated += 1 } else { stayed += 1 }
  }

  expect vacated >= 100 and stayed >= 100
}
