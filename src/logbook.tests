// Runs a farm for a few days at random, and keeps a logbook of its own. After each step, the marks
// and the losses that the server shows have to agree with the logbook, hour by hour.
import random
import server/scenarios { Reply, kill, start, wait }
import ./farm {
  add_job, book_at, confirm_plan, controller, crew, end_breakdown, expect_breakdown_kwh,
  expect_stops, hand_to, record_breakdown, report_done, stop_for, stops_between, upload, with_farm,
}

with scenarios

// Each stage is its hours, its wind limit and whether work can pause after it.
data Entry {
  id: Text,
  crew: Text,
  turbine: Text,
  stages: List<(Int, Int, Bool)>,
  done: Int = 0,
  stopped_in: Int? = none,
  closed_in: Int? = none,
}

data Outage { turbine: Text, since: Int, repair: Text? = none, ended_in: Int? = none }

// Hours count from midnight on the first day.
data Logbook {
  now: Int = 10,
  winds: Map<Int, Int> = Map(),
  jobs: List<Entry> = [],
  outages: List<Outage> = [],
  late_stops: Int = 0,
}

fn hour_in(time: Str) -> Int {
  (day, hour) = (time[8..10].to_int(), time[11..13].to_int())
  ((day else panic("it has a day")) - 1) * 24 + (hour else panic("it has an hour"))
}

fn Logbook.forecast(edit self, edit rng: random.Rng) {
  @winds.retain((hour, _) => hour <= @now)
  var runs = List<(Int, Int, Int)>()
  for hour in @now + rng.below(2)..@now + 36 {
    if rng.below(20) == 0 { continue }
    wind = if rng.below(8) == 0 { 11 } else { 3 + rng.below(6) }
    @winds[hour] = wind
    runs.push((hour, hour + 1, wind))
  }

  expect upload(runs).status() == 200
}

fn Logbook.submit(edit self, edit rng: random.Rng) {
  (name, turbine) = (["norte", "sur"][rng.below(2)], "T{1 + rng.below(2)}")
  var stages = List<(Int, Int, Bool)>()
  for _ in 0..1 + rng.below(3) {
    stages.push((1 + rng.below(2), 7 + rng.below(5), rng.below(2) == 0))
  }

  @jobs.push(Entry { id: add_job(name, turbine, stages), crew: name, turbine, stages })
}

fn Logbook.is_stopped_for_a_job(self, turbine: Str, hour: Int) -> Bool {
  @jobs.any(job => {
    job.turbine == turbine
      and job.stopped_in is some(since)
      and since <= hour <= (job.closed_in else @now)
  })
}

// The hour that a job's stop would count from, or none if it can't be recorded now.
fn Logbook.stop_would_begin(self, job: Entry) -> Int? {
  if job.stopped_in is not none { return none }
  (first, _, is_sound) = try @check_booking(job)
  if first >= @now {
    return if is_sound { @now } else { none }
  }

  starts = job.starts_in(crew().get("/jobs/{job.id}"))
  is_workable = every index in 0..starts.size {
    (hours, limit, _) = job.stages[index]
    @is_calm(starts[index], hours, limit) and @now <= starts[index] + hours
  }

  is_shared = every hour in first..@now + 1 { @is_stopped_for_a_job(job.turbine, hour) }
  if is_workable and is_shared { first } else { none }
}

// A controller tries to stop the turbine for an open job.
fn Logbook.stop(edit self, index: Int) {
  since = @stop_would_begin(@jobs[index])
  expect stop_for(@jobs[index].id).status() == if since is none { 409 } else { 200 }
  if since is some(hour) {
    @jobs[index].stopped_in = hour
    if hour < @now { @late_stops += 1 }
  }
}

// A crew tries to report its open job's next stage.
fn Logbook.report(edit self, index: Int) {
  edit job = @jobs[index]
  is_recorded = report_done(job.id, job.done + 1, job.crew).status() == 200
  expect is_recorded == (job.stopped_in is not none)
  if is_recorded { job.done += 1 }
  if job.done == job.stages.size { @note_closed(index) }
}

fn Logbook.cancel(edit self, index: Int) {
  expect controller().post("/jobs/{@jobs[index].id}/cancel", "").status() == 200
  @note_closed(index)
}

// Any breakdown that the job was the repair of ends, or is left with no repair.
fn Logbook.note_closed(edit self, index: Int) {
  @jobs[index].closed_in = @now
  (now, job) = (@now, @jobs[index])
  (id, is_finished) = (copy job.id, job.done == job.stages.size)
  for edit outage in @outages {
    if outage.ended_in is not none or outage.repair != some(id) { continue }
    if is_finished { outage.ended_in = now } else { outage.repair = none }
  }
}

// Someone does something to an open job, which the server may refuse.
fn Logbook.act_on(edit self, index: Int, edit rng: random.Rng) {
  job = @jobs[index]
  match rng.below(10) {
    0 => _ = controller().delete("/jobs/{job.id}/booking")
    1 | 2 => {
      var starts = List<Int>(), ready = @now + rng.below(6)
      for (hours, _, _) in job.stages[job.done..] {
        starts.push(ready)
        ready += hours + rng.below(3) / 2
      }

      expect book_at(job.id, starts).status() is 200 | 409
    }
    3..=5 => @stop(index)
    6..=8 => @report(index)
    else => @cancel(index)
  }
}

// A controller records, corrects or ends a breakdown.
fn Logbook.act_on_turbine(edit self, edit rng: random.Rng) {
  turbine = "T{1 + rng.below(2)}"
  open = @outages.find_where(outage => outage.turbine == turbine and outage.ended_in is none)
  if rng.below(3) == 0 {
    expect end_breakdown(turbine).status() == if open is none { 409 } else { 200 }
    if open is some(index) { @outages[index].ended_in = @now }
    return
  }

  since: Int? = if rng.below(2) == 0 { @now - rng.below(8) } else { none }
  jobs = @jobs.filter(job => job.turbine == turbine and job.closed_in is none)
  repair = jobs.get(rng.below(jobs.size + 1))?.id
  expect record_breakdown(turbine, since, repair).status() == 200
  if open is none { @outages.push(Outage { turbine, since: @now }) }
  edit outage = @outages[open else @outages.size - 1]
  if since is some(hour) { outage.since = hour }
  if repair is not none { outage.repair = repair }
}

fn Entry.follows_no_pause(self) -> Bool { @done > 0 and not @stages[@done - 1].2 }

// A controller hands an open job to the other crew.
fn Logbook.hand_over(edit self, edit rng: random.Rng) {
  open = @jobs.filter(job => job.closed_in is none)
  job = rng.choice(open) else return
  name = if job.crew == "norte" { "sur" } else { "norte" }
  theirs = open.filter(other => other.crew == name)
  overlaps = @check_booking(job) is some((first, end, _)) and theirs.any(other => {
    @check_booking(other) is some((other_first, other_end, _))
      and first < other_end
      and other_first < end
  })

  (shown, stops) = (crew().get("/jobs/{job.id}").body, stops_between(1, none).body)
  reply = hand_to(job.id, name)
  expect stops_between(1, none).body == stops
  if reply.status() != 200 {
    // The logbook doesn't know which hours a job is due in, but only whether it may be due.
    expect overlaps or job.follows_no_pause() or theirs.any(other => other.follows_no_pause())
    expect reply.text_at("error") == "crew_busy" and crew().get("/jobs/{job.id}").body == shown
    return
  }

  expect not overlaps and reply.body == shown.replace("\"{job.crew}\"", "\"{name}\"")
  expect report_done(job.id, job.done + 1, job.crew).status() == 403
  for edit entry in @jobs {
    if entry.id == job.id { entry.crew = name }
  }
}

fn Entry.starts_in(self, shown: Reply) -> List<Int> {
  List.filled_by(@stages.size - @done, i => hour_in(shown.text_at("stages.{i}.start")))
}

fn Logbook.is_calm(self, start: Int, hours: Int, limit: Int) -> Bool {
  every hour in start..start + hours { @winds.get(hour) is some(wind) and wind <= limit }
}

// Returns the first hour of the job's booking, the hour after its last, and whether it's sound.
fn Logbook.check_booking(self, job: Entry) -> (Int, Int, Bool)? {
  shown = crew().get("/jobs/{job.id}")
  if not shown.body.contains(`"mark"`) { return none }

  starts = job.starts_in(shown)
  var ready = starts[0], may_pause = false
  var is_workable = job.stopped_in is not none or starts[0] >= @now
  for index, (hours, limit, can_pause) in job.stages[job.done..] {
    expect starts[index] == ready or (may_pause and starts[index] > ready)
    ready = starts[index] + hours
    may_pause = can_pause

    // The hour after a stage is for its report.
    if not @is_calm(starts[index], hours, limit) or ready + 1 <= @now { is_workable = false }
  }

  is_sound = shown.text_at("booking.mark") == "sound"
  if not is_sound and shown.text_at("booking.problem.reason") == "forbidden_pause" {
    expect job.done > 0 and not job.stages[job.done - 1].2
  } else {
    expect is_sound == is_workable
  }

  (starts[0], ready, is_sound)
}

fn Logbook.check(self, period_start: Int, period_end: Int?) {
  var busy = Set<(Text, Int)>(), stopped = Set<(Text, Int)>()
  forecast_end = (@winds.keys().max() else 0) + 1
  open_end = period_end else max(forecast_end, period_start + 1)
  for job in @jobs {
    booking = @check_booking(job)
    if booking is some((first, end, _)) {
      for hour in first..end { expect busy.add((job.crew, hour)) }
    }

    (from, until) = match (job.stopped_in, job.closed_in, booking) {
      (some(since), some(last), _) => (since, last + 1)
      (some(since), none, some((_, end, true))) => (since, max(end, @now + 1))
      (some(since), none, _) => (since, max(open_end, @now + 1))
      (none, _, some((first, end, true))) => (first, end)
      (none, _, _) => (0, 0)
    }

    for hour in max(from, period_start)..min(until, period_end else until) {
      stopped.add((job.turbine, hour))
    }
  }

  var broken = Set<(Text, Int)>()
  for outage in @outages {
    repair = @jobs.first_where(job => outage.repair == some(job.id))
    booking = if repair is some(job) { @check_booking(job) } else { none }
    until = match (outage.ended_in, booking) {
      (some(last), _) => last + 1
      (none, some((_, end, true))) => max(end, @now + 1)
      (none, _) => max(open_end, @now + 1)
    }

    for hour in max(outage.since, period_start)..min(until, period_end else until) {
      broken.add((outage.turbine, hour))
    }
  }

  stopped.add_all(broken)
  var stops = List<(Text, Int, Int, Int)>(), broken_parts = List<Int>()
  for (turbine, first) in stopped.keys().sorted_by(it => (it.1, it.0[..])) {
    if stopped.has((turbine, first - 1)) { continue }
    var end = first, lost = 0, broken_part = 0
    while stopped.has((turbine, end)) {
      kwh = 100 * (@winds.get(end) else 20)
      lost += kwh
      if broken.has((turbine, end)) { broken_part += kwh }
      end += 1
    }

    stops.push((turbine, first, end, lost))
    broken_parts.push(broken_part)
  }

  shown = stops_between(period_start, period_end)
  expect_stops(shown, stops)
  expect_breakdown_kwh(shown, broken_parts)
}

fn Logbook.step(edit self, edit rng: random.Rng) {
  open = List.filled_by(@jobs.size, index => index).filter(index => @jobs[index].closed_in is none)
  match rng.below(20) {
    0 | 1 => @forecast(edit rng)
    2..=4 => _ = confirm_plan()
    5..=7 => {
      hours = [1, 1, 1, 2, 9][rng.below(5)]
      wait(1h * hours)
      @now += hours
    }
    8 => {
      kill()
      start([])
    }
    9..=11 if open.size < 4 => @submit(edit rng)
    else => if rng.choice(open) is some(index) {
      @act_on(index, edit rng)
    } else {
      @submit(edit rng)
    }
  }
}

test "marks, crews and losses agree with a logbook, whatever is done" {
  set_time_limit(5m)
  seed = each(0..56)
  has_breakdowns = 24 <= seed < 48  // They can hide a job's stop, so most runs have none.
  has_handovers = seed >= 40
  var rng = random.new(seed), periods = random.new(100 + seed)
  with_farm(() => {
    var logbook = Logbook {}
    logbook.forecast(edit rng)
    for _ in 0..60 {
      if has_breakdowns and rng.below(4) == 0 { logbook.act_on_turbine(edit rng) }
      if has_handovers and rng.below(3) == 0 { logbook.hand_over(edit rng) }
      logbook.step(edit rng)
      logbook.check(1, none)

      // This may be in the past, or partly or wholly beyond the forecast.
      from = logbook.now - 10 + periods.below(60)
      logbook.check(from, if periods.below(3) == 0 { none } else { from + 1 + periods.below(48) })
    }
  })
}

// Each crew always has a job, which is booked for the next hour if it can be, so stops often
// overlap.
test "a stop is recorded late just when other jobs have had its turbine stopped all along" {
  set_time_limit(5m)
  var rng = random.new(each(0..3))
  with_farm(() => {
    var logbook = Logbook {}
    for _ in 0..160 {
      if logbook.now % 6 == 4 { logbook.forecast(edit rng) }
      for name in ["norte", "sur"] {
        index = logbook.jobs.find_where(job => job.crew == name and job.closed_in is none) else {
          turbine = if rng.below(6) == 0 { "T2" } else { "T1" }
          stages: List<(Int, Int, Bool)> = [(1 + rng.below(4), 10 + rng.below(6), true)]
          id = add_job(name, turbine, stages, `,"shift":{"from":0,"until":24}`)
          _ = book_at(id, [logbook.now + 1])
          logbook.jobs.push(Entry { id, crew: name, turbine, stages })
          if name == "norte" and rng.below(3) > 0 { logbook.stop(logbook.jobs.size - 1) }
          continue
        }

        // The controller is always in time for norte, and usually late for sur.
        is_late =
          logbook.check_booking(logbook.jobs[index]) is some((first, _, _)) and first < logbook.now
        if name == "norte" or is_late or rng.below(6) == 0 { logbook.stop(index) }
        if rng.below(4) > 0 { continue }

        // The job has one stage, so either of these closes it.
        if logbook.jobs[index].stopped_in is none {
          logbook.cancel(index)
        } else {
          logbook.report(index)
        }
      }

      if rng.below(10) == 0 { logbook.act_on_turbine(edit rng) }
      wait(1h)
      logbook.now += 1
    }

    logbook.check(1, none)
    expect logbook.late_stops >= 5
  })
}
