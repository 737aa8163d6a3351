// A job, as its crew described it, and how far it has got.
import json { Json }
import ./hours { Hour, Span, hour_of_day }
import ./power { Wind }

pub type Name = Text where not it.is_blank() and it.size <= 200, "must have 1 to 200 bytes of text"

pub const longest_stage = 744
pub type StageHours = Int where 1 <= it <= longest_stage

// A stage is done in one go. `max_wind` is the highest wind that it can be done in.
pub data Stage { name: Name, hours: StageHours, max_wind: Wind, can_pause_after: Bool }
pub Stage is Json

pub type ShiftStart = Int where 0 <= it <= 23
pub type ShiftEnd = Int where 1 <= it <= 24

// The hours of each day that a crew works, by Madrid's clocks. A night shift runs past midnight.
pub data Shift { from: ShiftStart, until: ShiftEnd } where from != until
pub Shift is Json

pub const day_shift = Shift { from: 8, until: 20 }

// Returns none for a crew that works around the clock.
pub fn Shift.hours(self) -> Int? {
  if @from == 0 and @until == 24 { none } else { (@until - @from).floor_mod(24) }
}

pub fn Shift.has(self, hour: Hour) -> Bool {
  clock = hour_of_day(hour)
  if @from < @until { @from <= clock < @until } else { clock >= @from or clock < @until }
}

// The hours of work before the first pause that these stages allow.
pub fn first_run(stages: [Stage]) -> Int {
  last = stages.find_where(stage => stage.can_pause_after) else stages.size - 1
  stages[..last + 1].sum(stage => Int(stage.hours))
}

// The most hours of work that these stages need with no pause.
pub fn longest_run(stages: [Stage]) -> Int {
  var longest = 0, run = 0
  for stage in stages {
    run += stage.hours
    longest = max(longest, run)
    if stage.can_pause_after { run = 0 }
  }

  longest
}

// A job is under way from the hour in which its turbine was stopped. A closed job keeps the hours
// that it stopped the turbine for.
pub type Progress = not_started | under_way(Hour) | finished(Span) | canceled(Span?)

pub data Job {
  turbine: Text,
  crew: Text,
  title: Name,
  stages: List<Stage>,  // The stages that are left.
  done: List<Stage> = [],
  shift: Shift = day_shift,
  not_before: Hour? = none,
  finish_by: Hour? = none,
  progress: Progress = :not_started,
  booking: List<Hour>? = none,  // The first hour of each stage that's left.

  // When the next stage could begin after the last report, or else was last confirmed for. It
  // outlasts a release, so that releasing a booking can't allow a pause.
  resumes_at: Hour? = none,

  // Whether this job will mend its turbine's breakdown. That only counts while the job is open.
  is_repair: Bool = false,
}

pub fn Job.is_open(self) -> Bool { @progress is :not_started | :under_way(_) }

pub fn Job.is_under_way(self) -> Bool { @progress is :under_way(_) }

// People number a job's stages from 1, and count those that are done.
pub fn Job.stage_number(self, index: Int) -> Int { @done.size + index + 1 }

// Whether the turbine stands still until this job is over, because it's dismantled for the job or
// waits for it as a repair.
pub fn Job.keeps_turbine_down(self) -> Bool { @is_under_way() or @is_repair }

// A dismantled turbine has to be put back together, and a broken one mended, however late that is.
pub fn Job.deadline(self) -> Hour? {
  if @keeps_turbine_down() { none } else { @finish_by }
}

// The first hour in which a stage's report is overdue. A crew can only report a stage once it's
// over, so it has one more hour, and until then the stage counts as being worked on.
pub fn Stage.overdue_at(self, start: Hour) -> Hour { start + @hours + 1 }

// The first hour of the next stage to be reported, if the crew is working on it now.
pub fn Job.working_since(self, now: Hour) -> Hour? {
  start = (try @booking)[0]
  if @is_under_way() and start <= now < @stages[0].overdue_at(start) { start } else { none }
}

// Whether a stage can be given this hour. One that has begun can only be kept, by the stage that's
// being worked on, or by a later one whose time has come before that is reported.
pub fn Job.may_start(self, index: Int, hour: Hour, now: Hour) -> Bool {
  hour > now
    or (@working_since(now) is not none and @booking is some(starts) and starts[index] == hour)
}

// Whether the crew is booked to be working now, even if it hasn't reported an earlier stage yet.
pub fn Job.is_at_work(self, now: Hour) -> Bool {
  starts = @booking else return false
  @is_under_way() and any index in 0..@stages.size {
    starts[index] <= now < @stages[index].overdue_at(starts[index])
  }
}

pub spec fn end_of_work(stages: [Stage], starts: [Hour]) -> Int {
  starts[starts.size - 1] + stages[starts.size - 1].hours
}

// The hours from the start of the first stage to the end of the last, with any pauses.
pub fn span_of(stages: [Stage], starts: [Hour]) -> Span {
  require starts.size == stages.size and starts.size > 0

  last = starts.size - 1
  Span { start: starts[0], end: starts[last] + stages[last].hours }
}

pub fn Job.booked_span(self) -> Span? { span_of(@stages, try @booking) }

// Whether a later version of this job has the same times for all of the stages that it has left.
pub fn Job.has_booking_of(self, later: Job) -> Bool {
  left = later.stages.size
  @booking is some(starts)
    and later.booking is some(later_starts)
    and starts.last_items(left) == later_starts[..]
    and @stages.last_items(left) == later.stages[..]
}

pub fn Job.book(edit self, starts: [Hour]) {
  require starts.size == @stages.size and starts.size > 0

  @booking = copy starts
  @resumes_at = starts[0]
}

pub fn Job.release(edit self) { @booking = none }

pub fn Job.stop_turbine(edit self, since: Hour) { @progress = :under_way(since) }

// The hours that the job has stopped its turbine for, counting the current one. That's at least one
// hour, even if the clock has been set back.
pub fn Job.stopped_so_far(self, now: Hour) -> Span? {
  match @progress {
    :not_started => none
    :under_way(since) => Span { start: since, end: max(since, now) + 1 }
    :finished(stop) => stop
    :canceled(stop) => stop
  }
}

// Whether `stop` runs from the hour in which the turbine was stopped to the end of the current one.
pub spec fn is_whole_stop(stop: Span, was: Progress, now: Hour) -> Bool {
  was is :under_way(since) and stop.start == since and stop.end == max(since, now) + 1
}

pub fn Job.finish_stage(edit self, now: Hour) {
  require @is_under_way()

  // The turbine stays stopped until the last stage, and then its whole stop is kept.
  claim if (old @stages).size > 1 {
    @progress == old @progress
  } else {
    @progress is :finished(stop) and is_whole_stop(stop, old @progress, now)
  }

  // The next stage is due in the next hour at the latest, however early this one was finished.
  claim @done.last() == some((old @stages)[0]) and @resumes_at is some(due) and due <= now + 1

  @done.push(@stages.remove(0))
  if edit @booking is some(starts) { _ = starts.remove(0) }
  if @stages.is_empty() {
    @progress = :finished(@stopped_so_far(now) else panic("the job is under way"))
    @release()
  }

  @resumes_at = @working_since(now) else now + 1
}

pub fn Job.cancel(edit self, now: Hour) {
  claim if (old @progress) is :not_started { @progress == :canceled(none) }
  claim if (old @progress) is :under_way(_) {
    @progress is :canceled(some(stop)) and is_whole_stop(stop, old @progress, now)
  }

  @progress = :canceled(@stopped_so_far(now))
  @release()
}

expect day_shift.hours() == 12
expect Shift { from: 22, until: 6 }.hours() == 8
expect Shift { from: 16, until: 24 }.hours() == 8
expect Shift { from: 0, until: 24 }.hours() is none
