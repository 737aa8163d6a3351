import ./booking { refusal }
import ./job { Shift, Stage }
import ./power { Wind }

type Small = Int where 1 <= it <= 3
type Offset = Int where 0 <= it <= 13

data SmallStage { hours: Small, max_wind: Small, can_pause_after: Bool }
type SmallStages = List<SmallStage> where 1 <= it.size <= 3

// Hour 0 is 01:00 in Madrid.
const now = 1

const shifts = [
  Shift { from: 0, until: 24 },
  Shift { from: 4, until: 12 },
  Shift { from: 9, until: 7 },
]

fn every_choice(count: Int) -> List<List<Hour>> {
  if count == 0 { return [List<Hour>()] }
  var choices = List<List<Hour>>()
  for shorter in every_choice(count - 1) {
    for hour in 0..14 { choices.push(shorter + [hour]) }
  }

  choices
}

test "the windows are the shortest of all the times that could be confirmed" (
  small: SmallStages,
  weather: List<(Offset, Small?)>,
  shift: Small,
  dates: (Offset?, Offset?),
  booked: (Bool, Bool)?,  // Whether it began an hour ago, and whether it pauses where it may.
  unpaused_until: Offset?,
) {
  stages = small.map(it => Stage {
    name: "work",
    hours: it.hours,
    max_wind: Wind(it.max_wind),
    can_pause_after: it.can_pause_after,
  })

  var job = Job { turbine: "T1", crew: "norte", title: "Repair", stages, shift: shifts[shift - 1] }
  job.not_before = dates.0.map(hour => hour / 2)
  job.finish_by = dates.1.map(hour => 14 - hour / 2)
  if booked is some((has_run_an_hour, has_pauses)) {
    first = if has_run_an_hour { now - 1 } else { now }
    job.book(List.filled_by(stages.size, index => {
      first + stages[..index].sum(
        it => it.hours + if has_pauses and it.can_pause_after { 1 } else { 0 }
      )
    }))

    job.stop_turbine(0)
  }

  if unpaused_until is some(due) {
    job.stop_turbine(0)
    job.done = [Stage { name: "lift", hours: 1, max_wind: 1, can_pause_after: false }]
    job.resumes_at = due / 2
  }

  var forecast = Forecast { first: 0, winds: List.filled(14, some(Wind(1))) }
  for (hour, wind) in weather { forecast.winds[hour] = wind.map(speed => Wind(speed)) }

  // The choices are in order, so the first for each start ends soonest.
  var expected =
    every_choice(stages.size).filter(starts => refusal(job, starts, forecast, now) is none)
  expected.dedup_by(starts => starts[0])

  windows = windows_for(job, forecast, now)
  expect windows == expected.map(starts => span_of(stages, starts))
  expect windows.map(window => starts_in(job, forecast, window, now)) == expected
}

test "a job that's longer than a forecast is too late only if its date is within that" {
  stage = Stage { name: "work", hours: 744, max_wind: 1, can_pause_after: true }
  stages = [stage, Stage { ..stage, hours: 1 }]
  job = Job { turbine: "T1", crew: "norte", title: "Repair", stages, shift: shifts[0] }
  expect is_too_late(Job { ..job, finish_by: now + 745 }, now)
  expect not is_too_late(Job { ..job, finish_by: now + 746 }, now)
}
