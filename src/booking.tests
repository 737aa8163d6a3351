import ./hours { Stamp }
import ./job { Shift }
import ./power { Wind }

fn hour_at(text: Str) -> Hour { (Stamp.read(text) else panic("that's an hour")).hour }

const midnight = hour_at("2027-03-01T00:00:00+01:00")

// It lifts for two hours, goes straight on to bolt for one, and may test for one later.
const repair = Job {
  turbine: "T1",
  crew: "norte",
  title: "Gearbox",
  stages: [
    Stage { name: "lift", hours: 2, max_wind: 8, can_pause_after: false },
    Stage { name: "bolt", hours: 1, max_wind: 12, can_pause_after: true },
    Stage { name: "test", hours: 1, max_wind: 15, can_pause_after: true },
  ],
}

// Hours count from midnight, and it's now just after 08:00. The wind is 5 m/s but for one hour.
fn fault(job: Job, starts: [Int], odd_hour: Int = 0, odd_wind: Wind? = none) -> Fault? {
  var winds: List<Wind?> = List.filled(48, some(Wind(5)))
  winds[odd_hour] = odd_wind
  forecast = Forecast { first: midnight, winds }
  refusal(job, starts.map(hour => midnight + hour), forecast, midnight + 8)?.fault
}

test "each hour of a stage needs a forecast, which may be at the limit but not above it" {
  expect fault(repair, [9, 11, 32], 10, 8) is none
  expect fault(repair, [9, 11, 32], each(9, 10), 8.01) == :too_windy
  expect fault(repair, [9, 11, 32], 11, 12) is none
  expect fault(repair, [9, 11, 32], each(9, 10, 11, 32), none) == :no_forecast
  expect fault(repair, [9, 11, 56]) == :no_forecast
}

test "the wind during a pause doesn't matter" {
  expect fault(repair, [9, 11, 32], each(12, 31), each(none, some(Wind(40)))) is none
}

test "stages keep their order, and pause only where they may" {
  expect fault(repair, [9, 11, 12]) is none
  expect fault(repair, [9, 12, 13]) == :forbidden_pause
  expect fault(repair, [9, 10, 13]) == :out_of_order
  expect fault(repair, [12, 14, 9]) == :out_of_order
}

test "a job starts after the current hour, and keeps to its dates" {
  expect fault(repair, [8, 10, 11]) == :already_begun
  dated = Job { ..repair, not_before: midnight + 10, finish_by: midnight + 15 }
  expect fault(dated, [10, 12, 14]) is none
  expect fault(dated, [9, 11, 14]) == :before_not_before
  expect fault(dated, [10, 12, 15]) == :after_finish_by
}

test "a repair may run past its finish_by, but can't start before its not_before" {
  dated = Job { ..repair, not_before: midnight + 10, finish_by: midnight + 15, is_repair: true }
  expect fault(dated, [10, 12, 32]) is none
  expect fault(dated, [9, 11, 14]) == :before_not_before
}

test "work stays inside the shift" {
  expect fault(repair, [17, 19, 32]) is none
  expect fault(repair, [18, 20, 32]) == :off_shift
  expect fault(repair, [17, 19, 31]) == :off_shift

  at_night = Job { ..repair, shift: Shift { from: 22, until: 6 } }
  expect fault(at_night, [22, 24, 29]) is none
  expect fault(at_night, [22, 24, 30]) == :off_shift
  expect fault(at_night, [21, 23, 29]) == :off_shift
}

test "a shift follows Madrid's clocks into summer time" {
  expect not repair.shift.has(hour_at("2027-03-27T06:00:00Z"))
  expect repair.shift.has(hour_at("2027-03-28T06:00:00Z"))
}
