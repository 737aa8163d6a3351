// The wind that's expected in each hour.
import ./hours { Hour, Span }
import ./power { Wind }

// How far ahead a forecast may reach, which is 31 days.
pub const horizon = 744

// `winds[0]` is for the hour `first`. An hour that's none, or outside the list, is missing.
pub data Forecast { first: Hour, winds: List<Wind?> }

// The hour after the last one in the list.
pub fn Forecast.end(self) -> Hour { @first + @winds.size }

// What claims mean by an hour's forecast.
pub spec fn Forecast.expected(self, hour: Int) -> Wind? { try @winds.get(hour - @first) }

pub fn Forecast.wind_at(self, hour: Hour) -> Wind? {
  claim result == @expected(hour)

  if @first <= hour < @end() { @winds[hour - @first] } else { none }
}

pub fn Forecast.count_missing(self, span: Span) -> Int {
  var missing = 0
  for hour in span.start..span.end {
    if @wind_at(hour) is none { missing += 1 }
  }

  missing
}
