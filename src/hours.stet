// Everything is planned in whole hours. They're counted in UTC, so a clock change can't repeat or
// skip one, and Madrid's time is only for shifts and for showing.
import time
import tzdata
import zone

// Hours since the start of 1970.
pub type Hour = Int

const seconds_per_hour = 3600
const madrid: zone.Zone = tzdata.load("Europe/Madrid") else panic("tzdata has Madrid")

// The hour that a moment falls in.
pub fn hour_of(moment: Moment) -> Hour { moment.seconds().floor_div(seconds_per_hour) }

pub fn start_of(hour: Hour) -> Moment { Moment.from_seconds(hour * seconds_per_hour) }

// What Madrid's clocks show at the start of an hour, from 0 to 23.
pub fn hour_of_day(hour: Hour) -> Int { madrid.to_local(start_of(hour)).time.hour }

// The hours from `start` up to, but not including, `end`.
pub data Span { start: Hour, end: Hour }

pub fn Span.has(self, hour: Hour) -> Bool { @start <= hour < @end }

pub fn Span.overlaps(self, other: Span) -> Bool { @start < other.end and other.start < @end }

// Drops each span that has another inside it, so the rest start and end in the same order.
pub fn tightest(spans: [Span]) -> List<Span> {
  var tight = List<Span>()
  for span in spans.sorted_by(it => (it.end, -it.start)) {
    if tight.is_empty() or tight[tight.size - 1].start < span.start { tight.push(span) }
  }

  tight
}

// An hour as a request or a reply has it, such as 2027-03-02T08:00:00+01:00.
pub data Stamp { hour: Hour }

pub fn Stamp.new(hour: Hour) -> Stamp { Stamp { hour } }

pub Stamp is Shown {
  fn text(self) -> Text { madrid.format("%Y-%m-%dT%H:%M:%S%:z", start_of(@hour)) }
}

pub Stamp is FromText {
  misfit = "must be a time on the hour with an offset, such as 2027-03-02T08:00:00+01:00"

  fn read(text: Str) -> Stamp? {
    moment = try time.parse(text)
    hour = hour_of(moment)
    if start_of(hour) == moment { Stamp { hour } } else { none }
  }
}

expect Stamp.read("2027-03-02T08:00:00+01:00") == Stamp.read("2027-03-02T07:00:00Z")
expect Stamp.read("2027-03-02T08:30:00Z") is none
expect Stamp.read("2027-03-02T08:00:00") is none

test "the two hours that Madrid calls 02:00 in October are shown apart" {
  first = Stamp.read("2027-10-31T00:00:00Z") else panic("that's an hour")
  expect "{first}" == "2027-10-31T02:00:00+02:00"
  expect "{Stamp(first.hour + 1)}" == "2027-10-31T02:00:00+01:00"
}
