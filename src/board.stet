// The hours that each turbine is stopped for and each crew is busy in, as a plan is being made.
// Turbines and crews are numbered from 0, and so are the hours.
import ./hours { Span }

// Electricity comes first, and hours only break a tie, as on a day with no wind.
pub data Cost { watt_hours: Int = 0, hours: Int = 0 }
pub Cost is Ordered

pub fn Cost.plus(self, other: Cost) -> Cost {
  Cost { watt_hours: @watt_hours + other.watt_hours, hours: @hours + other.hours }
}

// `unused_before[hour]` adds up the earlier hours that nothing uses, so a span is priced at once.
type Timeline { prices: List<Int>, uses: List<Int>, unused_before: List<Cost> }

fn Timeline.new(take prices: List<Int>) -> Timeline {
  size = prices.size
  var timeline = Timeline {
    prices,
    uses: List.filled(size, 0),
    unused_before: List.filled(size + 1, Cost {}),
  }

  timeline.add_up_from(0)
  timeline
}

fn Timeline.add_up_from(edit self, start: Int) {
  var total = @unused_before[start]
  for hour in start..@prices.size {
    if @uses[hour] == 0 {
      total = total.plus(Cost { watt_hours: @prices[hour], hours: 1 })
    }

    @unused_before[hour + 1] = total
  }
}

// A booking may have begun already, so any part of the span that's off the timeline is left out.
fn Timeline.change_uses(edit self, span: Span, change: Int) {
  (start, end) = (max(span.start, 0), min(span.end, @uses.size))
  if start >= end { return }
  for hour in start..end { @uses[hour] += change }
  @add_up_from(start)
}

fn Timeline.unused_in(self, span: Span) -> Cost {
  (before, through) = (@unused_before[span.start], @unused_before[span.end])
  Cost { watt_hours: through.watt_hours - before.watt_hours, hours: through.hours - before.hours }
}

// The hours that one crew is busy in.
pub type Diary { busy: Timeline }

pub fn Diary.hold(edit self, span: Span) { @busy.change_uses(span, 1) }

// Takes back one `hold`.
pub fn Diary.free(edit self, span: Span) { @busy.change_uses(span, -1) }

pub fn Diary.is_free(self, span: Span) -> Bool {
  @busy.unused_in(span).hours == span.end - span.start
}

pub type Board { pub readonly hours: Size, turbines: List<Timeline>, pub crews: List<Diary> }

// `prices[turbine][hour]` is the watt-hours that stopping it then would lose.
pub fn Board.new(hours: Size, prices: [List<Int>], crew_count: Size) -> Board {
  require prices.all(row => row.size == hours)

  Board {
    hours,
    turbines: prices.map(row => Timeline(row)),
    crews: List.filled(crew_count, Diary { busy: Timeline(List.filled(hours, 0)) }),
  }
}

pub fn Board.stop_turbine(edit self, turbine: Size, span: Span) {
  @turbines[turbine].change_uses(span, 1)
}

// Takes back one `stop_turbine`.
pub fn Board.restart_turbine(edit self, turbine: Size, span: Span) {
  @turbines[turbine].change_uses(span, -1)
}

// Hours in which the turbine is stopped anyway add nothing.
pub fn Board.added_cost(self, turbine: Size, span: Span) -> Cost {
  @turbines[turbine].unused_in(span)
}

test "an hour costs nothing while any job stops the turbine in it" {
  var board = Board(4, [[1, 20, 300, 4000]], 1)
  (all, middle) = (Span { start: 0, end: 4 }, Span { start: 1, end: 3 })
  board.stop_turbine(0, Span { start: -5, end: 2 })
  board.stop_turbine(0, middle)
  board.crews[0].hold(middle)
  expect board.added_cost(0, all) == Cost { watt_hours: 4000, hours: 1 }
  expect not board.crews[0].is_free(all) and board.crews[0].is_free(Span { start: 3, end: 4 })

  board.restart_turbine(0, middle)
  board.crews[0].free(middle)
  expect board.added_cost(0, all) == Cost { watt_hours: 4300, hours: 2 }
  expect board.crews[0].is_free(all)
}
