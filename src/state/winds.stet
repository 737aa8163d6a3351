// Reads the stored winds as a forecast, and replaces them.
part of state

// The wind that's stored for an hour.
pub spec fn State.stored_wind(self, hour: Hour) -> Wind? { @winds.row(hour) }

// The forecast has each of the period's stored winds under its own hour, and nothing else.
pub spec fn State.is_read_as(self, forecast: Forecast, start: Int, end: Int) -> Bool {
  (every hour: Hour {
    forecast.expected(hour) == if start <= hour < end { @stored_wind(hour) } else { none }
  }) and (forecast.winds.size == 0 or forecast.winds[forecast.winds.size - 1] is not none)
}

// Every hour of work has a stored wind, which isn't above the limit of its stage.
pub spec fn State.is_calm_for(self, stages: [Stage], starts: [Hour]) -> Bool {
  every index in 0..stages.size {
    every hour: Hour {
      if starts[index] <= hour < starts[index] + stages[index].hours {
        @stored_wind(hour) is some(wind) and wind <= stages[index].max_wind
      }
    }
  }
}

pub fn State.forecast_for(self, period: Span) -> Forecast {
  claim @is_read_as(result, period.start, period.end)

  var winds = List<Wind?>()
  rows = @winds.all().from(period.start).before(period.end).to_list()
  for at, (hour, wind) in rows {
    invariant winds.size == if at == 0 { 0 } else { rows[at - 1].0 + 1 - period.start }
    invariant every i in 0..winds.size { winds[i] == @stored_wind(period.start + i) }

    prove every gap in period.start + winds.size..hour { @stored_wind(gap) is none }
    winds.grow_to(hour - period.start, none)
    winds.push(wind)
  }

  prove every gap in period.start + winds.size..period.end { @stored_wind(gap) is none }
  Forecast { first: period.start, winds }
}

// Covers every hour that a booking can be workable in, including those of a stage that has begun.
pub fn State.forecast_around(self, now: Hour) -> Forecast {
  // The longest stage takes 744 hours, and a forecast reaches 744 past the current one.
  claim @is_read_as(result, now - 744, now + 745)

  @forecast_for(Span { start: now - longest_stage, end: now + 1 + horizon })
}

// A new forecast often begins at the next hour, so the current one keeps its wind unless it's given
// another. Hours that have ended don't change.
pub fn State.replace_forecast(edit self, winds: Map<Hour, Wind>, now: Hour) {
  claim every hour: Hour {
    @stored_wind(hour)
      == if hour > now or (hour == now and winds.has(hour)) {
        winds.get(hour)
      } else {
        (old self).stored_wind(hour)
      }
  }

  outdated = @winds.all().after(now).keys()
  for at, hour in outdated {
    invariant every other: Hour {
      @stored_wind(other)
        == if outdated[..at].has(other) { none } else { (old self).stored_wind(other) }
    }

    @winds.remove(hour)
  }

  for hour, wind in winds {
    invariant every other: Hour {
      @stored_wind(other)
        == if other >= now and winds.has(other) and not _rest.has(other) {
          winds.get(other)
        } else if other > now {
          none
        } else {
          (old self).stored_wind(other)
        }
    }

    if hour >= now { @winds.put(hour, wind) }
  }
}
