// Says what a forecast needs, and which inputs will do.

import ./inputs { Input, Source, Span }
import ./rules

// How much the age of a source's inputs matters.
pub data Weighting {
  // How old an input normally is at the starting hour. An older one is a substitute.
  normal_age: Duration,
  // How many minutes of waiting or computing it's worth to get an input that's an hour newer.
  minutes_per_hour: u16,
}

// A tide gauge or a river. A run uses its readings if there are any, but can do without.
pub data Station {
  source: Source,
  weighting: Weighting,
  // Readings that are older than this at the starting hour aren't used.
  max_age: Duration,
}

pub data Sources { sea_state: Weighting, wind: Weighting, stations: List<Station> }
  where stations.size <= max_stations

// There are no more numbers for gauges and rivers than this. It keeps a sum of costs in an i128.
const max_stations = 1 << 33
pub const max_needs = 1 + Int(u16.max_value()) + max_stations

// Each case that holds a number gives the position of a station.
pub type BadSources =
  | negative_age         // The normal age of the sea state or the wind is negative.
  | not_a_station(Size)  // Its source isn't a gauge or a river.
  | repeated_station(Size)
  | bad_station_ages(Size)  // Its normal age has to be from 0 to less than its `max_age`.

pub fn Sources.problem(self) -> BadSources? {
  // No source can have two normal ages.
  claim if result is none {
    every i, station in @stations {
      station.source is :gauge(_) | :river(_)
        and every other in @stations[..i] { other.source != station.source }
    }
  }

  if @sea_state.normal_age < 0s or @wind.normal_age < 0s { return :negative_age }

  for index, station in @stations {
    if station.source is :sea_state | :wind { return :not_a_station(index) }
    if @stations[..index].any(other => other.source == station.source) {
      return :repeated_station(index)
    }

    if not 0s <= station.weighting.normal_age < station.max_age { return :bad_station_ages(index) }
  }

  none
}

pub fn Sources.has(self, source: Source) -> Bool {
  source is :sea_state | :wind or @stations.any(station => station.source == source)
}

// How many needs share a source's weight.
pub type Shares = u16 where it >= 1

// One place in a run that an input fills: the sea state, an hour of wind, or a station.
pub data Need {
  source: Source,
  // An hour, for wind. For other sources, just the moment at which the forecast starts.
  span: Span,
  // An input from before this is a substitute.
  wanted_as_of: Moment,
  // An input from before this is useless. In a plan, only a station has such a limit. An outlook
  // also gives one if a requested rerun is blocked because its files are too old.
  oldest_as_of: Moment?,
  // The source's weight, which is divided evenly among its `shares` needs.
  minutes_per_hour: u16,
  shares: Shares,
}

// Lists the needs of the forecast that begins at `start`: the sea state, the wind hour by hour, and
// then the stations.
pub fn Sources.needs(self, start: Moment, span_hours: u16) -> List<Need> {
  claim result.size <= max_needs
  claim asks_for(result, :sea_state, start)
  claim every moment: Moment {
    if span_hours > 0 and start <= moment <= start + 1h * span_hours {
      asks_for(result, :wind, moment)
    }
  }

  claim spans(result[0], start, start) and result[0].source is :sea_state
  claim result.size > span_hours and every hour in 0..Int(span_hours) {
    result[1 + hour].source is :wind
      and spans(result[1 + hour], start + 1h * hour, start + 1h * (hour + 1))
  }

  // Only the wind has several needs.
  claim if @problem() is none {
    every need in result {
      every other in result {
        if need.source == other.source { need.source is :wind or need == other }
      }
    }
  }

  // No more is asked of the sea state and the wind than that, and any age will do.
  claim if @problem() is none {
    every need in result {
      (if need.source is :sea_state { spans(need, start, start) })
        and (if need.source is :wind {
          any hour in 0..Int(span_hours) { spans(need, start + 1h * hour, start + 1h * (hour + 1)) }
        })
    }
  }

  // What counts as a substitute comes from the settings, and no station is overlooked.
  claim every need in result {
    wants(need, :sea_state, start - @sea_state.normal_age)
      or wants(need, :wind, start - @wind.normal_age)
      or any station in @stations {
        wants(need, station.source, start - station.weighting.normal_age)
      }
  }

  claim every station in @stations {
    any need in result {
      wants(need, station.source, start - station.weighting.normal_age)
        and need.span.from == start
        and need.oldest_as_of == start - station.max_age
    }
  }

  instant = Span { from: start, to: start }
  var needs: List<Need> = [@sea_state.need(:sea_state, start, instant)]
  for hour in 0..Int(span_hours) {
    span = Span { from: start + 1h * hour, to: start + 1h * (hour + 1) }
    needs.push(@wind.need(:wind, start, span, shares: span_hours))
  }

  needs + @stations.map(station => Need {
    ..station.weighting.need(station.source, start, instant),
    oldest_as_of: start - station.max_age,
  })
}

spec fn asks_for(needs: [Need], source: Source, moment: Moment) -> Bool {
  any need in needs {
    need.source == source and need.span.from <= moment <= need.span.to
  }
}

spec fn spans(need: Need, from: Moment, to: Moment) -> Bool {
  need.span.from == from and need.span.to == to and need.oldest_as_of is none
}

spec fn wants(need: Need, source: Source, as_of: Moment) -> Bool {
  need.source == source and need.wanted_as_of == as_of
}

fn Weighting.need(self, source: Source, start: Moment, span: Span, shares: Shares = 1) -> Need {
  Need {
    source,
    span,
    wanted_as_of: start - @normal_age,
    oldest_as_of: none,
    minutes_per_hour: @minutes_per_hour,
    shares,
  }
}

pub fn Need.is_essential(self) -> Bool { @source is :sea_state | :wind }

pub fn Need.accepts(self, input: Input) -> Bool {
  claim result == rules.will_do(self, input)

  if input.source != @source { return false }
  if @oldest_as_of is some(oldest) and input.as_of < oldest { return false }

  // A station's readings may stop short of the starting hour, but mustn't all come after it.
  if @is_essential() { input.covers.contains(@span) } else { input.covers.from <= @span.from }
}

// Returns the newest input that will do. Of equally new ones it takes the last, which may be a
// correction of the others.
pub fn Need.newest(self, inputs: [Input]) -> Input? {
  claim if result is some(chosen) { inputs.has(chosen) and @accepts(chosen) }
  claim every input in inputs {
    if @accepts(input) { result is some(chosen) and input.as_of <= chosen.as_of }
  }

  claim rules.is_best(result, self, inputs)

  var newest: Input? = none
  for input in inputs {
    if not @accepts(input) or (newest is some(best) and input.as_of < best.as_of) { continue }
    newest = input
  }

  newest
}
