// The random daemon's settings, and the times that follow from them.

import /inputs { Source }
import /needs { Sources, Station, Weighting }
import /timetable { Timetable }

pub const span_hours = 12
pub const open_for = 9h           // That's long enough for forecasts to overlap.
pub const last_launch_after = 3h  // Whatever a run takes.
pub const margin = 15m
pub const run_limit = 90m
pub const retry_after = 5m

pub fn last_launch(start: Moment) -> Moment { start + last_launch_after }

pub fn last_chance(start: Moment) -> Moment { last_launch(start) + margin }

pub fn closing_time(start: Moment) -> Moment { start + open_for }

// The settings that differ from one test to the next.
pub data Pace {
  // The time between starting hours.
  gap: Duration,
  run_time: Duration,
}

pub fn Pace.due(self, start: Moment) -> Moment { last_chance(start) + @run_time }

pub fn Pace.timetable(self) -> Timetable {
  Timetable {
    start_hours: List.filled_by(24h / @gap, index => @gap * index / 1h),
    span_hours,
    due_after: last_launch_after + margin + @run_time,
    open_for,
    run_time: @run_time,
    margin,
    run_limit,
    retry_after,
  }
}

pub table normal_age(source: Source) -> Duration {
  :sea_state => 6h
  :river(_)  => 12h
  :gauge(2)  => 4h
  else       => 0h
}

pub table minutes_per_hour(source: Source) -> u16 {
  :wind     => 60
  :river(1) => 1
  :river(2) => 2
  :gauge(2) => 7
  else      => 10
}

pub table max_age(station: Source) -> Duration {
  :river(_) => 48h
  else      => 6h
}

pub const stations: List<Source> = [:gauge(1), :river(1), :gauge(2), :river(2)]

pub fn sources() -> Sources {
  Sources {
    sea_state: weighting(:sea_state),
    wind: weighting(:wind),
    stations: stations.map(source => Station {
      source,
      weighting: weighting(source),
      max_age: max_age(source),
    }),
  }
}

fn weighting(source: Source) -> Weighting {
  Weighting { normal_age: normal_age(source), minutes_per_hour: minutes_per_hour(source) }
}
