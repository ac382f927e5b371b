import ./inputs { Input, InputId, Span }
import ./needs { Sources, Station, Weighting }
import ./timetable { Timetable }

// Returns a time on the day of the tests, 8 January 2027.
pub fn at(since_midnight: Duration) -> Moment {
  Moment.from_seconds(1_799_366_400) + since_midnight
}

// The midnight forecast is due at 04:00, so its last launch is at 03:00.
pub fn four_a_day() -> Timetable {
  Timetable {
    start_hours: [0, 6, 12, 18],
    span_hours: 12,
    due_after: 4h,
    open_for: 6h,
    run_time: 45m,
    margin: 15m,
    run_limit: 90m,
    retry_after: 5m,
  }
}

pub fn coast() -> Sources {
  Sources {
    sea_state: Weighting { normal_age: 6h, minutes_per_hour: 10 },
    wind: Weighting { normal_age: 0h, minutes_per_hour: 60 },
    stations: [
      Station {
        source: :gauge(1),
        weighting: Weighting { normal_age: 0h, minutes_per_hour: 10 },
        max_age: 6h,
      },
      Station {
        source: :river(1),
        weighting: Weighting { normal_age: 12h, minutes_per_hour: 1 },
        max_age: 48h,
      },
    ],
  }
}

pub fn span(from: Duration, to: Duration) -> Span { Span { from: at(from), to: at(to) } }

pub fn sea_state(id: InputId, as_of: Duration) -> Input {
  Input { id, source: :sea_state, as_of: at(as_of), covers: span(as_of + 1h, as_of + 12h) }
}

pub fn wind(id: InputId, as_of: Duration, lasts: Duration = 24h) -> Input {
  Input { id, source: :wind, as_of: at(as_of), covers: span(as_of, as_of + lasts) }
}

pub fn gauge(id: InputId, as_of: Duration) -> Input {
  Input { id, source: :gauge(1), as_of: at(as_of), covers: span(as_of - 24h, as_of) }
}

pub fn river(id: InputId, as_of: Duration) -> Input {
  Input { ..gauge(id, as_of), source: :river(1) }
}
