import ./timetable { Timetable }

// Returns a time on the day of the tests, 8 January 2027.
pub fn at(since_midnight: Duration) -> Moment {
  Moment.from_seconds(1_799_366_400) + since_midnight
}

// The midnight forecast is due at 04:00, so its last launch is at 03:00.
pub fn four_a_day() -> Timetable {
  Timetable {
    start_hours: [0, 6, 12, 18],
    span_hours: 12,
    due_after: 4h,
    open_for: 6h,
    run_time: 45m,
    margin: 15m,
  }
}
