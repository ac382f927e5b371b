import ./helpers { at, four_a_day }

test "a forecast's times follow from its starting hour" {
  expect four_a_day().period(at(6h)) == Span { from: at(6h), to: at(18h) }
  expect four_a_day().due(at(6h)) == at(10h)
  expect four_a_day().last_chance(at(6h)) == at(9h + 15m)
  expect four_a_day().last_launch(at(6h)) == at(9h)
}

test "a forecast is open from its starting hour until just before it closes" {
  timetable = Timetable { ..four_a_day(), open_for: 8h }
  expect timetable.open_starts(at(-1us)) == [at(-6h)]
  expect timetable.open_starts(at(0h)) == [at(-6h), at(0h)]
  expect timetable.open_starts(at(2h - 1us)) == [at(-6h), at(0h)]
  expect timetable.open_starts(at(2h)) == [at(0h)]
}

test "starting hours may be uneven, unsorted and repeated" {
  timetable = Timetable { ..four_a_day(), start_hours: [23, 2, 23] }
  expect timetable.open_starts(at(3h)) == [at(-1h), at(2h)]
  expect timetable.open_starts(at(12h)).is_empty()
  expect timetable.next_start(at(2h - 1us)) == at(2h)
  expect timetable.next_start(at(2h)) == at(23h)
  expect timetable.next_start(at(23h)) == at(26h)
}

test "one forecast a day, with no time to spare, is a good timetable" {
  timetable = Timetable { ..four_a_day(), start_hours: [0], margin: 0s, due_after: 45m }
  expect timetable.problem() is none
  expect timetable.last_launch(at(0h)) == at(0h)
  expect timetable.next_start(at(0h)) == at(24h)
}

test "a timetable that can't be kept is refused" {
  good = four_a_day()
  expect good.problem() is none
  expect Timetable { ..good, start_hours: [] }.problem() == :bad_start_hours
  expect Timetable { ..good, start_hours: [0, each(-1, 24)] }.problem() == :bad_start_hours
  expect Timetable { ..good, run_time: 0s }.problem() == :bad_run_time
  expect Timetable { ..good, margin: -1us }.problem() == :bad_margin
  expect Timetable { ..good, run_limit: 1h }.problem() == :bad_run_limit
  expect Timetable { ..good, retry_after: 0s }.problem() == :bad_retry_after
  expect Timetable { ..good, due_after: 59m }.problem() == :due_too_soon
  expect Timetable { ..good, open_for: each(4h, 13h) }.problem() == :bad_open_for
  expect Timetable { ..good, span_hours: 0 }.problem() == :bad_open_for
}
