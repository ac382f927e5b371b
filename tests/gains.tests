// Shows that nothing is lost to rounding when inputs are weighed against time.

import /helpers { at, wind }
import /needs { Sources, Weighting }
import ./overlapping {
  finishes, is_settled, midnight, overlapping_day, sea_state_from, starts_with,
}
import /surge { Decider }
import /timetable { Timetable }

// Six hours of wind are worth just a run.
fn with_old_wind(span_hours: u16) -> Decider {
  sources = Sources {
    sea_state: Weighting { normal_age: 6h, minutes_per_hour: 0 },
    wind: Weighting { normal_age: 0h, minutes_per_hour: 10 },
    stations: [],
  }

  var decider = Decider.new(Timetable { ..overlapping_day(), span_hours, run_time: 1h }, sources, 1)
  for file in [sea_state_from(0h), wind(1, -6h, 240h)] { decider.input_arrived(file, at(0h)) }
  decider
}

test "a wait of an hour ends on the hour" {
  var decider = with_old_wind(each(48, 66, 78, 84, 168))
  expect midnight(decider.decide(at(0h))) == :waiting(at(1h))
}

test "a gain of exactly a run causes a rerun, and a hair less doesn't" {
  var decider = with_old_wind(each(48, 66, 78, 84, 168))
  _ = decider.decide(at(1h))
  expect is_settled(finishes(edit decider, 1, now: 2h))

  decider.input_arrived(wind(2, -1us, 240h), at(3h))
  expect is_settled(decider.decide(at(3h)))
  decider.input_arrived(wind(3, 0h, 240h), at(3h))
  expect starts_with(decider.decide(at(3h)), 2, [wind(3, 0h, 240h)])
}
