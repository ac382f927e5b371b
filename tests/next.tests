// Follows the midnight forecast while the next one needs its sea state.

import /helpers { at, span }
import /inputs { Input }
import ./overlapping {
  midnight, new_decider, orders_in, overlapping_day, sea_state_from, starts_with, wind_arrives,
  wind_of,
}
import /surge { Decider }
import /timetable { Timetable }

fn sea_state(id: u64, from: Duration, to: Duration) -> Input {
  Input { ..sea_state_from(0h), id, covers: span(from, to) }
}

// The last launches of the first two forecasts are at 02:15 and 03:15.
fn hourly(sea_state_reaches: Duration) -> Decider {
  start_hours = List.filled_by(24, hour => hour)
  var decider = new_decider(none, Timetable { ..overlapping_day(), start_hours, run_time: 90m })
  for file in [sea_state(1, 0h, sea_state_reaches), wind_of(-6h)] {
    decider.input_arrived(file, at(0h))
  }

  decider
}

test "a forecast neither waits nor starts over at the next one's expense" {
  var decider = hourly(sea_state_reaches: 0h)
  expect midnight(decider.decide(at(0h))) == :waiting(at(1h + 45m))
  expect decider.decide(at(1h)).wake_at == at(1h + 45m)
  expect starts_with(decider.decide(at(1h + 45m)), 1, [wind_of(-6h)])
  expect wind_arrives(edit decider, 0h, now: 2h + 10m).orders.is_empty()

  expect decider.run_finished(1) is not none
  decider.input_arrived(sea_state(2, 1h, 12h), at(3h + 15m))
  expect orders_in(decider.decide(at(3h + 15m))).first_items(2)
    == ["start 2 for 00:00", "start 3 for 01:00"]
}

test "a forecast waits until its own last launch if the next one has a sea state" {
  var decider = hourly(sea_state_reaches: 1h)
  expect midnight(decider.decide(at(0h))) == :waiting(at(2h + 15m))
}
