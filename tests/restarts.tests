// Shows that a decider that's told of the editions carries on where the last one left off.

import /helpers { at, coast, gauge }
import /needs { Sources, Weighting }
import ./overlapping {
  corrected_wind, files, is_settled, midnight, new_decider, overlapping_day, sea_state_from,
  starts_with, wind_of,
}
import /surge { Decider }

fn with_a_gauge(first_run: u64) -> Decider {
  sources = Sources {
    ..coast(),
    sea_state: Weighting { normal_age: 6h, minutes_per_hour: 0 },
    stations: [coast().stations[0]],
  }

  Decider.new(overlapping_day(), sources, first_run)
}

test "after a restart, corrected wind replaces a requested edition from older wind" {
  var decider = with_a_gauge(first_run: 1)
  kept = [sea_state_from(0h), wind_of(-6h), gauge(1, 0h)]
  for file in kept { decider.input_arrived(file, at(0h)) }
  decider.input_arrived(wind_of(0h), at(0h))
  expect starts_with(decider.decide(at(0h)), 1, [wind_of(0h), gauge(1, 0h)])
  first = decider.run_finished(1) else panic("it wasn't published")

  readings = gauge(2, 1h + 50m)
  decider.input_arrived(readings, at(1h + 50m))
  decider.input_removed(wind_of(0h).id)
  decider.request_rerun(at(0h), at(2h))
  expect starts_with(decider.decide(at(2h)), 2, [wind_of(-6h), readings])
  second = decider.run_finished(2) else panic("it wasn't published")

  decider = with_a_gauge(first_run: 3)
  for edition in [first, second] { decider.restore_published(at(0h), files(edition.plan)) }
  for file in kept { decider.input_arrived(file, at(2h + 50m)) }
  decider.input_arrived(readings, at(2h + 50m))
  expect is_settled(decider.decide(at(2h + 50m)))

  decider.input_arrived(corrected_wind(), at(3h))
  expect starts_with(decider.decide(at(3h)), 3, [corrected_wind(), readings])
}

test "after a restart without a station, its readings are neither missed nor protected" {
  var decider = with_a_gauge(first_run: 1)
  kept = [sea_state_from(0h), wind_of(0h)]
  for file in [kept[0], kept[1], gauge(1, 0h)] { decider.input_arrived(file, at(0h)) }
  expect starts_with(decider.decide(at(0h)), 1, [wind_of(0h), gauge(1, 0h)])
  edition = decider.run_finished(1) else panic("it wasn't published")

  decider = new_decider(none, first_run: 10)
  decider.restore_published(at(0h), files(edition.plan))
  for file in kept { decider.input_arrived(file, at(2h)) }
  expect is_settled(decider.decide(at(2h)))

  decider.request_rerun(at(0h), at(2h))
  expect starts_with(decider.decide(at(2h)), 10, [wind_of(0h)])
  expect decider.run_finished(10) is some(publication) and publication.substitutes.is_empty()
}

test "a run that outlives the daemon isn't published" {
  kept = [sea_state_from(0h), wind_of(-6h)]
  var decider = new_decider(none)
  for file in kept { decider.input_arrived(file, at(0h)) }
  expect starts_with(decider.decide(at(3h)), 1, [wind_of(-6h)])

  decider = new_decider(none, first_run: 10)
  for file in kept { decider.input_arrived(file, at(3h + 40m)) }
  expect starts_with(decider.decide(at(3h + 40m)), 10, [wind_of(-6h)])
  expect decider.run_finished(1) is none

  decision = decider.decide(at(4h))
  expect midnight(decision) == :running(10) and decision.outlooks.last()?.is_overdue == true
}
