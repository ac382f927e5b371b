// Shows that a decider that's told of the editions carries on where the last one left off.

import /helpers {
  at, coast, corrected_wind, decider_with, files, gauge, is_settled, midnight, overlapping,
  overlapping_day, report, sea_state_from, starts_with, wind_alone, wind_of,
}
import /inputs { Input }
import /needs { Sources }
import /orders { RunId }
import /surge { Decider }

fn with_a_gauge(files: [Input], first_run: RunId = 1) -> Decider {
  sources = Sources { ..wind_alone(), stations: [coast().stations[0]] }
  decider_with(files, overlapping_day(), sources, first_run)
}

test "after a restart, corrected wind replaces a requested edition from older wind" {
  kept = [sea_state_from(0h), wind_of(-6h), gauge(1, 0h)]
  var decider = with_a_gauge(kept)
  decider.input_arrived(wind_of(0h), at(0h))
  expect starts_with(decider.decide(at(0h)), 1, [wind_of(0h), gauge(1, 0h)])
  first = decider.run_finished(1) else panic("it wasn't published")

  readings = gauge(2, 1h + 50m)
  decider.input_arrived(readings, at(1h + 50m))
  decider.input_removed(wind_of(0h).id)
  decider.request_rerun(at(0h), at(2h))
  expect starts_with(decider.decide(at(2h)), 2, [wind_of(-6h), readings])
  second = decider.run_finished(2) else panic("it wasn't published")

  decider = with_a_gauge([], first_run: 3)
  for edition in [first, second] { decider.restore_published(at(0h), files(edition.plan)) }
  report(edit decider, kept, now: 2h + 50m)
  decider.input_arrived(readings, at(2h + 50m))
  expect is_settled(decider.decide(at(2h + 50m)))

  decider.input_arrived(corrected_wind(), at(3h))
  expect starts_with(decider.decide(at(3h)), 3, [corrected_wind(), readings])
}

test "after a restart without a station, its readings are neither missed nor protected" {
  kept = [sea_state_from(0h), wind_of(0h)]
  var decider = with_a_gauge([kept[0], kept[1], gauge(1, 0h)])
  expect starts_with(decider.decide(at(0h)), 1, [wind_of(0h), gauge(1, 0h)])
  edition = decider.run_finished(1) else panic("it wasn't published")

  decider = overlapping([], first_run: 10)
  decider.restore_published(at(0h), files(edition.plan))
  report(edit decider, kept, now: 2h)
  expect is_settled(decider.decide(at(2h)))

  decider.request_rerun(at(0h), at(2h))
  expect starts_with(decider.decide(at(2h)), 10, [wind_of(0h)])
  expect decider.run_finished(10) is some(publication) and publication.substitutes.is_empty()
}

test "a run that outlives the daemon isn't published" {
  kept = [sea_state_from(0h), wind_of(-6h)]
  var decider = overlapping(kept)
  expect starts_with(decider.decide(at(3h)), 1, [wind_of(-6h)])

  decider = overlapping([], first_run: 10)
  report(edit decider, kept, now: 3h + 40m)
  expect starts_with(decider.decide(at(3h + 40m)), 10, [wind_of(-6h)])
  expect decider.run_finished(1) is none

  decision = decider.decide(at(4h))
  expect midnight(decision) == :running(10) and decision.outlooks.last()?.is_overdue == true
}
