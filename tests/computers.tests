// Follows forecasts that have to share computers. Each is open for twelve hours, so they overlap.

import /helpers {
  activities, at, decider_with, finishes, orders_in, overlapping, overlapping_day,
  published_at_midnight, sea_state_from, started, wind_alone, wind_arrives, wind_of,
}
import /timetable { Timetable }

test "a new forecast goes ahead of a rerun, which starts when the computer is free" {
  var decider = published_at_midnight()
  var decision = wind_arrives(edit decider, 6h, now: 8h + 30m)
  expect orders_in(decision) == ["start 1 for 06:00"]
  expect activities(decision) == [:queued(1), :running(1)]

  decision = finishes(edit decider, 1, now: 9h + 15m)
  expect orders_in(decision) == ["start 2 for 00:00"]
  expect activities(decision) == [:running(2), :settled]
}

test "with computers enough, or no number given, runs start in order of period" {
  computers: u32? = each(2, u32.max_value(), none)
  var decider = published_at_midnight(computers)
  expect orders_in(wind_arrives(edit decider, 6h, now: 8h + 30m))
    == ["start 1 for 00:00", "start 2 for 06:00"]
}

test "a run that starts over keeps its computer" {
  var decider = published_at_midnight()
  _ = wind_arrives(edit decider, 6h, now: 8h + 30m)
  decision = wind_arrives(edit decider, 7h, now: 8h + 40m)
  expect orders_in(decision) == ["cancel 1: better_inputs", "start 2 for 06:00"]
  expect activities(decision) == [:queued(1), :running(2)]
}

test "the number of computers may fall to none, and rise again" {
  var decider = published_at_midnight(computers: 2)
  _ = wind_arrives(edit decider, 6h, now: 8h + 30m)
  decider.set_computers(1)
  expect orders_in(decider.decide(at(8h + 40m))) == ["cancel 1: displaced"]

  decider.set_computers(0)
  decision = decider.decide(at(8h + 50m))
  expect orders_in(decision) == ["cancel 2: displaced"]
  expect activities(decision) == [:queued(2), :queued(1)] and decision.wake_at == at(9h)

  decider.set_computers(2)
  expect orders_in(decider.decide(at(8h + 55m))) == ["start 3 for 00:00", "start 4 for 06:00"]
}

test "a new number only takes effect at the next decision" {
  var decider = published_at_midnight(computers: 2)
  _ = wind_arrives(edit decider, 6h, now: 8h + 30m)
  decider.set_computers(0)
  expect decider.run_finished(1) is not none
  decider.set_computers(1)
  expect decider.decide(at(8h + 40m)).orders.is_empty()
}

test "an urgent forecast waits for an urgent run, and takes its place once that's stuck" {
  timetable = Timetable { ..overlapping_day(), start_hours: [0, 1] }
  var decider = decider_with([sea_state_from(0h), wind_of(-6h)], timetable, wind_alone())
  decider.set_computers(1)
  var decision = wind_arrives(edit decider, 1h, now: 2h + 50m)
  expect orders_in(decision) == ["start 1 for 00:00"]
  expect activities(decision) == [:running(1), :queued(1)]
  expect decider.decide(at(4h)).orders.is_empty()

  decision = decider.decide(at(4h + 50m))
  expect orders_in(decision) == ["cancel 1: overran", "start 2 for 01:00"]
  expect activities(decision) == [:queued(1), :running(2)] and decision.outlooks[0].is_overdue
}

test "a queued forecast gets the best files that there are when it starts" {
  var decider = published_at_midnight(computers: 0)
  _ = wind_arrives(edit decider, 6h, now: 8h + 30m)
  decider.input_removed(wind_of(6h).id)
  expect activities(decider.decide(at(8h + 35m))) == [:settled, :waiting(at(9h))]

  _ = wind_arrives(edit decider, 7h, now: 8h + 40m)
  decider.set_computers(1)
  expect started(decider.decide(at(8h + 45m))).plan.picks.last()?.input == wind_of(7h)
}

test "a run that would start over and is displaced is only displaced" {
  var decider = published_at_midnight(computers: 2)
  _ = wind_arrives(edit decider, 6h, now: 8h + 30m)
  decider.set_computers(1)
  expect orders_in(wind_arrives(edit decider, 7h, now: 8h + 40m))
    == ["cancel 1: displaced", "cancel 2: better_inputs", "start 3 for 06:00"]

  // Its count of the time that's lost by starting over begins again.
  decider.set_computers(0)
  expect orders_in(decider.decide(at(8h + 45m))) == ["cancel 3: displaced"]
  decider.set_computers(1)
  expect decider.decide(at(8h + 45m)).orders is [:start(run)] and run.discarded == 0s
}

test "a displaced forecast whose files have gone isn't queued" {
  var decider = published_at_midnight(computers: 2)
  _ = wind_arrives(edit decider, 6h, now: 8h + 30m)
  decider.input_removed(wind_of(6h).id)
  decider.set_computers(0)
  decision = decider.decide(at(8h + 40m))
  expect orders_in(decision) == ["cancel 1: displaced", "cancel 2: displaced"]
  expect activities(decision) == [:settled, :waiting(at(9h))]
}

test "a first run displaces a rerun, which then publishes nothing" {
  var decider = published_at_midnight()
  var decision = wind_arrives(edit decider, 3h, now: 8h + 40m)
  expect orders_in(decision) == ["start 1 for 00:00"]
  expect activities(decision) == [:running(1), :waiting(at(9h))] and decision.wake_at == at(9h)

  decision = decider.decide(at(9h))
  expect orders_in(decision) == ["cancel 1: displaced", "start 2 for 06:00"]
  expect activities(decision) == [:queued(1), :running(2)]
  expect decider.run_finished(1) is none

  // Nor does a report of its failure earn it a pause.
  decider.run_failed(1, at(9h))
  expect activities(decider.decide(at(9h))) == [:queued(1), :running(2)]
}

test "a forecast holds no computer during its pause" {
  var decider = published_at_midnight()
  _ = wind_arrives(edit decider, 6h, now: 8h + 30m)
  decider.run_failed(1, at(8h + 40m))
  decision = decider.decide(at(8h + 40m))
  expect orders_in(decision) == ["start 2 for 00:00"]
  expect activities(decision) == [:running(2), :waiting(at(8h + 45m))]
  expect orders_in(decider.decide(at(8h + 45m))) == ["cancel 2: displaced", "start 3 for 06:00"]
}

test "a run that's behind only gives way once the next forecast is urgent" {
  var decider = overlapping([sea_state_from(6h), wind_of(0h)])
  decider.set_computers(1)
  decider.input_arrived(sea_state_from(0h), at(8h + 40m))
  expect orders_in(decider.decide(at(8h + 40m))) == ["start 1 for 00:00"]

  var decision = wind_arrives(edit decider, 6h, now: 8h + 50m)
  expect decision.orders.is_empty() and decision.wake_at == at(9h)
  expect activities(decision) == [:running(1), :queued(1)]

  decision = decider.decide(at(9h))
  expect orders_in(decision) == ["cancel 1: displaced", "start 2 for 06:00"]
  expect activities(decision) == [:queued(1), :running(2)] and decision.outlooks[0].is_overdue
}

test "the latest rerun goes first, and a closed forecast's run holds its computer" {
  var decider = published_at_midnight()
  _ = wind_arrives(edit decider, 6h, now: 8h + 30m)
  _ = finishes(edit decider, 1, now: 9h + 15m)
  _ = finishes(edit decider, 2, now: 10h)
  var decision = wind_arrives(edit decider, 9h, now: 11h)
  expect orders_in(decision) == ["start 3 for 06:00"]
  expect activities(decision) == [:queued(1), :running(3)]
  expect orders_in(finishes(edit decider, 3, now: 11h + 45m)) == ["start 4 for 00:00"]
  expect decider.decide(at(12h)).orders.is_empty()

  decision = wind_arrives(edit decider, 12h, now: 12h + 10m)
  expect orders_in(decision) == ["cancel 4: displaced", "start 5 for 12:00"]
  expect decision.outlooks.map(outlook => outlook.period.from) == [at(6h), at(12h)]
  expect activities(decision) == [:queued(1), :running(5)]
}

test "starting over doesn't look ahead to the queue" {
  slow = Timetable { ..overlapping_day(), start_hours: [0, 1], run_time: 90m }
  var decider = decider_with([sea_state_from(0h), wind_of(-1h)], slow, wind_alone())
  decider.set_computers(1)
  expect orders_in(decider.decide(at(1h))) == ["start 1 for 00:00"]

  // The new run will end at 03:45, and the last chance of the 01:00 forecast is at 03:30.
  decision = wind_arrives(edit decider, 1h, now: 2h + 15m)
  expect orders_in(decision) == ["cancel 1: better_inputs", "start 2 for 00:00"]
  expect activities(decision) == [:running(2), :queued(1)]
}
