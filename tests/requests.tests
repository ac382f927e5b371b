// Follows the reruns that the daemon asks for.

import random
import /helpers {
  activities, asks, at, corrected_wind, files, finishes, is_settled, midnight, orders_in,
  overlapping, published_at_midnight, sea_state, sea_state_from, sea_state_reaching, span,
  starts_with, wind_arrives, wind_of,
}
import /inputs { Input }
import /orders { Run }
import /surge { Decider }

test "a correction is run and published once that's requested" {
  var decider = published_at_midnight(none)
  decider.input_arrived(corrected_wind(), at(2h))
  expect is_settled(decider.decide(at(2h)))
  expect starts_with(asks(edit decider, 2h + 10m), 1, [corrected_wind()])

  expect decider.run_finished(1) is some(publication)
    and files(publication.plan) == [sea_state_from(0h), corrected_wind()]
    and publication.substitutes.is_empty()
  expect is_settled(decider.decide(at(2h + 55m)))
}

test "one run answers all the requests before it, even with the same files" {
  var decider = published_at_midnight(none)
  decider.request_rerun(at(0h), at(2h))
  expect starts_with(asks(edit decider, 2h), 1, [wind_of(0h)])
  expect is_settled(finishes(edit decider, 1, now: 2h + 45m))
}

test "a request is refused unless its forecast is open, and published or running" {
  var decider = published_at_midnight(none)
  expect decider.request_rerun(at(6h), at(7h)) fails :unpublished
  for start in [3h, 12h] {
    expect decider.request_rerun(at(start), at(7h)) fails :not_open
  }

  expect decider.decide(at(7h)).orders.is_empty()

  expect decider.request_rerun(at(0h), at(each(12h, -1us))) fails :not_open
  expect is_settled(decider.decide(at(7h)))
}

test "a request is accepted from the starting hour until just before closing" {
  var decider = published_at_midnight(none)
  expect orders_in(asks(edit decider, each(0h, 12h - 1us))).has("start 1 for 00:00")
}

test "a request outlasts a failure" {
  var decider = published_at_midnight(none)
  decider.input_arrived(corrected_wind(), at(2h))
  _ = asks(edit decider, 2h + 10m)
  decider.run_failed(1, at(2h + 20m))
  decision = decider.decide(at(2h + 20m))
  expect decision.orders.is_empty() and decision.wake_at == at(2h + 25m)
  expect midnight(decision) == :waiting(at(2h + 25m))

  expect starts_with(decider.decide(at(2h + 25m)), 2, [corrected_wind()])
  expect is_settled(finishes(edit decider, 2, now: 3h + 10m))
}

test "a request outlasts a stuck run" {
  var decider = published_at_midnight(none)
  _ = asks(edit decider, 2h)
  expect orders_in(decider.decide(at(4h))) == ["cancel 1: overran", "start 2 for 00:00"]
  expect decider.run_finished(1) is none
  expect is_settled(finishes(edit decider, 2, now: 4h + 45m))
}

test "a requested rerun is displaced and queued like any other" {
  var decider = published_at_midnight(computers: 1)
  var decision = asks(edit decider, 8h + 40m)
  expect orders_in(decision) == ["start 1 for 00:00"]
  expect activities(decision) == [:running(1), :waiting(at(9h))]

  decision = decider.decide(at(9h))
  expect orders_in(decision) == ["cancel 1: displaced", "start 2 for 06:00"]
  expect activities(decision) == [:queued(1), :running(2)]
  expect orders_in(finishes(edit decider, 2, now: 9h + 45m)) == ["start 3 for 00:00"]
  expect is_settled(finishes(edit decider, 3, now: 10h + 30m))
}

test "a run that's under way carries on, and the requested one follows it" {
  var decider = published_at_midnight(none)
  expect starts_with(wind_arrives(edit decider, 3h, now: 4h), 1, [wind_of(0h), wind_of(3h)])
  expect asks(edit decider, 4h + 10m).orders.is_empty()
  expect starts_with(finishes(edit decider, 1, now: 4h + 45m), 2, [wind_of(0h), wind_of(3h)])
  expect is_settled(finishes(edit decider, 2, now: 5h + 30m))
}

test "a run that starts over after a request answers it" {
  var decider = published_at_midnight(none)
  _ = wind_arrives(edit decider, 3h, now: 4h)
  _ = asks(edit decider, 4h + 10m)
  expect orders_in(wind_arrives(edit decider, 4h, now: 4h + 20m))
    == ["cancel 1: better_inputs", "start 2 for 00:00"]
  expect is_settled(finishes(edit decider, 2, now: 5h + 5m))
}

test "a requested rerun is blocked until there are files enough" {
  var decider = published_at_midnight(none)
  decider.input_removed(wind_of(0h).id)
  decision = asks(edit decider, 2h)
  expect decision.orders.is_empty()
  expect midnight(decision) is some(:blocked(need))
    and need.source is :wind
    and need.span == span(0h, 1h)

  decider.input_arrived(corrected_wind(), at(2h + 30m))
  expect starts_with(decider.decide(at(2h + 30m)), 1, [corrected_wind()])
  expect is_settled(finishes(edit decider, 1, now: 3h + 15m))
}

test "a request during a requested run gets a run of its own" {
  var decider = published_at_midnight(none)
  expect starts_with(asks(edit decider, 2h), 1, [wind_of(0h)])
  expect asks(edit decider, 2h + 20m).orders.is_empty()
  expect starts_with(finishes(edit decider, 1, now: 2h + 45m), 2, [wind_of(0h)])
  expect is_settled(finishes(edit decider, 2, now: 3h + 30m))
}

test "a requested run may finish after closing, but none starts then" {
  var decider = published_at_midnight(none)
  _ = asks(edit decider, 11h + 30m)
  _ = asks(edit decider, 11h + 40m)
  expect finishes(edit decider, 1, now: 12h + 15m).orders.is_empty()
}

test "once a bad run's sea state is removed, the next forecast's request waits for the good one" {
  first_state = sea_state_reaching(0, 0h, 0h)
  bad_state = sea_state(1, 0h)
  var decider = overlapping([first_state, wind_of(0h)])
  expect starts_with(decider.decide(at(0h)), 1, [wind_of(0h)])
  expect is_settled(finishes(edit decider, 1, now: 45m))
  decider.input_arrived(bad_state, at(45m))
  expect decider.decide(at(9h)).orders is [:start(run)]
    and files(run.plan) == [bad_state, wind_of(0h)]
  expect is_settled(finishes(edit decider, 2, now: 9h + 45m))

  for file in [wind_of(0h), bad_state] { decider.input_removed(file.id) }
  decider.input_arrived(corrected_wind(), at(10h))
  decider.request_rerun(at(6h), at(10h))
  decision = asks(edit decider, 10h)
  expect starts_with(decision, 3, [corrected_wind()])
  expect activities(decision) is [_, :blocked(need)] and need.source is :sea_state

  expect decider.run_finished(3) is not none
  good_state = Input { ..bad_state, id: 2 }
  decider.input_arrived(good_state, at(10h + 45m))
  expect decider.decide(at(10h + 45m)).orders is [:start(rerun)]
    and rerun.plan.period.from == at(6h)
    and files(rerun.plan) == [good_state, corrected_wind()]
}

// The first run has wind of 00:00, which is corrected ten minutes later.
fn corrected_during_the_first_run() -> Decider {
  var decider = overlapping([sea_state_from(0h), wind_of(0h)])
  expect decider.request_rerun(at(0h), at(0h)) fails :unpublished
  expect starts_with(decider.decide(at(0h)), 1, [wind_of(0h)])

  decider.input_removed(wind_of(0h).id)
  decider.input_arrived(corrected_wind(), at(10m))
  expect asks(edit decider, 10m).orders.is_empty()
  decider
}

test "a request during the first run is answered once that's published" {
  var decider = corrected_during_the_first_run()
  expect starts_with(finishes(edit decider, 1, now: 45m), 2, [corrected_wind()])
  expect is_settled(finishes(edit decider, 2, now: 90m))
}

test "if the first run fails, its retry answers the request" {
  var decider = corrected_during_the_first_run()
  decider.run_failed(1, at(20m))
  expect midnight(decider.decide(at(20m))) == :waiting(at(25m))
  expect starts_with(decider.decide(at(25m)), 2, [corrected_wind()])
  expect is_settled(finishes(edit decider, 2, now: 70m))
}

test "a request is refused in a pause, though an earlier one stands" {
  var decider = corrected_during_the_first_run()
  decider.run_failed(1, at(20m))
  expect decider.request_rerun(at(0h), at(20m)) fails :unpublished
}

test "a request doesn't keep an unpublished forecast from waiting for better wind" {
  var decider = corrected_during_the_first_run()
  decider.run_failed(1, at(20m))
  decider.input_removed(corrected_wind().id)
  expect midnight(wind_arrives(edit decider, -1h, now: 25m)) == :waiting(at(1h))
}

test "whenever a correction comes with a request, the public ends up with it" (seed: u64) {
  var rng = random.new(seed)
  bad = wind_of(-10m * rng.below(7))
  correction = Input { ..bad, id: corrected_wind().id }
  var decider = overlapping([sea_state_from(0h), bad])
  corrected_at = at(5m * rng.below(24))

  var running: Run? = none, published = List<List<Input>>()
  for step in 0..72 {
    now = at(5m * step)
    if now == corrected_at {
      decider.input_removed(bad.id)
      decider.input_arrived(correction, now)
      decider.request_rerun(at(0h), now) catch :unpublished {}
    }

    if running is some(run) and now - run.began == 45m {
      publication = decider.run_finished(run.id) else panic("a run was ordered for nothing")
      published.push(files(publication.plan)[1..])
      running = none
    } else if running is some(run) and now < at(3h) and rng.below(12) == 0 {
      decider.run_failed(run.id, now)
      running = none
    }

    if decider.decide(now).orders is [:start(run)] { running = run }
  }

  expect published == [[correction]] or published == [[bad], [correction]]
}
