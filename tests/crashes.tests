// Follows the midnight forecast when the model crashes on its newest wind.

import random
import /helpers {
  at, corrected_wind, files, midnight, orders_in, overlapping, retries, sea_state_from, span,
  starts_with, wind_arrives, wind_of,
}
import /inputs { Input }
import /orders { Run }
import /surge { Decider }

// Run 1 had wind of 23:00, and was given up for wind of 00:00. Runs 2 and 3 failed on that, and the
// pause lasts until 01:52.
fn failed_twice() -> Decider {
  var decider = overlapping([sea_state_from(0h)])
  expect wind_arrives(edit decider, -1h, now: 0h).wake_at == at(1h)
  expect starts_with(decider.decide(at(1h)), 1, [wind_of(-1h)])
  expect orders_in(wind_arrives(edit decider, 0h, now: 1h + 40m))
    == ["cancel 1: better_inputs", "start 2 for 00:00"]
  expect starts_with(retries(edit decider, 2, failed: 1h + 41m), 3, [wind_of(0h)])
  decider.run_failed(3, at(1h + 47m))
  expect midnight(decider.decide(at(1h + 47m))) == :waiting(at(1h + 52m))
  decider
}

test "after two failures, the forecast is published from older wind, and then rerun" {
  var decider = failed_twice()
  expect starts_with(decider.decide(at(1h + 52m)), 4, [wind_of(-1h)])
  expect decider.decide(at(1h + 53m)).orders.is_empty()
  expect decider.run_finished(4) is some(publication)
    and publication.substitutes.map(substitute => substitute.used) == [wind_of(-1h)]
  expect starts_with(decider.decide(at(2h + 37m)), 5, [wind_of(0h)])
}

test "if the older wind fails too, the two take turns" {
  var decider = failed_twice()
  expect starts_with(decider.decide(at(1h + 52m)), 4, [wind_of(-1h)])
  expect starts_with(retries(edit decider, 4, failed: 1h + 53m), 5, [wind_of(0h)])
  expect starts_with(retries(edit decider, 5, failed: 1h + 59m), 6, [wind_of(-1h)])
}

test "a correction isn't set aside with the wind that failed" {
  var decider = failed_twice()
  decider.input_arrived(corrected_wind(), at(1h + 50m))
  expect starts_with(decider.decide(at(1h + 52m)), 4, [corrected_wind()])
}

test "the wind that failed is tried again if there's no other" {
  var decider = failed_twice()
  decider.input_removed(wind_of(-1h).id)
  expect starts_with(decider.decide(at(1h + 52m)), 4, [wind_of(0h)])
}

test "a run isn't given up for the wind that failed, even once its own is removed" {
  var decider = failed_twice()
  expect starts_with(decider.decide(at(1h + 52m)), 4, [wind_of(-1h)])
  decider.input_removed(wind_of(-1h).id)
  expect decider.decide(at(1h + 53m)).orders.is_empty()
}

test "a run starts over for other wind, and still does without the wind that failed" {
  var decider = failed_twice()
  expect starts_with(decider.decide(at(1h + 52m)), 4, [wind_of(-1h)])
  expect wind_arrives(edit decider, -10m, now: 2h).orders is [:cancel(_), :start(run)]
    and files(run.plan)[1..] == [wind_of(-10m)]
}

test "a run that had to take the wind that failed starts over as usual" {
  var decider = failed_twice()
  decider.input_removed(wind_of(-1h).id)
  expect starts_with(decider.decide(at(1h + 52m)), 4, [wind_of(0h)])
  expect wind_arrives(edit decider, 1h, now: 2h).orders is [:cancel(_), :start(run)]
    and files(run.plan)[1..] == [wind_of(0h), wind_of(1h)]
}

test "a retry doesn't wait for better wind than the older wind that it gets" {
  var decider = failed_twice()
  decider.input_removed(wind_of(-1h).id)
  decider.input_arrived(wind_of(-6h), at(1h + 50m))
  expect starts_with(decider.decide(at(1h + 52m)), 4, [wind_of(-6h)])
}

test "a stuck run or a repeated report doesn't count as a failure" {
  var decider = failed_twice()
  decider.run_failed(3, at(1h + 48m))
  expect starts_with(decider.decide(at(1h + 52m)), 4, [wind_of(-1h)])
  expect decider.decide(at(3h + 52m)).orders is [:cancel(_), :start(run)]
    and files(run.plan)[1..] == [wind_of(-1h)]
}

test "a file that's reported again stays aside, but not another that's given its id" {
  var decider = failed_twice()
  (again, used) = each((wind_of(0h), wind_of(-1h)), (wind_of(-1us), wind_of(-1us)))
  expect again.id == wind_of(0h).id
  decider.input_removed(again.id)
  decider.input_arrived(again, at(1h + 50m))
  expect starts_with(decider.decide(at(1h + 52m)), 4, [used])
}

test "other forecasts still get the wind that's set aside" {
  var decider = failed_twice()
  expect decider.decide(at(9h)).orders is [:start(first), :start(second)]
    and files(first.plan)[1..] == [wind_of(-1h)]
    and files(second.plan)[1..] == [wind_of(0h)]
}

test "a rerun keeps its wind however often it fails" {
  var decider = failed_twice()
  decider.restore_published(at(0h), [sea_state_from(0h), wind_of(-6h)])
  expect starts_with(decider.decide(at(1h + 52m)), 4, [wind_of(0h)])
  expect starts_with(retries(edit decider, 4, failed: 2h), 5, [wind_of(0h)])
  expect starts_with(retries(edit decider, 5, failed: 2h + 10m), 6, [wind_of(0h)])
}

test "equally new wind files are set aside together" {
  halves = [
    Input { ..wind_of(0h), id: 1, covers: span(0h, 24h) },
    Input { ..wind_of(0h), id: 2, covers: span(24h, 72h) },
  ]

  var decider = overlapping([sea_state_from(0h), wind_of(-1h), halves[0], halves[1]])
  expect starts_with(decider.decide(at(0h)), 1, halves)
  expect starts_with(retries(edit decider, 1, failed: 1m), 2, halves)
  expect starts_with(retries(edit decider, 2, failed: 7m), 3, [wind_of(-1h)])
}

test "a displaced run doesn't count as a failure, even if it's reported as one" {
  var decider = overlapping([sea_state_from(0h), wind_of(-1h), wind_of(0h)])
  expect starts_with(decider.decide(at(0h)), 1, [wind_of(0h)])
  expect starts_with(retries(edit decider, 1, failed: 1m), 2, [wind_of(0h)])
  decider.set_computers(0)
  expect orders_in(decider.decide(at(10m))) == ["cancel 2: displaced"]
  decider.run_failed(2, at(10m))

  decider.set_computers(1)
  expect starts_with(decider.decide(at(11m)), 3, [wind_of(0h)])
  expect starts_with(retries(edit decider, 3, failed: 12m), 4, [wind_of(-1h)])
}

// The weather run of 00:00, in up to three files, which may leave some hours to older wind.
fn any_bad_wind(edit rng: random.Rng) -> List<Input> {
  var pieces = List<Input>(), from = 1h * rng.below(12)
  for id in 0..1 + rng.below(3) {
    to = from + 1h * (1 + rng.below(30))
    pieces.push(Input { ..wind_of(0h), id: u64(3000 + id), covers: span(from, to) })
    from = to
  }

  pieces
}

test "whenever bad wind comes, and whatever else fails, the forecast gets out" (seed: u64) {
  var rng = random.new(seed), decider = overlapping([sea_state_from(0h)])
  decider.input_arrived(wind_of(-10m * (1 + rng.below(36))), at(0h))
  bad = any_bad_wind(edit rng)
  arrives = rng.below(180)

  // A mishap is a failure that has nothing to do with the wind.
  var running: Run? = none, crashes = 0, mishaps = 0
  for minute in 0..360 {
    now = at(1m * minute)
    if minute == arrives {
      for file in bad { decider.input_arrived(file, now) }
    }

    if running is some(run) {
      is_doomed = files(run.plan).any(file => bad.has(file))
      has_mishap = not is_doomed and mishaps < 2 and rng.below(60) == 0
      if has_mishap or (is_doomed and (rng.below(3) == 0 or now - run.began == 10m)) {
        if has_mishap { mishaps += 1 } else { crashes += 1 }
        expect crashes <= 2 + mishaps
        decider.run_failed(run.id, now)
        running = none
      } else if now - run.began == 45m {
        expect decider.run_finished(run.id) is not none
        return
      }
    }

    if decider.decide(now).orders.last() is some(:start(run)) { running = run }
  }

  panic("nothing was published")
}
