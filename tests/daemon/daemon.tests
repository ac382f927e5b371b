// Drives the library from a daemon that has bad luck at random. Each job has a file:
// - events.tests draws what happens, and ledger.tests keeps the daemon's own records of it.
// - expected.tests works out the right answer from those, with the plain versions in model.tests
//   and rota.tests, and checks.tests holds the library to it.
// - coverage.tests notes which situations were reached.

import ./coverage { Coverage }
import ./events { live_through }

test "the rules hold whatever arrives, vanishes or fails" (seed: u64) {
  _ = live_through(seed, 150)
}

test "random days reach every kind of decision" {
  expect live_through(1, 5000).missed(:decision) == []
}

test "the rules hold while computers come and go" (seed: u64) {
  set_time_limit(120s)
  _ = live_through(seed, 100, gap: each(1h, 3h), is_limited: true)
}

test "random days reach every kind of shortage" {
  set_time_limit(120s)
  var reached = Coverage {}
  for seed in 0..8 {
    reached.add_all(live_through(u64(seed), 400, gap: 1h, is_limited: true))
  }

  expect reached.missed(:shortage) == []
}

test "random days set wind aside, with and without other wind enough" {
  set_time_limit(120s)
  var reached = Coverage {}
  for seed in 0..16 { reached.add_all(live_through(u64(seed), 150, gap: 1h)) }
  expect reached.missed(:wind_set_aside) == []
}

test "the rules hold when runs last longer than the gap between forecasts" (seed: u64) {
  set_time_limit(120s)
  _ = live_through(seed, 100, gap: 1h, is_limited: seed % 2 == 0, run_time: 70m)
}

test "random days cut a wait short for the next forecast" {
  set_time_limit(120s)
  expect List
    .filled_by(64, seed => u64(seed))
    .any(seed => live_through(seed, 100, gap: 1h, run_time: 70m).missed(:next_forecast) == [])
}

test "the rules hold while reruns are requested" (seed: u64) {
  set_time_limit(120s)
  _ = live_through(seed, 120, gap: 3h, is_limited: each(false, true), has_requests: true)
}

test "random days reach every outcome of a request" {
  set_time_limit(120s)
  var reached = Coverage {}
  for seed in 0..8 {
    is_limited = seed % 2 == 0
    reached.add_all(live_through(u64(seed), 600, gap: 3h, is_limited, has_requests: true))
  }

  expect reached.missed(:request) == []
}
