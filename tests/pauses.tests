// Follows the pause after a failed run. The midnight forecast's last launch is at 03:00, and its
// last chance is at 03:15.

import random
import /helpers {
  at, coast, decider_with, four_a_day, orders_in, retries, sea_state, short_of_wind, started, waits,
  wind,
}
import /needs { Sources }
import /surge { Decider }
import /timetable { Timetable }

test "a failed run is tried again after a pause" {
  var decider = short_of_wind()
  expect orders_in(decider.decide(at(3h))) == ["start 1 for 00:00"]
  decider.run_failed(1, at(3h + 2m))
  decider.run_failed(1, at(3h + 4m))
  decision = decider.decide(at(3h + 4m))
  expect decision.orders.is_empty() and decision.wake_at == at(3h + 7m)
  expect orders_in(decider.decide(at(3h + 7m))) == ["start 2 for 00:00"]
  expect decider.run_finished(1) is none
}

test "a retry isn't promised for after the forecast has closed" {
  var decider = short_of_wind()
  expect orders_in(decider.decide(at(5h + 30m))) == ["start 1 for 00:00"]

  var sooner = copy decider
  sooner.run_failed(1, at(5h + 55m - 1us))
  expect sooner.decide(at(5h + 55m)).outlooks[0].activity == :waiting(at(6h - 1us))

  decider.run_failed(1, at(5h + 55m))
  expect decider.decide(at(5h + 55m)).outlooks[0].activity == :out_of_time
  expect decider.decide(at(6h)).orders.is_empty()
}

test "each period has its own pause" {
  var decider =
    decider_with([sea_state(1, -12h), wind(2, -6h)], Timetable { ..four_a_day(), open_for: 12h })
  expect orders_in(decider.decide(at(3h))) == ["start 1 for 18:00", "start 2 for 00:00"]
  decider.run_failed(1, at(3h + 1m))
  decider.run_failed(2, at(3h + 2m))
  expect decider.decide(at(3h + 6m - 1us)).orders.is_empty()
  expect started(decider.decide(at(3h + 6m))).plan.period.from == at(-6h)
  expect started(decider.decide(at(3h + 7m))).plan.period.from == at(0h)
}

test "a failed rerun pauses too, even if better inputs come meanwhile" {
  var decider = short_of_wind()
  expect orders_in(decider.decide(at(3h))) == ["start 1 for 00:00"]
  expect decider.run_finished(1) is not none
  decider.input_arrived(wind(5, -3h), at(4h))
  expect orders_in(decider.decide(at(4h))) == ["start 2 for 00:00"]

  decider.run_failed(2, at(4h + 1m))
  decision = decider.decide(at(4h + 1m))
  expect decision.orders.is_empty() and decision.wake_at == at(4h + 6m)
  decider.input_arrived(wind(6, 0h), at(4h + 2m))
  expect decider.decide(at(4h + 2m)).orders.is_empty()
  expect orders_in(decider.decide(at(4h + 6m))) == ["start 3 for 00:00"]
}

test "setting the clock back neither stretches a pause nor carries it past the last launch" {
  (set_back_to, retried) = each((2h + 58m, 3h), (3h + 1m, 3h + 6m))
  var decider = short_of_wind()
  expect orders_in(decider.decide(at(3h))) == ["start 1 for 00:00"]
  decider.run_failed(1, at(each(3h + 30m, 24h * 365)))
  expect decider.decide(at(set_back_to)).wake_at == at(retried)
  expect orders_in(decider.decide(at(retried))) == ["start 2 for 00:00"]
}

// Its wind is six hours old, so it waits until its last launch.
fn with_late_wind(retry_after: Duration = 5m, margin: Duration = 15m) -> Decider {
  timetable = Timetable { ..four_a_day(), run_limit: 2h, retry_after, margin }
  decider_with([sea_state(1, -6h), wind(2, -6h)], timetable, Sources { ..coast(), stations: [] })
}

test "a failure within the margin doesn't make the forecast late" {
  var decider = with_late_wind()
  waits(edit decider, now: 0h, until: 3h)
  var run = started(decider.decide(at(3h)))
  run = started(retries(edit decider, run.id, failed: 3h + 12m, retried: 3h + 15m))
  expect not decider.decide(at(4h - 1us)).outlooks[0].is_overdue
  expect decider.run_finished(run.id) is not none
  expect not decider.decide(at(4h)).outlooks[0].is_overdue
}

test "a pause that's longer than the margin ends at the last chance" {
  var decider = with_late_wind(retry_after: 30m)
  run = started(decider.decide(at(3h)))
  _ = started(retries(edit decider, run.id, failed: 3h + 1m, retried: 3h + 15m))
}

test "of several pauses, only the one that would span the last chance is cut short" {
  var decider = with_late_wind()
  var run = started(decider.decide(at(3h)))
  run = started(retries(edit decider, run.id, failed: 3h + 5m, retried: 3h + 10m))
  run = started(retries(edit decider, run.id, failed: 3h + 11m, retried: 3h + 15m))
  _ = started(retries(edit decider, run.id, failed: 3h + 15m, retried: 3h + 20m))
}

test "a forecast is tried again at its last launch, and then at its last chance" {
  var decider = with_late_wind(retry_after: 30m)
  decider.input_arrived(wind(3, 0h), at(2h + 30m))
  var run = started(decider.decide(at(2h + 30m)))
  run = started(retries(edit decider, run.id, failed: 2h + 58m, retried: 3h))
  _ = started(retries(edit decider, run.id, failed: 3h, retried: 3h + 15m))
}

test "with no margin, a failure at the last launch gets its whole pause" {
  var decider = with_late_wind(margin: 0s)
  waits(edit decider, now: 0h, until: 3h + 15m)
  run = started(decider.decide(at(3h + 15m)))
  _ = started(retries(edit decider, run.id, failed: 3h + 15m, retried: 3h + 20m))
}

test "setting the clock back to before the last chance ends the pause there" {
  var decider = with_late_wind()
  run = started(decider.decide(at(3h)))
  decider.run_failed(run.id, at(3h + 16m))
  expect decider.decide(at(3h + 16m)).outlooks[0].activity == :waiting(at(3h + 21m))
  waits(edit decider, now: 3h + 12m, until: 3h + 15m)
  _ = started(decider.decide(at(3h + 15m)))
}

test "a failed rerun is tried again at the last chance too" {
  var decider = with_late_wind()
  decider.input_arrived(wind(3, -1h), at(1h))
  run = started(decider.decide(at(1h)))
  expect decider.run_finished(run.id) is not none
  expect decider.decide(at(1h + 45m)).outlooks[0].activity == :settled

  decider.input_arrived(wind(4, 0h), at(3h + 5m))
  rerun = started(decider.decide(at(3h + 5m)))
  _ = started(retries(edit decider, rerun.id, failed: 3h + 12m, retried: 3h + 15m))
}

// Returns when runs are started, if each fails at once and the daemon only wakes when it's told to.
fn starts_of_a_broken_model(take decider: Decider) -> List<Moment> {
  var starts = List<Moment>(), now = at(0h)
  while now < at(6h) {
    if decider.decide(now).orders is [:start(run)] {
      starts.push(now)
      decider.run_failed(run.id, now)
    }

    decision = decider.decide(now)
    expect decision.orders.is_empty() and decision.wake_at > now
    now = decision.wake_at
  }

  starts
}

test "a model that always fails at once gets its last chance, and doesn't spin" (seed: u64) {
  var rng = random.new(seed)
  retry_after = each(1m + 1s * rng.below(3600), 1us * (1 << 60))
  margin = each(0s, 1us, 1s * rng.below(3600))
  var decider = with_late_wind(retry_after, margin)
  decider.input_arrived(wind(3, -1m * rng.below(240)), at(0h))

  last_chance = at(3h + 15m)
  deadlines = [last_chance - margin, last_chance]
  starts = starts_of_a_broken_model(decider)
  expect deadlines.all(deadline => starts.has(deadline))
  for i in 1..starts.size {
    pause = starts[i] - starts[i - 1]
    expect pause == retry_after or (pause < retry_after and deadlines.has(starts[i]))
  }
}
