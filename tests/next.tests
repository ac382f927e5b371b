// Follows the midnight forecast while the next one needs its sea state.

import random
import /helpers {
  at, decider_with, midnight, orders_in, overlapping_day, sea_state_reaching, starts_with,
  wind_alone, wind_arrives, wind_of,
}
import /orders { Run }
import /surge { Decider }
import /timetable { Timetable }

// With runs of 90 minutes, the last launches of the first two forecasts are at 02:15 and 03:15.
fn hourly(
  sea_state_reaches: Duration,
  run_time: Duration = 90m,
  run_limit: Duration = 2h,
) -> Decider {
  start_hours = List.filled_by(24, hour => hour)
  timetable = Timetable { ..overlapping_day(), start_hours, run_time, run_limit }
  decider_with(
    [sea_state_reaching(1, 0h, sea_state_reaches), wind_of(-6h)],
    timetable,
    wind_alone(),
  )
}

test "a forecast neither waits nor starts over at the next one's expense" {
  var decider = hourly(sea_state_reaches: 0h)
  expect midnight(decider.decide(at(0h))) == :waiting(at(1h + 45m))
  expect decider.decide(at(1h)).wake_at == at(1h + 45m)
  expect starts_with(decider.decide(at(1h + 45m)), 1, [wind_of(-6h)])
  expect wind_arrives(edit decider, 0h, now: 2h + 10m).orders.is_empty()

  expect decider.run_finished(1) is not none
  decider.input_arrived(sea_state_reaching(2, 1h, 12h), at(3h + 15m))
  expect orders_in(decider.decide(at(3h + 15m))).first_items(2)
    == ["start 2 for 00:00", "start 3 for 01:00"]
}

test "a forecast waits until its own last launch if the next one has a sea state" {
  var decider = hourly(sea_state_reaches: 1h)
  expect midnight(decider.decide(at(0h))) == :waiting(at(2h + 15m))
}

test "a run may start over until the cutoff, or later if a sea state comes for the next hour" {
  var decider = hourly(sea_state_reaches: 0h)
  expect starts_with(wind_arrives(edit decider, -1h, now: 1h), 1, [wind_of(-1h)])

  var sooner = copy decider
  expect orders_in(wind_arrives(edit sooner, 0h, now: 1h + 45m))
    == ["cancel 1: better_inputs", "start 2 for 00:00"]

  expect wind_arrives(edit decider, 0h, now: 1h + 45m + 1us).orders.is_empty()
  decider.input_arrived(sea_state_reaching(2, 1h, 1h), at(1h + 50m))
  expect orders_in(decider.decide(at(1h + 50m))).has("cancel 1: better_inputs")
}

test "the cutoff neither shortens a pause nor makes a forecast urgent" {
  var decider = hourly(sea_state_reaches: 0h)
  expect starts_with(wind_arrives(edit decider, -1h, now: 1h), 1, [wind_of(-1h)])
  decider.run_failed(1, at(1h + 44m))
  expect midnight(decider.decide(at(1h + 44m))) == :waiting(at(1h + 49m))

  decider.set_computers(0)
  decision = decider.decide(at(2h))
  expect midnight(decision) == :queued(1) and decision.wake_at == at(2h + 15m)
}

test "a forecast whose cutoff is before its starting hour neither waits nor starts over" {
  var with_next = hourly(sea_state_reaches: 1h, run_time: 3h, run_limit: 4h)
  expect midnight(with_next.decide(at(0h))) == :waiting(at(45m))

  var decider = hourly(sea_state_reaches: 0h, run_time: 3h, run_limit: 4h)
  expect starts_with(decider.decide(at(0h)), 1, [wind_of(-6h)])
  expect wind_arrives(edit decider, 0h, now: 1m).orders.is_empty()
}

// There's always time for the two runs and a margin, if the first starts at once.
fn any_pair(edit rng: random.Rng) -> Timetable {
  next_hour = 1 + rng.below(3)
  run_time = 5m * (1 + rng.below(60))
  margin = 5m * rng.below(6)
  due_after = max(run_time, run_time * 2 - 1h * next_hour) + margin + 5m * rng.below(36)
  Timetable {
    ..overlapping_day(),
    start_hours: [0, next_hour],
    due_after,
    open_for: due_after + 1h,
    run_time,
    margin,
    run_limit: 12h,
  }
}

test "hoping for better wind leaves both forecasts their margins" (seed: u64) {
  var rng = random.new(seed)
  timetable = any_pair(edit rng)
  next = 1h * timetable.start_hours[1]
  var as_of = -1h * rng.below(12)
  var decider =
    decider_with([sea_state_reaching(1, 0h, 0h), wind_of(as_of)], timetable, wind_alone())

  var runs = List<Run>(), time = 0h
  loop {
    for run in runs.filter(run => at(time) == run.began + timetable.run_time) {
      expect decider.run_finished(run.id) is not none
      if run.plan.period.from == at(next) { return }
      decider.input_arrived(sea_state_reaching(2, next, 12h), at(time))
    }

    if rng.below(12) == 0 {
      as_of = min(as_of + 1h * rng.below(6), time)
      decider.input_arrived(wind_of(as_of), at(time))
    }

    decision = decider.decide(at(time))
    for outlook in decision.outlooks {
      expect outlook.is_published or at(time) < outlook.due - timetable.margin
    }

    for order in decision.orders {
      match order {
        :start(run) => runs.push(run)
        :cancel(cancellation) => runs.retain(run => run.id != cancellation.run)
      }
    }

    time += 5m
  }
}
