// Follows a forecast's ordinary course: waiting, starting, starting over, publishing and reruns.
// Pauses, restarts, requests, computers and the other topics each have a file in tests/.

import random
import ./helpers {
  at, coast, decider_with, files, four_a_day, gauge, orders_in, report, river, sea_state,
  short_of_wind, span, started, wind,
}

test "a forecast waits for late wind, and starts once when it comes" {
  var decider = short_of_wind()
  decision = decider.decide(at(0h))
  expect decision.orders.is_empty() and decision.wake_at == at(3h)
  expect decision.outlooks.map(outlook => outlook.activity) == [:waiting(at(3h))]

  decider.input_arrived(wind(5, 0h), at(2h))
  expect orders_in(decider.decide(at(2h))) == ["start 1 for 00:00"]
  expect decider.decide(at(2h)).orders.is_empty()
}

test "a forecast starts with substitutes at its last launch" {
  var decider = short_of_wind()
  expect decider.decide(at(3h - 1us)).orders.is_empty()
  expect orders_in(decider.decide(at(3h))) == ["start 1 for 00:00"]
}

test "a minor input is only waited for as long as it's worth" {
  var decider = decider_with([sea_state(1, -6h), wind(2, 0h), gauge(3, 0h)])
  expect decider.decide(at(0h)).wake_at == at(36m)
  expect orders_in(decider.decide(at(36m))) == ["start 1 for 00:00"]
}

test "nothing starts without a sea state or wind, however late it gets" {
  lost = each(sea_state(1, -6h), wind(2, -6h))
  var decider = short_of_wind()
  decider.input_removed(lost.id)
  decision = decider.decide(at(5h))
  expect decision.orders.is_empty()
  expect decision.outlooks[0].activity is :blocked(need) and need.source == lost.source

  decider.input_arrived(lost, at(5h))
  expect orders_in(decider.decide(at(5h))) == ["start 1 for 00:00"]
}

test "forecasts that are open together run side by side" {
  var decider =
    decider_with([sea_state(1, -12h), wind(2, -6h)], Timetable { ..four_a_day(), open_for: 12h })
  expect orders_in(decider.decide(at(3h))) == ["start 1 for 18:00", "start 2 for 00:00"]
  expect decider.decide(at(3h)).outlooks.map(outlook => outlook.period)
    == [span(-6h, 6h), span(0h, 12h)]
}

test "a bad or repeated report of an input changes nothing" {
  var decider = short_of_wind()
  decider.input_arrived(wind(2, -6h), at(0h))
  expect decider.input_arrived(wind(2, 0h), at(0h)) fails :id_in_use
  expect decider.input_arrived(wind(5, 0h, -1h), at(0h)) fails :reversed_span
  expect decider.input_arrived(gauge(5, 1us), at(0h)) fails :from_the_future
  stranger = Input { ..gauge(5, 0h), source: :gauge(2) }
  expect decider.input_arrived(stranger, at(0h)) fails :unknown_station
  expect decider.inputs == short_of_wind().inputs
}

test "a correction wins over the equally new file that it corrects" {
  var decider = short_of_wind()
  decider.input_arrived(gauge(0, 0h), at(1h))

  // Neither a repeated report nor another file's removal changes their order.
  decider.input_arrived(gauge(3, 0h), at(2h))
  decider.input_removed(2)
  decider.input_arrived(wind(5, 0h), at(2h))
  expect files(started(decider.decide(at(2h))).plan)
    == [sea_state(1, -6h), wind(5, 0h), gauge(0, 0h), river(4, -12h)]
}

test "a correction causes neither starting over nor a rerun" {
  var decider = short_of_wind()
  expect orders_in(decider.decide(at(3h))) == ["start 1 for 00:00"]
  decider.input_arrived(wind(5, -6h), at(3h))
  expect decider.decide(at(3h)).orders.is_empty()
  expect decider.run_finished(1) is not none
  expect decider.decide(at(4h)).orders.is_empty()
}

test "setting the clock back doesn't make a run start over for nothing" {
  var decider = short_of_wind()
  expect orders_in(decider.decide(at(3h))) == ["start 1 for 00:00"]
  expect decider.decide(at(2h + 50m)).orders.is_empty()
}

test "bad settings are refused" {
  hurried = Timetable { ..four_a_day(), due_after: 1m }
  expect Decider.new(hurried, coast(), 1) fails :timetable(:due_too_soon)

  doubled = Sources { ..coast(), stations: coast().stations + coast().stations }
  expect Decider.new(four_a_day(), doubled, 1) fails :sources(:repeated_station(2))
}

test "a finished run is published once, with the substitutes that it started with" {
  var decider = short_of_wind()
  expect orders_in(decider.decide(at(3h))) == ["start 1 for 00:00"]
  decider.input_arrived(wind(5, 0h), at(3h + 1m))
  decider.input_removed(2)

  expect decider.run_finished(2) is none
  expect decider.run_finished(1) is some(publication)
    and publication.run == 1
    and publication.plan.period == span(0h, 12h)
    and publication.substitutes.map(substitute => substitute.used) == [wind(2, -6h)]
  expect decider.run_finished(1) is none
}

test "the daemon is woken when a forecast becomes overdue" {
  var decider = short_of_wind()
  expect decider.decide(at(3h + 30m)).wake_at == at(4h)
  expect not decider.decide(at(4h - 1us)).outlooks[0].is_overdue
  expect decider.decide(at(4h)).outlooks[0].is_overdue

  expect decider.run_finished(1) is not none
  decision = decider.decide(at(4h + 15m))
  expect not decision.outlooks[0].is_overdue and decision.outlooks[0].activity == :settled
  expect decision.orders.is_empty() and decision.wake_at == at(6h)
}

test "a published forecast is rerun when the late wind comes" {
  var decider = short_of_wind()
  expect orders_in(decider.decide(at(3h))) == ["start 1 for 00:00"]

  // Starting over now would eat into the margin, so the first run is left to finish.
  decider.input_arrived(wind(5, 0h), at(3h + 1m))
  expect decider.decide(at(3h + 1m)).orders.is_empty()
  expect decider.run_finished(1) is not none

  expect orders_in(decider.decide(at(3h + 45m))) == ["start 2 for 00:00"]
  expect decider.run_finished(2) is some(publication) and publication.substitutes.is_empty()
}

test "late wind causes a rerun even if no wind is too old to be normal" {
  var sources = coast()
  sources.wind.normal_age = 24h * 365_000
  var decider = short_of_wind(sources)
  expect orders_in(decider.decide(at(0h))) == ["start 1 for 00:00"]
  expect decider.run_finished(1) is not none

  decider.input_arrived(wind(5, 0h), at(3h))
  expect orders_in(decider.decide(at(3h))) == ["start 2 for 00:00"]
}

test "a forecast is only rerun from its own sea state if that's said to reach its starting hour" {
  var decider = decider_with([sea_state(1, -6h), wind(2, 0h), gauge(3, 0h), river(4, -12h)])
  expect orders_in(decider.decide(at(0h))) == ["start 1 for 00:00"]
  expect decider.run_finished(1) is not none

  decider.input_arrived(Input { ..sea_state(5, 0h), covers: span(1h, 12h) }, at(45m))
  expect decider.decide(at(45m)).orders.is_empty()
  own_state = Input { ..sea_state(6, 0h), covers: span(0h, 12h) }
  decider.input_arrived(own_state, at(45m))
  expect files(started(decider.decide(at(45m))).plan)
    == [own_state, wind(2, 0h), gauge(3, 0h), river(4, -12h)]
}

test "better wind reruns every open forecast at once" {
  hourly = Timetable { ..four_a_day(), start_hours: [20, 21, 22, 23, 0], open_for: 12h }
  var decider = decider_with([sea_state(1, -6h), wind(2, -12h)], hourly)
  expect decider.decide(at(3h)).orders.size == 5
  for id in 1..=5 { expect decider.run_finished(u64(id)) is not none }

  decider.input_arrived(wind(3, -6h), at(4h))
  expect orders_in(decider.decide(at(4h))) == [
    "start 6 for 20:00", "start 7 for 21:00", "start 8 for 22:00", "start 9 for 23:00",
    "start 10 for 00:00",
  ]
}

test "small gains aren't worth a rerun until they add up" {
  var decider = decider_with([sea_state(1, -6h), wind(2, 0h), gauge(3, -1h)])
  expect orders_in(decider.decide(at(1h))) == ["start 1 for 00:00"]
  expect decider.run_finished(1) is not none

  decider.input_arrived(river(4, -12h), at(2h))
  expect decider.decide(at(2h)).orders.is_empty()
  decider.input_arrived(gauge(5, 0h), at(2h))
  expect orders_in(decider.decide(at(2h))) == ["start 2 for 00:00"]
}

test "a run starts over only if that gains more than it throws away" {
  var decider = decider_with([sea_state(1, -6h), wind(2, 0h), gauge(3, 0h)])
  expect orders_in(decider.decide(at(1h))) == ["start 1 for 00:00"]
  decider.input_arrived(river(4, -12h), at(1h))

  var later = copy decider
  expect later.decide(at(1h + 36m)).orders.is_empty()
  expect orders_in(decider.decide(at(1h + 35m))) == ["cancel 1: better_inputs", "start 2 for 00:00"]

  // The canceled run ended just before it could be killed.
  expect decider.run_finished(1) is none
  expect decider.run_finished(2) is not none
}

test "a rerun may start over after the forecast was due, but not once it has closed" {
  var decider = short_of_wind()
  expect orders_in(decider.decide(at(3h))) == ["start 1 for 00:00"]
  expect decider.run_finished(1) is not none
  decider.input_arrived(wind(5, 0h, 3h), at(5h))
  expect orders_in(decider.decide(at(5h + 40m))) == ["start 2 for 00:00"]
  decider.input_arrived(wind(6, 0h, 6h), at(5h + 50m))
  expect orders_in(decider.decide(at(5h + 50m))) == ["cancel 2: better_inputs", "start 3 for 00:00"]

  decider.input_arrived(wind(7, 0h), at(6h))
  expect decider.decide(at(6h)).orders.is_empty()
  expect decider.run_finished(3) is not none
}

test "a stream of new wind doesn't make a rerun start over again and again" {
  var sources = coast()
  sources.wind.minutes_per_hour = 120
  var decider = short_of_wind(sources)
  expect orders_in(decider.decide(at(3h))) == ["start 1 for 00:00"]
  expect decider.run_finished(1) is not none

  var orders = List<Text>()
  for update in 0..4 {
    decider.input_arrived(wind(u64(5 + update), 30m * update), at(4h + 30m * update))
    orders += orders_in(decider.decide(at(4h + 30m * update)))
  }

  expect orders.filter(order => order.starts_with("start"))
    == ["start 2 for 00:00", "start 3 for 00:00", "start 4 for 00:00"]
  expect decider.run_finished(4) is not none
}

test "however often newer wind comes, a rerun is out within three runs' time" (seed: u64) {
  var rng = random.new(seed), sources = Sources { ..coast(), stations: [] }
  sources.wind.minutes_per_hour = u16(10 + rng.below(300))
  minutes_apart = 1 + rng.below(60)
  timetable = Timetable { ..four_a_day(), run_time: 5m + 1m * rng.below(60) }

  var decider = Decider.new(timetable, sources, 1), latest: Run? = none
  decider.restore_published(at(0h), [sea_state(0, -6h), wind(1, -12h)])
  decider.input_arrived(sea_state(0, -6h), at(0h))
  for minute in 0..timetable.run_time * 3 / 1m {
    now = at(1m * minute)
    if latest is some(run) and now == run.began + timetable.run_time {
      expect decider.run_finished(run.id) is not none
      return
    }

    if minute % minutes_apart == 0 {
      decider.input_arrived(wind(u64(2 + minute), 1m * minute - 6h), now)
    }

    if decider.decide(now).orders.last() is some(:start(run)) { latest = run }
  }

  panic("no rerun was left to finish")
}

test "nothing is given up for better wind once the sea state is gone" {
  var decider = short_of_wind()
  expect orders_in(decider.decide(at(3h))) == ["start 1 for 00:00"]
  decider.input_removed(1)
  decider.input_arrived(wind(5, 0h), at(3h))
  expect decider.decide(at(3h)).orders.is_empty()
  expect decider.run_finished(1) is not none
  expect decider.decide(at(4h)).orders.is_empty()
}

test "older wind that arrives late replaces nothing" {
  var decider = decider_with([sea_state(1, -6h), wind(2, 0h)])
  expect orders_in(decider.decide(at(3h))) == ["start 1 for 00:00"]
  expect decider.run_finished(1) is not none
  decider.input_removed(2)
  decider.input_arrived(wind(5, -6h), at(4h))
  expect decider.decide(at(4h)).orders.is_empty()
}

test "trading one input for another never leads back to before the first edition" {
  var decider = decider_with([sea_state(1, -6h), wind(2, -1h), gauge(3, -1h)])
  expect orders_in(decider.decide(at(3h))) == ["start 1 for 00:00"]
  expect decider.run_finished(1) is not none

  // The second edition has newer wind, and older readings.
  decider.input_removed(3)
  report(edit decider, [wind(4, 0h), gauge(5, -2h)], now: 4h)
  expect files(started(decider.decide(at(4h))).plan)
    == [sea_state(1, -6h), wind(4, 0h), gauge(5, -2h)]
  expect decider.run_finished(2) is not none

  // A third would have newer readings than the second, but be strictly older than the first.
  decider.input_removed(4)
  decider.input_arrived(gauge(6, -90m), at(5h))
  expect decider.decide(at(5h)).orders.is_empty()
}

test "an earlier edition is only remembered if it has a newer input than the next" {
  traded = [sea_state(1, -6h), wind(2, -1h), gauge(3, -1h)]
  outdone = [sea_state(1, -6h), wind(2, -1h), gauge(5, -2h)]
  best = [sea_state(1, -6h), wind(4, 0h), gauge(5, -2h)]
  var decider = decider_with([])
  (editions, remembered) = each(
    ([outdone, outdone, traded, best], 1),
    ([traded, outdone, traded, best], 1),
    ([best, traded, outdone, traded], 2),
  )

  for used in editions { decider.restore_published(at(0h), used) }
  expect decider.other_editions[at(0h)].size == remembered
  between = [sea_state(1, -6h), wind(2, -1h), gauge(6, -90m)]
  expect decider.shortfall(best_plan(four_a_day(), coast(), at(0h), between)) is some(need)
    and need.source == :gauge(1)
}

test "a stuck run is canceled, and replaced if its forecast is still open" {
  var decider = short_of_wind()
  expect orders_in(decider.decide(at(4h))) == ["start 1 for 00:00"]
  expect decider.decide(at(5h)).wake_at == at(5h + 30m)
  expect orders_in(decider.decide(at(5h + 30m))) == ["cancel 1: overran", "start 2 for 00:00"]
  expect decider.decide(at(6h)).wake_at == at(7h)
  expect orders_in(decider.decide(at(7h))) == ["cancel 2: overran"]
}

test "a stuck run that began while the clock was fast is still replaced in time" {
  var decider = decider_with([sea_state(1, -6h), wind(2, 0h), gauge(3, 0h), river(4, -12h)])
  expect orders_in(decider.decide(at(5h + 30m))) == ["start 1 for 00:00"]
  expect decider.decide(at(30m)).wake_at == at(2h)
  expect orders_in(decider.decide(at(2h))) == ["cancel 1: overran", "start 2 for 00:00"]
}
