import ./helpers { at, coast, four_a_day, gauge, plan_from, river, sea_state, wind }
import ./inputs { Input }
import ./needs { Sources, Station, Weighting }
import ./plans { best_plan }
import ./timetable { Timetable }

const scale = four_a_day().scale()

test "staleness adds up each input's extra age, by its weight" {
  normal = [sea_state(1, -6h), wind(2, 0h), gauge(3, 0h), river(4, -12h)]
  expect scale.staleness(plan_from(normal)) == scale.from_duration(0s)
  expect scale.staleness(plan_from(normal[..3])) == scale.from_duration(36m)

  old_ones = [sea_state(1, -12h), wind(2, -6h), gauge(3, -30m), river(4, -14h)]
  expect scale.staleness(plan_from(old_ones)) == scale.from_duration(1h + 6h + 5m + 2m)
}

test "stations together may outweigh wind" {
  (count, gain) = each((4, -12m), (5, 0s), (50, 9h))
  stations = List.filled_by(count, i => Station {
    source: :gauge(u32(i)),
    weighting: Weighting { normal_age: 0s, minutes_per_hour: 2 },
    max_age: 6h,
  })

  sources = Sources { ..coast(), stations }
  readings = List.filled_by(count, i => Input { ..gauge(u64(4 + i), 0h), source: :gauge(u32(i)) })
  before = best_plan(four_a_day(), sources, at(0h), [sea_state(1, -6h), wind(2, 0h)])
  after = best_plan(four_a_day(), sources, at(0h), readings + [sea_state(1, -6h), wind(3, -1h)])
  expect scale.gain(after, before) == scale.from_duration(gain)
}

test "wind counts by the share of the span that it supplies" {
  before = plan_from([sea_state(1, -6h), wind(2, -6h)])
  after = plan_from([sea_state(1, -6h), wind(2, -6h), wind(3, 0h, 4h)])
  expect scale.gain(after, before) == scale.from_duration(2h)
  expect scale.is_better(after, before) and not scale.is_better(before, after)
}

test "wind that's an hour behind costs its weight, whatever the span" (weight: u16) {
  timetable = Timetable { ..four_a_day(), span_hours: each(1, 7, 48, 240) }
  var sources = coast()
  sources.wind.minutes_per_hour = weight
  inputs = [sea_state(1, -6h), wind(2, -1h, 241h), gauge(3, 0h), river(4, -12h)]
  plan = best_plan(timetable, sources, at(0h), inputs)
  expect timetable.scale().staleness(plan) == timetable.scale().from_duration(1m * weight)
}

test "newer wind gains as much, whatever the other ages are" (age: Duration, weight: u16) {
  weighting = Weighting { normal_age: 0s, minutes_per_hour: weight }
  max_age = max(each(age, 1us * (1 << 60)), 1us)
  sources = Sources {
    sea_state: Weighting { ..weighting, normal_age: age.abs() },
    wind: Weighting { normal_age: each(0s, age.abs()), minutes_per_hour: 60 },
    stations: List.filled_by(each(0, 100), i => Station {
      source: :gauge(u32(i)),
      weighting,
      max_age,
    }),
  }

  before = best_plan(four_a_day(), sources, at(0h), [sea_state(1, -6h), wind(2, -6h)])
  after = best_plan(four_a_day(), sources, at(0h), [sea_state(1, -6h), wind(3, 0h)])
  expect scale.gain(after, before) == scale.from_duration(6h)
}

test "the least gain isn't lost beside the longest span and the greatest costs" {
  timetable = Timetable { ..four_a_day(), span_hours: u16.max_value() }
  weighting = Weighting { normal_age: 0s, minutes_per_hour: u16.max_value() }
  sources = Sources {
    sea_state: weighting,
    wind: Weighting { normal_age: 0s, minutes_per_hour: 1 },
    stations: [Station { source: :gauge(1), weighting, max_age: 1us * (1 << 60) }],
  }

  files = [sea_state(1, -6h), wind(2, -1us, 1h * 70_000)]
  before = best_plan(timetable, sources, at(0h), files)
  after = best_plan(timetable, sources, at(0h), [files[0], files[1], wind(3, 0h, 1h)])
  expect 0 < timetable.scale().gain(after, before) < timetable.scale().from_duration(1us)
}

test "wind from after the starting hour is better, but readings from after it aren't" {
  plan = plan_from([sea_state(1, -6h), wind(2, 0h), gauge(3, 0h)])
  later_wind = plan_from([sea_state(1, -6h), wind(2, 0h), gauge(3, 0h), wind(4, 3h)])
  expect scale.is_better(later_wind, plan)
  expect not scale.is_better(plan_from([sea_state(1, -6h), wind(2, 0h), gauge(3, 3h)]), plan)
}

test "an unusually new input doesn't shorten the wait for another" {
  plan = plan_from([sea_state(1, -6h), wind(2, 0h), river(4, 0h)])
  expect scale.staleness(plan) == scale.from_duration(48m) and scale.patience(plan) == 1h
}
