import ./helpers { at, coast, four_a_day, gauge, record_of, river, sea_state, span, wind }
import ./needs { Station, Weighting }

fn plan_from(inputs: [Input]) -> Plan { best_plan(four_a_day(), coast(), at(0h), inputs) }

// It's none unless it's a whole number of microseconds.
fn Gain.exactly(self) -> Duration? {
  time = to_duration(@parts / @parts_per_micro)
  if @is_at_least(time) and not @is_more_than(time) { time } else { none }
}

fn Plan.exact_staleness(self) -> Duration? {
  Gain { parts: @staleness(), parts_per_micro: @parts_per_micro() }.exactly()
}

test "inputs of their normal age aren't substitutes" {
  plan = plan_from([sea_state(1, -6h), wind(2, 0h), gauge(3, 0h), river(4, -12h)])
  expect plan.unmet_need() is none
  expect plan.substitutes().is_empty()
}

test "each old input and each missing station is listed once" {
  plan = plan_from([sea_state(1, -12h), wind(2, -6h), gauge(3, -1us)])
  expect plan.unmet_need() is none
  expect plan.substitutes() == [
    Substitute { source: :sea_state, used: sea_state(1, -12h) },
    Substitute { source: :wind, used: wind(2, -6h) },
    Substitute { source: :gauge(1), used: gauge(3, -1us) },
    Substitute { source: :river(1), used: none },
  ]
}

test "the Meuse's flow doesn't hide that the Rhine's is missing" {
  rhine = coast().stations[1]
  sources = Sources { ..coast(), stations: [rhine, Station { ..rhine, source: :river(2) }] }
  meuse_flow = Input { ..river(3, 0h), source: :river(2) }
  plan = best_plan(four_a_day(), sources, at(0h), [sea_state(1, -6h), wind(2, 0h), meuse_flow])
  expect plan.picks.last_items(2).map(pick => pick.input) == [none, meuse_flow]
  expect plan.substitutes() == [Substitute { source: :river(1), used: none }]
}

test "older wind fills the hours that the newest doesn't cover yet" {
  plan = plan_from([sea_state(1, -6h), wind(2, -6h), wind(3, 0h, 4h + 30m)])
  expect record_of(plan).map(file => file.id) == [1, 3, 3, 3, 3, 2, 2, 2, 2, 2, 2, 2, 2]
  expect plan.substitutes().filter_map(substitute => substitute.used?.id) == [2]
}

test "a plan can't be run without a sea state, or with a hole in its wind" {
  expect plan_from([wind(2, 0h)]).unmet_need()?.source == :sea_state

  with_hole = plan_from([sea_state(1, -6h), wind(2, 0h, 5h), wind(3, 5h + 1us)])
  expect with_hole.unmet_need()?.span == span(5h, 6h)

  too_short = plan_from([sea_state(1, -6h), wind(2, 0h, 12h - 1us)])
  expect too_short.unmet_need()?.span == span(11h, 12h)
}

test "wind files that meet in mid-hour, or hold one time step each, aren't enough" {
  on_the_hour = plan_from([sea_state(1, -6h), wind(2, 0h, 5h), wind(3, 5h)])
  expect on_the_hour.unmet_need() is none

  mid_hour = plan_from([sea_state(1, -6h), wind(2, 0h, 5h + 30m), wind(3, 5h + 30m)])
  expect mid_hour.unmet_need()?.span == span(5h, 6h)

  steps = List.filled_by(13, hour => wind(u64(2 + hour), 1h * hour, lasts: 0s))
  expect plan_from(steps + [sea_state(1, -6h)]).unmet_need()?.span == span(0h, 1h)
}

test "staleness adds up each input's extra age, by its weight" {
  normal = [sea_state(1, -6h), wind(2, 0h), gauge(3, 0h), river(4, -12h)]
  expect plan_from(normal).exact_staleness() == 0s
  expect plan_from(normal[..3]).exact_staleness() == 36m

  old_ones = [sea_state(1, -12h), wind(2, -6h), gauge(3, -30m), river(4, -14h)]
  expect plan_from(old_ones).exact_staleness() == 1h + 6h + 5m + 2m
}

test "stations together may outweigh wind" {
  (count, gain) = each((4, -12m), (5, 0s), (50, 9h))
  stations = List.filled_by(count, i => Station {
    source: :gauge(u32(i)),
    weighting: Weighting { normal_age: 0s, minutes_per_hour: 2 },
    max_age: 6h,
  })

  sources = Sources { ..coast(), stations }
  readings = List.filled_by(count, i => Input { ..gauge(u64(4 + i), 0h), source: :gauge(u32(i)) })
  before = best_plan(four_a_day(), sources, at(0h), [sea_state(1, -6h), wind(2, 0h)])
  after = best_plan(four_a_day(), sources, at(0h), readings + [sea_state(1, -6h), wind(3, -1h)])
  expect after.gain_over(before).exactly() == gain
}

test "wind counts by the share of the span that it supplies" {
  before = plan_from([sea_state(1, -6h), wind(2, -6h)])
  after = plan_from([sea_state(1, -6h), wind(2, -6h), wind(3, 0h, 4h)])
  expect after.gain_over(before).exactly() == 2h
  expect after.is_better_than(before) and not before.is_better_than(after)
}

test "wind that's an hour behind costs its weight, whatever the span" (weight: u16) {
  timetable = Timetable { ..four_a_day(), span_hours: each(1, 7, 48, 240) }
  var sources = coast()
  sources.wind.minutes_per_hour = weight
  inputs = [sea_state(1, -6h), wind(2, -1h, 241h), gauge(3, 0h), river(4, -12h)]
  expect best_plan(timetable, sources, at(0h), inputs).exact_staleness() == 1m * weight
}

test "newer wind gains as much, whatever the other ages are" (age: Duration, weight: u16) {
  weighting = Weighting { normal_age: 0s, minutes_per_hour: weight }
  max_age = max(each(age, 1us * (1 << 60)), 1us)
  sources = Sources {
    sea_state: Weighting { ..weighting, normal_age: age.abs() },
    wind: Weighting { normal_age: each(0s, age.abs()), minutes_per_hour: 60 },
    stations: List.filled_by(each(0, 100), i => Station {
      source: :gauge(u32(i)),
      weighting,
      max_age,
    }),
  }

  before = best_plan(four_a_day(), sources, at(0h), [sea_state(1, -6h), wind(2, -6h)])
  after = best_plan(four_a_day(), sources, at(0h), [sea_state(1, -6h), wind(3, 0h)])
  expect after.gain_over(before).exactly() == 6h
}

test "the least gain isn't lost beside the longest span and the greatest costs" {
  timetable = Timetable { ..four_a_day(), span_hours: u16.max_value() }
  weighting = Weighting { normal_age: 0s, minutes_per_hour: u16.max_value() }
  sources = Sources {
    sea_state: weighting,
    wind: Weighting { normal_age: 0s, minutes_per_hour: 1 },
    stations: [Station { source: :gauge(1), weighting, max_age: 1us * (1 << 60) }],
  }

  files = [sea_state(1, -6h), wind(2, -1us, 1h * 70_000)]
  before = best_plan(timetable, sources, at(0h), files)
  after = best_plan(timetable, sources, at(0h), [files[0], files[1], wind(3, 0h, 1h)])
  expect after.gain_over(before).is_more_than(0s) and not after.gain_over(before).is_at_least(1us)
}

test "wind from after the starting hour is better, but readings from after it aren't" {
  plan = plan_from([sea_state(1, -6h), wind(2, 0h), gauge(3, 0h)])
  expect plan_from([sea_state(1, -6h), wind(2, 0h), gauge(3, 0h), wind(4, 3h)]).is_better_than(plan)
  expect not plan_from([sea_state(1, -6h), wind(2, 0h), gauge(3, 3h)]).is_better_than(plan)
}

test "an unusually new input doesn't shorten the wait for another" {
  plan = plan_from([sea_state(1, -6h), wind(2, 0h), river(4, 0h)])
  expect plan.exact_staleness() == 48m and plan.patience() == 1h
}

test "a plan only falls short of an edition if an input is older and none is newer" {
  edition = plan_from([sea_state(1, -6h), wind(2, -1h), gauge(3, -1h)])
  expect edition.shortfall(edition) is none
  expect plan_from([sea_state(1, -6h), wind(4, -1h), gauge(5, -1h)]).shortfall(edition) is none
  expect plan_from([sea_state(1, -6h), wind(4, -6h), gauge(5, 0h)]).shortfall(edition) is none
  expect plan_from([sea_state(1, -6h), wind(4, -6h), river(5, -40h)]).shortfall(edition) is none

  expect plan_from([sea_state(1, -6h), wind(2, -1h)]).shortfall(edition) is some(readings)
    and readings.source == :gauge(1)
    and readings.oldest_as_of == at(-1h)

  cut_short = plan_from([sea_state(1, -6h), wind(4, -1h, 4h), wind(5, -6h), gauge(3, -1h)])
  expect cut_short.shortfall(edition) is some(need)
    and need.source is :wind
    and need.span == span(3h, 4h)
    and need.oldest_as_of == at(-1h)
}
