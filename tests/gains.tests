// Shows that nothing is lost to rounding when inputs are weighed against time.

import random
import /helpers {
  at, decider_with, finishes, gauge, is_settled, midnight, overlapping_day, sea_state_from,
  starts_with, wind, wind_alone,
}
import /inputs { Input }
import /needs { Sources, Station, Weighting }
import /surge { Decider }
import /timetable { Timetable }

// Six hours of wind are worth just a run.
fn with_old_wind(span_hours: u16) -> Decider {
  timetable = Timetable { ..overlapping_day(), span_hours, run_time: 1h }
  sources = Sources { ..wind_alone(), wind: Weighting { normal_age: 0h, minutes_per_hour: 10 } }
  decider_with([sea_state_from(0h), wind(1, -6h, 240h)], timetable, sources)
}

test "a wait of an hour ends on the hour" {
  var decider = with_old_wind(each(48, 66, 78, 84, 168))
  expect midnight(decider.decide(at(0h))) == :waiting(at(1h))
}

test "a gain of exactly a run causes a rerun, and a hair less doesn't" {
  var decider = with_old_wind(each(48, 66, 78, 84, 168))
  _ = decider.decide(at(1h))
  expect is_settled(finishes(edit decider, 1, now: 2h))

  decider.input_arrived(wind(2, -1us, 240h), at(3h))
  expect is_settled(decider.decide(at(3h)))
  decider.input_arrived(wind(3, 0h, 240h), at(3h))
  expect starts_with(decider.decide(at(3h)), 2, [wind(3, 0h, 240h)])
}

// The old files are some way behind. The new ones are readings that aren't, and wind that isn't for
// the first `new_hours`.
data Weather {
  span_hours: u16,
  new_hours: Int,
  wind_weight: u16,
  gauge_weight: u16,
  wind_age: Duration,
  gauge_age: Duration,
}

fn any_weather(edit rng: random.Rng) -> Weather {
  span_hours = 12 + rng.below(229)
  step = if rng.below(2) == 0 { 1h } else { 1us }
  Weather {
    span_hours: u16(span_hours),
    new_hours: if rng.below(2) == 0 { span_hours } else { 1 + rng.below(span_hours) },
    wind_weight: u16(1 + rng.below(40)),
    gauge_weight: u16(rng.below(20)),
    wind_age: 1h + step * rng.below(5h / step),
    gauge_age: step * rng.below(5h / step),
  }
}

// What it's worth to mend the gauge and this many hours of wind, in microseconds: rounded down, and
// rounded up.
fn Weather.worth(self, hours: Int) -> (Duration, Duration) {
  total =
    @wind_age.micros() * @wind_weight * hours + @gauge_age.micros() * @gauge_weight * @span_hours
  (1us * total.floor_div(60 * Int(@span_hours)), 1us * total.ceil_div(60 * Int(@span_hours)))
}

fn Weather.old_files(self) -> List<Input> {
  [sea_state_from(0h), wind(1, -@wind_age, 300h), gauge(2, -@gauge_age)]
}

fn Weather.decider(self, run_time: Duration) -> Decider {
  weighting = Weighting { normal_age: 0h, minutes_per_hour: @gauge_weight }
  sources = Sources {
    ..wind_alone(),
    wind: Weighting { normal_age: 0h, minutes_per_hour: @wind_weight },
    stations: [Station { source: :gauge(1), weighting, max_age: 6h }],
  }

  timetable = Timetable {
    ..overlapping_day(),
    start_hours: [0],
    span_hours: @span_hours,
    due_after: 11h + 30m,
    run_time,
    margin: 0s,
    run_limit: 12h,
  }

  decider_with(@old_files(), timetable, sources)
}

// Says whether the new files bring any orders at this time.
fn Weather.acts_on_new_files(self, take decider: Decider, now: Moment) -> Bool {
  for file in [wind(3, 0h, 1h * @new_hours), gauge(4, 0h)] { decider.input_arrived(file, now) }
  not decider.decide(now).orders.is_empty()
}

test "whatever the span and the weights, a wait is rounded just once" (seed: u64) {
  var rng = random.new(seed)
  weather = any_weather(edit rng)
  var decider = weather.decider(run_time: 1m)
  expect midnight(decider.decide(at(0h))) == :waiting(at(weather.worth(weather.span_hours).0))
}

test "whatever the span and the weights, a rerun takes a gain of just a run" (seed: u64) {
  var rng = random.new(seed)
  weather = any_weather(edit rng)
  (gain, _) = weather.worth(weather.new_hours)
  run_time = gain + each(0s, 1us)
  var decider = weather.decider(run_time)
  decider.restore_published(at(0h), weather.old_files())
  expect weather.acts_on_new_files(decider, at(0h)) == (run_time == gain)
}

test "whatever the span and the weights, starting over takes any more than it loses" (seed: u64) {
  var rng = random.new(seed)
  weather = any_weather(edit rng)
  var decider = weather.decider(run_time: 1m)
  began = at(weather.worth(weather.span_hours).0)
  expect decider.decide(began).orders.size == 1

  (_, gain) = weather.worth(weather.new_hours)
  expect weather.acts_on_new_files(decider, began + gain - 1us)
  expect not weather.acts_on_new_files(decider, began + gain)
}
