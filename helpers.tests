// What the tests share: settings, files, deciders, steps to take and ways to read an answer.

import ./inputs { Input, InputId, Span }
import ./needs { Sources, Station, Weighting }
import ./orders { Activity, Decision, Run, RunId }
import ./plans { Plan, best_plan }
import ./surge { Decider }
import ./timetable { Timetable }

// Returns a time on the day of the tests, 8 January 2027.
pub fn at(since_midnight: Duration) -> Moment {
  Moment.from_seconds(1_799_366_400) + since_midnight
}

pub fn span(from: Duration, to: Duration) -> Span { Span { from: at(from), to: at(to) } }

// Settings.

// The midnight forecast is due at 04:00, so its last launch is at 03:00.
pub fn four_a_day() -> Timetable {
  Timetable {
    start_hours: [0, 6, 12, 18],
    span_hours: 12,
    due_after: 4h,
    open_for: 6h,
    run_time: 45m,
    margin: 15m,
    run_limit: 90m,
    retry_after: 5m,
  }
}

// Each forecast is open for twelve hours, so two are open at once.
pub fn overlapping_day() -> Timetable {
  Timetable { ..four_a_day(), span_hours: 48, open_for: 12h, run_limit: 2h }
}

pub fn coast() -> Sources {
  Sources {
    sea_state: Weighting { normal_age: 6h, minutes_per_hour: 10 },
    wind: Weighting { normal_age: 0h, minutes_per_hour: 60 },
    stations: [
      Station {
        source: :gauge(1),
        weighting: Weighting { normal_age: 0h, minutes_per_hour: 10 },
        max_age: 6h,
      },
      Station {
        source: :river(1),
        weighting: Weighting { normal_age: 12h, minutes_per_hour: 1 },
        max_age: 48h,
      },
    ],
  }
}

// There are no stations, and the sea state weighs nothing.
pub fn wind_alone() -> Sources {
  Sources {
    sea_state: Weighting { normal_age: 6h, minutes_per_hour: 0 },
    wind: Weighting { normal_age: 0h, minutes_per_hour: 60 },
    stations: [],
  }
}

// Files.

pub fn sea_state(id: InputId, as_of: Duration) -> Input {
  Input { id, source: :sea_state, as_of: at(as_of), covers: span(as_of + 1h, as_of + 12h) }
}

// It's of normal age for the midnight forecast, and reaches just these hours.
pub fn sea_state_reaching(id: InputId, from: Duration, to: Duration) -> Input {
  Input { ..sea_state(id, -6h), covers: span(from, to) }
}

// It reaches every starting hour from this one on.
pub fn sea_state_from(first: Duration) -> Input { sea_state_reaching(u64(first / 1h), first, 48h) }

pub fn wind(id: InputId, as_of: Duration, lasts: Duration = 24h) -> Input {
  Input { id, source: :wind, as_of: at(as_of), covers: span(as_of, as_of + lasts) }
}

// It's long enough for `overlapping_day`, and its id follows from its age.
pub fn wind_of(as_of: Duration) -> Input { wind(u64(1000 + as_of / 1m), as_of, 72h) }

pub fn corrected_wind() -> Input { Input { ..wind_of(0h), id: 2000 } }

pub fn gauge(id: InputId, as_of: Duration) -> Input {
  Input { id, source: :gauge(1), as_of: at(as_of), covers: span(as_of - 24h, as_of) }
}

pub fn river(id: InputId, as_of: Duration) -> Input {
  Input { ..gauge(id, as_of), source: :river(1) }
}

// The best plan for the midnight forecast.
pub fn plan_from(files: [Input]) -> Plan { best_plan(four_a_day(), coast(), at(0h), files) }

// Deciders.

// A new decider that has been told of these files.
pub fn decider_with(
  files: [Input],
  timetable: Timetable = four_a_day(),
  sources: Sources = coast(),
  first_run: RunId = 1,
) -> Decider {
  var decider = Decider.new(timetable, sources, first_run)
  report(edit decider, files, now: 0h)
  decider
}

// It has the settings of most tests in tests/.
pub fn overlapping(files: [Input], first_run: RunId = 1) -> Decider {
  decider_with(files, overlapping_day(), wind_alone(), first_run)
}

// It has all that the midnight forecast wants, except that its wind is six hours old.
pub fn short_of_wind(sources: Sources = coast(), first_run: RunId = 1) -> Decider {
  decider_with(
    [sea_state(1, -6h), wind(2, -6h), gauge(3, 0h), river(4, -12h)],
    four_a_day(),
    sources,
    first_run,
  )
}

// The midnight forecast is published from wind of 00:00, which is the only wind so far.
pub fn published_at_midnight(computers: u32? = 1) -> Decider {
  used = [sea_state_from(0h), wind_of(0h)]
  var decider = overlapping(used)
  decider.restore_published(at(0h), used)
  if computers is some(count) { decider.set_computers(count) }
  decider
}

// Steps.

pub fn report(edit decider: Decider, files: [Input], now: Duration) {
  for file in files { decider.input_arrived(file, at(now)) }
}

pub fn wind_arrives(edit decider: Decider, as_of: Duration, now: Duration) -> Decision {
  decider.input_arrived(wind_of(as_of), at(now))
  decider.decide(at(now))
}

pub fn finishes(edit decider: Decider, run: RunId, now: Duration) -> Decision {
  expect decider.run_finished(run) is not none
  decider.decide(at(now))
}

// Requests a rerun of the midnight forecast.
pub fn asks(edit decider: Decider, now: Duration) -> Decision {
  decider.request_rerun(at(0h), at(now))
  decider.decide(at(now))
}

// Checks that the midnight forecast waits from `now` until `until`, while any other is blocked.
pub fn waits(edit decider: Decider, now: Duration, until: Duration) {
  for time in [now, until - 1us] {
    decision = decider.decide(at(time))
    expect decision.orders.is_empty() and decision.wake_at == at(until)
    expect midnight(decision) == :waiting(at(until)) and not is_overdue(decision)
    expect activities(decision).count(activity => activity is not :blocked(_)) == 1
  }
}

// Reports a failure, checks its pause, and returns the decision at the end of that. It's a whole
// pause, unless another time is given.
pub fn retries(
  edit decider: Decider,
  run: RunId,
  failed: Duration,
  retried: Duration? = none,
) -> Decision {
  until = retried else (failed + four_a_day().retry_after)
  decider.run_failed(run, at(failed))
  waits(edit decider, failed, until)
  decider.decide(at(until))
}

// Answers.

pub fn orders_in(decision: Decision) -> List<Text> {
  decision.orders.map(order => match order {
    :start(run) => "start {run.id} for {hour_of(run.plan.period.from)}"
    :cancel(cancellation) => "cancel {cancellation.run}: {cancellation.reason.name}"
  })
}

fn hour_of(start: Moment) -> Text { "{((start - at(0h)) / 1h).floor_mod(24).zero_pad(2)}:00" }

// Returns the run that's started. That has to be the only order, and the midnight forecast mustn't
// be overdue.
pub fn started(decision: Decision) -> Run {
  expect not is_overdue(decision)
  [:start(run)] = decision.orders else panic("expected just a start")
  run
}

// They're in order of period.
pub fn activities(decision: Decision) -> List<Activity> {
  decision.outlooks.map(outlook => outlook.activity)
}

pub fn midnight(decision: Decision) -> Activity? {
  decision.outlooks.first_where(outlook => outlook.period.from == at(0h))?.activity
}

// Says whether the midnight forecast is.
pub fn is_overdue(decision: Decision) -> Bool {
  decision.outlooks.any(outlook => outlook.starting_hour() == at(0h) and outlook.is_overdue)
}

pub fn is_settled(decision: Decision) -> Bool {
  decision.orders.is_empty() and midnight(decision) == :settled
}

// The input of each need that has one, as a daemon might save them.
pub fn record_of(plan: Plan) -> List<Input> { plan.picks.filter_map(pick => pick.input) }

// The same, with a wind file listed once for each stretch of hours.
pub fn files(plan: Plan) -> List<Input> {
  var used = record_of(plan)
  used.dedup()
  used
}

// Says whether the only order is to start this run of the midnight forecast, with this wind.
pub fn starts_with(decision: Decision, id: RunId, wind: [Input]) -> Bool {
  decision.orders is [:start(run)]
    and run.id == id
    and run.plan.period.from == at(0h)
    and files(run.plan)[1..] == wind
}
