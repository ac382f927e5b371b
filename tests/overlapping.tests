// Helpers for following forecasts that are open for twelve hours each, and so overlap.

import /helpers { at, four_a_day, span, wind }
import /inputs { Input }
import /needs { Sources, Weighting }
import /orders { Activity, Decision, RunId }
import /plans { Plan }
import /surge { Decider }
import /timetable { Timetable }

pub fn overlapping_day() -> Timetable {
  Timetable { ..four_a_day(), span_hours: 48, open_for: 12h, run_limit: 2h }
}

pub fn new_decider(
  computers: u32?,
  settings: Timetable = overlapping_day(),
  first_run: RunId = 1,
) -> Decider {
  sources = Sources {
    sea_state: Weighting { normal_age: 6h, minutes_per_hour: 0 },
    wind: Weighting { normal_age: 0h, minutes_per_hour: 60 },
    stations: [],
  }

  var decider = Decider.new(settings, sources, first_run)
  if computers is some(count) { decider.set_computers(count) }
  decider
}

// A sea state that reaches every starting hour from this one on.
pub fn sea_state_from(first: Duration) -> Input {
  Input { id: u64(first / 1h), source: :sea_state, as_of: at(-6h), covers: span(first, 48h) }
}

pub fn wind_of(as_of: Duration) -> Input { wind(u64(1000 + as_of / 1m), as_of, 72h) }

pub fn corrected_wind() -> Input { Input { ..wind_of(0h), id: 2000 } }

// The midnight forecast is published from wind of 00:00, which is the only wind so far.
pub fn published_at_midnight(computers: u32? = 1) -> Decider {
  var decider = new_decider(computers)
  used = [sea_state_from(0h), wind_of(0h)]
  decider.restore_published(at(0h), used)
  for input in used { decider.input_arrived(input, at(0h)) }
  decider
}

pub fn wind_arrives(edit decider: Decider, as_of: Duration, now: Duration) -> Decision {
  decider.input_arrived(wind_of(as_of), at(now))
  decider.decide(at(now))
}

pub fn finishes(edit decider: Decider, run: RunId, now: Duration) -> Decision {
  expect decider.run_finished(run) is not none
  decider.decide(at(now))
}

pub fn orders_in(decision: Decision) -> List<Text> {
  decision.orders.map(order => match order {
    :start(run) => "start {run.id} for {((run.plan.period.from - at(0h)) / 1h).zero_pad(2)}:00"
    :cancel(cancellation) => "cancel {cancellation.run}: {cancellation.reason.name}"
  })
}

// They're in order of period.
pub fn activities(decision: Decision) -> List<Activity> {
  decision.outlooks.map(outlook => outlook.activity)
}

pub fn midnight(decision: Decision) -> Activity? {
  decision.outlooks.first_where(outlook => outlook.period.from == at(0h))?.activity
}

pub fn is_settled(decision: Decision) -> Bool {
  decision.orders.is_empty() and midnight(decision) == :settled
}

pub fn files(plan: Plan) -> List<Input> {
  var used = plan.picks.filter_map(pick => pick.input)
  used.dedup()
  used
}

// Says whether the only order is to start this run of the midnight forecast, with this wind.
pub fn starts_with(decision: Decision, id: RunId, wind: [Input]) -> Bool {
  decision.orders is [:start(run)]
    and run.id == id
    and run.plan.period.from == at(0h)
    and files(run.plan)[1..] == wind
}
