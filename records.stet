// Rebuilds an edition's plan after a restart, from the daemon's record of the inputs that it used.

part proofs/records

import ./costs { Scale }
import ./inputs { Input }
import ./needs { Need, Sources }
import ./plans { Pick, Plan, best_plan, is_runnable }
import ./rules
import ./timetable { Timetable }

// Returns the plan of an edition that used these inputs, or none if no run could have started from
// them. The plan has today's needs, though the settings may have been different then.
pub fn rebuild_plan(timetable: Timetable, sources: Sources, start: Moment, used: [Input]) -> Plan? {
  proved require sources.problem() is none

  claim if result is some(plan) {
    plan.starting_hour() == start
      and rules.has_needs(plan, sources.needs(start, timetable.span_hours))
  }

  // Under the same settings, it has the edition's ages.
  spec scale = timetable.scale()

  claim every edition: Plan {
    if is_runnable(edition, timetable, sources)
        and edition.starting_hour() == start
        and rules.is_record_of(used, edition) {
      result is some(plan)
        and scale.staleness(plan) == scale.staleness(edition)
        and rules.has_same_ages(plan, edition)
    }
  }

  as_recorded = best_plan(timetable, sources, start, used)
  prove every edition: Plan {
    if is_runnable(edition, timetable, sources)
        and edition.starting_hour() == start
        and rules.is_record_of(used, edition) {
      as_recorded.unmet_need() is none
        and scale.staleness(as_recorded) == scale.staleness(edition)
        and rules.has_same_ages(as_recorded, edition)
        and rules.has_every_source(as_recorded, used)
    }
  } by {
    rebuilt_plan_is_as_good(as_recorded, edition, used, timetable, sources)
  }

  plan = allow_for_longer_span(as_recorded, timetable, sources, used)
  if plan.unmet_need() is not none { return none }
  allow_for_shorter_max_age(plan, used)
}

// If the span has grown, the added hours count as having the wind that lasted longest. If they
// counted as missing, any wind at all would be worth a rerun.
fn allow_for_longer_span(
  take plan: Plan,
  timetable: Timetable,
  sources: Sources,
  used: [Input],
) -> Plan {
  start = plan.starting_hour()
  if plan.unmet_need() is some(need) and need.span.from > start {
    return best_plan(timetable, sources, start, extend_wind(used, plan.period.to))
  }

  plan
}

// Returns the inputs as they'd be if the wind that ends last went on at least `until` then.
fn extend_wind(inputs: [Input], until: Moment) -> List<Input> {
  end = inputs.filter(input => input.source is :wind).map(input => input.covers.to).max()
  var extended = copy inputs
  for edit input in extended {
    if input.source is :wind and input.covers.to == end {
      input.covers.to = max(input.covers.to, until)
    }
  }

  extended
}

// If a station's `max_age` has shrunk, it gets the newest readings that are now too old for it.
// Those weigh the same as having none, but still count as newer.
fn allow_for_shorter_max_age(plan: Plan, used: [Input]) -> Plan {
  proved require every pick in plan.picks {
    if pick.input is none and not pick.need.is_essential() { rules.is_best(none, pick.need, used) }
  }

  claim result.period == plan.period and rules.is_as_new(result, plan)
  claim every scale: Scale {
    if plan.unmet_need() is none { scale.staleness(result) == scale.staleness(plan) }
  }

  claim if rules.has_every_source(plan, used) { result.picks == plan.picks }

  picks = plan.picks.map(pick => Pick {
    ..pick,
    input: pick.input else Need { ..pick.need, oldest_as_of: none }.newest(used),
  })

  prove every scale: Scale {
    if plan.unmet_need() is none {
      scale.staleness(Plan { period: plan.period, picks }) == scale.staleness(plan)
    }
  } by {
    costs.same_costs(scale, picks, plan.picks)
  }

  Plan { period: plan.period, picks }
}
