// Chooses the inputs of a run.

import ./inputs { Input, Source, Span }
import ./needs { Need, Sources, max_needs }
import ./rules
import ./timetable { Timetable }

// A need, and the input that fills it. In a run's plan, only a station can be without one.
pub data Pick { need: Need, input: Input? }

pub data Plan {
  period: Span,
  // The sea state, the wind for each hour in turn, and then each station.
  picks: List<Pick>,
} where picks.size <= max_needs

pub fn Plan.starting_hour(self) -> Moment { @period.from }

pub data Substitute {
  source: Source,
  // The older input that stood in, or none if the run did without the station.
  used: Input?,
}

// Returns the best plan that `inputs` allow for the forecast that begins at `start`.
pub fn best_plan(timetable: Timetable, sources: Sources, start: Moment, inputs: [Input]) -> Plan {
  claim result.period == timetable.period(start)
  claim rules.has_needs(result, sources.needs(start, timetable.span_hours))
  claim rules.uses_only(result, inputs)
  claim rules.uses_best(result, inputs)
  claim if sources.problem() is none and rules.are_enough(inputs, start, timetable.span_hours) {
    result.unmet_need() is none
  }

  claim if result.unmet_need() is none { rules.are_enough(inputs, start, timetable.span_hours) }

  claim if result.unmet_need() is none { rules.has_sea_state(result) }
  claim if result.unmet_need() is none and timetable.span_hours > 0 { rules.has_wind(result) }
  claim if result.unmet_need() is none and timetable.is_start(start) {
    is_runnable(result, timetable, sources)
  }

  // No need goes without, or gets an older input, while there's a better one that would do.
  claim every pick in result.picks {
    every input in inputs {
      if pick.need.accepts(input) { not rules.is_older(pick.input, input) }
    }
  }

  needs = sources.needs(start, timetable.span_hours)
  Plan {
    period: timetable.period(start),
    picks: needs.map(need => Pick { need, input: need.newest(inputs) }),
  }
}

// Says that a decider with these settings could have ordered a run with this plan.
pub spec fn is_runnable(plan: Plan, timetable: Timetable, sources: Sources) -> Bool {
  opaque

  timetable.is_start(plan.starting_hour())
    and rules.has_needs(plan, sources.needs(plan.starting_hour(), timetable.span_hours))
    and every pick in plan.picks {
      (if pick.input is some(input) {
        rules.will_do(pick.need, input)
      } else {
        not pick.need.is_essential()
      })
        and every other in plan.picks {
          if other.input is some(rival) and rules.will_do(pick.need, rival) {
            not rules.is_older(pick.input, rival)
          }
        }
    }
}

// Returns the first need that keeps this plan from being run.
pub fn Plan.unmet_need(self) -> Need? {
  @picks.first_where(pick => pick.need.is_essential() and pick.input is none)?.need
}

// Returns the plan's newest wind file, and any equally new that it uses.
pub fn Plan.newest_wind(self) -> List<Input> {
  claim every input: Input { result.has(input) == rules.is_newest_wind(input, self) }

  winds = @picks.filter_map(pick => pick.input).filter(input => input.source is :wind)
  newest = winds.max_by(input => input.as_of) else return []
  var files = winds.filter(input => input.as_of == newest.as_of)
  files.dedup()
  files
}

pub fn Pick.is_substitute(self) -> Bool {
  input = @input else return true
  input.as_of < @need.wanted_as_of
}

// Lists each substitute once, even if it supplies the wind for many hours.
pub fn Plan.substitutes(self) -> List<Substitute> {
  claim rules.lists_substitutes(self, result)

  var substitutes = List<Substitute>()
  for pick in @picks {
    if pick.is_substitute() {
      substitutes.push_unique(Substitute { source: pick.need.source, used: pick.input })
    }
  }

  substitutes
}
