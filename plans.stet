// Chooses the inputs of a run.

import ./inputs { Input, Source, Span }
import ./needs { Need, Sources }
import ./rules
import ./timetable { Timetable }

// A need, and the input that fills it. In a run's plan, only a station can be without one.
pub data Pick { need: Need, input: Input? }

pub data Plan {
  period: Span,
  // The sea state, the wind for each hour in turn, and then each station.
  picks: List<Pick>,
}

pub data Substitute {
  source: Source,
  // The older input that stood in, or none if the run did without the station.
  used: Input?,
}

// Returns the best plan that `inputs` allow for the forecast that begins at `start`.
pub fn best_plan(timetable: Timetable, sources: Sources, start: Moment, inputs: [Input]) -> Plan {
  claim result.period == timetable.period(start)
  claim rules.uses_only(result, inputs)
  claim if result.unmet_need() is none { rules.has_sea_state(result) and rules.has_wind(result) }

  needs = sources.needs(start, timetable.span_hours)
  Plan {
    period: timetable.period(start),
    picks: needs.map(need => Pick { need, input: need.newest(inputs) }),
  }
}

// Returns the first need that keeps this plan from being run.
pub fn Plan.unmet_need(self) -> Need? {
  @picks.first_where(pick => pick.need.is_essential() and pick.input is none)?.need
}

fn Pick.is_substitute(self) -> Bool {
  input = @input else return true
  input.as_of < @need.wanted_as_of
}

// Lists each substitute once, even if it supplies the wind for many hours.
pub fn Plan.substitutes(self) -> List<Substitute> {
  claim rules.lists_substitutes(self, result)

  var substitutes = List<Substitute>()
  for pick in @picks {
    if pick.is_substitute() {
      substitutes.push_unique(Substitute { source: pick.need.source, used: pick.input })
    }
  }

  substitutes
}
