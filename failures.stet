// Sets wind aside when an unpublished forecast keeps failing, in case it crashes the model.

part of surge

// How many of an unpublished forecast's runs have failed, if any have.
type Failures =
  | odd
  | even(List<Input>)  // This wind is set aside.

// One failure may be bad luck, so it takes two. The next brings the wind back, in case the guess
// was wrong.
fn Decider.count_failure(edit self, plan: Plan) {
  claim identical(self, Decider { ..old self, failures: @failures })
  claim @published.has(plan.starting_hour()) or @has_counted_failure(old self, plan)
  claim every other: Moment {
    other == plan.starting_hour() or @has_same_failures(old self, other)
  }

  start = plan.starting_hour()
  if @published.has(start) { return }
  @failures[start] = if @failures.get(start) is some(:odd) {
    :even(plan.newest_wind())
  } else {
    :odd
  }
}

// Returns the best plan that does without the wind that's set aside for this forecast. There's none
// if no wind is, or if the other files aren't enough.
fn Decider.plan_from_other_files(self, start: Moment) -> Plan? {
  claim if result is some(plan) {
    plan.period == @timetable.period(start)
      and plan.unmet_need() is none
      and @fits(plan, start)
      and rules.has_sea_state(plan)
      and rules.has_wind(plan)
      and rules.uses_only(plan, @inputs)
      and uses_best_allowed(plan, @inputs, @failures, @timetable)
      and (if @timetable.is_start(start) { plans.is_runnable(plan, @timetable, @sources) })
  }

  claim if result is none and @failures.get(start) is some(:even(aside)) {
    not rules.are_enough(
      @inputs.filter(input => not aside.has(input)),
      start,
      @timetable.span_hours,
    )
  }

  some(:even(aside)) = @failures.get(start) else return none
  plan = best_plan(@timetable, @sources, start, @inputs.filter(input => not aside.has(input)))
  if plan.unmet_need() is none { plan } else { none }
}

fn Decider.uses_wind_set_aside(self, plan: Plan) -> Bool {
  some(:even(aside)) = @failures.get(plan.starting_hour()) else return false
  plan.picks.any(pick => pick.input is some(input) and aside.has(input))
}
