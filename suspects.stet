// Sets wind aside when an unpublished forecast keeps failing, in case it crashes the model.

part of surge

// One failure may be bad luck, so it takes two. The next brings the wind back, in case the guess
// was wrong.
fn Decider.count_failure(edit self, plan: Plan) {
  claim identical(self, Decider { ..old self, odd_failures: @odd_failures, suspects: @suspects })
  claim @published.has(plan.starting_hour()) or @has_counted_failure(old self, plan)
  claim every other: Moment {
    other == plan.starting_hour() or @has_same_failures(old self, other)
  }

  start = plan.starting_hour()
  if @published.has(start) { return }

  if @odd_failures.has(start) {
    _ = @odd_failures.swap_remove(start)
    @suspects[start] = plan.newest_wind()
  } else {
    @odd_failures.add(start)
    _ = @suspects.swap_remove(start)
  }
}

// Returns the best plan that does without this forecast's suspects. There's none if it has no
// suspects, or if the other files aren't enough.
fn Decider.plan_without_suspects(self, start: Moment) -> Plan? {
  claim if result is some(plan) {
    plan.period == @timetable.period(start)
      and plan.unmet_need() is none
      and @fits(plan, start)
      and rules.has_sea_state(plan)
      and rules.has_wind(plan)
      and rules.uses_only(plan, @inputs)
      and rules.uses_best_allowed(plan, @inputs, @suspects, @timetable)
      and (if @timetable.is_start(start) { plans.is_runnable(plan, @timetable, @sources) })
  }

  claim if result is none and @suspects.get(start) is some(aside) {
    not rules.are_enough(
      @inputs.filter(input => not aside.has(input)),
      start,
      @timetable.span_hours,
    )
  }

  suspects = try @suspects.get(start)
  plan = best_plan(@timetable, @sources, start, @inputs.filter(input => not suspects.has(input)))
  if plan.unmet_need() is none { plan } else { none }
}

fn Decider.uses_suspect(self, plan: Plan) -> Bool {
  suspects = @suspects.get(plan.starting_hour()) else return false
  plan.picks.any(pick => pick.input is some(input) and suspects.has(input))
}
