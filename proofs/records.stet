// The lemma that shows that a record gives back an edition's ages.

part of records

// Each input was the newest for its need, so it's also the newest of those that were used. A plan
// that's rebuilt from them may settle a tie another way, but has the same ages.
proof fn rebuilt_plan_is_as_good(
  rebuilt: Plan,
  plan: Plan,
  used: [Input],
  timetable: Timetable,
  sources: Sources,
) {
  require sources.problem() is none
  require is_runnable(plan, timetable, sources), rules.is_record_of(used, plan)
  require rules.has_needs(rebuilt, sources.needs(plan.starting_hour(), timetable.span_hours))
  require rules.uses_best(rebuilt, used)

  claim timetable.is_start(plan.starting_hour())
  claim rebuilt.unmet_need() is none
  claim rebuilt.staleness() == plan.staleness() and rules.has_same_ages(rebuilt, plan)
  claim rules.has_every_source(rebuilt, used)

  // The plan costs no less than the rebuilt one.
  plans.older_picks_cost_no_less(plan.picks, rebuilt.picks, plan.span_hours())

  // Nor does it cost more.
  plans.older_picks_cost_no_less(rebuilt.picks, plan.picks, plan.span_hours())
}
