// The lemma that shows that a record gives back an edition's ages.

part of records

// Each input was the newest for its need, so it's also the newest of those that were used. A plan
// that's rebuilt from them may settle a tie another way, but has the same ages.
proof fn rebuilt_plan_is_as_good(
  rebuilt: Plan,
  plan: Plan,
  used: [Input],
  timetable: Timetable,
  sources: Sources,
) {
  require sources.problem() is none
  require is_runnable(plan, timetable, sources), rules.is_record_of(used, plan)
  require rules.has_needs(rebuilt, sources.needs(plan.starting_hour(), timetable.span_hours))
  require rules.uses_best(rebuilt, used)

  spec scale = timetable.scale()

  claim timetable.is_start(plan.starting_hour())
  claim rebuilt.unmet_need() is none
  claim scale.staleness(rebuilt) == scale.staleness(plan) and rules.has_same_ages(rebuilt, plan)
  claim rules.has_every_source(rebuilt, used)

  // The plan costs no less than the rebuilt one.
  costs.older_picks_cost_no_less(scale, plan.picks, rebuilt.picks)

  // Nor does it cost more.
  costs.older_picks_cost_no_less(scale, rebuilt.picks, plan.picks)
}
