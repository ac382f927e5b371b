// The lemmas on how editions bear on reruns.

part of surge

proof fn same_ages_same_bearing(decider: Decider, before: Decider, plan: Plan, edition: Plan) {
  require decider.has_added_edition(before, plan), plan.starting_hour() == edition.starting_hour()
  require decider.scale().staleness(plan) == decider.scale().staleness(edition),
    rules.has_same_ages(plan, edition)

  claim decider.has_added_edition(before, edition)

  prove every other: Plan {
    rules.is_strictly_older(other, plan) == rules.is_strictly_older(other, edition)
  }
}

// While the weights alone decide, whatever is better by them than what's published isn't strictly
// older than any edition, so that test holds nothing back.
proof fn outdated_plan_is_no_better(decider: Decider, plan: Plan) {
  require decider.weights_alone_decide()

  claim if decider.is_outdated(plan) { decider.has_as_good(plan) }

  // It's no better than the edition that it's older than, and that's no better than the published.
  prove every edition: Plan {
    if rules.is_strictly_older(plan, edition) {
      decider.scale().staleness(plan) >= decider.scale().staleness(edition)
    }
  } by {
    // A cost never falls as an input gets older.
    costs.older_plan_is_no_less_stale(decider.scale(), plan, edition)
  }
}

// So what `decide` claims of a forecast that needs a run then holds of any that would gain enough.
pub proof fn enough_gain_calls_for_a_run(decider: Decider, start: Moment, now: Moment) {
  require decider.weights_alone_decide()

  claim decider.needs_run(start, now)
    == (decider.is_ready(start, now) and not decider.is_good_enough(start))

  outdated_plan_is_no_better(
    decider,
    best_plan(decider.timetable, decider.sources, start, decider.inputs),
  )
}
