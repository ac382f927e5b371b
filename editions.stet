// Keeps track of what has been published, so that nothing from strictly older inputs follows it.

part of surge

// Says whether this run would be published if it finished now.
fn Decider.would_publish(self, run: Run) -> Bool {
  proved require @fits(run.plan, run.starting_hour())

  claim result
    == (not @is_outdated(run.plan) and (@was_requested(run) or not @has_as_good(run.plan)))

  @shortfall(run.plan) is none
    and (@is_improvement(run.plan) or @requests.any(request => request.is_answered_by(run)))
}

fn Decider.is_improvement(self, plan: Plan) -> Bool {
  current = @published.get(plan.starting_hour()) else return true
  @scale().is_better(plan, current)
}

// Makes this the edition that the public sees.
fn Decider.publish(edit self, plan: Plan) {
  proved require @fits(plan, plan.starting_hour())

  claim every earlier: Plan {
    if (old self).protects(earlier) { @protects(earlier) }
  }

  claim @has_added_edition(old self, plan)
  claim if (old self).has_best_editions() {
    @has_best_editions()
      or ((old @published).get(plan.starting_hour()) is some(last)
        and @scale().staleness(last) < @scale().staleness(plan))
  }

  start = plan.starting_hour()
  _ = @odd_failures.swap_remove(start)
  _ = @suspects.swap_remove(start)
  if @published.put(start, plan) is some(replaced) { @remember(start, replaced) }
}

// Remembers an edition other than the published one. That's only needed if it has a newer input,
// since otherwise whatever is strictly older than it is strictly older than the published one too.
fn Decider.remember(edit self, start: Moment, edition: Plan) {
  proved require @fits(edition, start) and @published.has(start)

  claim @protects_at(start, edition)
  claim every earlier: Plan {
    if (old self).protects(earlier) { @protects(earlier) }
  }

  if @published[start].first_older_pick(edition) is none { return }
  @other_editions.get_or_insert(start, []).push_unique(edition)
}

// If this plan is strictly older than an edition of its forecast, says what it would take to
// catch up with one of that edition's inputs.
fn Decider.shortfall(self, plan: Plan) -> Need? {
  proved require @fits(plan, plan.starting_hour())

  claim (result is not none) == @is_outdated(plan)

  start = plan.starting_hour()
  if plan.shortfall(try @published.get(start)) is some(need) { return need }
  for edition in try @other_editions.get(start) {
    if plan.shortfall(edition) is some(need) { return need }
  }

  none
}

proof fn same_ages_same_bearing(decider: Decider, before: Decider, plan: Plan, edition: Plan) {
  require decider.has_added_edition(before, plan), plan.starting_hour() == edition.starting_hour()
  require decider.scale().staleness(plan) == decider.scale().staleness(edition),
    rules.has_same_ages(plan, edition)

  claim decider.has_added_edition(before, edition)

  prove every other: Plan {
    rules.is_strictly_older(other, plan) == rules.is_strictly_older(other, edition)
  }
}

// Until a rerun is requested, the weights alone decide. Whatever is better by them than what's
// published isn't strictly older than any edition, so that test holds nothing back.
proof fn weights_decide_until_asked(decider: Decider, plan: Plan) {
  require decider.is_unasked()

  claim if decider.is_outdated(plan) { decider.has_as_good(plan) }

  // It's no better than the edition that it's older than, and that's no better than the published.
  prove every edition: Plan {
    if rules.is_strictly_older(plan, edition) {
      decider.scale().staleness(plan) >= decider.scale().staleness(edition)
    }
  } by {
    costs.older_plan_is_no_less_stale(decider.scale(), plan, edition)
  }
}

// So what `decide` claims of a forecast that needs a run then holds of any that would gain enough.
pub proof fn gain_is_enough_until_asked(decider: Decider, start: Moment, now: Moment) {
  require decider.is_unasked()

  claim decider.needs_run(start, now)
    == (decider.is_ready(start, now) and not decider.is_good_enough(start))

  weights_decide_until_asked(
    decider,
    best_plan(decider.timetable, decider.sources, start, decider.inputs),
  )
}
