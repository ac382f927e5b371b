// Keeps track of what has been published, so that nothing from strictly older inputs follows it.

part of surge

// Says whether this run would be published if it finished now.
fn Decider.would_publish(self, run: Run) -> Bool {
  proved require @fits(run.plan, run.starting_hour())

  claim result
    == (not @is_outdated(run.plan) and (@was_requested(run) or not @has_as_good(run.plan)))

  @shortfall(run.plan) is none
    and (@is_improvement(run.plan) or @requests.any(request => request.is_answered_by(run)))
}

fn Decider.is_improvement(self, plan: Plan) -> Bool {
  current = @published.get(plan.starting_hour()) else return true
  @scale().is_better(plan, current)
}

// Makes this the edition that the public sees.
fn Decider.publish(edit self, plan: Plan) {
  proved require @fits(plan, plan.starting_hour())

  claim every earlier: Plan {
    if (old self).protects(earlier) { @protects(earlier) }
  }

  claim @has_added_edition(old self, plan)
  claim if (old self).has_best_editions() {
    @has_best_editions()
      or ((old @published).get(plan.starting_hour()) is some(last)
        and @scale().staleness(last) < @scale().staleness(plan))
  }

  start = plan.starting_hour()

  // Wind is only set aside until a forecast is out. It comes back now, so a rerun may use it.
  _ = @failures.swap_remove(start)
  if @published.put(start, plan) is some(replaced) { @remember(start, replaced) }
}

// Remembers an edition other than the published one. That's only needed if it has a newer input,
// since otherwise whatever is strictly older than it is strictly older than the published one too.
fn Decider.remember(edit self, start: Moment, edition: Plan) {
  proved require @fits(edition, start) and @published.has(start)

  claim @protects_at(start, edition)
  claim every earlier: Plan {
    if (old self).protects(earlier) { @protects(earlier) }
  }

  if ages.first_older_pick(@published[start], edition) is none { return }
  @other_editions.get_or_insert(start, []).push_unique(edition)
}

// If this plan is strictly older than an edition of its forecast, says what it would take to
// catch up with one of that edition's inputs.
fn Decider.shortfall(self, plan: Plan) -> Need? {
  proved require @fits(plan, plan.starting_hour())

  claim (result is not none) == @is_outdated(plan)

  start = plan.starting_hour()
  if ages.shortfall(plan, try @published.get(start)) is some(need) { return need }
  for edition in try @other_editions.get(start) {
    if ages.shortfall(plan, edition) is some(need) { return need }
  }

  none
}
