// Keeps track of what has been published, so that nothing from strictly older inputs follows it.

part of surge

// Says whether this run would be published if it finished now.
fn Decider.would_publish(self, run: Run) -> Bool {
  proved require @fits(run.plan, run.plan.period.from)

  @shortfall(run.plan) is none
    and (@is_improvement(run.plan) or @requests.any(request => request.is_answered_by(run)))
}

fn Decider.is_improvement(self, plan: Plan) -> Bool {
  current = @published.get(plan.period.from) else return true
  plan.is_better_than(current)
}

// Makes this the edition that the public sees.
fn Decider.publish(edit self, plan: Plan) {
  proved require @fits(plan, plan.period.from)

  start = plan.period.from
  if @published.put(start, plan) is some(replaced) { @set_aside(start, replaced) }
}

// Remembers an edition other than the published one. That's only needed if it has a newer input,
// since otherwise whatever is strictly older than it is strictly older than the published one too.
fn Decider.set_aside(edit self, start: Moment, edition: Plan) {
  proved require @fits(edition, start) and @published.has(start)

  if @published[start].first_older_pick(edition) is none { return }
  @other_editions.get_or_insert(start, []).push_unique(edition)
}

// If this plan is strictly older than an edition of its forecast, says what it would take to
// catch up with one of that edition's inputs.
fn Decider.shortfall(self, plan: Plan) -> Need? {
  proved require @fits(plan, plan.period.from)

  start = plan.period.from
  if plan.shortfall(try @published.get(start)) is some(need) { return need }
  for edition in try @other_editions.get(start) {
    if plan.shortfall(edition) is some(need) { return need }
  }

  none
}
