// The terms that the claims use for a decider's state. Those for plans and orders are in
// rules.stet.

part of surge

// Says that nothing from strictly older inputs will be published for this edition's period. The
// claims of `run_finished` show that it does mean that.
spec fn Decider.protects(self, edition: Plan) -> Bool {
  @protects_at(edition.starting_hour(), edition)
}

spec fn Decider.protects_at(self, start: Moment, edition: Plan) -> Bool {
  @published.get(start) is some(current)
    and (rules.is_as_new(current, edition)
      or (@other_editions.get(start) is some(others)
        and any other in others { rules.is_as_new(other, edition) }))
}

// The plan is strictly older than an edition of its forecast.
spec fn Decider.is_outdated(self, plan: Plan) -> Bool {
  @published.get(plan.starting_hour()) is some(current)
    and (rules.is_strictly_older(plan, current)
      or (@other_editions.get(plan.starting_hour()) is some(others)
        and any other in others { rules.is_strictly_older(plan, other) }))
}

// What's published for this plan's period is at least as good, by the weights.
spec fn Decider.has_as_good(self, plan: Plan) -> Bool {
  @published.get(plan.starting_hour()) is some(current)
    and @scale().staleness(current) <= @scale().staleness(plan)
}

// All that an edition changes in whether files are worth a rerun: they're now weighed against it,
// and are also held back if they're strictly older than it.
spec fn Decider.has_added_edition(self, before: Decider, edition: Plan) -> Bool {
  (@published.get(edition.starting_hour()) is some(current)
      and @scale().staleness(current) == @scale().staleness(edition))
    and every plan: Plan {
      @is_outdated(plan)
        == (before.is_outdated(plan)
          or (plan.starting_hour() == edition.starting_hour()
            and rules.is_strictly_older(plan, edition)))
    }
}

spec fn Decider.is_requested(self, start: Moment) -> Bool {
  any request in @requests { request.start == start }
}

// The run is for the request's forecast, and was ordered after it.
spec fn answers(run: Run, request: Request) -> Bool {
  request.start == run.starting_hour() and request.first_run <= run.id
}

spec fn Decider.was_requested(self, run: Run) -> Bool {
  any request in @requests { answers(run, request) }
}

// No request stands, and each published edition is the best that its forecast has had. A request
// can end that, and so can restoring an edition after a better one.
spec fn Decider.weights_alone_decide(self) -> Bool { @requests.is_empty() and @has_best_editions() }

spec fn Decider.has_best_editions(self) -> Bool {
  every start, others in @other_editions {
    every other in others {
      @published.get(start) is some(current)
        and @scale().staleness(current) <= @scale().staleness(other)
    }
  }
}

// The plan has the needs of the forecast that begins at `start`.
spec fn Decider.fits(self, plan: Plan, start: Moment) -> Bool {
  rules.has_needs(plan, @sources.needs(start, @timetable.span_hours))
}

spec fn Decider.is_restorable(self, edition: Plan, start: Moment, used: [Input]) -> Bool {
  plans.is_runnable(edition, @timetable, @sources)
    and edition.starting_hour() == start
    and rules.is_record_of(used, edition)
}

spec fn Decider.is_running(self, start: Moment) -> Bool {
  any run in @runs { run.starting_hour() == start }
}

// When a forecast's pause will end, or none if it isn't pausing.
spec fn Decider.pause_end(self, start: Moment, now: Moment) -> Moment? {
  until = @retry_at.get(start) else return none
  if now < until { min(until, policy.retry_time(@timetable, start, now)) } else { none }
}

// A pause from `now` to `until` takes some time, but doesn't span the forecast's last chance.
spec fn Decider.is_fair_pause(self, start: Moment, now: Moment, until: Moment) -> Bool {
  (if rules.is_in_era(now) { now < until })
    and not now < rules.last_chance(@timetable, start) < until
}

// How things stand once a run with this plan has failed, for an unpublished forecast.
spec fn Decider.has_counted_failure(self, before: Decider, plan: Plan) -> Bool {
  was_odd = before.failures.get(plan.starting_hour()) is some(:odd)
  match @failures.get(plan.starting_hour()) {
    none => false
    some(:odd) => not was_odd
    some(:even(aside)) => was_odd
      and every input: Input { aside.has(input) == rules.is_newest_wind(input, plan) }
  }
}

spec fn Decider.has_same_failures(self, before: Decider, start: Moment) -> Bool {
  @failures.get(start) == before.failures.get(start)
}

spec fn starts_use_best(
  orders: [Order],
  inputs: [Input],
  failures: Map<Moment, Failures>,
  timetable: Timetable,
) -> Bool {
  every order in orders {
    if order is :start(run) { uses_best_allowed(run.plan, inputs, failures, timetable) }
  }
}

// It leaves out the wind that's set aside for its forecast, just if the other files are enough.
spec fn uses_best_allowed(
  plan: Plan,
  inputs: [Input],
  failures: Map<Moment, Failures>,
  timetable: Timetable,
) -> Bool {
  opaque

  some(:even(aside)) = failures.get(plan.starting_hour()) else return rules.uses_best(plan, inputs)
  others = inputs.filter(input => not aside.has(input))
  if rules.are_enough(others, plan.starting_hour(), timetable.span_hours) {
    rules.uses_best(plan, others)
  } else {
    rules.uses_best(plan, inputs)
  }
}

spec fn Decider.is_open(self, start: Moment, now: Moment) -> Bool {
  rules.is_in_era(start) and rules.is_in_era(now) and rules.is_open(@timetable, start, now)
}

// The forecast is open, and there are files enough to run it.
spec fn Decider.is_ready(self, start: Moment, now: Moment) -> Bool {
  @is_open(start, now) and rules.are_enough(@inputs, start, @timetable.span_hours)
}

// The forecast could have its first run, and neither a pause nor the queue is holding that up.
spec fn Decider.is_left_waiting(self, start: Moment, outlooks: [Outlook], now: Moment) -> Bool {
  @is_ready(start, now)
    and not @published.has(start)
    and not @is_running(start)
    and not @retry_at.has(start)
    and not rules.is_queued(outlooks, start)
}

spec fn Decider.end_of_patience(self, start: Moment) -> Moment {
  start + @scale().patience(best_plan(@timetable, @sources, start, @inputs))
}

// What's published is less than a run's time behind the best that the files allow, by the weights.
spec fn Decider.is_good_enough(self, start: Moment) -> Bool {
  best = best_plan(@timetable, @sources, start, @inputs)
  @published.get(start) is some(current)
    and @scale().staleness(current) - @scale().staleness(best)
      < @timetable.run_time.micros() * @scale().parts_per_micro()
}

spec fn Decider.has_only_older_files(self, start: Moment) -> Bool {
  @is_outdated(best_plan(@timetable, @sources, start, @inputs))
}

// The forecast could be run and published, and is unpublished, requested or worth a rerun.
spec fn Decider.needs_run(self, start: Moment, now: Moment) -> Bool {
  @is_ready(start, now)
    and (@is_requested(start) or not @is_good_enough(start))
    and not @has_only_older_files(start)
}

// The next forecast has a sea state, or else a run of this one from `launch` would save it one by
// its last launch.
spec fn Decider.spares_next(self, start: Moment, launch: Moment) -> Bool {
  next = @timetable.next_start(start)
  rules.has_cover(@inputs, :sea_state, next, next)
    or launch <= rules.last_launch(@timetable, next) - @timetable.run_time
}

// Unless it's stuck, an unpublished forecast's run is left to finish once starting over would make
// that forecast or the next one late.
spec fn Decider.keeps_if_urgent(self, run: Run, now: Moment) -> Bool {
  @runs.has(run)
    or @published.has(run.starting_hour())
    or (now <= rules.last_launch(@timetable, run.starting_hour())
      and @spares_next(run.starting_hour(), now))
    or now >= run.began + @timetable.run_limit
}

spec fn Decider.ranking(self, now: Moment) -> rules.Ranking {
  rules.Ranking { timetable: @timetable, published: @published, now }
}

spec fn Decider.is_full(self) -> Bool { @computers is some(count) and @runs.size == count }

// This run's forecast already had a computer `before`, for a run that wasn't stuck.
spec fn Decider.kept_computer(self, run: Run, before: [Run], now: Moment) -> Bool {
  any earlier in before {
    earlier.starting_hour() == run.starting_hour() and now < earlier.began + @timetable.run_limit
  }
}

// No computer is free, this forecast may displace none of the runs, and it wasn't passed over.
spec fn Decider.has_to_queue(self, start: Moment, before: [Run], now: Moment) -> Bool {
  @is_full() and every run in @runs {
    not @ranking(now).may_displace(start, run)
      and (@kept_computer(run, before, now) or @ranking(now).is_ahead(run.starting_hour(), start))
  }
}

// Every computer has a run that outranks this one, and each newcomer was allowed to displace it.
spec fn Decider.had_to_give_way(self, displaced: Run, before: [Run], now: Moment) -> Bool {
  @is_full() and every run in @runs {
    @ranking(now).outranks(run, displaced)
      and (@kept_computer(run, before, now)
        or @ranking(now).may_displace(run.starting_hour(), displaced))
  }
}

spec fn Decider.is_queued_early(self, outlook: Outlook, now: Moment) -> Bool {
  outlook.activity is :queued(_) and @ranking(now).tier(outlook.starting_hour(), now) is :early
}

spec fn Decider.is_truthful(self, outlook: Outlook, now: Moment) -> Bool {
  outlook.due == outlook.starting_hour() + @timetable.due_after
    and outlook.is_published == @published.has(outlook.starting_hour())
    and outlook.is_overdue == (not outlook.is_published and now >= outlook.due)
}

// The activity is true of this forecast, and gives a good reason if it isn't running.
spec fn Decider.is_doing(self, start: Moment, activity: Activity, now: Moment) -> Bool {
  match activity {
    :blocked(_) => not rules.are_enough(@inputs, start, @timetable.span_hours)
      or (@published.has(start) and @is_requested(start) and @has_only_older_files(start))
    :waiting(until) => now < until
      and ((not @published.has(start)
          and until <= rules.last_launch(@timetable, start)
          and @spares_next(start, until)
          and until <= @end_of_patience(start))
        or @retry_at.get(start) == until)
    :running(_) => @is_running(start)
    :settled => @published.has(start)
      and not @is_requested(start)
      and (if rules.are_enough(@inputs, start, @timetable.span_hours) {
        @is_good_enough(start) or @has_only_older_files(start)
      })
    :out_of_time => @retry_at.get(start) is some(until) and until - start >= @timetable.open_for
    :queued(_) => not @retry_at.has(start)
  }
}

// These are sound orders, which lead from `before` to this decider.
spec fn Decider.follows(self, before: Decider, orders: [Order]) -> Bool {
  rules.starts_are_sound(orders, @inputs, @timetable)
    and starts_use_best(orders, @inputs, @failures, @timetable)
    and @given == before.given + orders
    and @next_run >= before.next_run
    and (every run in @runs { before.runs.has(run) or run.id >= before.next_run })
    and rules.numbers_are_from(orders, before.next_run)
    and rules.can_be_obeyed(before.runs, orders)
    and @runs == rules.runs_after(before.runs, orders)
}

spec fn Decider.has_ended(self, id: RunId) -> Bool {
  id < @next_run and every run in @runs { run.id != id }
}

spec fn Decider.has_ended_canceled_runs(self, orders: [Order]) -> Bool {
  every order in orders {
    if order is :cancel(cancellation) { @has_ended(cancellation.run) }
  }
}
