// Makes each open forecast's next move: to start, to start over, or to carry on as it is.

part of surge

// Gives the orders for each open forecast in turn, once room has been made for those `admitted`.
fn Decider.advance_all(
  edit self,
  starts: [Moment],
  queue: [Moment],
  now: Moment,
  edit orders: List<Order>,
  before: ProofOnly<Decider>,
  admitted: ProofOnly<List<Moment>>,
) -> List<Outlook> {
  proved require @follows(before, orders)
  proved require every start in starts { @timetable.is_start(start) }
  proved require every _, until in @retry_at { now < until }
  proved require every run in @runs { run.began <= now < @give_up_time(run) }
  proved require every start in queue { @wants_computer(start, now) }
  proved require if @computers is some(count) {
    rules.starts_fit(before.runs, orders, count)
      and @runs.size + admitted.size <= count
      and @is_split(starts, admitted, queue, now)
  }

  claim identical(self, Decider { ..old self, runs: @runs, given: @given, next_run: @next_run })
  claim @follows(before, orders)
  claim @has_advanced(old @runs, admitted, now)
  claim only_adds_starts(orders, old orders, starts)

  claim if @computers is some(count) {
    rules.starts_fit(before.runs, orders, count)
      and @runs.size <= count
      and every start in admitted { @is_running(start) }
  }

  claim result.size == starts.size
  claim every outlook in result { @is_truthful(outlook, now) }
  claim every outlook in result {
    if outlook.activity is :queued(_) { queue.has(outlook.starting_hour()) }
  }

  claim every i in 0..starts.size { result[i].starting_hour() == starts[i] }
  claim every i in 0..starts.size { @is_doing(starts[i], result[i].activity, now) }

  var outlooks = List<Outlook>()
  for index, start in starts {
    // The orders so far are sound, and account for every run that has come or gone.
    invariant @follows(before, orders)
    invariant @has_advanced(old @runs, admitted, now)

    // A later forecast's orders leave the earlier outlooks true.
    invariant every i in 0..index { @is_doing(starts[i], outlooks[i].activity, now) }

    invariant if @computers is some(count) {
      rules.starts_fit(before.runs, orders, count) and @runs.size <= count and every i in 0..index {
        if admitted.has(starts[i]) { @is_running(starts[i]) }
      }
    }

    prove @is_startable(start, now) == (old self).is_startable(start, now)
    activity = if queue.find(start) is some(ahead) {
      Activity.queued(ahead + 1)
    } else {
      @advance(start, now, edit orders, before)
    }

    prove @has_advanced(old @runs, admitted, now)
    prove if @computers is not none { @runs.size <= (old @runs).size + admitted.size } by {
      runs_fit_their_slots(@runs, old @runs, admitted)
    }

    outlooks.push(@outlook(start, activity, now))
  }

  outlooks
}

// Gives the orders for one open forecast. `before` is how the decider stood before any of `orders`.
fn Decider.advance(
  edit self,
  start: Moment,
  now: Moment,
  edit orders: List<Order>,
  before: ProofOnly<Decider>,
) -> Activity {
  proved require @follows(before, orders)
  proved require @timetable.is_start(start)
  proved require if @retry_at.get(start) is some(until) { now < until }

  claim identical(self, Decider { ..old self, runs: @runs, given: @given, next_run: @next_run })
  claim @follows(before, orders)
  claim only_adds_starts(orders, old orders, [start])

  claim if @computers is some(count)
      and @runs.size <= count
      and rules.starts_fit(before.runs, old orders, count) {
    rules.starts_fit(before.runs, orders, count)
  }

  claim @is_doing(start, result, now) and result is not :queued(_)
  claim @is_running(start) == ((old self).is_running(start) or (old self).is_startable(start, now))
  claim every run in old @runs { @keeps_if_urgent(run, now) }
  claim every run in old @runs { @is_running(run.starting_hour()) }
  claim every run in @runs {
    (old @runs).has(run) or (run.began == now and run.starting_hour() == start)
  }

  best = best_plan(@timetable, @sources, start, @inputs)
  plan = @plan_from_other_files(start) else best
  prove uses_best_allowed(plan, @inputs, @failures, @timetable)

  var discarded = 0s
  match @next_move(start, plan, best, now) {
    :carry_on(activity) => return activity
    :start_over(run) => {
      @cancel(run.id, :better_inputs, edit orders)
      discarded = run.discarded + (now - run.began)

      // Taking the two orders one at a time saves the prover a long search.
      prove @follows(before, orders)
    }
    :start => {}
  }

  :running(@launch(plan, now, discarded, edit orders))
}

type Move = carry_on(Activity) | start | start_over(Run)

// Decides what to do about a forecast, given the plan that a run would get now. When to start goes
// by the `best` plan from all the files, so that setting wind aside delays nothing.
fn Decider.next_move(self, start: Moment, plan: Plan, best: Plan, now: Moment) -> Move {
  proved require plan.starting_hour() == start and best.period == plan.period
  proved require @fits(plan, start) and @fits(best, start)

  // **On time.** From its last launch on, a forecast that has yet to be published stops waiting for
  // better inputs, and after that its run doesn't start over for them.
  spec last_launch = rules.last_launch(@timetable, start)
  spec is_idle = not @retry_at.has(start) and not @is_running(start)

  claim if not @published.has(start) and now >= last_launch and is_idle {
    (result is :start) == (best.unmet_need() is none)
  }

  claim if not @published.has(start) and now > last_launch { result is not :start_over(_) }
  claim if not @published.has(start) and result is :start_over(_) { @spares_next(start, now) }

  // Only a forecast without a run is started, and only its own run starts over.
  claim if result is :start { not @is_running(start) }
  claim if result is :start_over(run) { @runs.has(run) and run.starting_hour() == start }

  // One that carries on has a good reason to.
  claim if result is :carry_on(activity)
      and best == best_plan(@timetable, @sources, start, @inputs) {
    @is_doing(start, activity, now) and activity is not :queued(_)
  }

  if @runs.first_where(run => run.starting_hour() == start) is some(run) {
    if @should_start_over(run, plan, now) { return :start_over(run) }
    return :carry_on(:running(run.id))
  }

  if @reason_not_to_start(best, now) is some(activity) { :carry_on(activity) } else { :start }
}

// Says what keeps a forecast that has no run from starting now, other than the lack of a computer.
fn Decider.reason_not_to_start(self, plan: Plan, now: Moment) -> Activity? {
  proved require @fits(plan, plan.starting_hour())

  start = plan.starting_hour()
  var launch_at = @retry_at.get(start) else now
  if @published.get(start) is some(current) {
    is_requested = @requests.any(request => request.start == start)
    if not is_requested and not policy.is_worth_rerun(@timetable, @scale().gain(plan, current)) {
      return :settled
    }

    if (plan.unmet_need() else @shortfall(plan)) is some(need) {
      return if is_requested { :blocked(need) } else { :settled }
    }
  } else {
    if plan.unmet_need() is some(need) { return :blocked(need) }
    patience = @scale().patience(plan)
    launch_at = max(launch_at, policy.launch_time(start, patience, @cutoff(start)))
  }

  if now >= launch_at { return none }
  if @timetable.has_closed(start, launch_at) { return :out_of_time }
  :waiting(launch_at)
}

fn Decider.should_start_over(self, run: Run, plan: Plan, now: Moment) -> Bool {
  proved require @fits(plan, plan.starting_hour()) and @runs.has(run)
  proved require run.starting_hour() == plan.starting_hour()

  start = plan.starting_hour()
  cutoff = @cutoff(start)
  plan.unmet_need() is none
    and policy.has_time_to_start_over(@timetable, cutoff, now, @published.has(start), run.discarded)
    and policy.is_worth_starting_over(@timetable, @scale().gain(plan, run.plan), now - run.began)
    // A run that would be published isn't given up for one that couldn't be.
    and not (@shortfall(plan) is not none and @would_publish(run))
    // Nor does a run go back to the wind that's set aside, even if its own wind has gone.
    and (@uses_wind_set_aside(run.plan) or not @uses_wind_set_aside(plan))
}

fn Decider.cutoff(self, start: Moment) -> Moment {
  claim result <= rules.last_launch(@timetable, start) and @spares_next(start, result)

  policy.cutoff_time(@timetable, start, @inputs)
}

fn Decider.outlook(self, start: Moment, activity: Activity, now: Moment) -> Outlook {
  due = @timetable.due(start)
  is_published = @published.has(start)
  is_overdue = not is_published and now >= due
  Outlook { period: @timetable.period(start), due, is_published, is_overdue, activity }
}
