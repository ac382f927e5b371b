// Decides when storm surge forecasts are started, canceled and published. The daemon keeps the
// files, the models and the clock. It reports what has happened, and then calls `decide`.

part editions
part failures
part moves
part pauses
part proofs/decide
part proofs/editions
part proofs/sharing
part runs
part sharing
part terms
part waking

// A panic would take the daemon down with it.
must only panic explicitly

import ./ages
import ./costs { Scale }
import ./inputs { Input, InputId }
import ./needs { BadSources, Need, Sources }
import ./orders {
  Activity, Cancellation, Decision, Order, Outlook, Publication, Reason, Run, RunId,
}
import ./plans { Plan, best_plan }
import ./policy
import ./ranks { Group, Rank }
import ./records
import ./rules
import ./timetable { BadTimetable, Timetable }

// A request to rerun the forecast that begins at `start`. Runs are numbered in order, so those from
// `first_run` up were ordered after it.
data Request { start: Moment, first_run: RunId }

fn Request.is_answered_by(self, run: Run) -> Bool {
  run.starting_hour() == @start and run.id >= @first_run
}

pub type Decider {
  timetable: Timetable,
  sources: Sources,
  next_run: RunId,
  // How many runs may be under way at once, or none if there's no limit.
  computers: u32? = none,
  // In order of arrival.
  inputs: List<Input> = [],
  // Those that are under way, with at most one for each period.
  runs: List<Run> = [],
  // The ends of the pauses that follow failed runs, by starting hour.
  retry_at: Map<Moment, Moment> = Map(),
  // Those of the unpublished forecasts that have had any, by starting hour.
  failures: Map<Moment, Failures> = Map(),
  // The plans behind the forecasts that the public now sees, by starting hour.
  published: Map<Moment, Plan> = Map(),
  // Their other editions, apart from those that had no newer input.
  other_editions: Map<Moment, List<Plan>> = Map(),
  // Those that still stand.
  requests: List<Request> = [],
  // Every order that `decide` has returned. It's only for the claims, and is never stored.
  given: ProofOnly<List<Order>> = proof_only([]),
}
  // The settings are sound, and never change.
  claim @timetable.problem() is none and @sources.problem() is none
  claim every pub method { @timetable == old @timetable and @sources == old @sources }
  // **Files.** Only the daemon's reports change the list.
  claim every pub method except [input_arrived, input_removed] { @inputs == old @inputs }
  // **Computers.** Only the daemon changes their number.
  claim every pub method except [set_computers] { @computers == old @computers }
  // All the plans for a period have the same needs, so their inputs can be compared one by one.
  claim every run in @runs { @fits(run.plan, run.starting_hour()) }
  claim every start, plan in @published { @fits(plan, start) }
  claim every start, others in @other_editions {
    @published.has(start) and every other in others { @fits(other, start) }
  }
  // **No older replacement.** What's published is never forgotten, and only changes in two ways.
  claim every pub method except [restore_published] {
    rules.never_older(@published, old @published)
  }
  claim every pub method except [run_finished, restore_published] {
    identical(@published, old @published) and identical(@other_editions, old @other_editions)
  }
  // An edition stays protected, however often it's replaced.
  claim every pub method {
    every edition: Plan {
      if (old self).protects(edition) { @protects(edition) }
    }
  }
  // **Requests.** Any run that's ordered from now on answers those for its forecast. A request
  // outlasts failures and cancellations.
  claim every request in @requests { request.first_run <= @next_run }
  claim every pub method except [request_rerun, run_finished] { @requests == old @requests }
  // The weights alone decide, until a request is accepted or a worse edition is restored.
  claim every pub method except [request_rerun, restore_published] {
    if (old self).weights_alone_decide() { @weights_alone_decide() }
  }
  // Any run's plan can be rebuilt from its inputs, after a restart.
  claim every run in @runs { plans.is_runnable(run.plan, @timetable, @sources) }
  // **Orders.** Each run has the plan that its start order gave it, and no other start had its
  // number.
  claim every pub method except [decide] { @given == old @given and @next_run == old @next_run }
  claim every run in @runs { rules.was_started_with(@given, run.id, run.plan) }
  claim rules.numbers_rise(@given, below: @next_run)
  // **One run at a time.** A run only comes and goes by an order, or by a report of its end.
  claim every i, run in @runs {
    every other in @runs[..i] {
      other.id != run.id and other.starting_hour() != run.starting_hour()
    }
  }
  claim every pub method except [decide, run_finished, run_failed] { @runs == old @runs }
  // **Pauses.** Nothing runs during one, whether or not the period is published.
  claim every run in @runs { not @retry_at.has(run.starting_hour()) }
  claim every pub method except [decide, run_failed] { identical(@retry_at, old @retry_at) }
  // **Setting wind aside.** That's only for unpublished forecasts, and begins with a failure.
  claim every start, _ in @failures { not @published.has(start) }
  claim every pub method except [run_failed] {
    every start: Moment { @published.has(start) or @has_same_failures(old self, start) }
  }
  // **Ended runs.** An id is never given out again, so a run that has ended stays ended.
  claim every run in @runs { run.id < @next_run }
  claim every order in @given {
    if order is :cancel(cancellation) {
      cancellation.run < @next_run and every run in @runs { run.id != cancellation.run }
    }
  }
  claim every pub method {
    every id: RunId {
      if (old self).has_ended(id) { @has_ended(id) }
    }
  }

fn Decider.scale(self) -> Scale { @timetable.scale() }

pub type BadSettings =
  | timetable(BadTimetable)
  | sources(BadSources)
  | first_run_too_high  // It's above 2^63, so the numbers might run out.

const max_first_run: RunId = 1 << 63

// Runs are numbered from `first_run` up. After a restart, pass a number above all that were used
// before, so that a stray report of an old run can't be taken for a new one.
export fn Decider.new(timetable: Timetable, sources: Sources, first_run: RunId) -> Decider
    fails BadSettings {
  claim succeeds
    == (timetable.problem() is none and sources.problem() is none and first_run <= max_first_run)
  claim if succeeds {
    result.timetable == timetable and result.sources == sources and result.next_run == first_run
  }

  // It knows of nothing until it's told.
  claim if succeeds {
    result.inputs.is_empty() and result.runs.is_empty() and result.given == []
  }

  claim if succeeds { result.retry_at.is_empty() and result.published.is_empty() }
  claim if succeeds { result.failures.is_empty() }
  claim if succeeds { result.computers is none and result.weights_alone_decide() }

  if timetable.problem() is some(problem) { fail :timetable(problem) }
  if sources.problem() is some(problem) { fail :sources(problem) }
  if first_run > max_first_run { fail :first_run_too_high }
  Decider { timetable, sources, next_run: first_run }
}

pub type BadRecord =
  | not_a_starting_hour
  | incomplete  // No run could have started from these inputs, whatever its span.

// Tells a new decider of a forecast that was published before the daemon restarted. `used` is the
// inputs in its plan, with or without repeats, whether or not their files still exist. Do this
// before the first `decide`, which would otherwise take the forecast for unpublished. Restore its
// editions in the order that they were published, since the last counts as what the public sees.
export fn Decider.restore_published(edit self, start: Moment, used: [Input]) fails BadRecord {
  // **Restarts.** The record of any publication under these settings is accepted, and protects that
  // edition again. It has the same bearing on reruns as the publication had.
  claim every edition: Plan {
    if @is_restorable(edition, start, used) {
      succeeds and @protects(edition) and @has_added_edition(old self, edition)
    }
  }

  // The weights alone still decide, unless it's worse by them than the edition before it.
  claim if (old self).weights_alone_decide() {
    @weights_alone_decide()
      or ((old @published).get(start) is some(last)
        and @scale().staleness(last) < @scale().staleness(@published[start]))
  }

  claim if fails { identical(self, old self) }
  claim every other: Moment {
    if other != start { @published.get(other) == (old @published).get(other) }
  }

  if not @timetable.is_start(start) { fail :not_a_starting_hour }
  plan = records.rebuild_plan(@timetable, @sources, start, used) else fail :incomplete
  @publish(plan)
  prove every edition: Plan {
    if @is_restorable(edition, start, used) { @has_added_edition(old self, edition) }
  } by {
    same_ages_same_bearing(self, old self, plan, edition)
  }
}

// Says how many computers the daemon has, each of which holds one run. It takes effect at the next
// decision. A new decider has no limit, so call this again after a restart.
export fn Decider.set_computers(edit self, count: u32) {
  claim @computers == count

  @computers = count
}

pub type BadInput =
  | id_in_use  // A different input has this id. A file that has changed needs a new one.
  | unknown_station
  | reversed_span
  | from_the_future  // Its `as_of` is after `now`, so it would pass for newer than all that follow.

// Reports a file that's ready to use. It's harmless to report the same one again.
export fn Decider.input_arrived(edit self, input: Input, now: Moment) fails BadInput {
  // **Files.** Every sound report is accepted, and a new file goes last, where it wins a tie.
  spec is_new = not (old @inputs).has(input)
  spec is_sound = rules.is_source(old @sources, input.source)
    and input.covers.from <= input.covers.to
    and input.as_of <= now
    and every known in old @inputs { known.id != input.id }

  claim succeeds == (is_sound or not is_new)
  claim @inputs == if succeeds and is_new { old @inputs + [input] } else { old @inputs }

  if @inputs.has(input) { return }
  if @inputs.any(known => known.id == input.id) { fail :id_in_use }
  if not @sources.has(input.source) { fail :unknown_station }
  if input.covers.to < input.covers.from { fail :reversed_span }
  if input.as_of > now { fail :from_the_future }
  @inputs.push(input)
}

// Reports that a file is gone, so that no later run is given it. Runs that have begun carry on.
export fn Decider.input_removed(edit self, id: InputId) {
  // **Files.** The others stay, in their order.
  claim @inputs == (old @inputs).filter(input => input.id != id)

  @inputs.retain(input => input.id != id)
}

pub type BadRequest =
  | not_open     // No forecast begins at that hour, or it hasn't opened, or it has closed.
  | unpublished  // It isn't published, and has no run under way.

// Asks for a forecast that's published or running to be run again, whatever that gains. The request
// stands until a run that's ordered after it has finished, and brings no orders of its own until
// the forecast is published. A new decider knows of no requests.
export fn Decider.request_rerun(edit self, start: Moment, now: Moment) fails BadRequest {
  // **Requests.** One is accepted just if its forecast is open, and has been given files that could
  // reach the public. Any other forecast will get the best there are when it starts.
  claim if rules.is_in_era(start) and rules.is_in_era(now) {
    if not @is_open(start, now) {
      fails :not_open
    } else if not @published.has(start) and not @is_running(start) {
      fails :unpublished
    } else {
      succeeds
    }
  }

  claim if fails { identical(self, old self) }

  // It adds one request at most, which none of the runs that are under way answers.
  spec made = Request { start, first_run: old @next_run }

  claim if succeeds {
    @requests == if (old @requests).has(made) { old @requests } else { old @requests + [made] }
  }

  claim every run in @runs { not answers(run, made) }

  if not @timetable.is_open(start, now) { fail :not_open }
  is_running = @runs.any(run => run.starting_hour() == start)
  if not @published.has(start) and not is_running { fail :unpublished }
  @requests.push_unique(Request { start, first_run: @next_run })
}

// Reports that a run has succeeded, and returns the order to publish it. There's none if the run
// was canceled or already reported, if it's strictly older than an earlier edition, or if it wasn't
// requested and what's published is at least as good.
export fn Decider.run_finished(edit self, id: RunId) -> Publication? {
  // **No older replacement.** The record of what's published follows the orders exactly.
  claim every start: Moment {
    if result is some(publication) and publication.plan.starting_hour() == start {
      @published.get(start) == publication.plan
    } else {
      @published.get(start) == (old @published).get(start)
    }
  }

  // It isn't strictly older than any earlier edition, and is protected in its turn.
  claim if result is some(publication) {
    @protects(publication.plan) and every edition: Plan {
      if (old self).protects(edition)
          and edition.starting_hour() == publication.plan.starting_hour() {
        not rules.is_strictly_older(publication.plan, edition)
      }
    }
  }

  // **Restarts.** It can be restored, to the same effect.
  claim if result is some(publication) {
    plans.is_runnable(publication.plan, @timetable, @sources)
      and @has_added_edition(old self, publication.plan)
  }

  claim if result is none { identical(@other_editions, old @other_editions) }

  // **Substitutes.** They're those of the plan that this run was started with.
  claim if result is some(publication) {
    publication.run == id
      and rules.lists_substitutes(publication.plan, publication.substitutes)
      and (any run in old @runs { run.id == id and run.plan == publication.plan })
      and rules.was_started_with(@given, id, publication.plan)
  }

  // **Ended runs.**
  claim @runs == (old @runs).filter(run => run.id != id)
  claim if (old self).has_ended(id) { result is none }
  claim if id < @next_run { @has_ended(id) }

  // A run is only held back if it's strictly older than an edition, or if it wasn't requested and
  // its period already has a forecast that's at least as good.
  claim every run in old @runs {
    if run.id == id {
      (result is none)
        == ((old self).is_outdated(run.plan)
          or ((old self).has_as_good(run.plan) and not (old self).was_requested(run)))
    }
  }

  // While the weights alone decide, it's held back just if what's published is at least as good.
  claim every run in old @runs {
    if run.id == id and (old self).weights_alone_decide() {
      (result is none) == (old self).has_as_good(run.plan)
    }
  }

  // **Requests.** A run ends just those that it answers.
  claim every run in old @runs {
    if run.id == id {
      @requests == (old @requests).filter(request => not answers(run, request))
    }
  }

  claim if not (old @runs).any(run => run.id == id) { @requests == old @requests }

  // An edition that's no better than the last uses up a request for its period.
  claim if result is some(publication) and (old self).has_as_good(publication.plan) {
    any request in old @requests {
      request.start == publication.plan.starting_hour() and not @requests.has(request)
    }
  }

  run = try @end_run(id)
  prove if @weights_alone_decide() and @is_outdated(run.plan) { @has_as_good(run.plan) } by {
    outdated_plan_is_no_better(self, run.plan)
  }

  should_publish = @would_publish(run)
  @requests.retain(request => not request.is_answered_by(run))
  if not should_publish { return none }
  @publish(run.plan)
  Publication { run: id, plan: run.plan, substitutes: run.plan.substitutes() }
}

// Reports that a run has failed or couldn't be started, so that it's tried again after a pause. If
// an input was to blame, report that as removed too. A run that has already ended is ignored. After
// every second failure, an unpublished forecast does without that run's newest wind, if it can.
export fn Decider.run_failed(edit self, id: RunId, now: Moment) {
  // **Ended runs.**
  claim @runs == (old @runs).filter(run => run.id != id)
  claim if id < @next_run { @has_ended(id) }

  // **Pauses.** This run's period begins one, and the others keep theirs.
  claim every start: Moment {
    if any run in old @runs { run.id == id and run.starting_hour() == start } {
      @retry_at.get(start) == policy.retry_time(@timetable, start, now)
    } else {
      @retry_at.get(start) == (old @retry_at).get(start)
    }
  }

  // **Retries.** Every failure gets some pause, but never one that costs the last chance.
  claim every run in old @runs {
    if run.id == id {
      @retry_at.get(run.starting_hour()) is some(until)
        and @is_fair_pause(run.starting_hour(), now, until)
    }
  }

  // **Setting wind aside.** Each even-numbered failure does that, and each other one undoes it.
  claim every run in old @runs {
    if run.id == id and not @published.has(run.starting_hour()) {
      @has_counted_failure(old self, run.plan)
    }
  }

  claim every start: Moment {
    (any run in old @runs { run.id == id and run.starting_hour() == start })
      or @has_same_failures(old self, start)
  }

  run = @end_run(id) else return
  @begin_pause(run.starting_hour(), now)
  @count_failure(run.plan)
}

// Says what to do now. Call it after each batch of reports, and at the last decision's `wake_at`.
export fn Decider.decide(edit self, now: Moment) -> Decision {
  // **Sea state and wind.** Each run gets both, from files that the daemon still has.
  claim rules.starts_are_sound(result.orders, @inputs, @timetable)

  // **The right file.** It gets the best, other than any wind that it can and should do without.
  claim starts_use_best(result.orders, @inputs, @failures, @timetable)

  // **Ended runs.**
  claim @has_ended_canceled_runs(result.orders)

  // **Orders.**
  claim @given == old @given + result.orders
  claim rules.numbers_are_from(result.orders, old @next_run)

  // **One run at a time.** A daemon that obeys the orders in turn has the same runs as the decider.
  spec under_way = rules.begun_by(old @runs, now)

  claim rules.can_be_obeyed(under_way, result.orders)
  claim @runs == rules.runs_after(under_way, result.orders)

  // **Computers.** Each start finds a free one, and no more runs are left than there are computers.
  claim if @computers is some(count) {
    rules.starts_fit(under_way, result.orders, count) and @runs.size <= count
  }

  // **Giving way.** A forecast is only queued, and a run only displaced, if it has to be.
  claim if @computers is none {
    (every outlook in result.outlooks { outlook.activity is not :queued(_) })
      and every run in under_way { not rules.displaces(result.orders, run.id) }
  }

  claim every outlook in result.outlooks {
    if rules.is_in_era(now) and outlook.activity is :queued(_) {
      @has_to_queue(outlook.starting_hour(), under_way, now)
    }
  }

  claim every run in under_way {
    if rules.is_in_era(now) and rules.displaces(result.orders, run.id) {
      @had_to_give_way(run, under_way, now)
    }
  }

  // **On time.** A forecast that could run is published or running, or else the daemon is woken by
  // its last launch. From then on, only the queue or the pause after a failure holds it up.
  claim every start: Moment {
    if @is_ready(start, now) and not @published.has(start) and not @is_running(start) {
      if now < rules.last_launch(@timetable, start) {
        result.wake_at <= rules.last_launch(@timetable, start)
      } else {
        rules.is_queued(result.outlooks, start)
          or (@retry_at.get(start) is some(until)
            and until <= now + @timetable.retry_after
            and (if rules.is_open(@timetable, start, until) { result.wake_at <= until }))
      }
    }
  }

  // **Setting wind aside** delays nothing. Unless it's pausing or queued, such a forecast waits no
  // longer than its late inputs are worth, with all the files counted.
  claim every start: Moment {
    if @is_left_waiting(start, result.outlooks, now) {
      now < @end_of_patience(start) and result.wake_at <= @end_of_patience(start)
    }
  }

  // **The next forecast.** If that has no sea state, this one only waits while its run would still
  // end by the next one's last launch. `keeps_if_urgent` says the same of starting over.
  claim every start: Moment {
    if @is_left_waiting(start, result.outlooks, now) {
      now < result.wake_at and @spares_next(start, result.wake_at)
    }
  }

  claim every run in under_way {
    @keeps_if_urgent(run, now) or rules.displaces(result.orders, run.id)
  }

  // **Reruns.** A published forecast that's requested, or would gain as much as a run takes, is
  // only left alone if it's pausing or queued, or its files couldn't be run and published.
  claim every start: Moment {
    if @needs_run(start, now) and @published.has(start) {
      @is_running(start) or @retry_at.has(start) or rules.is_queued(result.outlooks, start)
    }
  }

  // **Requests.** A forecast never passes for settled while one stands.
  claim every outlook in result.outlooks {
    if outlook.activity is :settled { not @is_requested(outlook.starting_hour()) }
  }

  // Nothing is started for a forecast that isn't open.
  claim if rules.is_in_era(now) { rules.starts_are_open(result.orders, @timetable, now) }

  // **Overdue.** An open forecast never falls due unpublished without the daemon being told.
  claim every start: Moment {
    if @is_open(start, now) and not @published.has(start) {
      if now < start + @timetable.due_after {
        result.wake_at <= start + @timetable.due_after
      } else {
        any outlook in result.outlooks { outlook.starting_hour() == start and outlook.is_overdue }
      }
    }
  }

  claim every outlook in result.outlooks { @is_truthful(outlook, now) }

  // The daemon doesn't spin, and sleeps through neither a run's limit nor a forecast's opening.
  claim if rules.is_in_era(now) {
    now < result.wake_at
      and (every run in @runs { result.wake_at <= run.began + @timetable.run_limit })
      and every start: Moment {
        if rules.is_starting_hour(@timetable, start) and start > now { result.wake_at <= start }
      }
  }

  // No run has more than `run_limit` to go, whatever the clock has done.
  claim every run in @runs {
    run.began + @timetable.run_limit <= now + @timetable.run_limit
  }

  // **Pauses.**
  claim every start: Moment { @retry_at.get(start) == (old self).pause_end(start, now) }

  // **Retries.** A pause holds until its end, which never gets later. If the clock was set back,
  // what's left of it still doesn't cost the last chance.
  claim every start, until in old @retry_at {
    if now < until {
      not @is_running(start)
        and @retry_at.get(start) is some(end)
        and end <= until
        and @is_fair_pause(start, now, end)
    }
  }

  // Once it's over, a forecast that needs a run gets one, unless it's queued, or early enough to
  // wait for better inputs.
  claim every start, until in old @retry_at {
    if until <= now and @needs_run(start, now) {
      @is_running(start)
        or rules.is_queued(result.outlooks, start)
        or (not @published.has(start) and now < rules.last_launch(@timetable, start))
    }
  }

  // The daemon doesn't sleep through the last chance of a forecast that needs a run, unless all
  // that it lacks is a computer.
  claim every start: Moment {
    if @needs_run(start, now) and now < rules.last_chance(@timetable, start) {
      @is_running(start)
        or rules.is_queued(result.outlooks, start)
        or result.wake_at <= rules.last_chance(@timetable, start)
    }
  }

  // The steps begin here. `spec` and `proof` lines only serve the claims, as does `admitted`.
  @update_pauses(now)
  @update_run_ages(now)
  spec before = self

  var orders = @cancel_stuck_runs(now), admitted: ProofOnly<List<Moment>> = proof_only([])
  spec alive = @runs

  starts = @timetable.open_starts(now)
  queue = @share_computers(starts, now, edit orders, proof_only(before), edit admitted)
  spec kept = @runs
  spec cancellations = orders

  outlooks = @advance_all(starts, queue, now, edit orders, proof_only(before), admitted)
  proof computers_stay_shared(self, under_way, alive, kept, admitted, now)
  proof starting_displaces_nothing(orders, cancellations, starts)
  proof pauses_hold(self, old self, now)

  wake_at = @wake_time(outlooks, now)
  Decision { orders, outlooks, wake_at }
}
