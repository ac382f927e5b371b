// The random daemon's own records of what has happened. They never come from the library's state.

import /inputs { Input }
import /orders { Order, Run, RunId }
import /plans { Plan }
import ./settings { Pace, last_chance, last_launch, retry_after }

pub data Ledger {
  pace: Pace,
  now: Moment,
  computers: u32? = none,
  files: List<Input> = [],
  runs: List<Run> = [],
  next_run: RunId,
  // The time that was thrown away by a run that has just been canceled to start over.
  discarded: Duration = 0s,
  // Every forecast that was ever published, in order, including those that were replaced.
  editions: List<Plan> = [],
  last_failure: Moment = Moment.epoch(),
  // When each forecast that's pausing failed, by starting hour.
  failed_at: Map<Moment, Moment> = Map(),
  // The plans of each unpublished forecast's failed runs, in order.
  failed_plans: Map<Moment, List<Plan>> = Map(),
  // The forecasts that a request stands for, and those of them that were asked for again since
  // their last run was ordered.
  requested: Set<Moment> = Set(),
  unordered: Set<Moment> = Set(),
  // The runs that were ordered while a request stood.
  requested_runs: Set<RunId> = Set(),
  // The requests that were accepted, less the editions that gained too little to need none.
  spare_requests: Map<Moment, Int> = Map(),
}

pub fn Ledger.editions_of(self, start: Moment) -> List<Plan> {
  @editions.filter(edition => edition.starting_hour() == start)
}

// The edition that the public sees.
pub fn Ledger.published(self, start: Moment) -> read Plan? {
  @editions.last_where(edition => edition.starting_hour() == start)
}

pub fn Ledger.is_published(self, start: Moment) -> Bool { @published(start) is not none }

pub fn Ledger.is_running(self, start: Moment) -> Bool {
  @runs.any(run => run.starting_hour() == start)
}

pub fn Ledger.run(self, id: RunId) -> Run {
  @runs.first_where(run => run.id == id) else panic("no such run")
}

pub fn Ledger.record_request(edit self, start: Moment) {
  @requested.add(start)
  @unordered.add(start)
  @spare_requests.increment(start)
}

pub fn Ledger.record_order(edit self, order: Order) {
  match order {
    :start(run) => {
      if @requested.has(run.starting_hour()) { @requested_runs.add(run.id) }
      _ = @unordered.swap_remove(run.starting_hour())
      @discarded = 0s
      @next_run += 1
      @runs.push(run)
    }
    :cancel(cancellation) => {
      run = @run(cancellation.run)
      if cancellation.reason is :better_inputs { @discarded = run.discarded + (@now - run.began) }
      @end(run)
    }
  }
}

pub fn Ledger.record_failure(edit self, run: Run) {
  start = run.starting_hour()
  @end(run)
  @last_failure = max(@last_failure, @now)
  @failed_at[start] = @now
  if not @is_published(start) { @failed_plans.get_or_insert(start, []).push(run.plan) }
}

pub fn Ledger.record_edition(edit self, run: Run, is_extra: Bool) {
  start = run.starting_hour()
  @end(run)
  if is_extra { @spare_requests[start] -= 1 }
  if not @unordered.has(start) { _ = @requested.swap_remove(start) }
  _ = @failed_plans.swap_remove(start)
  @editions.push(run.plan)
}

fn Ledger.end(edit self, ended: Run) { @runs.retain(run => run.id != ended.id) }

// If the clock was set back, the newest files are lost too, since they're refused.
pub fn Ledger.record_restart(edit self) {
  @runs.clear()
  @failed_at.clear()
  @failed_plans.clear()
  @computers = none
  @requested = Set()
  @unordered = Set()
  @files = @files.filter(file => file.as_of <= @now)
}

// Whatever seems to be in the future counts as happening now, and pauses that are over end.
pub fn Ledger.catch_up_with_clock(edit self) {
  now = @now
  for edit run in @runs { run.began = min(run.began, now) }
  for _, edit failed in @failed_at { failed = min(failed, now) }
  @failed_at.retain((start, failed) => now < pause_end(start, failed))
}

pub fn pause_end(start: Moment, failed: Moment) -> Moment {
  if failed < last_launch(start) < failed + retry_after { return last_launch(start) }
  if failed < last_chance(start) < failed + retry_after { return last_chance(start) }
  failed + retry_after
}
