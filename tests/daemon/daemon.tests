// Drives the library from a daemon that has bad luck at random. The daemon keeps its own records,
// and judges each order by those alone, and by the plain versions in model.tests and rota.tests.

import random
import ./expected
import /helpers { at }
import /inputs { Input, Source, Span }
import ./ledger { Ledger }
import ./model { choices, covers, has_a_newer_input, is_enough }
import /orders { Decision, Outlook, Run, RunId }
import ./rota { Rota }
import ./settings {
  Pace, closing_time, last_chance, last_launch, margin, retry_after, run_limit, span_hours,
}
import /surge { Decider }

type Daemon {
  rng: random.Rng,
  decider: Decider,
  ledger: Ledger,
  files_seen: u64 = 0,
  outcomes: Set<Outcome> = Set(),
  happenings: Set<Happening> = Set(),
  shortages: Set<Shortage> = Set(),
  guesses: Set<Guess> = Set(),
  has_hurried_for_the_next: Bool = false,
}

type Happening =
  | blocked
  | started_over
  | spent_a_reruns_budget
  | overran
  | replaced
  | had_no_substitutes
  | paused_a_rerun
  | paused_two_at_once
  | hurried_to_the_last_chance
  | ran_out_of_time
  | set_back_in_a_pause
  | set_back_in_a_run

// What may come of setting wind aside.
type Guess = did_without_it | could_not_do_without_it

type Shortage =
  | queued_an_urgent_forecast
  | queued_an_early_forecast
  | queued_three_at_once
  | displaced_an_urgent_run
  | displaced_a_first_run_for_another
  | displaced_two_for_others
  | displaced_a_closed_forecast
  | displaced_a_run_that_would_start_over
  | displaced_without_queuing

// What may come of a request.
type Outcome =
  | not_open
  | unpublished
  | came_during_a_first_run
  | gained_nothing
  | lost_by_the_weights
  | followed_another_run
  | lacked_files
  | had_only_older_files
  | was_queued
  | outlasted_a_failure
  | outlasted_a_cancellation
  | was_forgotten

fn new_decider(pace: Pace, first_run: RunId) -> Decider {
  Decider.new(pace.timetable(), settings.sources(), first_run)
}

fn live_through(
  seed: u64,
  events: Int,
  gap: Duration = 6h,
  is_limited: Bool = false,
  asks: Bool = false,
  run_time: Duration = 45m,
) -> Daemon {
  first_run = seed / 4
  pace = Pace { gap, run_time }
  var daemon = Daemon {
    rng: random.new(seed),
    decider: new_decider(pace, first_run),
    ledger: Ledger { pace, now: at(0h), next_run: first_run },
  }

  for _ in 0..events {
    match daemon.rng.below(43) {
      0..=13 => daemon.receive_file()
      14..=20 => daemon.lose_file()
      21..=24 => daemon.finish_run()
      25 => daemon.fail_run()
      26 => daemon.restart()
      27 => daemon.ledger.now -= 20m
      28 => while not daemon.ledger.runs.is_empty() { daemon.fail_run() }
      // Last launches and closing times are on the hour.
      29 => daemon.fail_run_at(1h - retry_after)
      30 => daemon.fail_run_at(margin - 3m)  // Last chances are a margin later.
      else => daemon.sleep()
    }

    if is_limited and daemon.rng.below(8) == 0 { daemon.count_computers() }
    while asks and daemon.rng.below(6) == 0 { daemon.request_rerun() }
    _ = daemon.obey()
  }

  daemon
}

test "the rules hold whatever arrives, vanishes or fails" (seed: u64) {
  _ = live_through(seed, 150)
}

test "random days reach every kind of decision" {
  expect live_through(1, 5000).happenings == Set.of(Happening.all)
}

test "the rules hold while computers come and go" (seed: u64) {
  set_time_limit(120s)
  _ = live_through(seed, 100, gap: each(1h, 3h), is_limited: true)
}

test "random days reach every kind of shortage" {
  set_time_limit(120s)
  var shortages = Set<Shortage>()
  for seed in 0..8 {
    shortages.add_all(live_through(u64(seed), 400, gap: 1h, is_limited: true).shortages)
  }

  expect shortages == Set.of(Shortage.all)
}

test "random days set wind aside, with and without other wind enough" {
  set_time_limit(120s)
  var guesses = Set<Guess>()
  for seed in 0..16 {
    guesses.add_all(live_through(u64(seed), 150, gap: 1h).guesses)
  }

  expect guesses == Set.of(Guess.all)
}

test "the rules hold when runs last longer than the gap between forecasts" (seed: u64) {
  set_time_limit(120s)
  _ = live_through(seed, 100, gap: 1h, is_limited: seed % 2 == 0, run_time: 70m)
}

test "random days cut a wait short for the next forecast" {
  set_time_limit(120s)
  expect List
    .filled_by(64, seed => u64(seed))
    .any(seed => live_through(seed, 100, gap: 1h, run_time: 70m).has_hurried_for_the_next)
}

test "the rules hold while reruns are requested" (seed: u64) {
  set_time_limit(120s)
  _ = live_through(seed, 120, gap: 3h, is_limited: each(false, true), asks: true)
}

test "random days reach every outcome of a request" {
  set_time_limit(120s)
  var outcomes = Set<Outcome>()
  for seed in 0..8 {
    days = live_through(u64(seed), 600, gap: 3h, is_limited: seed % 2 == 0, asks: true)
    outcomes.add_all(days.outcomes)
  }

  expect outcomes == Set.of(Outcome.all)
}

fn Daemon.request_rerun(edit self) {
  start = @ledger.now.round_down(if @rng.below(8) == 0 { 30m } else { @ledger.pace.gap })
    - @ledger.pace.gap * (@rng.below(5) - 1)
  if not expected.open_starts(@ledger).has(start) {
    expect @decider.request_rerun(start, @ledger.now) fails :not_open
    @outcomes.add(:not_open)
  } else if not @ledger.is_published(start)
      and @ledger.runs.all(run => run.starting_hour() != start) {
    expect @decider.request_rerun(start, @ledger.now) fails :unpublished
    @outcomes.add(:unpublished)
  } else {
    @decider.request_rerun(start, @ledger.now)
    if not @ledger.is_published(start) { @outcomes.add(:came_during_a_first_run) }
    @ledger.record_request(start)
  }
}

fn Daemon.count_computers(edit self) {
  count = u32(@rng.below(5))
  @ledger.computers = count
  @decider.set_computers(count)
}

fn Daemon.receive_file(edit self) {
  sources: [Source; 7] = [:sea_state, :wind, :wind, :gauge(1), :river(1), :gauge(2), :river(2)]
  as_of = @ledger.now.round_down(1h) - 2h * @rng.below(5)
  covers = Span { from: as_of - 1h * @rng.below(6), to: as_of + 30m * @rng.below(60) }
  file = Input { id: @files_seen, source: sources[@rng.below(7)], as_of, covers }
  @files_seen += 1
  @ledger.files.push(file)
  @decider.input_arrived(file, @ledger.now)
}

fn Daemon.lose_file(edit self) {
  if @ledger.files.is_empty() { return }
  index = @rng.below(@ledger.files.size)
  @decider.input_removed(@ledger.files.remove(index).id)
}

fn Daemon.any_run(edit self) -> Run? {
  if @ledger.runs.is_empty() { return none }
  index = @rng.below(@ledger.runs.size)
  @ledger.runs[index]
}

fn Daemon.fail_run(edit self) {
  run = @any_run() else return
  @decider.run_failed(run.id, @ledger.now)
  @ledger.record_failure(run)
  if @ledger.requested_runs.has(run.id) { @outcomes.add(:outlasted_a_failure) }
  expect @decider.run_finished(run.id) is none
}

fn Daemon.fail_run_at(edit self, past_the_hour: Duration) {
  decision = @obey()
  @ledger.now = min(decision.wake_at, max(@ledger.now, @ledger.now.round_down(1h) + past_the_hour))
  @fail_run()
}

fn Daemon.finish_run(edit self) {
  run = @any_run() else return
  start = run.starting_hour()
  publication = @decider.run_finished(run.id) else panic("a run was ordered for nothing")
  expect publication.plan == run.plan
  expect publication.substitutes == model.substitutes(run.plan)
  if publication.substitutes.is_empty() { @happenings.add(:had_no_substitutes) }

  for earlier in @ledger.editions_of(start) {
    expect has_a_newer_input(choices(run.plan), choices(earlier))
      or (@ledger.spare_requests.has(start)
        and not has_a_newer_input(choices(earlier), choices(run.plan)))
    @happenings.add(:replaced)
  }

  is_extra = expected.is_extra(@ledger, run)
  if is_extra {
    expect @ledger.requested_runs.has(run.id) and @ledger.spare_requests[start] > 0
  }

  if expected.gain_on_published(@ledger, run) is some(gain) {
    if gain == 0s { @outcomes.add(:gained_nothing) }
    if gain < 0s { @outcomes.add(:lost_by_the_weights) }
  }

  if @ledger.unordered.has(start) { @outcomes.add(:followed_another_run) }
  @ledger.record_edition(run, is_extra)
  expect @decider.run_finished(run.id) is none
}

fn Daemon.restart(edit self) {
  if not @ledger.requested.is_empty() { @outcomes.add(:was_forgotten) }
  @decider = new_decider(@ledger.pace, @ledger.next_run)
  for edition in @ledger.editions {
    @decider.restore_published(edition.period.from, edition.picks.filter_map(pick => pick.input))
  }

  // If the clock was set back, the newest files are refused.
  for file in @ledger.files.filter(file => file.as_of > @ledger.now) {
    expect @decider.input_arrived(file, @ledger.now) fails :from_the_future
  }

  @ledger.record_restart()
  for file in @ledger.files { @decider.input_arrived(file, @ledger.now) }
}

fn Daemon.sleep(edit self) {
  decision = @obey()
  expect decision.wake_at > @ledger.now

  // Sleeping until the time that was asked for misses no order.
  var woken_early = copy @decider
  expect woken_early.decide(decision.wake_at - 1us).orders.is_empty()
  @ledger.now = min(decision.wake_at, @ledger.now + 1m * @rng.below(90))
}

fn Daemon.obey(edit self) -> Decision {
  if @ledger.failed_at.any((_, failed) => failed > @ledger.now) {
    @happenings.add(:set_back_in_a_pause)
  }

  if @ledger.runs.any(run => run.began > @ledger.now) { @happenings.add(:set_back_in_a_run) }
  @ledger.catch_up_with_clock()
  if @ledger.failed_at.size > 1 { @happenings.add(:paused_two_at_once) }
  shared = expected.sharing(@ledger)
  with_enough = @decide_with_just_enough(shared)
  decision = @decider.decide(@ledger.now)
  expect decision.orders.map(expected.outline) == expected.orders(@ledger, shared)
  if with_enough is some(same) { expect decision == same }
  @note_shortages(shared)
  for order in decision.orders {
    match order {
      :start(run) => @start(run, @ledger.discarded)
      :cancel(cancellation) => {
        run = @ledger.run(cancellation.run)
        if @ledger.requested_runs.has(run.id) { @outcomes.add(:outlasted_a_cancellation) }
        if cancellation.reason is :overran {
          expect @ledger.now - run.began == run_limit
          @happenings.add(:overran)
        } else if cancellation.reason is :displaced {
          expect @decider.run_finished(run.id) is none
        } else {
          expect @ledger.is_published(run.starting_hour())
            or @ledger.now <= last_launch(run.starting_hour())
          @happenings.add(:started_over)
        }
      }
    }

    @ledger.record_order(order)
  }

  expect decision.outlooks.map(outlook => outlook.period.from) == expected.open_starts(@ledger)
  for outlook in decision.outlooks { @check_outlook(outlook, shared.queue) }
  expect decision.wake_at == expected.wake_time(@ledger, shared.queue)
  @check_fairness(decision)
  decision
}

// If nothing has to give way, the answer is the same with no computer to spare.
fn Daemon.decide_with_just_enough(self, shared: Rota) -> Decision? {
  if not shared.queue.is_empty() or not shared.displaced.is_empty() { return none }
  var decider = copy @decider
  decider.set_computers(u32(shared.holders.size))
  decider.decide(@ledger.now)
}

fn Daemon.note_shortages(edit self, shared: Rota) {
  queued = shared.queue.map(start => expected.standing(@ledger, start, none))
  if queued.has(:urgent) { @shortages.add(:queued_an_urgent_forecast) }
  if queued.has(:early) { @shortages.add(:queued_an_early_forecast) }
  if queued.size >= 3 { @shortages.add(:queued_three_at_once) }

  newcomers = shared.holders.count(entry => entry.run is none)
  if min(newcomers, shared.displaced.size) >= 2 { @shortages.add(:displaced_two_for_others) }
  for run in @ledger.runs.filter(run => shared.displaced.has(run.id)) {
    start = run.starting_hour()
    standing = expected.standing(@ledger, start, run)
    if standing is :urgent { @shortages.add(:displaced_an_urgent_run) }
    if standing is not :rerun and newcomers > 0 {
      @shortages.add(:displaced_a_first_run_for_another)
    }

    if @ledger.now >= closing_time(start) {
      @shortages.add(:displaced_a_closed_forecast)
      continue
    }

    if expected.should_start_over(@ledger, run) {
      @shortages.add(:displaced_a_run_that_would_start_over)
    }

    if not shared.queue.has(start) { @shortages.add(:displaced_without_queuing) }
  }
}

// These have to hold whatever the plain version says.
fn Daemon.check_fairness(self, decision: Decision) {
  if @ledger.computers is some(count) { expect @ledger.runs.size <= count }
  running = @ledger.runs.map(run => expected.standing(@ledger, run.starting_hour(), run))
  for outlook in decision.outlooks.filter(outlook => outlook.activity is :queued(_)) {
    expect @ledger.computers is some(count) and @ledger.runs.size == count
    expect outlook.is_published or not running.has(:rerun)
    if expected.standing(@ledger, outlook.period.from, none) is :urgent {
      expect running.all(standing => standing is :urgent)
    }
  }
}

fn Daemon.start(edit self, run: Run, discarded: Duration) {
  used = run.plan.picks.filter_map(pick => pick.input)
  expect used.all(file => @ledger.files.has(file)) and is_enough(used, run.starting_hour())
  expect choices(run.plan) == expected.choose(@ledger, run.starting_hour())
  if choices(run.plan) != model.choose(@ledger.files, run.starting_hour()) {
    @guesses.add(:did_without_it)
  }

  if expected.uses_wind_set_aside(@ledger, choices(run.plan), run.starting_hour()) {
    @guesses.add(:could_not_do_without_it)
  }

  expect run.id == @ledger.next_run and run.began == @ledger.now and run.discarded == discarded
  expect @ledger.runs.all(other => other.plan.period != run.plan.period)
  if @ledger.computers is some(count) { expect @ledger.runs.size < count }
  if discarded >= @ledger.pace.run_time and @ledger.is_published(run.starting_hour()) {
    @happenings.add(:spent_a_reruns_budget)
  }
}

fn Daemon.check_outlook(edit self, outlook: Outlook, queue: [Moment]) {
  start = outlook.period.from
  is_published = @ledger.is_published(start)
  is_running = @ledger.runs.any(run => run.plan.period == outlook.period)
  expect outlook.is_published == is_published
  expect outlook.is_overdue == (not is_published and @ledger.now >= @ledger.pace.due(start))
  expect (outlook.activity is :running(_)) == is_running
  expect (outlook.activity is :queued(_)) == queue.has(start)
  expect outlook.due == @ledger.pace.due(start) and outlook.period.to == start + 1h * span_hours
  match outlook.activity {
    :running(id) =>
      expect @ledger.runs.any(run => run.id == id and run.plan.period == outlook.period)
    :settled => expect is_published
      and expected.launch_time(@ledger, start) is none
      and not @ledger.requested.has(start)
    :blocked(need) if is_enough(@ledger.files, start) => {
      expect @ledger.requested.has(start) and expected.has_only_older_files(@ledger, start)
      expect not @ledger.files.any(file => need.accepts(file))
      @outcomes.add(:had_only_older_files)
    }
    :blocked(need) => {
      expect (not is_published or @ledger.requested.has(start))
        and need.source is :sea_state | :wind
      expect not covers(@ledger.files, need.source, need.span.from, need.span.to)
      if is_published { @outcomes.add(:lacked_files) }
    }
    :waiting(until) => {
      expect until == expected.launch_time(@ledger, start) and @would_start(start, until)
      if is_published { @happenings.add(:paused_a_rerun) }
      if until == expected.cutoff(@ledger, start) and until < last_launch(start) {
        @has_hurried_for_the_next = true
      }

      if until == last_chance(start) { @happenings.add(:hurried_to_the_last_chance) }
    }
    :queued(place) => {
      expect queue[place - 1] == start
      if @ledger.requested.has(start) { @outcomes.add(:was_queued) }
      return
    }
    :out_of_time => {
      expect expected.launch_time(@ledger, start) is some(time) and time >= closing_time(start)
      @happenings.add(:ran_out_of_time)
      return
    }
  }

  if is_published or is_running { return }

  if is_enough(@ledger.files, start) {
    expect outlook.activity is :waiting(until)
      and until <= max(last_launch(start), @ledger.last_failure + retry_after)
  } else {
    expect outlook.activity is :blocked(_)
    @happenings.add(:blocked)
  }
}

// Says whether the forecast would be started at this time, if nothing happened until then and
// there were computers enough.
fn Daemon.would_start(self, start: Moment, time: Moment) -> Bool {
  var decider = copy @decider
  if @ledger.computers is not none { decider.set_computers(u32.max_value()) }
  decider.decide(time).orders.any(order => order is :start(run) and run.starting_hour() == start)
}
