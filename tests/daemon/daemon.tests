// Drives the library from a daemon that has bad luck at random. The daemon keeps its own records,
// and judges each order by those alone, and by the plain versions in model.tests and rota.tests.

import random
import /helpers { at }
import /inputs { Input, Source, Span }
import ./model { Choice }
import /orders { Decision, Order, Outlook, Run, RunId }
import /plans { Plan, Substitute }
import ./rota { Entry, Rota, Standing }
import ./settings {
  Pace, closing_time, last_chance, last_launch, margin, normal_age, open_for, retry_after,
  run_limit, span_hours,
}
import /surge { Decider }

type Daemon {
  rng: random.Rng,
  decider: Decider,
  now: Moment,
  pace: Pace,
  computers: u32? = none,
  files: List<Input> = [],
  files_seen: u64 = 0,
  runs: List<Run> = [],
  runs_seen: RunId,
  // Every forecast that was ever published, including those that were replaced.
  editions: List<Plan> = [],
  last_failure: Moment = Moment.epoch(),
  // When each forecast that's pausing failed, by starting hour.
  failed_at: Map<Moment, Moment> = Map(),
  // The plans of each unpublished forecast's failed runs, in order.
  failed_plans: Map<Moment, List<Plan>> = Map(),
  // The edition that new files are weighed against, by starting hour.
  current: Map<Moment, Plan> = Map(),
  // The forecasts that a request stands for, and those of them that were asked for again since
  // their last run was ordered.
  requested: Set<Moment> = Set(),
  unordered: Set<Moment> = Set(),
  // The runs that were ordered while a request stood.
  requested_runs: Set<RunId> = Set(),
  // The requests that were accepted, less the editions that gained too little to need none.
  spare_requests: Map<Moment, Int> = Map(),
  outcomes: Set<Outcome> = Set(),
  happenings: Set<Happening> = Set(),
  shortages: Set<Shortage> = Set(),
  guesses: Set<Guess> = Set(),
  has_hurried_for_the_next: Bool = false,
}

type Happening =
  | blocked
  | started_over
  | spent_a_reruns_budget
  | overran
  | replaced
  | had_no_substitutes
  | paused_a_rerun
  | paused_two_at_once
  | hurried_to_the_last_chance
  | ran_out_of_time
  | set_back_in_a_pause
  | set_back_in_a_run

// What may come of setting wind aside.
type Guess = did_without_it | could_not_do_without_it

type Shortage =
  | queued_an_urgent_forecast
  | queued_an_early_forecast
  | queued_three_at_once
  | displaced_an_urgent_run
  | displaced_a_first_run_for_another
  | displaced_two_for_others
  | displaced_a_closed_forecast
  | displaced_a_run_that_would_start_over
  | displaced_without_queuing

// What may come of a request.
type Outcome =
  | not_open
  | unpublished
  | came_during_a_first_run
  | gained_nothing
  | lost_by_the_weights
  | followed_another_run
  | lacked_files
  | had_only_older_files
  | was_queued
  | outlasted_a_failure
  | outlasted_a_cancellation
  | was_forgotten

fn new_decider(pace: Pace, first_run: RunId) -> Decider {
  Decider.new(pace.timetable(), settings.sources(), first_run)
}

fn live_through(
  seed: u64,
  events: Int,
  gap: Duration = 6h,
  is_limited: Bool = false,
  asks: Bool = false,
  run_time: Duration = 45m,
) -> Daemon {
  runs_seen = seed / 4
  pace = Pace { gap, run_time }
  var daemon = Daemon {
    rng: random.new(seed),
    decider: new_decider(pace, runs_seen),
    now: at(0h),
    pace,
    runs_seen,
  }

  for _ in 0..events {
    match daemon.rng.below(43) {
      0..=13 => daemon.receive_file()
      14..=20 => daemon.lose_file()
      21..=24 => daemon.finish_run()
      25 => daemon.fail_run()
      26 => daemon.restart()
      27 => daemon.now -= 20m
      28 => while not daemon.runs.is_empty() { daemon.fail_run() }
      // Last launches and closing times are on the hour.
      29 => daemon.fail_run_at(1h - retry_after)
      30 => daemon.fail_run_at(margin - 3m)  // Last chances are a margin later.
      else => daemon.sleep()
    }

    if is_limited and daemon.rng.below(8) == 0 { daemon.count_computers() }
    while asks and daemon.rng.below(6) == 0 { daemon.request_rerun() }
    _ = daemon.obey()
  }

  daemon
}

test "the rules hold whatever arrives, vanishes or fails" (seed: u64) {
  _ = live_through(seed, 150)
}

test "random days reach every kind of decision" {
  expect live_through(1, 5000).happenings == Set.of(Happening.all)
}

test "the rules hold while computers come and go" (seed: u64) {
  set_time_limit(120s)
  _ = live_through(seed, 100, gap: each(1h, 3h), is_limited: true)
}

test "random days reach every kind of shortage" {
  set_time_limit(120s)
  var shortages = Set<Shortage>()
  for seed in 0..8 {
    shortages.add_all(live_through(u64(seed), 400, gap: 1h, is_limited: true).shortages)
  }

  expect shortages == Set.of(Shortage.all)
}

test "random days set wind aside, with and without other wind enough" {
  set_time_limit(120s)
  var guesses = Set<Guess>()
  for seed in 0..16 {
    guesses.add_all(live_through(u64(seed), 150, gap: 1h).guesses)
  }

  expect guesses == Set.of(Guess.all)
}

test "the rules hold when runs last longer than the gap between forecasts" (seed: u64) {
  set_time_limit(120s)
  _ = live_through(seed, 100, gap: 1h, is_limited: seed % 2 == 0, run_time: 70m)
}

test "random days cut a wait short for the next forecast" {
  set_time_limit(120s)
  expect List
    .filled_by(64, seed => u64(seed))
    .any(seed => live_through(seed, 100, gap: 1h, run_time: 70m).has_hurried_for_the_next)
}

test "the rules hold while reruns are requested" (seed: u64) {
  set_time_limit(120s)
  _ = live_through(seed, 120, gap: 3h, is_limited: each(false, true), asks: true)
}

test "random days reach every outcome of a request" {
  set_time_limit(120s)
  var outcomes = Set<Outcome>()
  for seed in 0..8 {
    days = live_through(u64(seed), 600, gap: 3h, is_limited: seed % 2 == 0, asks: true)
    outcomes.add_all(days.outcomes)
  }

  expect outcomes == Set.of(Outcome.all)
}

fn Daemon.request_rerun(edit self) {
  start = @now.round_down(if @rng.below(8) == 0 { 30m } else { @pace.gap })
    - @pace.gap * (@rng.below(5) - 1)
  if not @open_starts().has(start) {
    expect @decider.request_rerun(start, @now) fails :not_open
    @outcomes.add(:not_open)
  } else if not @current.has(start) and @runs.all(run => run.plan.period.from != start) {
    expect @decider.request_rerun(start, @now) fails :unpublished
    @outcomes.add(:unpublished)
  } else {
    @decider.request_rerun(start, @now)
    if not @current.has(start) { @outcomes.add(:came_during_a_first_run) }
    @requested.add(start)
    @unordered.add(start)
    @spare_requests.increment(start)
  }
}

fn Daemon.count_computers(edit self) {
  count = u32(@rng.below(5))
  @computers = count
  @decider.set_computers(count)
}

fn Daemon.receive_file(edit self) {
  sources: [Source; 7] = [:sea_state, :wind, :wind, :gauge(1), :river(1), :gauge(2), :river(2)]
  as_of = @now.round_down(1h) - 2h * @rng.below(5)
  covers = Span { from: as_of - 1h * @rng.below(6), to: as_of + 30m * @rng.below(60) }
  file = Input { id: @files_seen, source: sources[@rng.below(7)], as_of, covers }
  @files_seen += 1
  @files.push(file)
  @decider.input_arrived(file, @now)
}

fn Daemon.lose_file(edit self) {
  if @files.is_empty() { return }
  index = @rng.below(@files.size)
  @decider.input_removed(@files.remove(index).id)
}

fn Daemon.take_run(edit self) -> Run? {
  if @runs.is_empty() { return none }
  index = @rng.below(@runs.size)
  @runs.remove(index)
}

fn Daemon.fail_run(edit self) {
  run = @take_run() else return
  @decider.run_failed(run.id, @now)
  @last_failure = max(@last_failure, @now)
  @failed_at[run.plan.period.from] = @now
  if not @is_published(run.plan.period) {
    @failed_plans.get_or_insert(run.plan.period.from, []).push(run.plan)
  }

  if @requested_runs.has(run.id) { @outcomes.add(:outlasted_a_failure) }
  expect @decider.run_finished(run.id) is none
}

fn Daemon.fail_run_at(edit self, past_the_hour: Duration) {
  decision = @obey()
  @now = min(decision.wake_at, max(@now, @now.round_down(1h) + past_the_hour))
  @fail_run()
}

fn Daemon.finish_run(edit self) {
  run = @take_run() else return
  start = run.plan.period.from
  publication = @decider.run_finished(run.id) else panic("a run was ordered for nothing")
  expect publication.plan == run.plan
  expect publication.substitutes == expected_substitutes(run.plan)
  if publication.substitutes.is_empty() { @happenings.add(:had_no_substitutes) }

  for earlier in @editions.filter(edition => edition.period == run.plan.period) {
    expect has_a_newer_input(choices(run.plan), choices(earlier))
      or (@spare_requests.has(start) and not has_a_newer_input(choices(earlier), choices(run.plan)))
    @happenings.add(:replaced)
  }

  @count_extra_edition(run)
  if @unordered.has(start) {
    @outcomes.add(:followed_another_run)
  } else {
    _ = @requested.swap_remove(start)
  }

  @editions.push(run.plan)
  @current[start] = run.plan
  _ = @failed_plans.swap_remove(start)
  expect @decider.run_finished(run.id) is none
}

// An edition that gains less than a run takes has to have a request of its own.
fn Daemon.count_extra_edition(edit self, run: Run) {
  start = run.plan.period.from
  replaced = @current.get(start) else return
  gain = model.gain(choices(run.plan), choices(replaced), start)
  if gain >= @pace.run_time { return }

  expect @requested_runs.has(run.id) and @spare_requests[start] > 0
  @spare_requests[start] -= 1
  if gain == 0s { @outcomes.add(:gained_nothing) }
  if gain < 0s { @outcomes.add(:lost_by_the_weights) }
}

fn Daemon.restart(edit self) {
  @runs.clear()
  @failed_at.clear()
  @failed_plans.clear()
  @computers = none
  if not @requested.is_empty() { @outcomes.add(:was_forgotten) }
  @requested = Set()
  @unordered = Set()
  @decider = new_decider(@pace, @runs_seen)
  for edition in @editions {
    @decider.restore_published(edition.period.from, edition.picks.filter_map(pick => pick.input))
  }

  // If the clock was set back, the newest files are refused.
  for file in @files.filter(file => file.as_of > @now) {
    expect @decider.input_arrived(file, @now) fails :from_the_future
  }

  @files = @files.filter(file => file.as_of <= @now)
  for file in @files { @decider.input_arrived(file, @now) }
}

fn Daemon.sleep(edit self) {
  decision = @obey()
  expect decision.wake_at > @now

  // Sleeping until the time that was asked for misses no order.
  var woken_early = copy @decider
  expect woken_early.decide(decision.wake_at - 1us).orders.is_empty()
  @now = min(decision.wake_at, @now + 1m * @rng.below(90))
}

fn Daemon.obey(edit self) -> Decision {
  @review_pauses()
  @review_runs()
  shared = @expected_sharing()
  with_enough = @decide_with_just_enough(shared)
  decision = @decider.decide(@now)
  expect decision.orders.map(describe) == @expected_orders(shared)
  if with_enough is some(same) { expect decision == same }
  @note_shortages(shared)
  var discarded = 0s
  for order in decision.orders {
    match order {
      :start(run) => @start(run, replace(edit discarded, 0s))
      :cancel(cancellation) => {
        index = @runs.find_where(run => run.id == cancellation.run) else panic("no such run")
        run = @runs.remove(index)
        if @requested_runs.has(run.id) { @outcomes.add(:outlasted_a_cancellation) }
        if cancellation.reason is :overran {
          expect @now - run.began == run_limit
          @happenings.add(:overran)
        } else if cancellation.reason is :displaced {
          expect @decider.run_finished(run.id) is none
        } else {
          expect @is_published(run.plan.period) or @now <= last_launch(run.plan.period.from)
          discarded = run.discarded + (@now - run.began)
          @happenings.add(:started_over)
        }
      }
    }
  }

  expect decision.outlooks.map(outlook => outlook.period.from) == @open_starts()
  for outlook in decision.outlooks { @check_outlook(outlook, shared.queue) }
  expect decision.wake_at == @expected_wake(shared.queue)
  @check_fairness(decision)
  decision
}

// If nothing has to give way, the answer is the same with no computer to spare.
fn Daemon.decide_with_just_enough(self, shared: Rota) -> Decision? {
  if not shared.queue.is_empty() or not shared.displaced.is_empty() { return none }
  var decider = copy @decider
  decider.set_computers(u32(shared.holders.size))
  decider.decide(@now)
}

fn Daemon.entry(self, start: Moment, run: Run?) -> Entry {
  is_published = @editions.any(edition => edition.period.from == start)
  standing = rota.standing(start, @pace.due(start), run?.began else @now, @now, is_published)
  Entry { start, standing, run: run?.id }
}

fn Daemon.expected_sharing(self) -> Rota {
  alive = @runs.filter(run => @now - run.began < run_limit)
  var shared = Rota {
    holders: alive.map(run => @entry(run.plan.period.from, run)),
    wanting: [],
    returning: [],
  }

  for start in @open_starts() {
    time = @launch_time(start) else continue
    if time > @now { continue }
    is_running = alive.any(run => run.plan.period.from == start)
    edit entries = if is_running { shared.returning } else { shared.wanting }
    entries.push(@entry(start, none))
  }

  shared.share(@computers else u32.max_value())
  shared
}

fn Daemon.note_shortages(edit self, shared: Rota) {
  queued = shared.queue.map(start => @entry(start, none).standing)
  if queued.has(:urgent) { @shortages.add(:queued_an_urgent_forecast) }
  if queued.has(:early) { @shortages.add(:queued_an_early_forecast) }
  if queued.size >= 3 { @shortages.add(:queued_three_at_once) }

  newcomers = shared.holders.count(entry => entry.run is none)
  if min(newcomers, shared.displaced.size) >= 2 { @shortages.add(:displaced_two_for_others) }
  for run in @runs.filter(run => shared.displaced.has(run.id)) {
    start = run.plan.period.from
    standing = @entry(start, run).standing
    if standing is :urgent { @shortages.add(:displaced_an_urgent_run) }
    if standing is not :rerun and newcomers > 0 {
      @shortages.add(:displaced_a_first_run_for_another)
    }

    if @now >= closing_time(start) {
      @shortages.add(:displaced_a_closed_forecast)
      continue
    }

    if @should_start_over(run) { @shortages.add(:displaced_a_run_that_would_start_over) }
    if not shared.queue.has(start) { @shortages.add(:displaced_without_queuing) }
  }
}

// These have to hold whatever the plain version says.
fn Daemon.check_fairness(self, decision: Decision) {
  if @computers is some(count) { expect @runs.size <= count }
  running = @runs.map(run => @entry(run.plan.period.from, run).standing)
  for outlook in decision.outlooks.filter(outlook => outlook.activity is :queued(_)) {
    expect @computers is some(count) and @runs.size == count
    expect outlook.is_published or not running.has(:rerun)
    if @entry(outlook.period.from, none).standing is :urgent {
      expect running.all(standing => standing is :urgent)
    }
  }
}

fn Daemon.open_starts(self) -> List<Moment> {
  latest = @now.round_down(@pace.gap)
  List
    .filled_by(open_for / 1h, back => latest - @pace.gap * back)
    .reversed()
    .filter(start => @now < closing_time(start))
}

fn Daemon.review_pauses(edit self) {
  if @failed_at.any((_, failed) => failed > @now) { @happenings.add(:set_back_in_a_pause) }
  now = @now
  for _, edit failed in @failed_at { failed = min(failed, now) }
  @failed_at.retain((start, failed) => now < pause_end(start, failed))
  if @failed_at.size > 1 { @happenings.add(:paused_two_at_once) }
}

fn Daemon.review_runs(edit self) {
  if @runs.any(run => run.began > @now) { @happenings.add(:set_back_in_a_run) }
  now = @now
  for edit run in @runs { run.began = min(run.began, now) }
}

fn pause_end(start: Moment, failed: Moment) -> Moment {
  if failed < last_launch(start) < failed + retry_after { return last_launch(start) }
  if failed < last_chance(start) < failed + retry_after { return last_chance(start) }
  failed + retry_after
}

// When an unpublished forecast stops waiting and starting over.
fn Daemon.cutoff(self, start: Moment) -> Moment {
  next = start + @pace.gap
  if covers(@files, :sea_state, next, next) { return last_launch(start) }
  min(last_launch(start), last_launch(next) - @pace.run_time)
}

fn describe(order: Order) -> Text {
  match order {
    :start(run) => "start for {run.plan.period.from}"
    :cancel(cancellation) => "cancel {cancellation.run}: {cancellation.reason.name}"
  }
}

fn Daemon.expected_orders(self, shared: Rota) -> List<Text> {
  var orders =
    @runs.filter(run => @now - run.began >= run_limit).map(run => "cancel {run.id}: overran")
  orders += shared.displaced.map(id => "cancel {id}: displaced")
  alive = @runs.filter(run => @now - run.began < run_limit and not shared.displaced.has(run.id))
  for start in @open_starts() {
    if alive.first_where(run => run.plan.period.from == start) is some(run) {
      if not @should_start_over(run) { continue }
      orders.push("cancel {run.id}: better_inputs")
      orders.push("start for {start}")
    } else if @launch_time(start) is some(time) and time <= @now and not shared.queue.has(start) {
      orders.push("start for {start}")
    }
  }

  orders
}

fn Daemon.should_start_over(self, run: Run) -> Bool {
  start = run.plan.period.from
  is_enough(@files, start)
    and not @has_only_older_files(start)
    and (if @is_published(run.plan.period) {
      run.discarded < @pace.run_time
    } else {
      @now <= @cutoff(start)
    })
    and @gain_over(run.plan) > max(@now - run.began, 0s)
    and (@has_suspect(choices(run.plan), start) or not @has_suspect(@choose(start), start))
}

// The wind that's set aside for this forecast.
fn Daemon.suspects(self, start: Moment) -> List<Input> {
  failed = @failed_plans.get(start) else return []
  if failed.size % 2 == 1 { return [] }
  used = failed[failed.size - 1].picks.filter_map(pick => pick.input)
  winds = used.filter(file => file.source is :wind)
  winds.filter(file => winds.all(other => other.as_of <= file.as_of))
}

fn Daemon.has_suspect(self, chosen: [Choice], start: Moment) -> Bool {
  @suspects(start).any(file => chosen.any(choice => choice.file == file))
}

// The files that a run would get now.
fn Daemon.choose(self, start: Moment) -> List<Choice> {
  suspects = @suspects(start)
  others = @files.filter(file => not suspects.has(file))
  model.choose(if is_enough(others, start) { others } else { @files }, start)
}

// Returns when a forecast that isn't running should be started, if nothing else happens.
fn Daemon.launch_time(self, start: Moment) -> Moment? {
  if not is_enough(@files, start) or @has_only_older_files(start) { return none }
  earliest = @failed_at.get(start).map(failed => pause_end(start, failed)) else start
  if @current.get(start) is some(latest) {
    return if @requested.has(start) or @gain_over(latest) >= @pace.run_time {
      earliest
    } else {
      none
    }
  }

  max(earliest, min(start + model.patience(model.choose(@files, start), start), @cutoff(start)))
}

// The best files are strictly older than those of some edition.
fn Daemon.has_only_older_files(self, start: Moment) -> Bool {
  @editions.filter(edition => edition.period.from == start).any(edition => {
    best = model.choose(@files, start)
    has_a_newer_input(choices(edition), best) and not has_a_newer_input(best, choices(edition))
  })
}

fn Daemon.gain_over(self, plan: Plan) -> Duration {
  model.gain(@choose(plan.period.from), choices(plan), plan.period.from)
}

fn choices(plan: Plan) -> List<Choice> {
  plan.picks.map(pick => Choice { source: pick.need.source, file: pick.input })
}

fn Daemon.expected_wake(self, queue: [Moment]) -> Moment? {
  var times = @runs.map(run => run.began + run_limit) + [@now.round_down(@pace.gap) + @pace.gap]
  for start in @open_starts() {
    if @editions.all(edition => edition.period.from != start) { times.push(@pace.due(start)) }
    if @runs.any(run => run.plan.period.from == start) { continue }
    if queue.has(start) and @entry(start, none).standing is :early {
      times.push(last_launch(start))
    }

    if @launch_time(start) is some(time) and time < closing_time(start) { times.push(time) }
  }

  times.filter(time => time > @now).min()
}

fn Daemon.start(edit self, run: Run, discarded: Duration) {
  used = run.plan.picks.filter_map(pick => pick.input)
  expect used.all(file => @files.has(file)) and is_enough(used, run.plan.period.from)
  expect choices(run.plan) == @choose(run.plan.period.from)
  if choices(run.plan) != model.choose(@files, run.plan.period.from) {
    @guesses.add(:did_without_it)
  }

  if @has_suspect(choices(run.plan), run.plan.period.from) {
    @guesses.add(:could_not_do_without_it)
  }

  expect run.id == @runs_seen and run.began == @now and run.discarded == discarded
  expect @runs.all(other => other.plan.period != run.plan.period)
  if @computers is some(count) { expect @runs.size < count }
  if discarded >= @pace.run_time and @is_published(run.plan.period) {
    @happenings.add(:spent_a_reruns_budget)
  }

  if @requested.has(run.plan.period.from) { @requested_runs.add(run.id) }
  _ = @unordered.swap_remove(run.plan.period.from)
  @runs_seen += 1
  @runs.push(run)
}

fn Daemon.check_outlook(edit self, outlook: Outlook, queue: [Moment]) {
  start = outlook.period.from
  is_published = @is_published(outlook.period)
  is_running = @runs.any(run => run.plan.period == outlook.period)
  expect outlook.is_published == is_published
  expect outlook.is_overdue == (not is_published and @now >= @pace.due(start))
  expect (outlook.activity is :running(_)) == is_running
  expect (outlook.activity is :queued(_)) == queue.has(start)
  expect outlook.due == @pace.due(start) and outlook.period.to == start + 1h * span_hours
  match outlook.activity {
    :running(id) => expect @runs.any(run => run.id == id and run.plan.period == outlook.period)
    :settled => expect is_published and @launch_time(start) is none and not @requested.has(start)
    :blocked(need) if is_enough(@files, start) => {
      expect @requested.has(start) and @has_only_older_files(start)
      expect not @files.any(file => need.accepts(file))
      @outcomes.add(:had_only_older_files)
    }
    :blocked(need) => {
      expect (not is_published or @requested.has(start)) and need.source is :sea_state | :wind
      expect not covers(@files, need.source, need.span.from, need.span.to)
      if is_published { @outcomes.add(:lacked_files) }
    }
    :waiting(until) => {
      expect until == @launch_time(start) and @would_start(start, until)
      if is_published { @happenings.add(:paused_a_rerun) }
      if until == @cutoff(start) and until < last_launch(start) { @has_hurried_for_the_next = true }
      if until == last_chance(start) { @happenings.add(:hurried_to_the_last_chance) }
    }
    :queued(place) => {
      expect queue[place - 1] == start
      if @requested.has(start) { @outcomes.add(:was_queued) }
      return
    }
    :out_of_time => {
      expect @launch_time(start) is some(time) and time >= closing_time(start)
      @happenings.add(:ran_out_of_time)
      return
    }
  }

  if is_published or is_running { return }

  if is_enough(@files, start) {
    expect outlook.activity is :waiting(until)
      and until <= max(last_launch(start), @last_failure + retry_after)
  } else {
    expect outlook.activity is :blocked(_)
    @happenings.add(:blocked)
  }
}

// Says whether the forecast would be started at this time, if nothing happened until then and
// there were computers enough.
fn Daemon.would_start(self, start: Moment, time: Moment) -> Bool {
  var decider = copy @decider
  if @computers is not none { decider.set_computers(u32.max_value()) }
  decider.decide(time).orders.any(order => order is :start(run) and run.plan.period.from == start)
}

fn Daemon.is_published(self, period: Span) -> Bool {
  @editions.any(edition => edition.period == period)
}

fn is_enough(files: [Input], start: Moment) -> Bool {
  for hour in 0..span_hours {
    if not covers(files, :wind, start + 1h * hour, start + 1h * (hour + 1)) { return false }
  }

  covers(files, :sea_state, start, start)
}

fn covers(files: [Input], source: Source, from: Moment, to: Moment) -> Bool {
  files.any(file => file.source == source and file.covers.from <= from and to <= file.covers.to)
}

fn expected_substitutes(plan: Plan) -> List<Substitute> {
  var expected = List<Substitute>()
  for pick in plan.picks {
    source = pick.need.source
    if pick.input is some(file) and plan.period.from - file.as_of <= normal_age(source) { continue }
    expected.push_unique(Substitute { source, used: pick.input })
  }

  expected
}

fn has_a_newer_input(chosen: [Choice], others: [Choice]) -> Bool {
  for index, choice in chosen {
    file = choice.file else continue
    other = others[index].file else return true
    if file.as_of > other.as_of { return true }
  }

  false
}
