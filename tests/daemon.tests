// Drives the library from a daemon that has bad luck at random. The daemon keeps its own records,
// and judges each order by those alone.

import random
import /helpers { at, coast, four_a_day }
import /inputs { Input, Source, Span }
import /orders { Decision, Outlook, Run }
import /plans { Plan, Substitute }
import /surge { Decider }
import /timetable { Timetable }

type Daemon {
  rng: random.Rng,
  decider: Decider,
  now: Moment,
  files: List<Input> = [],
  files_seen: u64 = 0,
  runs: List<Run> = [],
  runs_seen: u32 = 0,
  // Every forecast that was ever published, including those that were replaced.
  editions: List<Plan> = [],
  last_failure: Moment = Moment.epoch(),
  happenings: Set<Happening> = Set(),
}

type Happening = blocked | restarted | overran | replaced | had_no_substitutes

// Each forecast is open for nine hours, so that they overlap.
fn new_decider(first_run: u32) -> Decider {
  Decider.new(Timetable { ..four_a_day(), open_for: 9h }, coast(), first_run)
}

fn live_through(seed: u64, events: Int) -> Set<Happening> {
  var daemon = Daemon { rng: random.new(seed), decider: new_decider(0), now: at(0h) }
  for _ in 0..events {
    match daemon.rng.below(40) {
      0..=13 => daemon.receive_file()
      14..=20 => daemon.lose_file()
      21..=24 => daemon.finish_run()
      25 => daemon.fail_run()
      26 => daemon.reboot()
      27 => daemon.now -= 20m
      else => daemon.sleep()
    }

    _ = daemon.obey()
  }

  daemon.happenings
}

test "the rules hold whatever arrives, vanishes or fails" (seed: u64) {
  _ = live_through(seed, 150)
}

test "random days reach every kind of decision" {
  expect live_through(1, 5000) == Set.of(Happening.all)
}

fn Daemon.receive_file(edit self) {
  sources: [Source; 5] = [:sea_state, :wind, :wind, :gauge(1), :river(1)]
  as_of = @now.round_down(1h) - 2h * @rng.below(5)
  covers = Span { from: as_of - 1h * @rng.below(6), to: as_of + 30m * @rng.below(60) }
  file = Input { id: @files_seen, source: sources[@rng.below(5)], as_of, covers }
  @files_seen += 1
  @files.push(file)
  @decider.input_arrived(file, @now)
}

fn Daemon.lose_file(edit self) {
  if @files.is_empty() { return }
  index = @rng.below(@files.size)
  @decider.input_removed(@files.remove(index).id)
}

fn Daemon.take_run(edit self) -> Run? {
  if @runs.is_empty() { return none }
  index = @rng.below(@runs.size)
  @runs.remove(index)
}

fn Daemon.fail_run(edit self) {
  run = @take_run() else return
  @decider.run_failed(run.id, @now)
  @last_failure = max(@last_failure, @now)
  expect @decider.run_finished(run.id) is none
}

fn Daemon.finish_run(edit self) {
  run = @take_run() else return
  publication = @decider.run_finished(run.id) else panic("a run was ordered for nothing")
  expect publication.plan == run.plan
  expect publication.substitutes == expected_substitutes(run.plan)
  if publication.substitutes.is_empty() { @happenings.add(:had_no_substitutes) }

  for earlier in @editions.filter(edition => edition.period == run.plan.period) {
    expect has_a_newer_input(run.plan, earlier)
    @happenings.add(:replaced)
  }

  @editions.push(run.plan)
  expect @decider.run_finished(run.id) is none
}

fn Daemon.reboot(edit self) {
  @runs.clear()
  @decider = new_decider(@runs_seen)
  for edition in @editions {
    @decider.restore_published(edition.period.from, edition.picks.filter_map(pick => pick.input))
  }

  // If the clock was set back, the newest files are refused.
  for file in @files.filter(file => file.as_of > @now) {
    expect @decider.input_arrived(file, @now) fails :from_the_future
  }

  @files = @files.filter(file => file.as_of <= @now)
  for file in @files { @decider.input_arrived(file, @now) }
}

fn Daemon.sleep(edit self) {
  decision = @obey()
  expect decision.wake_at > @now

  // Sleeping until the time that was asked for misses no order.
  var woken_early = copy @decider
  expect woken_early.decide(decision.wake_at - 1us).orders.is_empty()
  @now = min(decision.wake_at, @now + 1m * @rng.below(90))
}

fn Daemon.obey(edit self) -> Decision {
  decision = @decider.decide(@now)
  for order in decision.orders {
    match order {
      :start(run) => @start(run)
      :cancel(cancellation) => {
        index = @runs.find_where(run => run.id == cancellation.run) else panic("no such run")
        run = @runs.remove(index)
        if cancellation.reason is :overran {
          expect @now - run.began == 90m
          @happenings.add(:overran)
        } else {
          expect @is_published(run.plan.period) or @now <= run.plan.period.from + 3h
          @happenings.add(:restarted)
        }
      }
    }
  }

  latest = @now.round_down(6h)
  open = [latest - 6h, latest].filter(start => @now < start + 9h)
  expect decision.outlooks.map(outlook => outlook.period.from) == open
  for outlook in decision.outlooks { @check_outlook(outlook) }
  decision
}

fn Daemon.start(edit self, run: Run) {
  used = run.plan.picks.filter_map(pick => pick.input)
  expect used.all(file => @files.has(file)) and is_enough(used, run.plan.period.from)
  expect run.id == @runs_seen
  expect @runs.all(other => other.plan.period != run.plan.period)
  @runs_seen += 1
  @runs.push(run)
}

fn Daemon.check_outlook(edit self, outlook: Outlook) {
  start = outlook.period.from
  is_published = @is_published(outlook.period)
  is_running = @runs.any(run => run.plan.period == outlook.period)
  expect outlook.is_published == is_published
  expect outlook.is_overdue == (not is_published and @now >= start + 4h)
  expect (outlook.activity is :running(_)) == is_running
  if is_published or is_running { return }

  if is_enough(@files, start) {
    expect outlook.activity is :waiting(until) and until <= max(start + 3h, @last_failure + 5m)
  } else {
    expect outlook.activity is :blocked(_)
    @happenings.add(:blocked)
  }
}

fn Daemon.is_published(self, period: Span) -> Bool {
  @editions.any(edition => edition.period == period)
}

fn is_enough(files: [Input], start: Moment) -> Bool {
  for hour in 0..12 {
    if not covers(files, :wind, start + 1h * hour, start + 1h * (hour + 1)) { return false }
  }

  covers(files, :sea_state, start, start)
}

fn covers(files: [Input], source: Source, from: Moment, to: Moment) -> Bool {
  files.any(file => file.source == source and file.covers.from <= from and to <= file.covers.to)
}

table normal_age(source: Source) -> Duration {
  :sea_state => 6h
  :river(_)  => 12h
  else       => 0h
}

fn expected_substitutes(plan: Plan) -> List<Substitute> {
  var expected = List<Substitute>()
  for pick in plan.picks {
    source = pick.need.source
    if pick.input is some(file) and plan.period.from - file.as_of <= normal_age(source) { continue }
    expected.push_unique(Substitute { source, used: pick.input })
  }

  expected
}

fn has_a_newer_input(plan: Plan, earlier: Plan) -> Bool {
  for index, pick in plan.picks {
    file = pick.input else continue
    replaced = earlier.picks[index].input else return true
    if file.as_of > replaced.as_of { return true }
  }

  false
}
