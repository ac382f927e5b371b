// Draws the events of the random daemon's days, and tells the library and the ledger of each.

import random
import ./checks { check_order, check_orders, check_outcome, check_publication, check_sleep }
import ./coverage { Coverage }
import ./expected
import /helpers { at, decider_with, record_of }
import /inputs { Input, Source, Span }
import ./ledger { Ledger }
import /orders { Decision, Run, RunId }
import ./settings { Pace, margin, retry_after, sources }
import /surge { Decider }

type Daemon {
  rng: random.Rng,
  decider: Decider,
  ledger: Ledger,
  coverage: Coverage = Coverage {},
  files_seen: u64 = 0,
}

// Checks every answer over this many events, and returns what they reached.
pub fn live_through(
  seed: u64,
  events: Int,
  gap: Duration = 6h,
  is_limited: Bool = false,
  has_requests: Bool = false,
  run_time: Duration = 45m,
) -> Coverage {
  first_run = seed / 4
  pace = Pace { gap, run_time }
  var daemon = Daemon {
    rng: random.new(seed),
    decider: decider_with([], pace.timetable(), sources(), first_run),
    ledger: Ledger { pace, now: at(0h), next_run: first_run },
  }

  for _ in 0..events {
    match daemon.rng.below(43) {
      0..=13 => daemon.receive_file()
      14..=20 => daemon.lose_file()
      21..=24 => daemon.finish_run()
      25 => daemon.fail_run()
      26 => daemon.restart()
      27 => daemon.ledger.now -= 20m
      28 => while not daemon.ledger.runs.is_empty() { daemon.fail_run() }
      // Last launches and closing times are on the hour.
      29 => daemon.fail_run_at(1h - retry_after)
      30 => daemon.fail_run_at(margin - 3m)  // Last chances are a margin later.
      else => daemon.sleep()
    }

    if is_limited and daemon.rng.below(8) == 0 { daemon.count_computers() }
    while has_requests and daemon.rng.below(6) == 0 { daemon.request_rerun() }
    _ = daemon.obey()
  }

  daemon.coverage
}

// Asks for a decision, and carries out its orders.
fn Daemon.obey(edit self) -> Decision {
  @coverage.note_clock(@ledger)
  @ledger.catch_up_with_clock()
  sharing = expected.sharing(@ledger)
  before = copy @decider
  decision = @decider.decide(@ledger.now)
  check_orders(@ledger, sharing, decision, before)
  @coverage.note_decision(@ledger, sharing)

  for order in decision.orders {
    check_order(@ledger, order)
    @coverage.note_order(@ledger, order)
    @ledger.record_order(order)
  }

  for id in sharing.displaced { @report_again(id) }
  check_outcome(@ledger, sharing.queue, decision, @decider)
  for outlook in decision.outlooks { @coverage.note_outlook(@ledger, outlook) }
  decision
}

fn Daemon.sleep(edit self) {
  wake_at = @obey().wake_at
  check_sleep(@ledger, wake_at, @decider)
  @ledger.now = min(wake_at, @ledger.now + 1m * @rng.below(90))
}

fn Daemon.receive_file(edit self) {
  kinds: [Source; 7] = [:sea_state, :wind, :wind, :gauge(1), :river(1), :gauge(2), :river(2)]
  as_of = @ledger.now.round_down(1h) - 2h * @rng.below(5)
  covers = Span { from: as_of - 1h * @rng.below(6), to: as_of + 30m * @rng.below(60) }
  file = Input { id: @files_seen, source: kinds[@rng.below(7)], as_of, covers }
  @files_seen += 1
  @ledger.files.push(file)
  @decider.input_arrived(file, @ledger.now)
}

fn Daemon.lose_file(edit self) {
  if @ledger.files.is_empty() { return }
  index = @rng.below(@ledger.files.size)
  @decider.input_removed(@ledger.files.remove(index).id)
}

fn Daemon.any_run(edit self) -> Run? {
  if @ledger.runs.is_empty() { return none }
  index = @rng.below(@ledger.runs.size)
  @ledger.runs[index]
}

fn Daemon.finish_run(edit self) {
  run = @any_run() else return
  publication = @decider.run_finished(run.id) else panic("a run was ordered for nothing")
  check_publication(@ledger, run, publication)
  @coverage.note_edition(@ledger, run)
  @ledger.record_edition(run, expected.is_extra(@ledger, run))
  @report_again(run.id)
}

fn Daemon.fail_run(edit self) {
  run = @any_run() else return
  @decider.run_failed(run.id, @ledger.now)
  @coverage.note_failure(@ledger, run)
  @ledger.record_failure(run)
  @report_again(run.id)
}

fn Daemon.fail_run_at(edit self, past_the_hour: Duration) {
  decision = @obey()
  @ledger.now = min(decision.wake_at, max(@ledger.now, @ledger.now.round_down(1h) + past_the_hour))
  @fail_run()
}

// A stray report of a run that has ended publishes nothing.
fn Daemon.report_again(edit self, id: RunId) { expect @decider.run_finished(id) is none }

fn Daemon.request_rerun(edit self) {
  gap = @ledger.pace.gap
  step = if @rng.below(8) == 0 { 30m } else { gap }
  start = @ledger.now.round_down(step) - gap * (@rng.below(5) - 1)
  @coverage.note_request(@ledger, start)
  match expected.refusal(@ledger, start) {
    some(:not_open) => expect @decider.request_rerun(start, @ledger.now) fails :not_open
    some(:unpublished) => expect @decider.request_rerun(start, @ledger.now) fails :unpublished
    none => {
      @decider.request_rerun(start, @ledger.now)
      @ledger.record_request(start)
    }
  }
}

fn Daemon.count_computers(edit self) {
  count = u32(@rng.below(5))
  @ledger.computers = count
  @decider.set_computers(count)
}

fn Daemon.restart(edit self) {
  @decider = decider_with([], @ledger.pace.timetable(), sources(), @ledger.next_run)
  for edition in @ledger.editions {
    @decider.restore_published(edition.starting_hour(), record_of(edition))
  }

  // If the clock was set back, the newest files are refused.
  for file in @ledger.files.filter(file => file.as_of > @ledger.now) {
    expect @decider.input_arrived(file, @ledger.now) fails :from_the_future
  }

  @coverage.note_restart(@ledger)
  @ledger.record_restart()
  for file in @ledger.files { @decider.input_arrived(file, @ledger.now) }
}
