// Checks the library's answers against the daemon's ledger, and what's expected from that.

import ./expected
import /helpers { record_of }
import ./ledger { Ledger }
import ./model { choices, covers, has_a_newer_input, is_enough }
import /orders { Cancellation, Decision, Order, Outlook, Publication, Run }
import ./rota { Rota }
import ./settings { closing_time, last_launch, retry_after, run_limit, span_hours }
import /surge { Decider }

pub fn check_publication(ledger: Ledger, run: Run, publication: Publication) {
  start = run.starting_hour()
  expect publication.plan == run.plan
  expect publication.substitutes == model.substitutes(run.plan)

  for earlier in ledger.editions_of(start) {
    expect has_a_newer_input(choices(run.plan), choices(earlier))
      or (ledger.spare_requests.has(start)
        and not has_a_newer_input(choices(earlier), choices(run.plan)))
  }

  // Each extra edition has to have a request of its own.
  if expected.is_extra(ledger, run) {
    expect ledger.requested_runs.has(run.id) and ledger.spare_requests[start] > 0
  }
}

// `before` is the decider as it stood before this decision.
pub fn check_orders(ledger: Ledger, sharing: Rota, decision: Decision, take before: Decider) {
  expect decision.orders.map(expected.outline) == expected.orders(ledger, sharing)

  // If nothing has to give way, the answer is the same with no computer to spare.
  if sharing.queue.is_empty() and sharing.displaced.is_empty() {
    before.set_computers(u32(sharing.holders.size))
    expect decision == before.decide(ledger.now)
  }
}

// The ledger has the orders before this one.
pub fn check_order(ledger: Ledger, order: Order) {
  match order {
    :start(run) => check_start(ledger, run)
    :cancel(cancellation) => check_cancellation(ledger, cancellation)
  }
}

fn check_start(ledger: Ledger, run: Run) {
  start = run.starting_hour()
  used = record_of(run.plan)
  expect used.all(file => ledger.files.has(file)) and is_enough(used, start)
  expect choices(run.plan) == expected.choose(ledger, start)
  expect run.plan.period.to == start + 1h * span_hours
  expect run.id == ledger.next_run and run.began == ledger.now and run.discarded == ledger.discarded
  expect not ledger.is_running(start)
  if ledger.computers is some(count) { expect ledger.runs.size < count }
}

fn check_cancellation(ledger: Ledger, cancellation: Cancellation) {
  run = ledger.run(cancellation.run)
  start = run.starting_hour()
  match cancellation.reason {
    :overran => expect ledger.now - run.began == run_limit
    :better_inputs => expect ledger.is_published(start) or ledger.now <= last_launch(start)
    :displaced => {}  // `check_orders` and `check_fairness` judge those.
  }
}

// Checks the rest of a decision, once the ledger has its orders.
pub fn check_outcome(ledger: Ledger, queue: [Moment], decision: Decision, decider: Decider) {
  expect decision.outlooks.map(outlook => outlook.starting_hour()) == expected.open_starts(ledger)
  for outlook in decision.outlooks { check_outlook(ledger, queue, outlook, decider) }
  expect decision.wake_at == expected.wake_time(ledger, queue)
  check_fairness(ledger, decision)
}

fn check_outlook(ledger: Ledger, queue: [Moment], outlook: Outlook, decider: Decider) {
  start = outlook.starting_hour()
  due = ledger.pace.due(start)
  is_published = ledger.is_published(start)
  is_requested = ledger.requested.has(start)
  expect outlook.is_published == is_published
  expect outlook.is_overdue == (not is_published and ledger.now >= due)
  expect (outlook.activity is :running(_)) == ledger.is_running(start)
  expect (outlook.activity is :queued(_)) == queue.has(start)
  expect outlook.due == due and outlook.period.to == start + 1h * span_hours
  match outlook.activity {
    :running(id) => expect ledger.run(id).plan.period == outlook.period
    :settled => {
      expect is_published and not is_requested and expected.launch_time(ledger, start) is none
    }
    :blocked(need) if is_enough(ledger.files, start) => {
      expect is_requested and expected.has_only_older_files(ledger, start)
      expect not ledger.files.any(file => need.accepts(file))
    }
    :blocked(need) => {
      expect (not is_published or is_requested) and need.source is :sea_state | :wind
      expect not covers(ledger.files, need.source, need.span.from, need.span.to)
    }
    :waiting(until) => {
      expect until == expected.launch_time(ledger, start)
      expect would_start(ledger, decider, start, until)
    }
    :queued(place) => {
      expect queue[place - 1] == start
      return
    }
    :out_of_time => {
      expect expected.launch_time(ledger, start) is some(time) and time >= closing_time(start)
      return
    }
  }

  if is_published or ledger.is_running(start) { return }

  if is_enough(ledger.files, start) {
    latest = max(last_launch(start), ledger.last_failure + retry_after)
    expect outlook.activity is :waiting(until) and until <= latest
  } else {
    expect outlook.activity is :blocked(_)
  }
}

// Says whether the forecast would be started at this time, if nothing happened until then and
// there were computers enough.
fn would_start(ledger: Ledger, take decider: Decider, start: Moment, time: Moment) -> Bool {
  if ledger.computers is not none { decider.set_computers(u32.max_value()) }
  decider.decide(time).orders.any(order => order is :start(run) and run.starting_hour() == start)
}

// These have to hold whatever rota.tests says.
fn check_fairness(ledger: Ledger, decision: Decision) {
  if ledger.computers is some(count) { expect ledger.runs.size <= count }
  running = ledger.runs.map(run => expected.standing(ledger, run.starting_hour(), run))
  for outlook in decision.outlooks.filter(outlook => outlook.activity is :queued(_)) {
    expect ledger.computers is some(count) and ledger.runs.size == count
    expect outlook.is_published or not running.has(:rerun)
    if expected.standing(ledger, outlook.starting_hour(), none) is :urgent {
      expect running.all(standing => standing is :urgent)
    }
  }
}

// Sleeping until the time that was asked for misses no order.
pub fn check_sleep(ledger: Ledger, wake_at: Moment, take decider: Decider) {
  expect wake_at > ledger.now
  expect decider.decide(wake_at - 1us).orders.is_empty()
}
