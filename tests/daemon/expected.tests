// Works out the right answer from the daemon's ledger. It never asks the decider.

import /helpers { record_of }
import /inputs { Input }
import ./ledger { Ledger, pause_end }
import ./model { Choice, choices, covers, has_a_newer_input, is_enough }
import /orders { Cancellation, Order, Reason, Run, RunId }
import /plans { Plan }
import ./rota { Entry, Rota, Standing }
import ./settings { closing_time, last_launch, open_for, run_limit }
import /surge { BadRequest }

// Why a request for a rerun should be refused, if it should.
pub fn refusal(ledger: Ledger, start: Moment) -> BadRequest? {
  if not open_starts(ledger).has(start) { return :not_open }
  if not ledger.is_published(start) and not ledger.is_running(start) { return :unpublished }
  none
}

// An order, with a start reduced to its starting hour.
pub type Outline = start(Moment) | cancel(Cancellation)

pub fn outline(order: Order) -> Outline {
  match order {
    :start(run) => :start(run.starting_hour())
    :cancel(cancellation) => :cancel(cancellation)
  }
}

fn cancel(run: RunId, reason: Reason) -> Outline { :cancel(Cancellation { run, reason }) }

pub fn orders(ledger: Ledger, sharing: Rota) -> List<Outline> {
  var outlines =
    ledger.runs.filter(run => is_stuck(ledger, run)).map(run => cancel(run.id, :overran))
  outlines += sharing.displaced.map(id => cancel(id, :displaced))
  alive = ledger.runs.filter(run => not is_stuck(ledger, run) and not sharing.displaced.has(run.id))
  for start in open_starts(ledger) {
    if alive.first_where(run => run.starting_hour() == start) is some(run) {
      if not should_start_over(ledger, run) { continue }
      outlines.push(cancel(run.id, :better_inputs))
      outlines.push(:start(start))
    } else if is_startable(ledger, start) and not sharing.queue.has(start) {
      outlines.push(:start(start))
    }
  }

  outlines
}

pub fn wake_time(ledger: Ledger, queue: [Moment]) -> Moment? {
  next_start = ledger.now.round_down(ledger.pace.gap) + ledger.pace.gap
  var times = ledger.runs.map(run => run.began + run_limit) + [next_start]
  for start in open_starts(ledger) {
    if not ledger.is_published(start) { times.push(ledger.pace.due(start)) }
    if ledger.is_running(start) { continue }
    if queue.has(start) and standing(ledger, start, none) is :early {
      times.push(last_launch(start))
    }

    if launch_time(ledger, start) is some(time) and time < closing_time(start) { times.push(time) }
  }

  times.filter(time => time > ledger.now).min()
}

pub fn open_starts(ledger: Ledger) -> List<Moment> {
  latest = ledger.now.round_down(ledger.pace.gap)
  starts = List.filled_by(open_for / 1h, back => latest - ledger.pace.gap * back)
  starts.reversed().filter(start => ledger.now < closing_time(start))
}

// Who gets a computer, who is displaced and who is queued.
pub fn sharing(ledger: Ledger) -> Rota {
  alive = ledger.runs.filter(run => not is_stuck(ledger, run))
  var shared = Rota {
    holders: alive.map(run => entry(ledger, run.starting_hour(), run)),
    wanting: [],
    returning: [],
  }

  for start in open_starts(ledger).filter(start => is_startable(ledger, start)) {
    is_running = alive.any(run => run.starting_hour() == start)
    edit entries = if is_running { shared.returning } else { shared.wanting }
    entries.push(entry(ledger, start, none))
  }

  shared.share(ledger.computers else u32.max_value())
  shared
}

fn entry(ledger: Ledger, start: Moment, run: Run?) -> Entry {
  Entry { start, standing: standing(ledger, start, run), run: run?.id }
}

pub fn standing(ledger: Ledger, start: Moment, run: Run?) -> Standing {
  began = run?.began else ledger.now
  rota.standing(start, ledger.pace.due(start), began, ledger.now, ledger.is_published(start))
}

fn is_stuck(ledger: Ledger, run: Run) -> Bool { ledger.now - run.began >= run_limit }

fn is_startable(ledger: Ledger, start: Moment) -> Bool {
  launch_time(ledger, start) is some(time) and time <= ledger.now
}

// Returns when a forecast that isn't running should be started, if nothing else happens.
pub fn launch_time(ledger: Ledger, start: Moment) -> Moment? {
  if not is_enough(ledger.files, start) or has_only_older_files(ledger, start) { return none }
  earliest = ledger.failed_at.get(start).map(failed => pause_end(start, failed)) else start
  if ledger.published(start) is some(latest) {
    is_wanted = ledger.requested.has(start) or gain_over(ledger, latest) >= ledger.pace.run_time
    return if is_wanted { earliest } else { none }
  }

  patience = model.patience(model.choose(ledger.files, start), start)
  max(earliest, min(start + patience, cutoff(ledger, start)))
}

// When an unpublished forecast stops waiting and starting over.
pub fn cutoff(ledger: Ledger, start: Moment) -> Moment {
  next = start + ledger.pace.gap
  if covers(ledger.files, :sea_state, next, next) { return last_launch(start) }
  min(last_launch(start), last_launch(next) - ledger.pace.run_time)
}

pub fn should_start_over(ledger: Ledger, run: Run) -> Bool {
  start = run.starting_hour()
  is_enough(ledger.files, start)
    and not has_only_older_files(ledger, start)
    and (if ledger.is_published(start) {
      run.discarded < ledger.pace.run_time
    } else {
      ledger.now <= cutoff(ledger, start)
    })
    and gain_over(ledger, run.plan) > max(ledger.now - run.began, 0s)
    and (uses_wind_set_aside(ledger, choices(run.plan), start)
      or not uses_wind_set_aside(ledger, choose(ledger, start), start))
}

// The files that a run would get now.
pub fn choose(ledger: Ledger, start: Moment) -> List<Choice> {
  aside = wind_set_aside(ledger, start)
  others = ledger.files.filter(file => not aside.has(file))
  model.choose(if is_enough(others, start) { others } else { ledger.files }, start)
}

fn wind_set_aside(ledger: Ledger, start: Moment) -> List<Input> {
  failed = ledger.failed_plans.get(start) else return []
  if failed.size % 2 == 1 { return [] }
  used = record_of(failed[failed.size - 1])
  winds = used.filter(file => file.source is :wind)
  winds.filter(file => winds.all(other => other.as_of <= file.as_of))
}

pub fn uses_wind_set_aside(ledger: Ledger, chosen: [Choice], start: Moment) -> Bool {
  wind_set_aside(ledger, start).any(file => chosen.any(choice => choice.file == file))
}

// The best files are strictly older than those of some edition.
pub fn has_only_older_files(ledger: Ledger, start: Moment) -> Bool {
  ledger.editions_of(start).any(edition => {
    best = model.choose(ledger.files, start)
    has_a_newer_input(choices(edition), best) and not has_a_newer_input(best, choices(edition))
  })
}

fn gain_over(ledger: Ledger, plan: Plan) -> Duration {
  model.gain(choose(ledger, plan.starting_hour()), choices(plan), plan.starting_hour())
}

// What this run gains on the edition that it would replace, if there is one.
pub fn gain_on_published(ledger: Ledger, run: Run) -> Duration? {
  replaced = try ledger.published(run.starting_hour())
  model.gain(choices(run.plan), choices(replaced), run.starting_hour())
}

// Its edition would gain less than a run takes, so only a request can account for it.
pub fn is_extra(ledger: Ledger, run: Run) -> Bool {
  gain_on_published(ledger, run) is some(gain) and gain < ledger.pace.run_time
}
