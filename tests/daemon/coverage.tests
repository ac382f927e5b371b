// Notes which situations the random days reach, so that a test can tell that they aren't too tame.
// An event is noted before the ledger records it. Nothing here judges an answer.

import ./expected
import ./ledger { Ledger }
import ./model { choices, is_enough }
import /orders { Order, Outlook, Run }
import ./rota { Rota }
import ./settings { closing_time, last_chance, last_launch }

pub type Topic = decision | shortage | wind_set_aside | next_forecast | request

pub table Situation                     | topic: Topic {
  blocked                               | :decision
  started_over                          | :decision
  spent_a_reruns_budget                 | :decision
  overran                               | :decision
  replaced                              | :decision
  had_no_substitutes                    | :decision
  paused_a_rerun                        | :decision
  paused_two_at_once                    | :decision
  hurried_to_the_last_chance            | :decision
  ran_out_of_time                       | :decision
  set_back_in_a_pause                   | :decision
  set_back_in_a_run                     | :decision
  queued_an_urgent_forecast             | :shortage
  queued_an_early_forecast              | :shortage
  queued_three_at_once                  | :shortage
  displaced_an_urgent_run               | :shortage
  displaced_a_first_run_for_another     | :shortage
  displaced_two_for_others              | :shortage
  displaced_a_closed_forecast           | :shortage
  displaced_a_run_that_would_start_over | :shortage
  displaced_without_queuing             | :shortage
  did_without_it                        | :wind_set_aside
  could_not_do_without_it               | :wind_set_aside
  hurried_for_the_next                  | :next_forecast
  refused_as_not_open                   | :request
  refused_as_unpublished                | :request
  came_during_a_first_run               | :request
  gained_nothing                        | :request
  lost_by_the_weights                   | :request
  followed_another_run                  | :request
  lacked_files                          | :request
  had_only_older_files                  | :request
  was_queued                            | :request
  outlasted_a_failure                   | :request
  outlasted_a_cancellation              | :request
  was_forgotten                         | :request
}

pub data Coverage { reached: Set<Situation> = Set() }

pub fn Coverage.add_all(edit self, other: Coverage) { @reached.add_all(other.reached) }

pub fn Coverage.missed(self, topic: Topic) -> List<Situation> {
  Situation.all.filter(situation => situation.topic == topic and not @reached.has(situation))
}

fn Coverage.note(edit self, situation: Situation, is_reached: Bool = true) {
  if is_reached { @reached.add(situation) }
}

pub fn Coverage.note_request(edit self, ledger: Ledger, start: Moment) {
  match expected.refusal(ledger, start) {
    some(:not_open) => @note(:refused_as_not_open)
    some(:unpublished) => @note(:refused_as_unpublished)
    none => @note(:came_during_a_first_run, not ledger.is_published(start))
  }
}

pub fn Coverage.note_failure(edit self, ledger: Ledger, run: Run) {
  @note(:outlasted_a_failure, ledger.requested_runs.has(run.id))
}

pub fn Coverage.note_edition(edit self, ledger: Ledger, run: Run) {
  @note(:had_no_substitutes, model.substitutes(run.plan).is_empty())
  @note(:followed_another_run, ledger.unordered.has(run.starting_hour()))
  if expected.gain_on_published(ledger, run) is some(gain) {
    @note(:replaced)
    @note(:gained_nothing, gain == 0s)
    @note(:lost_by_the_weights, gain < 0s)
  }
}

pub fn Coverage.note_restart(edit self, ledger: Ledger) {
  @note(:was_forgotten, not ledger.requested.is_empty())
}

pub fn Coverage.note_clock(edit self, ledger: Ledger) {
  @note(:set_back_in_a_pause, ledger.failed_at.any((_, failed) => failed > ledger.now))
  @note(:set_back_in_a_run, ledger.runs.any(run => run.began > ledger.now))
}

pub fn Coverage.note_decision(edit self, ledger: Ledger, sharing: Rota) {
  @note(:paused_two_at_once, ledger.failed_at.size > 1)

  queued = sharing.queue.map(start => expected.standing(ledger, start, none))
  @note(:queued_an_urgent_forecast, queued.has(:urgent))
  @note(:queued_an_early_forecast, queued.has(:early))
  @note(:queued_three_at_once, queued.size >= 3)

  newcomers = sharing.holders.count(entry => entry.run is none)
  @note(:displaced_two_for_others, min(newcomers, sharing.displaced.size) >= 2)
  for run in sharing.displaced.map(id => ledger.run(id)) {
    start = run.starting_hour()
    standing = expected.standing(ledger, start, run)
    @note(:displaced_an_urgent_run, standing is :urgent)
    @note(:displaced_a_first_run_for_another, standing is not :rerun and newcomers > 0)
    if ledger.now >= closing_time(start) {
      @note(:displaced_a_closed_forecast)
    } else {
      @note(:displaced_a_run_that_would_start_over, expected.should_start_over(ledger, run))
      @note(:displaced_without_queuing, not sharing.queue.has(start))
    }
  }
}

pub fn Coverage.note_order(edit self, ledger: Ledger, order: Order) {
  match order {
    :start(run) => {
      start = run.starting_hour()
      chosen = choices(run.plan)
      has_spent_budget = run.discarded >= ledger.pace.run_time
      @note(:did_without_it, chosen != model.choose(ledger.files, start))
      @note(:could_not_do_without_it, expected.uses_wind_set_aside(ledger, chosen, start))
      @note(:spent_a_reruns_budget, has_spent_budget and ledger.is_published(start))
    }
    :cancel(cancellation) => {
      @note(:outlasted_a_cancellation, ledger.requested_runs.has(cancellation.run))
      @note(:overran, cancellation.reason is :overran)
      @note(:started_over, cancellation.reason is :better_inputs)
    }
  }
}

pub fn Coverage.note_outlook(edit self, ledger: Ledger, outlook: Outlook) {
  start = outlook.starting_hour()
  match outlook.activity {
    :blocked(_) if is_enough(ledger.files, start) => @note(:had_only_older_files)
    :blocked(_) => @note(if ledger.is_published(start) { :lacked_files } else { :blocked })
    :waiting(until) => {
      is_at_cutoff = until == expected.cutoff(ledger, start)
      @note(:paused_a_rerun, ledger.is_published(start))
      @note(:hurried_for_the_next, is_at_cutoff and until < last_launch(start))
      @note(:hurried_to_the_last_chance, until == last_chance(start))
    }
    :queued(_) => @note(:was_queued, ledger.requested.has(start))
    :out_of_time => @note(:ran_out_of_time)
    :running(_) | :settled => {}
  }
}
