// The lemmas that carry what each step of `decide` claims through to the end of the decision.

part of surge

// Of the runs that were `under_way`, those that are `alive` weren't stuck, and those that were
// `kept` weren't displaced either. The `decider` has since made each forecast's move.
proof fn computers_stay_shared(
  decider: Decider,
  under_way: [Run],
  alive: [Run],
  kept: [Run],
  admitted: [Moment],
  now: Moment,
) {
  spec ranking = decider.ranking(now)

  require every run in alive {
    under_way.has(run) and run.began <= now < decider.give_up_time(run)
  }

  require one_run_each(kept), has_lost_last_ranked(kept, alive, ranking)
  require every gone in alive {
    kept.has(gone) or every start in admitted { ranking.may_displace(start, gone) }
  }

  require decider.has_advanced(kept, admitted, now)
  require if decider.computers is none {
    kept == alive
  } else {
    every start in admitted { decider.is_running(start) and not has_run(kept, start) }
  }

  // Those that were kept or admitted each have a run now.
  claim if decider.computers is not none and rules.has_no_repeats(admitted) {
    decider.runs.size >= kept.size + admitted.size
  } by {
    runs_fill_their_slots(decider.runs, kept, admitted)
  }

  // Starting over leaves a run's rank as it was, and its computer too.
  claim every run in decider.runs {
    every earlier in kept {
      if rules.is_in_era(now) and earlier.starting_hour() == run.starting_hour() {
        ranking.run_tier(run) == ranking.run_tier(earlier)
      }
    }
  }

  claim every run in decider.runs {
    if has_run(kept, run.starting_hour()) { decider.kept_computer(run, under_way, now) }
  }

  // What was kept outranks what was displaced.
  claim every gone in alive {
    every run in decider.runs {
      if rules.is_in_era(now) and not kept.has(gone) and has_run(kept, run.starting_hour()) {
        ranking.outranks(run, gone)
      }
    }
  }

  // So does each forecast that got a computer, which was also allowed to displace it.
  claim every gone in alive {
    every run in decider.runs {
      if not kept.has(gone) and not has_run(kept, run.starting_hour()) {
        ranking.may_displace(run.starting_hour(), gone) and ranking.outranks(run, gone)
      }
    }
  }
}

// Only `share_computers` displaces runs.
proof fn starting_displaces_nothing(orders: [Order], earlier: [Order], starts: [Moment]) {
  require only_adds_starts(orders, earlier, starts)

  claim every id: RunId { rules.displaces(orders, id) == rules.displaces(earlier, id) }
}

// Pauses that aren't over still hold.
proof fn pauses_hold(decider: Decider, before: Decider, now: Moment) {
  require every start: Moment { decider.retry_at.get(start) == before.pause_end(start, now) }

  claim every start, _ in decider.retry_at { not decider.is_running(start) }
  claim every start, until in before.retry_at {
    if now < until { decider.retry_at.has(start) }
  }
}
