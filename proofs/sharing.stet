// The terms and lemmas that show that computers are shared as `decide` claims.

part of surge

spec fn has_run(runs: [Run], start: Moment) -> Bool {
  any run in runs { run.starting_hour() == start }
}

spec fn one_run_each(runs: [Run]) -> Bool { runs.all_distinct(run => run.starting_hour()) }

spec fn idle(starts: [Moment], runs: [Run]) -> [Moment] {
  starts.filter(start => not has_run(runs, start))
}

spec fn Decider.wants_computer(self, start: Moment, now: Moment) -> Bool {
  @is_startable(start, now) and not @is_running(start)
}

// Of the forecasts that want a computer, those that aren't queued are admitted.
spec fn Decider.is_split(
  self,
  starts: [Moment],
  admitted: [Moment],
  queue: [Moment],
  now: Moment,
) -> Bool {
  (every start in admitted {
    starts.has(start) and @wants_computer(start, now) and not queue.has(start)
  })
    and every start in starts {
      if @wants_computer(start, now) { admitted.has(start) or queue.has(start) }
    }
}

// Those that aren't in the queue rank ahead of all that are.
spec fn is_tail_by_rank(queue: [Moment], wanting: [Moment], ranking: rules.Ranking) -> Bool {
  every start in wanting {
    queue.has(start) or every queued in queue { ranking.is_ahead(start, queued) }
  }
}

// Since `earlier`, runs have only gone, last-ranked first.
spec fn has_lost_last_ranked(runs: [Run], earlier: [Run], ranking: rules.Ranking) -> Bool {
  (every run in runs { earlier.has(run) }) and every gone in earlier {
    runs.has(gone) or every run in runs { ranking.outranks(run, gone) }
  }
}

// The orders only cancel, and displace just those of `alive` that aren't `kept`.
spec fn displaces_the_rest(orders: [Order], before: [Run], alive: [Run], kept: [Run]) -> Bool {
  (every order in orders { order is :cancel(_) })
    and (every run in alive { kept.has(run) or rules.displaces(orders, run.id) })
    and every run in before {
      if rules.displaces(orders, run.id) { alive.has(run) and not kept.has(run) }
    }
}

// The orders that were added only start these forecasts, or make runs start over.
spec fn only_adds_starts(orders: [Order], earlier: [Order], starts: [Moment]) -> Bool {
  (every order in earlier { orders.has(order) }) and every order in orders {
    earlier.has(order) or match order {
      :start(run) => starts.has(run.starting_hour())
      :cancel(cancellation) => cancellation.reason is :better_inputs
    }
  }
}

// Each forecast that had a run `earlier` still has one, and wasn't made to start over too late. Any
// other run has just begun, and if computers are limited, it was admitted.
spec fn Decider.has_advanced(self, earlier: [Run], admitted: [Moment], now: Moment) -> Bool {
  (every run in earlier {
    @is_running(run.starting_hour()) and @keeps_if_urgent(run, now)
  })
    and (every run in @runs { earlier.has(run) or run.began == now })
    and every run in @runs {
      @computers is none
        or has_run(earlier, run.starting_hour())
        or admitted.has(run.starting_hour())
    }
}

proof fn filter_adds_no_repeats(starts: [Moment], keep: fn(Moment) -> Bool) {
  claim if rules.has_no_repeats(starts) { rules.has_no_repeats(starts.filter(keep)) }
}

// With `others` under way in place of `runs`, a run loses no rivals unless one of them got a run.
proof fn idle_rivals_stay(
  ranking: rules.Ranking,
  starts: [Moment],
  runs: [Run],
  others: [Run],
  run: Run,
) {
  require every other in others {
    has_run(runs, other.starting_hour()) or not ranking.may_displace(other.starting_hour(), run)
  }

  claim ranking.rivals(idle(starts, runs), run) <= ranking.rivals(idle(starts, others), run)
}

// A run's rivals rank ahead of the other forecasts. So if one is queued, all those admitted are
// rivals too.
proof fn queued_rival_means_more_rivals(
  ranking: rules.Ranking,
  wanting: [Moment],
  queue: [Moment],
  queued: Moment,
  run: Run,
) {
  require is_tail_by_rank(queue, wanting, ranking), wanting.has(queued), queue.has(queued)

  claim if ranking.may_displace(queued, run) {
    ranking.rivals(wanting, run) > wanting.count(start => not queue.has(start))
  }
}

// And if one that's admitted isn't a rival, then all the rivals are admitted too.
proof fn admitted_bystander_means_fewer_rivals(
  ranking: rules.Ranking,
  wanting: [Moment],
  queue: [Moment],
  admitted: Moment,
  run: Run,
) {
  require is_tail_by_rank(queue, wanting, ranking), wanting.has(admitted)

  claim if not queue.has(admitted) and not ranking.may_displace(admitted, run) {
    ranking.rivals(wanting, run) < wanting.count(start => not queue.has(start))
  }
}

// Each period has at most one run, so runs can be counted by their periods.
proof fn runs_fit_their_slots(runs: [Run], kept: [Run], admitted: [Moment]) {
  require one_run_each(runs)
  require every run in runs {
    has_run(kept, run.starting_hour()) or admitted.has(run.starting_hour())
  }

  claim runs.size <= kept.size + admitted.size

  pigeonhole(runs, run => run.starting_hour(), kept.map(run => run.starting_hour()) + admitted)
}

proof fn runs_fill_their_slots(runs: [Run], kept: [Run], admitted: [Moment]) {
  require one_run_each(kept), rules.has_no_repeats(admitted)
  require every run in kept { has_run(runs, run.starting_hour()) }
  require every start in admitted { has_run(runs, start) and not has_run(kept, start) }

  claim runs.size >= kept.size + admitted.size

  pigeonhole(
    kept.map(run => run.starting_hour()) + admitted,
    start => start,
    runs.map(run => run.starting_hour()),
  )
}
