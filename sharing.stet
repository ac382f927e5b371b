// Shares the daemon's computers between the forecasts that want them.

part of surge

// Displaces the runs that have to give way, and returns the queue. That's the starting hours of the
// forecasts that want a computer and won't get one, in order of rank. The others are `admitted`,
// which is only for the claims.
fn Decider.share_computers(
  edit self,
  starts: [Moment],
  now: Moment,
  edit orders: List<Order>,
  before: ProofOnly<Decider>,
  edit admitted: ProofOnly<List<Moment>>,
) -> List<Moment> {
  proved require @follows(before, orders)
  proved require displaces_the_rest(orders, before.runs, @runs, @runs)
  proved require every run in @runs { run.began <= now }

  spec ranking = (old self).ranking(now)

  claim identical(self, Decider { ..old self, runs: @runs, given: @given })
  claim @follows(before, orders)
  claim has_lost_last_ranked(@runs, old @runs, ranking)
  claim displaces_the_rest(orders, before.runs, old @runs, @runs)

  claim if @computers is none { result.is_empty() and @runs == old @runs }
  claim every start in result { @wants_computer(start, now) }
  claim if @computers is some(count) {
    @runs.size + admitted.size <= count and @is_split(starts, admitted, result, now)
  }

  // If anything gives way, the runs that are left and those about to start fill every computer.
  claim if rules.has_no_repeats(starts)
      and (not result.is_empty() or any run in old @runs { not @runs.has(run) }) {
    @computers is some(count)
      and @runs.size + admitted.size == count
      and rules.has_no_repeats(admitted)
  }

  claim every queued in result {
    if rules.has_no_repeats(starts) {
      every run in @runs { not ranking.may_displace(queued, run) }
    }
  }

  claim every queued in result {
    every start in admitted { ranking.is_ahead(start, queued) }
  }

  claim every gone in old @runs {
    @runs.has(gone) or every start in admitted { ranking.may_displace(start, gone) }
  }

  computers = @computers else return []

  // This includes forecasts that are running, since they may be displaced.
  startable = @startable(starts, now)
  @make_room(computers, @without_run(startable), now, edit orders, before)
  wanting = @without_run(startable)
  free = computers - @runs.size
  queue = @queue(wanting, free, now)
  admitted = proof_only(wanting.filter(start => not queue.has(start)))

  // Each run that's left had room for its rivals, and displacing gave it no new ones. So none of
  // them is queued. Each run that's gone had rivals enough to take every free computer.
  spec wanted = idle(startable, old @runs)
  prove every start in starts {
    @is_startable(start, now) == (old self).is_startable(start, now)
  }

  // Counting the admitted here saves the prover a long search.
  prove admitted.size == wanting.count(start => not queue.has(start))
  prove if rules.has_no_repeats(starts) { rules.has_no_repeats(admitted) } by {
    // They're what's left of a list that had none.
    filter_adds_no_repeats(wanting, start => not queue.has(start))
  }

  prove every run in old @runs { ranking.rivals(wanted, run) <= ranking.rivals(wanting, run) } by {
    idle_rivals_stay(ranking, startable, old @runs, @runs, run)
  }

  prove every run in @runs { ranking.rivals(wanting, run) <= ranking.rivals(wanted, run) } by {
    prove every gone in old @runs {
      @runs.has(gone) or not ranking.may_displace(gone.starting_hour(), run)
    }

    idle_rivals_stay(ranking, startable, @runs, old @runs, run)
  }

  prove every queued in queue {
    every run in @runs {
      if rules.has_no_repeats(starts) { not ranking.may_displace(queued, run) }
    }
  } by {
    queued_rival_means_more_rivals(ranking, wanting, queue, queued, run)
  }

  prove every gone in old @runs {
    every start in admitted { @runs.has(gone) or ranking.may_displace(start, gone) }
  } by {
    admitted_bystander_means_fewer_rivals(ranking, wanting, queue, start, gone)
  }

  queue
}

fn Decider.startable(self, starts: [Moment], now: Moment) -> List<Moment> {
  claim every start in result { starts.has(start) and @is_startable(start, now) }
  claim every start in starts {
    if @is_startable(start, now) { result.has(start) }
  }

  claim if rules.has_no_repeats(starts) { rules.has_no_repeats(result) }

  starts.filter(start => @is_startable(start, now))
}

// Displaces runs, last-ranked first. Their forecasts needn't join `wanting`, since they may
// displace none of the runs that are left.
fn Decider.make_room(
  edit self,
  computers: u32,
  wanting: [Moment],
  now: Moment,
  edit orders: List<Order>,
  before: ProofOnly<Decider>,
) {
  proved require @follows(before, orders)
  proved require displaces_the_rest(orders, before.runs, @runs, @runs)

  spec ranking = (old self).ranking(now)

  claim identical(self, Decider { ..old self, runs: @runs, given: @given })
  claim @follows(before, orders)
  claim @runs.size <= computers
  claim has_lost_last_ranked(@runs, old @runs, ranking)
  claim every run in @runs { @runs.size + ranking.rivals(wanting, run) <= computers }
  claim displaces_the_rest(orders, before.runs, old @runs, @runs)

  claim every gone in old @runs {
    @runs.has(gone) or @runs.size + ranking.rivals(wanting, gone) >= computers
  }

  while @run_to_displace(computers, wanting, now) is some(last) {
    invariant @follows(before, orders)
    invariant has_lost_last_ranked(@runs, old @runs, ranking)
    invariant displaces_the_rest(orders, before.runs, old @runs, @runs)

    // Whatever may displace a run may also displace those that rank after it.
    prove every gone in old @runs {
      if ranking.outranks(last, gone) {
        ranking.rivals(wanting, last) <= ranking.rivals(wanting, gone)
      }
    }

    @cancel(last.id, :displaced, edit orders)
  }
}

// Returns the last-ranked run, unless there's room for all the runs and for every forecast that may
// displace it.
fn Decider.run_to_displace(self, computers: u32, wanting: [Moment], now: Moment) -> Run? {
  spec ranking = @ranking(now)

  claim if result is some(last) {
    @runs.has(last)
      and (every run in @runs { run == last or ranking.outranks(run, last) })
      and @runs.size + ranking.rivals(wanting, last) > computers
  }

  claim if result is none {
    @runs.size <= computers
      and every run in @runs { @runs.size + ranking.rivals(wanting, run) <= computers }
  }

  last = try @runs.max_by(run => @rank(run.starting_hour(), run.began, now))
  group = @group(last.starting_hour(), last.began, now)
  rivals = wanting.count(start => ranks.may_displace(@group(start, now, now), group))

  if @runs.size + rivals > computers { last } else { none }
}

// Ranks the forecasts that want a computer, and leaves out those that get a free one.
fn Decider.queue(self, wanting: [Moment], free: Size, now: Moment) -> List<Moment> {
  spec admitted = wanting.count(start => not result.has(start))

  claim every start in result { wanting.has(start) }
  claim admitted <= free
  claim if rules.has_no_repeats(wanting) { admitted == min(free, wanting.size) }
  claim result.is_empty() == (wanting.size <= free)
  claim is_tail_by_rank(result, wanting, @ranking(now))

  ranked = wanting.sorted_by(start => @rank(start, now, now))
  copy ranked[min(free, ranked.size)..]
}

// Says whether this forecast would be started now, if it had no run and a computer were free.
fn Decider.is_startable(self, start: Moment, now: Moment) -> Bool {
  @reason_not_to_start(best_plan(@timetable, @sources, start, @inputs), now) is none
}

fn Decider.without_run(self, starts: [Moment]) -> List<Moment> {
  claim result == idle(starts, @runs)
  claim every start: Moment {
    result.has(start) == (starts.has(start) and not @is_running(start))
  }

  claim if rules.has_no_repeats(starts) { rules.has_no_repeats(result) }

  starts.filter(start => @runs.all(run => run.starting_hour() != start))
}

fn Decider.group(self, start: Moment, began: Moment, now: Moment) -> Group {
  claim Int(result) == Int(@ranking(now).tier(start, began))

  ranks.group(@timetable, start, began, now, @published.has(start))
}

fn Decider.rank(self, start: Moment, began: Moment, now: Moment) -> Rank {
  @group(start, began, now).rank(start)
}
