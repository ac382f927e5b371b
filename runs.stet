// Starts and ends runs, and gives up on those that are stuck.

part of surge

fn Decider.launch(
  edit self,
  take plan: Plan,
  now: Moment,
  discarded: Duration,
  edit orders: List<Order>,
) -> RunId {
  proved require @fits(plan, plan.starting_hour())
  proved require plans.is_runnable(plan, @timetable, @sources)
  proved require not @is_running(plan.starting_hour()) and not @retry_at.has(plan.starting_hour())

  claim @runs == old @runs + [Run { id: result, plan: old plan, began: now, discarded }]

  run = Run { id: @next_run, plan, began: now, discarded }
  @next_run += 1
  @runs.push(run)
  orders.push(:start(run))
  @given = proof_only(@given + [:start(run)])
  run.id
}

fn Decider.cancel(edit self, id: RunId, reason: Reason, edit orders: List<Order>) {
  proved require id < @next_run

  claim identical(self, Decider { ..old self, runs: @runs, given: @given })
  claim @runs == (old @runs).filter(run => run.id != id)
  claim if (old @runs).any(run => run.id == id) { @runs.size == old @runs.size - 1 }

  _ = @end_run(id)
  order = Order.cancel(Cancellation { run: id, reason })
  @given = proof_only(@given + [order])
  orders.push(order)
}

fn Decider.end_run(edit self, id: RunId) -> Run? {
  ended = try @runs.first_where(run => run.id == id)
  @runs.retain(run => run.id != id)
  ended
}

// If the clock was set back, a run may seem to begin in the future. It counts as beginning now.
fn Decider.update_run_ages(edit self, now: Moment) {
  claim identical(self, Decider { ..old self, runs: @runs })
  claim @runs == rules.begun_by(old @runs, now)

  for edit run in @runs { run.began = min(run.began, now) }
}

fn Decider.give_up_time(self, run: Run) -> Moment { run.began + @timetable.run_limit }

fn Decider.cancel_stuck_runs(edit self, now: Moment) -> List<Order> {
  claim identical(self, Decider { ..old self, runs: @runs, given: @given })
  claim @follows(old self, result)
  claim every order in result { order is :cancel(Cancellation { reason: :overran, .. }) }
  claim every run in @runs { now < @give_up_time(run) and (old @runs).has(run) }
  claim every run in old @runs { now >= @give_up_time(run) or @runs.has(run) }

  var orders = List<Order>()
  stuck = @runs.filter(run => now >= @give_up_time(run))
  for index, run in stuck {
    invariant @follows(old self, orders)
    invariant every later in stuck[index..] { @runs.has(later) }
    invariant every other in @runs { now < @give_up_time(other) or stuck[index..].has(other) }

    @cancel(run.id, :overran, edit orders)
  }

  orders
}
