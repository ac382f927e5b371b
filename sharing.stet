// Shares the daemon's computers between the forecasts that want them.

part of surge

// Displaces the runs that have to give way, and returns the queue. That's the starting hours of the
// forecasts that want a computer and won't get one, in order of rank.
fn Decider.share_computers(
  edit self,
  starts: [Moment],
  now: Moment,
  edit orders: List<Order>,
) -> List<Moment> {
  computers = @computers else return []

  // This includes forecasts that are running, since they may be displaced.
  startable = starts.filter(start => @is_startable(start, now))
  @make_room(computers, @without_run(startable), now, edit orders)

  wanting = @without_run(startable).sorted_by(start => @rank(start, now, now))
  free = computers - @runs.size
  copy wanting[min(free, wanting.size)..]
}

// Displaces the last-ranked run, until it fits along with all the forecasts that may displace it.
// One that's displaced needn't join `wanting`, since it may displace none of the runs that are
// left.
fn Decider.make_room(
  edit self,
  computers: u32,
  wanting: [Moment],
  now: Moment,
  edit orders: List<Order>,
) {
  while @runs.max_by(run => @rank(run.plan.period.from, run.began, now)) is some(last) {
    group = @group(last.plan.period.from, last.began, now)
    rivals = wanting.count(start => ranks.may_displace(@group(start, now, now), group))
    if @runs.size + rivals <= computers { return }
    @cancel(last.id, :displaced, edit orders)
  }
}

// Says whether this forecast would be started now, if it had no run and a computer were free.
fn Decider.is_startable(self, start: Moment, now: Moment) -> Bool {
  @reason_not_to_start(best_plan(@timetable, @sources, start, @inputs), now) is none
}

fn Decider.without_run(self, starts: [Moment]) -> List<Moment> {
  starts.filter(start => @runs.all(run => run.plan.period.from != start))
}

fn Decider.group(self, start: Moment, began: Moment, now: Moment) -> Group {
  ranks.group(@timetable, start, began, now, @published.has(start))
}

fn Decider.rank(self, start: Moment, began: Moment, now: Moment) -> Rank {
  @group(start, began, now).rank(start)
}
