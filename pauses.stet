// Keeps the pause that follows a failed run.

part of surge

fn Decider.begin_pause(edit self, start: Moment, now: Moment) {
  proved require not @is_running(start)

  @retry_at[start] = policy.retry_time(@timetable, start, now)
}

// Ends the pauses that are over.
fn Decider.update_pauses(edit self, now: Moment) {
  claim identical(self, Decider { ..old self, retry_at: @retry_at })
  claim every start: Moment { @retry_at.get(start) == (old self).pause_end(start, now) }

  @retry_at.retain((_, until) => now < until)

  // If the clock was set back, a failure may seem to be in the future. It counts as happening now.
  for start, edit until in @retry_at {
    until = min(until, policy.retry_time(@timetable, start, now))
  }
}
