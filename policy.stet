// Weighs better inputs against the time that they'd take. A gain is how much less stale the best
// plan is than the one that it would replace.

part proofs/policy

import ./costs { Cost }
import ./inputs { Input }
import ./rules
import ./timetable { Timetable }

// Returns when an unpublished forecast has to stop hoping for better inputs. If the next forecast
// has no sea state, this one's run has to end in time to save it one.
pub fn cutoff_time(timetable: Timetable, start: Moment, inputs: [Input]) -> Moment {
  next = timetable.next_start(start)
  if inputs.any(input => input.is_sea_state_for(next)) { return timetable.last_launch(start) }
  min(timetable.last_launch(start), timetable.last_launch(next) - timetable.run_time)
}

// Returns when to stop waiting for late inputs, and start a forecast's first run.
pub fn launch_time(start: Moment, patience: Duration, cutoff: Moment) -> Moment {
  claim result <= cutoff

  min(start + patience, cutoff)
}

// Returns when to try again after a failure. A pause that would span the last launch or the last
// chance ends there.
pub fn retry_time(timetable: Timetable, start: Moment, failed_at: Moment) -> Moment {
  spec last_launch = rules.last_launch(timetable, start)
  spec last_chance = rules.last_chance(timetable, start)

  claim if failed_at < last_launch { result <= last_launch }
  claim if failed_at < last_chance { result <= last_chance }
  claim result == failed_at + timetable.retry_after
    or ((result == last_launch or result == last_chance)
      and failed_at < result < failed_at + timetable.retry_after)

  var until = failed_at + timetable.retry_after
  for deadline in [timetable.last_launch(start), timetable.last_chance(start)] {
    if failed_at < deadline { until = min(until, deadline) }
  }

  until
}

// Starting over throws away the work done so far, so it has to gain more than that.
pub fn is_worth_starting_over(timetable: Timetable, gain: Cost, elapsed: Duration) -> Bool {
  gain > timetable.scale().from_duration(elapsed)
}

// Until something is published, a run may only start over up to the cutoff. A rerun has no
// deadline, so it has a budget, or a stream of new wind could keep it from finishing.
pub fn has_time_to_start_over(
  timetable: Timetable,
  cutoff: Moment,
  now: Moment,
  is_published: Bool,
  discarded: Duration,
) -> Bool {
  if is_published { discarded < timetable.run_time } else { now <= cutoff }
}

pub fn is_worth_rerun(timetable: Timetable, gain: Cost) -> Bool {
  gain >= timetable.scale().from_duration(timetable.run_time)
}
