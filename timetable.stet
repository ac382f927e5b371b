// Says which forecasts there are, and by when each has to be started and published.

import ./costs { Scale }
import ./inputs { Span }
import ./rules

pub data Timetable {
  // The hours of the day, in UTC, at which a forecast's period begins.
  start_hours: List<Int>,
  // How many hours each forecast covers.
  span_hours: u16,
  // How long after its starting hour a forecast is due.
  due_after: Duration,
  // How long after its starting hour a forecast may still be started or rerun.
  open_for: Duration,
  // How long a run of the model is expected to take.
  run_time: Duration,
  // The time to keep spare between a run's expected end and the hour at which it's due.
  margin: Duration,
  // A run that has taken this long is presumed stuck, and is canceled.
  run_limit: Duration,
  // How long to pause after a run fails, before the forecast is tried again. A pause ends early if
  // it reaches the last moment at which a run would be on time, either with its margin or without.
  retry_after: Duration,
}

pub type BadTimetable =
  | bad_start_hours  // There are none, or one isn't from 0 to 23.
  | bad_run_time     // It isn't positive.
  | bad_margin       // It's negative.
  | bad_run_limit    // It has to be more than `run_time` and `margin` together.
  | bad_retry_after  // It isn't positive.
  | due_too_soon     // `due_after` leaves no room for a run and its margin.
  | bad_open_for     // It has to be more than `due_after`, and at most the span.

pub fn Timetable.problem(self) -> BadTimetable? {
  if @start_hours.is_empty() or @start_hours.any(hour => not 0 <= hour < 24) {
    return :bad_start_hours
  }

  if @run_time <= 0s { return :bad_run_time }
  if @margin < 0s { return :bad_margin }
  if @run_limit <= @run_time + @margin { return :bad_run_limit }
  if @retry_after <= 0s { return :bad_retry_after }
  if @due_after < @run_time + @margin { return :due_too_soon }
  if not @due_after < @open_for <= 1h * @span_hours { return :bad_open_for }
  none
}

pub fn Timetable.period(self, start: Moment) -> Span {
  Span { from: start, to: start + 1h * @span_hours }
}

pub fn Timetable.scale(self) -> Scale { Scale { span_hours: @span_hours } }

pub fn Timetable.due(self, start: Moment) -> Moment { start + @due_after }

// Returns the last moment at which a run can begin and still be on time, with nothing to spare.
pub fn Timetable.last_chance(self, start: Moment) -> Moment { @due(start) - @run_time }

// Returns the last moment at which a run can begin and still be on time, with its margin.
pub fn Timetable.last_launch(self, start: Moment) -> Moment { @last_chance(start) - @margin }

pub fn Timetable.has_closed(self, start: Moment, time: Moment) -> Bool { time - start >= @open_for }

pub fn Timetable.is_start(self, moment: Moment) -> Bool {
  claim if @problem() is none and rules.is_in_era(moment) {
    result == rules.is_starting_hour(self, moment)
  }

  @start_hours.any(hour => moment == moment.round_down(24h) + 1h * hour)
}

pub fn Timetable.is_open(self, start: Moment, now: Moment) -> Bool {
  claim if @problem() is none and rules.is_in_era(start) and rules.is_in_era(now) {
    result == rules.is_open(self, start, now)
  }

  @is_start(start) and start <= now and not @has_closed(start, now)
}

// Returns the starting hours of the forecasts that may be run now, earliest first.
pub fn Timetable.open_starts(self, now: Moment) -> List<Moment> {
  claim every start in result { @is_start(start) }
  claim if rules.is_in_era(now) { rules.has_no_repeats(result) }
  claim if @problem() is none and rules.is_in_era(now) {
    every start: Moment {
      if rules.is_in_era(start) { result.has(start) == rules.is_open(self, start, now) }
    }
  }

  var starts = List<Moment>()
  for hours_ago in reverse 0..Int(@span_hours) {
    invariant if rules.is_in_era(now) {
      every moment: Moment {
        starts.has(moment)
          == (@is_start(moment)
            and now - moment < @open_for
            and moment == moment.round_down(1h)
            and 1h * hours_ago <= now - moment < 1h * @span_hours)
      }
    }

    start = now.round_down(1h) - 1h * hours_ago
    if @is_start(start) and not @has_closed(start, now) { starts.push(start) }
  }

  starts
}

// Returns the first starting hour after `now`.
pub fn Timetable.next_start(self, now: Moment) -> Moment {
  claim if @problem() is none and rules.is_in_era(now) {
    now < result and rules.is_starting_hour(self, result)
  }

  claim if @problem() is none and rules.is_in_era(now) {
    every start: Moment {
      if rules.is_starting_hour(self, start) and start > now { result <= start }
    }
  }

  var next = now + 24h
  for index, hour in @start_hours {
    invariant if @problem() is none and rules.is_in_era(now) {
      now < next <= now + 24h
        and (if index == 0 { next == now + 24h } else { rules.is_starting_hour(self, next) })
        and every start: Moment {
          every earlier in @start_hours[..index] {
            if start > now and start.micros().floor_mod(24h.micros()) == earlier * 1h.micros() {
              next <= start
            }
          }
        }
    }

    today = now.round_down(24h) + 1h * hour
    next = min(next, if today > now { today } else { today + 24h })
  }

  next
}
