// Weighs the ages of a run's inputs as an exact amount of time.

part proofs/costs

import ./needs { max_needs }
import ./plans { Pick, Plan }
import ./rules

// An amount of time, in parts of a microsecond. A Scale says how small those are. It's wider than a
// Duration, which would cut off a huge age once it's weighed, and so make old and new inputs tie.
pub type Cost = i128

// Measures costs for forecasts of this span.
pub data Scale { span_hours: u16 }

// A weight is in minutes for each 60 minutes of age, and the wind's is divided among the hours of
// the span. With this many parts to a microsecond, neither division leaves anything to round.
pub fn Scale.parts_per_micro(self) -> Int { 60 * Int(@span_hours) }

pub fn Scale.from_duration(self, time: Duration) -> Cost {
  i128(time.micros()) * @parts_per_micro()
}

// Rounds down to a whole microsecond. What's too long for a Duration is as good as forever.
fn Scale.to_duration(self, cost: Cost) -> Duration {
  proved require @span_hours > 0

  1us * Int(cost.floor_div(@parts_per_micro()).clamp(Int.min_value(), Int.max_value()))
}

// Returns the ages of all the plan's inputs as one cost. Less is better.
pub fn Scale.staleness(self, plan: Plan) -> Cost { @total_cost(plan.picks) }

// Returns how much less stale this plan is than the other.
pub fn Scale.gain(self, plan: Plan, other: Plan) -> Cost {
  proved require rules.have_same_needs(plan, other)

  @staleness(other) - @staleness(plan)
}

pub fn Scale.is_better(self, plan: Plan, other: Plan) -> Bool {
  // Whatever the weights are, they never prefer strictly older inputs.
  claim if result { not rules.is_strictly_older(plan, other) }

  proof older_plan_is_no_less_stale(self, plan, other)
  @staleness(plan) < @staleness(other)
}

// Returns how long it's worth waiting for the inputs that the plan's substitutes stand in for.
pub fn Scale.patience(self, plan: Plan) -> Duration {
  proved require @span_hours > 0

  @to_duration(@total_cost(plan.picks.filter(pick => pick.is_substitute())))
}

fn Scale.total_cost(self, picks: [Pick]) -> Cost {
  proved require picks.size <= max_needs

  claim result == picks.sum(pick => @cost(pick))
  claim -max_pick_cost * picks.size <= result <= max_pick_cost * picks.size

  var total: Cost = 0
  for index, pick in picks {
    invariant -max_pick_cost * index <= total <= max_pick_cost * index

    total += @cost(pick)
  }

  total
}

// That's the longest age, times the greatest weight and the longest span.
const max_pick_cost: Cost = 1 << 92

// Returns how much it would be worth to have an input of the normal age in place of this one.
// That's negative for wind that's newer than normal.
pub fn Scale.cost(self, pick: Pick) -> Cost {
  claim -max_pick_cost <= result <= max_pick_cost

  // This is `extra_age * minutes_per_hour / 60 / shares`, times `parts_per_micro`.
  extra_age = pick.need.wanted_as_of - counted_as_of(pick)
  i128(extra_age.micros()) * pick.need.minutes_per_hour * (@span_hours / pick.need.shares)
}

fn counted_as_of(pick: Pick) -> Moment {
  // Doing without an input is as bad as using the oldest that's allowed.
  oldest = pick.need.oldest_as_of else earliest_moment
  as_of = max(pick.input?.as_of else oldest, oldest)

  // Newer wind is always better. Other sources only set the scene for the starting hour, and if
  // later readings counted, a steady stream of them would rerun the forecast again and again.
  if pick.need.source is :wind { as_of } else { min(as_of, pick.need.span.from) }
}

const earliest_moment = Moment.epoch() - 1us * (1 << 59)
