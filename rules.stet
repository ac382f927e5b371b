// The terms of SPEC.md, as the claims use them. They call none of the code that they judge.

import ./inputs { Input, Source }
import ./needs { Need, Sources }
import ./orders { Order, Outlook, Run, RunId }
import ./plans { Pick, Plan, Substitute }
import ./timetable { Timetable }

pub spec fn is_source(sources: Sources, source: Source) -> Bool {
  source is :sea_state | :wind or any station in sources.stations { station.source == source }
}

pub spec fn supplies(pick: Pick, source: Source, moment: Moment) -> Bool {
  pick.input is some(input)
    and input.source == source
    and input.covers.from <= moment <= input.covers.to
}

pub spec fn has_sea_state(plan: Plan) -> Bool {
  any pick in plan.picks { supplies(pick, :sea_state, plan.period.from) }
}

pub spec fn has_wind(plan: Plan) -> Bool {
  every moment: Moment {
    if plan.period.from <= moment <= plan.period.to {
      any pick in plan.picks { supplies(pick, :wind, moment) }
    }
  }
}

pub spec fn uses_only(plan: Plan, inputs: [Input]) -> Bool {
  every pick in plan.picks {
    if pick.input is some(input) { inputs.has(input) }
  }
}

pub spec fn will_do(need: Need, input: Input) -> Bool {
  input.source == need.source
    and input.covers.from <= need.span.from
    and (if need.source is :sea_state | :wind { need.span.to <= input.covers.to })
    and (if need.oldest_as_of is some(oldest) { oldest <= input.as_of })
}

// Of the inputs that will do, it's the newest, and of those the last. It's none if none will do.
pub spec fn is_best(choice: Input?, need: Need, inputs: [Input]) -> Bool {
  (every input in inputs {
    if will_do(need, input) { choice is some(chosen) and input.as_of <= chosen.as_of }
  })
    and (if choice is some(chosen) {
      will_do(need, chosen) and any at in 0..inputs.size {
        inputs[at] == chosen and every later in at + 1..inputs.size {
          if will_do(need, inputs[later]) { inputs[later].as_of < chosen.as_of }
        }
      }
    })
}

pub spec fn uses_best(plan: Plan, inputs: [Input]) -> Bool {
  every pick in plan.picks { is_best(pick.input, pick.need, inputs) }
}

pub spec fn starts_are_sound(orders: [Order], inputs: [Input], timetable: Timetable) -> Bool {
  every order in orders {
    if order is :start(run) {
      run.plan.period.to == run.plan.period.from + 1h * timetable.span_hours
        and has_sea_state(run.plan)
        and has_wind(run.plan)
        and uses_only(run.plan, inputs)
    }
  }
}

pub spec fn is_newest_wind(input: Input, plan: Plan) -> Bool {
  input.source is :wind
    and (any pick in plan.picks { pick.input == input })
    and every pick in plan.picks {
      if pick.input is some(other) and other.source is :wind { other.as_of <= input.as_of }
    }
}

spec fn is_up_to_date(pick: Pick) -> Bool {
  pick.input is some(input) and input.as_of >= pick.need.wanted_as_of
}

spec fn describes(substitute: Substitute, pick: Pick) -> Bool {
  substitute.source == pick.need.source and substitute.used == pick.input
}

// Everything that's missing or out of date is listed, and nothing else is.
pub spec fn lists_substitutes(plan: Plan, listed: [Substitute]) -> Bool {
  every pick in plan.picks {
    is_up_to_date(pick) or any substitute in listed { describes(substitute, pick) }
  }
    and every substitute in listed {
      any pick in plan.picks { not is_up_to_date(pick) and describes(substitute, pick) }
    }
}

pub spec fn has_needs(plan: Plan, needs: [Need]) -> Bool {
  plan.picks.size == needs.size and every i in 0..needs.size { plan.picks[i].need == needs[i] }
}

pub spec fn have_same_needs(plan: Plan, other: Plan) -> Bool {
  plan.picks.size == other.picks.size
    and every i in 0..plan.picks.size { plan.picks[i].need == other.picks[i].need }
}

// A missing input is older than any.
pub spec fn is_older(input: Input?, other: Input?) -> Bool {
  other is some(newer) and (if input is some(older) { older.as_of < newer.as_of } else { true })
}

// Need for need, no input is newer and at least one is older.
pub spec fn is_strictly_older(plan: Plan, other: Plan) -> Bool {
  have_same_needs(plan, other)
    and (any i in 0..plan.picks.size { is_older(plan.picks[i].input, other.picks[i].input) })
    and (every i in 0..plan.picks.size { not is_older(other.picks[i].input, plan.picks[i].input) })
}

// Need for need, no input is older.
pub spec fn is_as_new(plan: Plan, other: Plan) -> Bool {
  have_same_needs(plan, other)
    and every i in 0..plan.picks.size { not is_older(plan.picks[i].input, other.picks[i].input) }
}

pub spec fn has_same_ages(plan: Plan, other: Plan) -> Bool {
  is_as_new(plan, other) and is_as_new(other, plan)
}

// The plan does without no source that any of these inputs is from.
pub spec fn has_every_source(plan: Plan, inputs: [Input]) -> Bool {
  every pick in plan.picks {
    if pick.input is none {
      every input in inputs { input.source != pick.need.source }
    }
  }
}

// The list has the plan's inputs and no others, in any order and with any repeats.
pub spec fn is_record_of(used: [Input], plan: Plan) -> Bool {
  uses_only(plan, used) and every input in used {
    any pick in plan.picks { pick.input == input }
  }
}

pub spec fn never_older(published: Map<Moment, Plan>, before: Map<Moment, Plan>) -> Bool {
  every start, earlier in before {
    published.get(start) is some(plan)
      and have_same_needs(plan, earlier)
      and not is_strictly_older(plan, earlier)
  }
}

pub spec fn numbers_rise(orders: [Order], below: RunId) -> Bool {
  every i, order in orders {
    if order is :start(run) {
      run.id < below and every j in 0..i {
        if orders[j] is :start(earlier) { earlier.id < run.id }
      }
    }
  }
}

pub spec fn numbers_are_from(orders: [Order], first: RunId) -> Bool {
  every order in orders {
    if order is :start(run) { run.id >= first }
  }
}

// A run with this number was ordered, and never with another plan.
pub spec fn was_started_with(orders: [Order], id: RunId, plan: Plan) -> Bool {
  (any order in orders { order is :start(run) and run.id == id }) and every order in orders {
    if order is :start(run) and run.id == id { run.plan == plan }
  }
}

// The same runs, but none counts as having begun after `now`.
pub spec fn begun_by(runs: [Run], now: Moment) -> [Run] {
  runs.map(run => Run { ..run, began: min(run.began, now) })
}

// The runs that a daemon has under way once it has carried out these orders.
pub spec fn runs_after(runs: [Run], orders: [Order]) -> [Run] {
  last = orders.last() else return runs
  before = runs_after(runs, orders[..orders.size - 1])
  match last {
    :start(run) => before + [run]
    :cancel(cancellation) => before.filter(run => run.id != cancellation.run)
  }
}

// When its turn comes, each start is for a period with no run under way, and each cancellation is
// of a run that is under way.
pub spec fn can_be_obeyed(runs: [Run], orders: [Order]) -> Bool {
  last = orders.last() else return true
  before = runs_after(runs, orders[..orders.size - 1])
  can_be_obeyed(runs, orders[..orders.size - 1]) and match last {
    :start(run) => every other in before { other.plan.period.from != run.plan.period.from }
    :cancel(cancellation) => any run in before { run.id == cancellation.run }
  }
}

// When its turn comes, each start finds a free computer.
pub spec fn starts_fit(runs: [Run], orders: [Order], computers: u32) -> Bool {
  last = orders.last() else return true
  earlier = orders[..orders.size - 1]
  starts_fit(runs, earlier, computers)
    and (if last is :start(_) { runs_after(runs, earlier).size < computers })
}

pub spec fn displaces(orders: [Order], id: RunId) -> Bool {
  any order in orders {
    order is :cancel(cancellation) and cancellation.run == id and cancellation.reason is :displaced
  }
}

pub spec fn is_queued(outlooks: [Outlook], start: Moment) -> Bool {
  any outlook in outlooks {
    outlook.period.from == start and outlook.activity is :queued(_)
  }
}

pub spec fn has_no_repeats(starts: [Moment]) -> Bool {
  every j in 0..starts.size {
    every i in 0..j { starts[i] != starts[j] }
  }
}

// All that a rank depends on, besides the forecast and when its run began.
pub spec data Ranking { timetable: Timetable, published: Map<Moment, Plan>, now: Moment }

// From first to last. It's kept apart from ranks.Group, so that a slip in that order is caught.
pub spec type Tier = urgent | early | behind | rerun

// `began` is `now` if there's no run.
pub spec fn Ranking.tier(self, start: Moment, began: Moment) -> Tier {
  if @published.has(start) { return :rerun }
  if @now < last_launch(@timetable, start) { return :early }
  if began < start + @timetable.due_after { :urgent } else { :behind }
}

pub spec fn Ranking.run_tier(self, run: Run) -> Tier { @tier(run.plan.period.from, run.began) }

spec fn comes_first(tier: Tier, start: Moment, other_tier: Tier, other: Moment) -> Bool {
  if tier != other_tier { return Int(tier) < Int(other_tier) }
  if tier is :urgent | :early { start < other } else { start > other }
}

pub spec fn Ranking.outranks(self, run: Run, other: Run) -> Bool {
  comes_first(@run_tier(run), run.plan.period.from, @run_tier(other), other.plan.period.from)
}

// The same, for two forecasts that have no runs.
pub spec fn Ranking.is_ahead(self, start: Moment, other: Moment) -> Bool {
  comes_first(@tier(start, @now), start, @tier(other, @now), other)
}

pub spec fn Ranking.may_displace(self, start: Moment, run: Run) -> Bool {
  (@tier(start, @now) is :urgent and @run_tier(run) is not :urgent)
    or (not @published.has(start) and @published.has(run.plan.period.from))
}

// How many of the forecasts that want a computer may displace this run.
pub spec fn Ranking.rivals(self, wanting: [Moment], run: Run) -> Int {
  wanting.count(start => @may_displace(start, run))
}

// It's in the years from 1970 to 9999. The claims about the timetable keep to those, since sums of
// times are cut off at 18,000 years either side of 1970.
pub spec fn is_in_era(moment: Moment) -> Bool {
  Moment.epoch() <= moment < Moment.from_seconds(253_402_300_800)
}

pub spec fn is_starting_hour(timetable: Timetable, moment: Moment) -> Bool {
  any hour in timetable.start_hours {
    moment.micros().floor_mod(24h.micros()) == hour * 1h.micros()
  }
}

pub spec fn last_launch(timetable: Timetable, start: Moment) -> Moment {
  start + timetable.due_after - timetable.run_time - timetable.margin
}

pub spec fn last_chance(timetable: Timetable, start: Moment) -> Moment {
  start + timetable.due_after - timetable.run_time
}

pub spec fn is_open(timetable: Timetable, start: Moment, now: Moment) -> Bool {
  is_starting_hour(timetable, start) and 0s <= now - start < timetable.open_for
}

pub spec fn starts_are_open(orders: [Order], timetable: Timetable, now: Moment) -> Bool {
  every order in orders {
    if order is :start(run) and is_in_era(run.plan.period.from) {
      is_open(timetable, run.plan.period.from, now)
    }
  }
}

// There's a sea state that reaches the starting hour, and a file of wind for each whole hour.
pub spec fn are_enough(inputs: [Input], start: Moment, span_hours: u16) -> Bool {
  has_cover(inputs, :sea_state, start, start) and every hour in 0..Int(span_hours) {
    has_cover(inputs, :wind, start + 1h * hour, start + 1h * (hour + 1))
  }
}

pub spec fn has_cover(inputs: [Input], source: Source, from: Moment, to: Moment) -> Bool {
  any input in inputs {
    input.source == source and input.covers.from <= from and to <= input.covers.to
  }
}
