import ./helpers {
  at, coast, four_a_day, gauge, plan_from, record_of, river, sea_state, span, wind,
}
import ./needs { Station }

test "inputs of their normal age aren't substitutes" {
  plan = plan_from([sea_state(1, -6h), wind(2, 0h), gauge(3, 0h), river(4, -12h)])
  expect plan.unmet_need() is none
  expect plan.substitutes().is_empty()
}

test "each old input and each missing station is listed once" {
  plan = plan_from([sea_state(1, -12h), wind(2, -6h), gauge(3, -1us)])
  expect plan.unmet_need() is none
  expect plan.substitutes() == [
    Substitute { source: :sea_state, used: sea_state(1, -12h) },
    Substitute { source: :wind, used: wind(2, -6h) },
    Substitute { source: :gauge(1), used: gauge(3, -1us) },
    Substitute { source: :river(1), used: none },
  ]
}

test "the Meuse's flow doesn't hide that the Rhine's is missing" {
  rhine = coast().stations[1]
  sources = Sources { ..coast(), stations: [rhine, Station { ..rhine, source: :river(2) }] }
  meuse_flow = Input { ..river(3, 0h), source: :river(2) }
  plan = best_plan(four_a_day(), sources, at(0h), [sea_state(1, -6h), wind(2, 0h), meuse_flow])
  expect plan.picks.last_items(2).map(pick => pick.input) == [none, meuse_flow]
  expect plan.substitutes() == [Substitute { source: :river(1), used: none }]
}

test "older wind fills the hours that the newest doesn't cover yet" {
  plan = plan_from([sea_state(1, -6h), wind(2, -6h), wind(3, 0h, 4h + 30m)])
  expect record_of(plan).map(file => file.id) == [1, 3, 3, 3, 3, 2, 2, 2, 2, 2, 2, 2, 2]
  expect plan.substitutes().filter_map(substitute => substitute.used?.id) == [2]
}

test "a plan can't be run without a sea state, or with a hole in its wind" {
  expect plan_from([wind(2, 0h)]).unmet_need()?.source == :sea_state

  with_hole = plan_from([sea_state(1, -6h), wind(2, 0h, 5h), wind(3, 5h + 1us)])
  expect with_hole.unmet_need()?.span == span(5h, 6h)

  too_short = plan_from([sea_state(1, -6h), wind(2, 0h, 12h - 1us)])
  expect too_short.unmet_need()?.span == span(11h, 12h)
}

test "wind files that meet in mid-hour, or hold one time step each, aren't enough" {
  on_the_hour = plan_from([sea_state(1, -6h), wind(2, 0h, 5h), wind(3, 5h)])
  expect on_the_hour.unmet_need() is none

  mid_hour = plan_from([sea_state(1, -6h), wind(2, 0h, 5h + 30m), wind(3, 5h + 30m)])
  expect mid_hour.unmet_need()?.span == span(5h, 6h)

  steps = List.filled_by(13, hour => wind(u64(2 + hour), 1h * hour, lasts: 0s))
  expect plan_from(steps + [sea_state(1, -6h)]).unmet_need()?.span == span(0h, 1h)
}
