import ./helpers { at, gauge, plan_from, river, sea_state, span, wind }

test "a plan only falls short of an edition if an input is older and none is newer" {
  edition = plan_from([sea_state(1, -6h), wind(2, -1h), gauge(3, -1h)])
  expect shortfall(edition, edition) is none
  expect shortfall(plan_from([sea_state(1, -6h), wind(4, -1h), gauge(5, -1h)]), edition) is none
  expect shortfall(plan_from([sea_state(1, -6h), wind(4, -6h), gauge(5, 0h)]), edition) is none
  expect shortfall(plan_from([sea_state(1, -6h), wind(4, -6h), river(5, -40h)]), edition) is none

  expect shortfall(plan_from([sea_state(1, -6h), wind(2, -1h)]), edition) is some(readings)
    and readings.source == :gauge(1)
    and readings.oldest_as_of == at(-1h)

  cut_short = plan_from([sea_state(1, -6h), wind(4, -1h, 4h), wind(5, -6h), gauge(3, -1h)])
  expect shortfall(cut_short, edition) is some(need)
    and need.source is :wind
    and need.span == span(3h, 4h)
    and need.oldest_as_of == at(-1h)
}
