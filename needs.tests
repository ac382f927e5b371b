import ./helpers { at, coast, gauge, river, sea_state, span, wind }

fn first_need(source: Source) -> Need {
  coast().needs(at(0h), 12).first_where(need => need.source == source) else panic("no such need")
}

test "a forecast needs a sea state, each hour's wind and each station" {
  needs = coast().needs(at(6h), 2)
  expect needs.map(need => need.source) == [:sea_state, :wind, :wind, :gauge(1), :river(1)]
  expect needs[..3].map(need => need.span) == [span(6h, 6h), span(6h, 7h), span(7h, 8h)]
  expect needs.map(need => need.wanted_as_of) == [at(0h), at(6h), at(6h), at(6h), at(-6h)]
}

test "a sea state has to reach the starting hour" {
  need = first_need(:sea_state)
  expect need.accepts(sea_state(1, each(-12h, -1h)))
  expect not need.accepts(sea_state(1, each(-12h - 1us, -1h + 1us)))
  expect not need.accepts(wind(1, -6h))
}

test "wind has to cover the whole hour, however old it is" {
  need = first_need(:wind)
  expect need.accepts(wind(1, 0h, 1h)) and need.accepts(wind(1, -239h, 240h))
  expect not need.accepts(wind(1, 0h, 1h - 1us)) and not need.accepts(wind(1, 1us))
}

test "readings have to be from the right station, and neither too old nor all too late" {
  need = first_need(:gauge(1))
  expect need.accepts(gauge(1, each(-6h, 0h, 24h)))
  expect not need.accepts(gauge(1, each(-6h - 1us, 24h + 1us)))
  expect not need.accepts(river(1, 0h))
  expect not need.accepts(Input { ..gauge(1, 0h), source: :gauge(2) })
}

test "no source stands in for another" {
  sources: [Source; 6] = [:sea_state, :wind, :gauge(1), :gauge(2), :river(1), :river(2)]
  wanted = each(0..6)
  offered = each(0..6)
  need = Need { ..first_need(:wind), source: sources[wanted] }
  expect need.accepts(Input { ..wind(1, 0h), source: sources[offered] }) == (wanted == offered)
}

test "the newest input wins in any order of arrival, and the last one wins a tie" {
  need = first_need(:wind)
  expect need.newest([]) is none
  expect need.newest([wind(1, -12h), wind(2, 0h), wind(3, -6h)])?.id == 2
  expect need.newest([wind(1, 0h), wind(2, 0h)])?.id == 2
}

fn problem_with(station: Station) -> BadSources? {
  Sources { ..coast(), stations: coast().stations + [station] }.problem()
}

test "sources that make no sense are refused" {
  station = Station { ..coast().stations[0], source: :gauge(2) }
  negative = Weighting { normal_age: -1us, minutes_per_hour: 1 }
  expect problem_with(station) is none
  expect problem_with(Station { ..station, source: :wind }) == :not_a_station(2)
  expect problem_with(Station { ..station, source: :river(1) }) == :repeated_station(2)
  expect problem_with(Station { ..station, source: :gauge(1) }) == :repeated_station(2)
  expect problem_with(Station { ..station, max_age: 0h }) == :bad_station_ages(2)
  expect problem_with(Station { ..station, weighting: negative }) == :bad_station_ages(2)
  expect Sources { ..coast(), wind: negative }.problem() == :negative_age
  expect Sources { ..coast(), sea_state: negative }.problem() == :negative_age
}
