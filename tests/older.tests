// Shows that a request never brings in a forecast from strictly older inputs, and that nothing else
// keeps a requested run from being published.

import /helpers { asks, at, coast, decider_with, gauge, report, sea_state, span, wind }
import /inputs { Input }
import /needs { Sources }
import /orders { Activity }
import /surge { Decider }

// It has no files yet. The midnight forecast is published from wind and readings of 23:00.
fn published(sources: Sources = coast()) -> Decider {
  var decider = decider_with([], sources: sources)
  decider.restore_published(at(0h), [sea_state(1, -6h), wind(2, -1h), gauge(3, -1h)])
  decider
}

// Leaves the decider with just these files, apart from the sea state if none is given.
fn has_files(edit decider: Decider, files: [Input]) {
  for id in 1..20 { decider.input_removed(u64(id)) }
  if files.all(file => file.source is not :sea_state) {
    decider.input_arrived(sea_state(1, -6h), at(0h))
  }

  report(edit decider, files, now: 0h)
}

fn activity(edit decider: Decider) -> Activity { decider.decide(at(4h)).outlooks[0].activity }

fn requested_with(edit decider: Decider, files: [Input]) -> Activity {
  has_files(edit decider, files)
  asks(edit decider, 4h).outlooks[0].activity
}

// The published edition now has much older wind than the first, but newer readings.
fn traded_down() -> Decider {
  var decider = published()
  expect requested_with(edit decider, [wind(4, -6h), gauge(5, 0h)]) == :running(1)
  expect decider.run_finished(1) is some(publication)
    and publication.substitutes.any(substitute => substitute.used == wind(4, -6h))
  expect activity(edit decider) == :settled
  decider
}

test "with only older wind left, a request waits for the correction" {
  var decider = published()
  expect requested_with(edit decider, [wind(4, -6h), gauge(3, -1h)]) is :blocked(need)
    and need.source is :wind
    and need.span == span(0h, 1h)
    and need.oldest_as_of == at(-1h)

  decider.input_arrived(wind(5, -1h), at(4h))
  expect activity(edit decider) == :running(1)
  expect decider.run_finished(1) is not none
}

test "a request doesn't do without a station that the edition had" {
  var decider = published()
  expect requested_with(edit decider, [wind(2, -1h)]) is :blocked(need) and need.source == :gauge(1)
}

test "an older input blocks a request even if it weighs nothing" {
  var sources = coast()
  sources.sea_state.minutes_per_hour = 0
  var decider = published(sources)
  expect requested_with(edit decider, [sea_state(4, -7h), wind(2, -1h), gauge(3, -1h)])
      is :blocked(need)
    and need.source is :sea_state
}

test "a requested run that's worse by the weights is published if it has a newer input" {
  _ = traded_down()
}

test "nothing strictly older than the first edition follows a worse one" {
  var decider = traded_down()
  between = [wind(6, -2h), gauge(3, -1h)]
  has_files(edit decider, between)
  expect activity(edit decider) == :settled
  expect requested_with(edit decider, between) is :blocked(need) and need.oldest_as_of == at(-1h)
}

test "new files are weighed against the edition that the public sees" {
  var decider = traded_down()
  decider.input_arrived(wind(6, -1h), at(4h))
  expect activity(edit decider) == :running(2)
  expect decider.run_finished(2) is not none
  expect activity(edit decider) == :settled
}

test "a run doesn't start over with files that couldn't be published" {
  var decider = published()
  expect requested_with(edit decider, [wind(4, -6h), gauge(5, 0h)]) == :running(1)
  has_files(edit decider, [wind(6, -2h), gauge(3, -1h)])
  expect decider.decide(at(4h)).orders.is_empty()
  expect decider.run_finished(1) is not none
}
