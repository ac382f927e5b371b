// Follows the daemon through a restart: what a new decider carries on from, and what it forgets.

import random
import /helpers {
  asks, at, coast, corrected_wind, decider_with, files, four_a_day, gauge, is_settled, midnight,
  orders_in, overlapping, overlapping_day, record_of, report, retries, river, sea_state,
  sea_state_from, short_of_wind, span, started, starts_with, wind, wind_alone, wind_of,
}
import /inputs { Input, Source }
import /needs { Sources, Station, Weighting }
import /orders { RunId }
import /plans { Pick, Plan }
import /surge { Decider }
import /timetable { Timetable }

// Restoring editions.

test "after a restart, a published forecast is only rerun for better inputs" {
  var decider = short_of_wind()
  decider.restore_published(at(0h), [sea_state(1, -6h), wind(9, 0h), wind(9, 0h)])
  expect decider.decide(at(3h)).orders.is_empty()

  decider.input_arrived(wind(9, 0h), at(3h))
  expect orders_in(decider.decide(at(3h))) == ["start 1 for 00:00"]
}

test "files are weighed against the edition that was restored last" {
  (winds, orders) = each(([-12h, 0h], 0), ([0h, -12h], 1))
  var decider = short_of_wind()
  for as_of in winds {
    decider.restore_published(at(0h), [sea_state(1, -6h), wind(9, as_of)])
  }

  expect decider.decide(at(3h)).orders.size == orders
}

test "every edition is protected, whatever order they're restored in" {
  var decider = decider_with([sea_state(1, -6h), wind(2, -6h)])
  for as_of in each([-12h, 0h], [0h, -12h]) {
    decider.restore_published(at(0h), [sea_state(1, -6h), wind(9, as_of)])
  }

  expect decider.decide(at(3h)).orders.is_empty()
  decider.request_rerun(at(0h), at(3h))
  expect decider.decide(at(3h)).orders.is_empty()
}

// The midnight forecast is published from these, with wind and readings of 23:00.
fn first_edition() -> List<Input> { [sea_state(1, -6h), wind(2, -1h), gauge(3, -1h)] }

test "after a restart, a worse edition is protected too" {
  var decider = decider_with([sea_state(1, -6h), wind(4, -6h), gauge(6, -30m)])
  decider.restore_published(at(0h), first_edition())
  decider.restore_published(at(0h), [sea_state(1, -6h), wind(4, -6h), gauge(5, 0h)])
  expect midnight(asks(edit decider, 4h)) is some(:blocked(need)) and need.source == :gauge(1)
}

fn with_a_gauge(files: [Input], first_run: RunId = 1) -> Decider {
  sources = Sources { ..wind_alone(), stations: [coast().stations[0]] }
  decider_with(files, overlapping_day(), sources, first_run)
}

test "after a restart, corrected wind replaces a requested edition from older wind" {
  kept = [sea_state_from(0h), wind_of(-6h), gauge(1, 0h)]
  var decider = with_a_gauge(kept)
  decider.input_arrived(wind_of(0h), at(0h))
  expect starts_with(decider.decide(at(0h)), 1, [wind_of(0h), gauge(1, 0h)])
  first = decider.run_finished(1) else panic("it wasn't published")

  readings = gauge(2, 1h + 50m)
  decider.input_arrived(readings, at(1h + 50m))
  decider.input_removed(wind_of(0h).id)
  decider.request_rerun(at(0h), at(2h))
  expect starts_with(decider.decide(at(2h)), 2, [wind_of(-6h), readings])
  second = decider.run_finished(2) else panic("it wasn't published")

  decider = with_a_gauge([], first_run: 3)
  for edition in [first, second] { decider.restore_published(at(0h), files(edition.plan)) }
  report(edit decider, kept, now: 2h + 50m)
  decider.input_arrived(readings, at(2h + 50m))
  expect is_settled(decider.decide(at(2h + 50m)))

  decider.input_arrived(corrected_wind(), at(3h))
  expect starts_with(decider.decide(at(3h)), 3, [corrected_wind(), readings])
}

test "a record that can't be of a published forecast is refused" {
  var decider = short_of_wind()
  used = [sea_state(1, -6h), wind(9, 0h)]
  expect decider.restore_published(at(1h), used) fails :not_a_starting_hour
  expect decider.restore_published(at(0h), used[..1]) fails :incomplete
  expect decider.restore_published(at(0h), used[1..]) fails :incomplete

  too_early = [used[0], wind(9, -6h, 7h - 1us)]
  with_hole = [used[0], wind(8, 0h, 2h), wind(9, 3h, 4h)]
  expect decider.restore_published(at(0h), too_early) fails :incomplete
  expect decider.restore_published(at(0h), with_hole) fails :incomplete
  expect orders_in(decider.decide(at(3h))) == ["start 1 for 00:00"]
}

// Restoring an edition late, while a run is under way.

test "a run with older inputs isn't published over a forecast that's restored late" {
  var decider = short_of_wind()
  expect orders_in(decider.decide(at(3h))) == ["start 1 for 00:00"]
  decider.restore_published(at(0h), [sea_state(1, -6h), wind(9, 0h), gauge(3, 0h), river(4, -12h)])
  expect decider.run_finished(1) is none
}

test "a requested run isn't published over a newer forecast that's restored late" {
  var decider = decider_with(first_edition())
  decider.restore_published(at(0h), first_edition())
  expect midnight(asks(edit decider, 4h)) == :running(1)
  decider.restore_published(at(0h), [sea_state(1, -6h), wind(4, 0h), gauge(3, -1h)])
  expect decider.run_finished(1) is none
  expect is_settled(decider.decide(at(4h)))
}

test "a run that wouldn't be published anyway starts over as usual" {
  var decider = decider_with([sea_state(1, -6h), wind(2, -6h)])
  expect midnight(decider.decide(at(4h))) == :running(1)
  decider.restore_published(at(0h), [sea_state(1, -6h), wind(3, 0h)])
  decider.input_arrived(wind(4, -3h), at(4h))
  expect orders_in(decider.decide(at(4h))) == ["cancel 1: better_inputs", "start 2 for 00:00"]
}

// What a new decider forgets.

test "a run that outlives the daemon isn't published" {
  kept = [sea_state_from(0h), wind_of(-6h)]
  var decider = overlapping(kept)
  expect starts_with(decider.decide(at(3h)), 1, [wind_of(-6h)])

  decider = overlapping([], first_run: 10)
  report(edit decider, kept, now: 3h + 40m)
  expect starts_with(decider.decide(at(3h + 40m)), 10, [wind_of(-6h)])
  expect decider.run_finished(1) is none

  decision = decider.decide(at(4h))
  expect midnight(decision) == :running(10) and decision.outlooks.last()?.is_overdue == true
}

test "after a restart, there's no pause and failures are counted from zero" {
  kept = [sea_state_from(0h), wind_of(-1h), wind_of(0h)]
  var decider = overlapping(kept)
  expect starts_with(decider.decide(at(0h)), 1, [wind_of(0h)])
  expect starts_with(retries(edit decider, 1, failed: 1m), 2, [wind_of(0h)])
  decider.run_failed(2, at(7m))

  decider = overlapping(kept, first_run: 10)
  expect starts_with(decider.decide(at(8m)), 10, [wind_of(0h)])
  expect starts_with(retries(edit decider, 10, failed: 9m), 11, [wind_of(0h)])
  expect starts_with(retries(edit decider, 11, failed: 15m), 12, [wind_of(-1h)])
}

test "runs are numbered from the first number up, so a report of an earlier one is ignored" {
  first: u32 = each(1, 1001, 1_799_366_400, u32.max_value())
  var decider = short_of_wind(first_run: first)
  expect started(decider.decide(at(3h))).id == first

  decider.run_failed(first - 1, at(3h))
  expect decider.run_finished(first - 1) is none
  expect orders_in(decider.decide(at(4h + 30m)))
    == ["cancel {first}: overran", "start {Int(first) + 1} for 00:00"]
}

test "numbering resumes from any number that leaves room to count on" (drawn: RunId) {
  first: RunId = each(drawn, 1 << 63, (1 << 63) + 1)
  if first > 1 << 63 {
    expect Decider.new(four_a_day(), coast(), first) fails :first_run_too_high
    return
  }

  var decider = short_of_wind(first_run: first)
  expect started(decider.decide(at(3h))).id == first
}

// Changed settings.

test "every edition that's restored is protected, even if the weights have changed" {
  var sources = coast()
  sources.stations[0].weighting.minutes_per_hour = each(10, 600)
  var decider = decider_with([sea_state(1, -6h), wind(2, -1h), gauge(6, -90m)], sources: sources)
  decider.restore_published(at(0h), [sea_state(1, -6h), wind(2, -1h), gauge(3, -1h)])
  decider.restore_published(at(0h), [gauge(5, -2h), wind(4, 0h), sea_state(1, -6h)])
  expect decider.decide(at(5h)).orders.is_empty()
}

test "a published forecast is still protected once the span has been made longer" {
  longer = Timetable { ..four_a_day(), span_hours: 18 }
  var decider = decider_with([sea_state(3, -12h), wind(4, -12h, 48h)], longer)
  decider.restore_published(at(0h), [sea_state(1, -6h), wind(2, -6h, 18h)])
  expect decider.decide(at(4h)).orders.is_empty()

  decider.input_arrived(wind(5, 0h), at(4h))
  expect orders_in(decider.decide(at(4h))) == ["start 1 for 00:00"]
}

test "an edition's readings still count once `max_age` has been made too short for them" {
  var sources = coast()
  sources.stations[0].max_age = 30m
  var decider = decider_with(first_edition(), sources: sources)
  decider.restore_published(at(0h), first_edition())
  expect midnight(asks(edit decider, 4h)) is some(:blocked(need))
    and need.source == :gauge(1)
    and need.oldest_as_of == at(-30m)

  decider.input_arrived(gauge(4, -30m), at(4h))
  expect midnight(decider.decide(at(4h))) == :running(1)
}

test "after a restart without a station, its readings are neither missed nor protected" {
  kept = [sea_state_from(0h), wind_of(0h)]
  var decider = with_a_gauge([kept[0], kept[1], gauge(1, 0h)])
  expect starts_with(decider.decide(at(0h)), 1, [wind_of(0h), gauge(1, 0h)])
  edition = decider.run_finished(1) else panic("it wasn't published")

  decider = overlapping([], first_run: 10)
  decider.restore_published(at(0h), files(edition.plan))
  report(edit decider, kept, now: 2h)
  expect is_settled(decider.decide(at(2h)))

  decider.request_rerun(at(0h), at(2h))
  expect starts_with(decider.decide(at(2h)), 10, [wind_of(0h)])
  expect decider.run_finished(10) is some(publication) and publication.substitutes.is_empty()
}

// Settings that are drawn at random.

const stations: List<Source> = [:gauge(1), :gauge(2), :river(1)]

fn any_weighting(edit rng: random.Rng) -> Weighting {
  Weighting { normal_age: 1h * rng.below(4), minutes_per_hour: u16(rng.below(200)) }
}

// Its settings and files are drawn at random, but are enough to run the midnight forecast.
fn any_decider(edit rng: random.Rng, max_age_step: Duration = 1h) -> Decider {
  var sources = Sources {
    sea_state: any_weighting(edit rng),
    wind: any_weighting(edit rng),
    stations: [],
  }

  for source in stations {
    if rng.below(3) == 0 { continue }
    max_age = 4h + max_age_step * rng.below(9)
    sources.stations.push(Station { source, weighting: any_weighting(edit rng), max_age })
  }

  rng.shuffle(edit sources.stations)
  span_hours = 6 + rng.below(24)
  var decider = Decider.new(Timetable { ..four_a_day(), span_hours: u16(span_hours) }, sources, 1)
  decider.input_arrived(sea_state(0, -12h), at(0h))
  decider.input_arrived(wind(1, -12h, 12h + 1h * span_hours), at(0h))

  kinds = sources.stations.map(station => station.source) + [:sea_state, :wind, :wind]
  for id in 2..10 {
    from = 30m * rng.below(24) - 8h
    covers = span(from, from + 30m * rng.below(60))
    source = kinds[rng.below(kinds.size)]
    file = Input { id: u64(id), source, as_of: at(-1h * rng.below(12)), covers }
    decider.input_arrived(file, at(0h))
  }

  decider
}

// Runs the midnight forecast at this time, if that's ordered, and returns what's published.
fn publish_at(edit decider: Decider, time: Duration) -> Plan? {
  [:start(run)] = decider.decide(at(time)).orders else return none
  decider.run_finished(run.id)?.plan
}

// An hour that the edition didn't cover is compared with all of its wind.
fn is_newer(pick: Pick, edition: Plan) -> Bool {
  file = pick.input else return false
  rivals = edition.picks
    .filter(other => other.need.source == pick.need.source)
    .filter(other => other.need.span == pick.need.span or pick.need.span.to > edition.period.to)
    .filter_map(other => other.input)

  rivals.is_empty() or rivals.any(rival => rival.as_of < file.as_of)
}

test "whatever settings change in a restart, a replacement needs a newer input" (seed: u64) {
  var rng = random.new(seed)
  var before = any_decider(edit rng), after = any_decider(edit rng)
  edition = publish_at(edit before, 3h) else panic("it had files enough")

  after.restore_published(at(0h), record_of(edition))
  if publish_at(edit after, 4h) is some(replacement) {
    expect replacement.picks.any(pick => is_newer(pick, edition))
  }
}

test "after a restart, files are worth a rerun just if they were before" (seed: u64) {
  var rng = random.new(seed), twin = random.new(seed)
  var before = any_decider(edit rng), after = any_decider(edit twin)
  var editions: List<Plan> = [publish_at(edit before, 3h) else panic("it had files enough")]
  sources = editions[0].picks.map(pick => pick.need.source)
  for id in 10..30 {
    source = if rng.below(2) == 0 { Source.wind } else { sources[rng.below(sources.size)] }
    file = Input { id: u64(id), source, as_of: at(-1h * rng.below(12)), covers: span(0h, 30h) }
    lost = u64(2 + rng.below(id - 2))
    swap_files(edit before, lost, file)
    swap_files(edit after, lost, file)

    var restarted = copy after
    for edition in editions { restarted.restore_published(at(0h), record_of(edition)) }

    rerun = publish_at(edit before, 4h)
    expect publish_at(edit restarted, 4h) == rerun
    if rerun is some(edition) { editions.push(edition) }

    // A request that would be left standing isn't made, since a restart forgets it.
    var asked = copy before
    asked.request_rerun(at(0h), at(4h))
    if rng.below(2) == 0 and publish_at(edit asked, 4h) is some(edition) {
      editions.push(edition)
      before = asked
    }
  }
}

fn swap_files(edit decider: Decider, lost: u64, file: Input) {
  decider.input_removed(lost)
  decider.input_arrived(file, at(4h))
}

test "whatever settings change in a restart, a request brings in nothing older" (seed: u64) {
  var rng = random.new(seed), twin = random.new(seed)
  var before = any_decider(edit rng)
  edition = publish_at(edit before, 3h) else panic("it had files enough")

  // The twin has the same settings and files, so only a change in `max_age` sets it apart.
  var after = if each(true, false) { any_decider(edit rng) } else { any_decider(edit twin, 0h) }
  after.restore_published(at(0h), record_of(edition))
  after.request_rerun(at(0h), at(4h))
  if publish_at(edit after, 4h) is some(replacement) {
    expect replacement.picks.any(pick => is_newer(pick, edition))
      or edition.picks.all(pick => not is_newer_than_its_like(pick, replacement))
  }
}

// A station or an hour that the other plan has no need of isn't compared.
fn is_newer_than_its_like(pick: Pick, other: Plan) -> Bool {
  file = pick.input else return false
  like = other.picks.first_where(candidate => {
    candidate.need.source == pick.need.source and candidate.need.span == pick.need.span
  }) else return false

  rival = like.input else return true
  rival.as_of < file.as_of
}
