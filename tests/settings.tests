// Tries the rules under settings that are drawn at random.

import random
import /helpers { at, coast, four_a_day, record_of, sea_state, span, wind }
import /inputs { Input, Source }
import /needs { Sources, Station, Weighting }
import /orders { Run }
import /plans { Pick, Plan }
import /surge { Decider }
import /timetable { Timetable }

const stations: List<Source> = [:gauge(1), :gauge(2), :river(1)]

fn any_weighting(edit rng: random.Rng) -> Weighting {
  Weighting { normal_age: 1h * rng.below(4), minutes_per_hour: u16(rng.below(200)) }
}

// Its settings and files are drawn at random, but are enough to run the midnight forecast.
fn any_decider(edit rng: random.Rng, max_age_step: Duration = 1h) -> Decider {
  var sources = Sources {
    sea_state: any_weighting(edit rng),
    wind: any_weighting(edit rng),
    stations: [],
  }

  for source in stations {
    if rng.below(3) == 0 { continue }
    max_age = 4h + max_age_step * rng.below(9)
    sources.stations.push(Station { source, weighting: any_weighting(edit rng), max_age })
  }

  rng.shuffle(edit sources.stations)
  span_hours = 6 + rng.below(24)
  var decider = Decider.new(Timetable { ..four_a_day(), span_hours: u16(span_hours) }, sources, 1)
  decider.input_arrived(sea_state(0, -12h), at(0h))
  decider.input_arrived(wind(1, -12h, 12h + 1h * span_hours), at(0h))

  kinds = sources.stations.map(station => station.source) + [:sea_state, :wind, :wind]
  for id in 2..10 {
    from = 30m * rng.below(24) - 8h
    covers = span(from, from + 30m * rng.below(60))
    source = kinds[rng.below(kinds.size)]
    file = Input { id: u64(id), source, as_of: at(-1h * rng.below(12)), covers }
    decider.input_arrived(file, at(0h))
  }

  decider
}

// Runs the midnight forecast at this time, if that's ordered, and returns what's published.
fn publish_at(edit decider: Decider, time: Duration) -> Plan? {
  [:start(run)] = decider.decide(at(time)).orders else return none
  decider.run_finished(run.id)?.plan
}

// An hour that the edition didn't cover is compared with all of its wind.
fn is_newer(pick: Pick, edition: Plan) -> Bool {
  file = pick.input else return false
  rivals = edition.picks
    .filter(other => other.need.source == pick.need.source)
    .filter(other => other.need.span == pick.need.span or pick.need.span.to > edition.period.to)
    .filter_map(other => other.input)

  rivals.is_empty() or rivals.any(rival => rival.as_of < file.as_of)
}

test "whatever settings change in a restart, a replacement needs a newer input" (seed: u64) {
  var rng = random.new(seed)
  var before = any_decider(edit rng), after = any_decider(edit rng)
  edition = publish_at(edit before, 3h) else panic("it had files enough")

  after.restore_published(at(0h), record_of(edition))
  if publish_at(edit after, 4h) is some(replacement) {
    expect replacement.picks.any(pick => is_newer(pick, edition))
  }
}

test "after a restart, files are worth a rerun just if they were before" (seed: u64) {
  var rng = random.new(seed), twin = random.new(seed)
  var before = any_decider(edit rng), after = any_decider(edit twin)
  var editions: List<Plan> = [publish_at(edit before, 3h) else panic("it had files enough")]
  sources = editions[0].picks.map(pick => pick.need.source)
  for id in 10..30 {
    source = if rng.below(2) == 0 { Source.wind } else { sources[rng.below(sources.size)] }
    file = Input { id: u64(id), source, as_of: at(-1h * rng.below(12)), covers: span(0h, 30h) }
    lost = u64(2 + rng.below(id - 2))
    swap_files(edit before, lost, file)
    swap_files(edit after, lost, file)

    var restarted = copy after
    for edition in editions { restarted.restore_published(at(0h), record_of(edition)) }

    rerun = publish_at(edit before, 4h)
    expect publish_at(edit restarted, 4h) == rerun
    if rerun is some(edition) { editions.push(edition) }

    // A request that would be left standing isn't made, since a restart forgets it.
    var asked = copy before
    asked.request_rerun(at(0h), at(4h))
    if rng.below(2) == 0 and publish_at(edit asked, 4h) is some(edition) {
      editions.push(edition)
      before = asked
    }
  }
}

fn swap_files(edit decider: Decider, lost: u64, file: Input) {
  decider.input_removed(lost)
  decider.input_arrived(file, at(4h))
}

test "however often newer wind comes, a rerun is out within three runs' time" (seed: u64) {
  var rng = random.new(seed), sources = Sources { ..coast(), stations: [] }
  sources.wind.minutes_per_hour = u16(10 + rng.below(300))
  minutes_apart = 1 + rng.below(60)
  timetable = Timetable { ..four_a_day(), run_time: 5m + 1m * rng.below(60) }

  var decider = Decider.new(timetable, sources, 1), latest: Run? = none
  decider.restore_published(at(0h), [sea_state(0, -6h), wind(1, -12h)])
  decider.input_arrived(sea_state(0, -6h), at(0h))
  for minute in 0..timetable.run_time * 3 / 1m {
    now = at(1m * minute)
    if latest is some(run) and now == run.began + timetable.run_time {
      expect decider.run_finished(run.id) is not none
      return
    }

    if minute % minutes_apart == 0 {
      decider.input_arrived(wind(u64(2 + minute), 1m * minute - 6h), now)
    }

    if decider.decide(now).orders.last() is some(:start(run)) { latest = run }
  }

  panic("no rerun was left to finish")
}

test "whatever settings change in a restart, a request brings in nothing older" (seed: u64) {
  var rng = random.new(seed), twin = random.new(seed)
  var before = any_decider(edit rng)
  edition = publish_at(edit before, 3h) else panic("it had files enough")

  // The twin has the same settings and files, so only a change in `max_age` sets it apart.
  var after = if each(true, false) { any_decider(edit rng) } else { any_decider(edit twin, 0h) }
  after.restore_published(at(0h), record_of(edition))
  after.request_rerun(at(0h), at(4h))
  if publish_at(edit after, 4h) is some(replacement) {
    expect replacement.picks.any(pick => is_newer(pick, edition))
      or edition.picks.all(pick => not is_newer_than_its_like(pick, replacement))
  }
}

// A station or an hour that the other plan has no need of isn't compared.
fn is_newer_than_its_like(pick: Pick, other: Plan) -> Bool {
  file = pick.input else return false
  like = other.picks.first_where(candidate => {
    candidate.need.source == pick.need.source and candidate.need.span == pick.need.span
  }) else return false

  rival = like.input else return true
  rival.as_of < file.as_of
}
