// A plain version of how files are chosen and weighed, from README.md and NOTES.md, for the random
// daemon's settings. It calls none of the library's code.

import /inputs { Input, Source }
import /plans { Plan, Substitute }
import ./settings { max_age, minutes_per_hour, normal_age, span_hours, stations }

pub data Choice { source: Source, file: Input? }

// Returns the sea state, the wind for each hour, and then each station.
pub fn choose(files: [Input], start: Moment) -> List<Choice> {
  var choices: List<Choice> = [newest(covering(files, start, start), :sea_state)]
  for hour in 0..span_hours {
    choices.push(newest(covering(files, start + 1h * hour, start + 1h * (hour + 1)), :wind))
  }

  for station in stations {
    usable =
      files.filter(file => file.covers.from <= start and start - file.as_of <= max_age(station))
    choices.push(newest(usable, station))
  }

  choices
}

fn covering(files: [Input], from: Moment, to: Moment) -> List<Input> {
  files.filter(file => file.covers.from <= from and to <= file.covers.to)
}

// The sort is stable, so a tie goes to the file that came last.
fn newest(files: [Input], source: Source) -> Choice {
  by_age = files.filter(file => file.source == source).sorted_by(file => file.as_of)
  Choice { source, file: by_age.last() }
}

// What it would be worth to have this input at its normal age.
fn worth(choice: Choice, start: Moment) -> Duration {
  source = choice.source
  age = if choice.file is some(file) { start - file.as_of } else { max_age(source) }
  extra = if source is :wind {
    (age - normal_age(source)) / span_hours
  } else {
    max(age, 0s) - normal_age(source)
  }

  extra * minutes_per_hour(source) / 60
}

pub fn gain(better: [Choice], worse: [Choice], start: Moment) -> Duration {
  worse.sum(choice => worth(choice, start)) - better.sum(choice => worth(choice, start))
}

pub fn patience(choices: [Choice], start: Moment) -> Duration {
  choices.sum(choice => max(worth(choice, start), 0s))
}

pub fn choices(plan: Plan) -> List<Choice> {
  plan.picks.map(pick => Choice { source: pick.need.source, file: pick.input })
}

pub fn has_a_newer_input(chosen: [Choice], others: [Choice]) -> Bool {
  for index, choice in chosen {
    file = choice.file else continue
    other = others[index].file else return true
    if file.as_of > other.as_of { return true }
  }

  false
}

pub fn is_enough(files: [Input], start: Moment) -> Bool {
  for hour in 0..span_hours {
    if not covers(files, :wind, start + 1h * hour, start + 1h * (hour + 1)) { return false }
  }

  covers(files, :sea_state, start, start)
}

pub fn covers(files: [Input], source: Source, from: Moment, to: Moment) -> Bool {
  files.any(file => file.source == source and file.covers.from <= from and to <= file.covers.to)
}

pub fn substitutes(plan: Plan) -> List<Substitute> {
  var listed = List<Substitute>()
  for pick in plan.picks {
    source = pick.need.source
    if pick.input is some(file) and plan.period.from - file.as_of <= normal_age(source) { continue }
    listed.push_unique(Substitute { source, used: pick.input })
  }

  listed
}
