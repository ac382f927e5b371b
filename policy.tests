import ./helpers { at, four_a_day, plan_from, sea_state, wind }

test "a forecast waits as long as its late inputs are worth, but not past its last launch" {
  cutoff = cutoff_time(four_a_day(), at(6h), [])
  expect launch_time(at(6h), 0s, cutoff) == at(6h)
  expect launch_time(at(6h), 20m, cutoff) == at(6h + 20m)
  expect launch_time(at(6h), 6h, cutoff) == at(9h)
}

test "the cutoff comes sooner unless a sea state reaches the next starting hour, even tomorrow" {
  timetable = Timetable { ..four_a_day(), start_hours: [0, 23], run_time: 90m }
  expect cutoff_time(timetable, at(-1h), [sea_state(1, each(-12h, -1h))]) == at(75m)

  others = [sea_state(1, -12h - 1us), sea_state(2, -1h + 1us), wind(3, -6h)]
  expect cutoff_time(timetable, at(-1h), others) == at(45m)
  expect cutoff_time(timetable, at(0h), others) == at(2h + 15m)
}

// Wind that's a minute newer gains a minute.
fn gain_of(time: Duration) -> Cost {
  four_a_day().scale().gain(plan_from([wind(2, 0h)]), plan_from([wind(1, -time)]))
}

test "starting over has to gain more time than it throws away" {
  expect is_worth_starting_over(four_a_day(), gain_of(11m), 10m)
  expect not is_worth_starting_over(four_a_day(), gain_of(10m), 10m)
  expect not is_worth_starting_over(four_a_day(), gain_of(0m), 0m)
}

test "only a published forecast may start over after its last launch" {
  cutoff = cutoff_time(four_a_day(), at(0h), [])
  expect has_time_to_start_over(four_a_day(), cutoff, at(3h), is_published: false, discarded: 2h)
  expect not has_time_to_start_over(
    four_a_day(),
    cutoff,
    at(3h + 1us),
    is_published: false,
    discarded: 2h,
  )
  expect has_time_to_start_over(four_a_day(), cutoff, at(5h), is_published: true, discarded: 0s)
}

test "a rerun may start over until that has cost a whole run" {
  expect has_time_to_start_over(four_a_day(), at(3h), at(1h), true, discarded: 45m - 1us)
  expect not has_time_to_start_over(four_a_day(), at(3h), at(1h), true, discarded: 45m)
}

test "a rerun has to gain as much time as it takes" {
  expect is_worth_rerun(four_a_day(), gain_of(45m))
  expect not is_worth_rerun(four_a_day(), gain_of(45m - 1us))
}

test "the pause after a failure never spans the last launch" {
  expect retry_time(four_a_day(), at(0h), at(1h)) == at(1h + 5m)
  expect retry_time(four_a_day(), at(0h), at(2h + 58m)) == at(3h)
  expect retry_time(four_a_day(), at(0h), at(3h)) == at(3h + 5m)
}

test "the pause after a failure never spans the last chance" {
  expect retry_time(four_a_day(), at(0h), at(3h + 10m - 1us)) == at(3h + 15m - 1us)
  expect retry_time(four_a_day(), at(0h), at(3h + 15m - 1us)) == at(3h + 15m)
  expect retry_time(four_a_day(), at(0h), at(3h + 15m)) == at(3h + 20m)
}
