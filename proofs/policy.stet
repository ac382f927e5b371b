// The lemma on the length of a pause.

part of policy

// Each decision limits a pause to what a failure at that moment would get. This shows that doing so
// takes nothing off it, unless the clock was set back.
pub proof fn later_failure_is_retried_no_sooner(
  timetable: Timetable,
  start: Moment,
  earlier: Moment,
  later: Moment,
) {
  require earlier <= later

  claim retry_time(timetable, start, earlier) <= retry_time(timetable, start, later)
}
