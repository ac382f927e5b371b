// Tests what only a C caller can see: how refusals arrive, who owns what, and real sizes.
#include "surge.h"

#include <assert.h>
#include <stdlib.h>

#define MINUTE INT64_C(60000000)
#define HOUR (60 * MINUTE)
#define MIDNIGHT (INT64_C(1799366400) * 1000000)

enum { SPAN_HOURS = 48, MAX_GAUGES = 50 };

static long live_blocks;

static void *count_allocation(size_t size) { return live_blocks++, malloc(size); }
static void *count_zeros(size_t size) { return live_blocks++, calloc(1, size); }
static void count_release(void *block) { live_blocks -= block != NULL, free(block); }

// The settings are on the stack, so the decider has to make its own copy.
static surge_DeciderOrBadSettings try_new(int64_t last_start_hour, uint32_t gauges,
                                          uint64_t first_run, int64_t open_for) {
  int64_t start_hours[] = {0, 6, 12, last_start_hour};
  surge_Timetable timetable = {
      .start_hours = {start_hours, 4, 0},
      .span_hours = SPAN_HOURS,
      .due_after = 4 * HOUR,
      .open_for = open_for,
      .run_time = 40 * MINUTE,
      .margin = 20 * MINUTE,
      .run_limit = 2 * HOUR,
      .retry_after = 5 * MINUTE,
  };

  surge_Station stations[MAX_GAUGES];
  for (uint32_t i = 0; i < gauges; i++) {
    stations[i] = (surge_Station){{.kind = surge_Source_gauge, .gauge = i}, {0, 2}, 6 * HOUR};
  }

  surge_Sources sources = {{6 * HOUR, 10}, {0, 60}, {stations, gauges, 0}};
  return surge_Decider_new(&timetable, &sources, first_run);
}

static surge_Decider new_decider(uint32_t gauges, uint64_t first_run) {
  surge_DeciderOrBadSettings made = try_new(18, gauges, first_run, 6 * HOUR);
  assert(made.kind == surge_DeciderOrBadSettings_ok);
  return made.ok;
}

static surge_Input file(uint64_t id, uint8_t kind, surge_Moment as_of) {
  return (surge_Input){id, {.kind = kind}, as_of, {as_of - 24 * HOUR, as_of + 60 * HOUR}};
}

static void replace_file(surge_Decider *decider, surge_Input input, surge_Moment now) {
  surge_Decider_input_removed(decider, input.id);
  surge_NothingOrBadInput answer = surge_Decider_input_arrived(decider, &input, now);
  assert(answer.kind == surge_NothingOrBadInput_ok);
}

// Returns the id of the run that was ordered, or 0 if there were no orders.
static uint64_t decide(surge_Decider *decider, surge_Moment now) {
  surge_Decision decision = surge_Decider_decide(decider, now);
  uint64_t run = 0;
  if (decision.orders.size > 0) {
    assert(decision.orders.size == 1 && decision.orders.data[0].kind == surge_Order_start);
    run = decision.orders.data[0].start.id;
  }

  surge_drop_Decision(&decision);
  return run;
}

static void refusals_say_why(void) {
  surge_DeciderOrBadSettings made = try_new(24, 0, 1, 6 * HOUR);
  assert(made.kind == surge_DeciderOrBadSettings_failed);
  assert(made.failed.kind == surge_BadSettings_timetable);
  assert(made.failed.timetable == surge_BadTimetable_bad_start_hours);

  surge_Decider decider = new_decider(0, 1);
  surge_Input wind = file(1, surge_Source_wind, MIDNIGHT + HOUR);
  surge_NothingOrBadInput answer = surge_Decider_input_arrived(&decider, &wind, MIDNIGHT);
  assert(answer.kind == surge_NothingOrBadInput_failed);
  assert(answer.failed == surge_BadInput_from_the_future);
  surge_drop_Decider(&decider);
}

static void a_restored_forecast_only_gives_way_to_a_better_one(void) {
  surge_Moment now = MIDNIGHT + 4 * HOUR;
  surge_Input used[] = {
      file(1, surge_Source_sea_state, MIDNIGHT - 6 * HOUR),
      file(2, surge_Source_wind, MIDNIGHT - 6 * HOUR),
  };

  surge_Decider decider = new_decider(0, 1);
  surge_NothingOrBadRecord answer =
      surge_Decider_restore_published(&decider, MIDNIGHT, (surge_InputSlice){used, 2});
  assert(answer.kind == surge_NothingOrBadRecord_ok);

  replace_file(&decider, used[0], now);
  replace_file(&decider, file(3, surge_Source_wind, MIDNIGHT - 12 * HOUR), now);
  assert(decide(&decider, now) == 0);
  replace_file(&decider, file(4, surge_Source_wind, MIDNIGHT), now);
  assert(decide(&decider, now) == 1);
  surge_drop_Decider(&decider);
}

static void a_requested_rerun_publishes_a_correction(void) {
  surge_Moment now = MIDNIGHT + 4 * HOUR;
  surge_Decider decider = new_decider(0, 1);
  surge_NothingOrBadRequest answer = surge_Decider_request_rerun(&decider, MIDNIGHT + HOUR, now);
  assert(answer.kind == surge_NothingOrBadRequest_failed);
  assert(answer.failed == surge_BadRequest_not_open);
  answer = surge_Decider_request_rerun(&decider, MIDNIGHT, now);
  assert(answer.kind == surge_NothingOrBadRequest_failed);
  assert(answer.failed == surge_BadRequest_unpublished);

  surge_Input used[] = {
      file(1, surge_Source_sea_state, MIDNIGHT - 6 * HOUR),
      file(2, surge_Source_wind, MIDNIGHT),
  };
  surge_NothingOrBadRecord restored =
      surge_Decider_restore_published(&decider, MIDNIGHT, (surge_InputSlice){used, 2});
  assert(restored.kind == surge_NothingOrBadRecord_ok);
  replace_file(&decider, used[0], now);
  replace_file(&decider, file(3, surge_Source_wind, MIDNIGHT), now);
  assert(decide(&decider, now) == 0);

  answer = surge_Decider_request_rerun(&decider, MIDNIGHT, now);
  assert(answer.kind == surge_NothingOrBadRequest_ok);
  assert(decide(&decider, now) == 1);
  surge_PublicationOrNone publication = surge_Decider_run_finished(&decider, 1);
  assert(publication.is_some && publication.value.plan.picks.data[1].input.value.id == 3);
  surge_drop_PublicationOrNone(&publication);
  assert(decide(&decider, now + 40 * MINUTE) == 0);
  surge_drop_Decider(&decider);
}

// The model crashes on file 3, and the wind that stands in for it is corrected in mid-run.
static void a_first_run_gets_past_bad_wind(void) {
  surge_Decider decider = new_decider(0, 1);
  replace_file(&decider, file(1, surge_Source_sea_state, MIDNIGHT - 6 * HOUR), MIDNIGHT);
  replace_file(&decider, file(2, surge_Source_wind, MIDNIGHT - HOUR), MIDNIGHT);
  replace_file(&decider, file(3, surge_Source_wind, MIDNIGHT), MIDNIGHT);
  surge_Moment now = MIDNIGHT;
  for (uint64_t run = 1; run <= 2; run++, now += 5 * MINUTE) {
    assert(decide(&decider, now) == run);
    surge_Decider_run_failed(&decider, run, now);
  }

  assert(decide(&decider, now) == 3);
  replace_file(&decider, file(4, surge_Source_wind, MIDNIGHT - HOUR), now);
  surge_NothingOrBadRequest answer = surge_Decider_request_rerun(&decider, MIDNIGHT, now);
  assert(answer.kind == surge_NothingOrBadRequest_ok && decide(&decider, now) == 0);

  surge_PublicationOrNone publication = surge_Decider_run_finished(&decider, 3);
  assert(publication.is_some && publication.value.plan.picks.data[1].input.value.id == 2);
  surge_drop_PublicationOrNone(&publication);
  surge_Decider_input_removed(&decider, 3);
  assert(decide(&decider, now + 40 * MINUTE) == 4);
  surge_drop_Decider(&decider);
}

// The time at startup is an easy way to get a number above all that were used before.
static void runs_may_be_numbered_from_the_clock(void) {
  surge_Decider decider = new_decider(0, MIDNIGHT);
  replace_file(&decider, file(1, surge_Source_sea_state, MIDNIGHT), MIDNIGHT);
  replace_file(&decider, file(2, surge_Source_wind, MIDNIGHT), MIDNIGHT);
  assert(decide(&decider, MIDNIGHT) == MIDNIGHT);
  surge_drop_Decider(&decider);
}

// Runs take 40 minutes here, so the last chance is at 03:20.
static void a_pause_ends_at_the_last_chance(void) {
  surge_Moment last_chance = MIDNIGHT + 3 * HOUR + 20 * MINUTE, failed = last_chance - MINUTE;
  surge_Decider decider = new_decider(0, 1);
  replace_file(&decider, file(1, surge_Source_sea_state, MIDNIGHT - 6 * HOUR), MIDNIGHT);
  replace_file(&decider, file(2, surge_Source_wind, MIDNIGHT - 6 * HOUR), MIDNIGHT);
  assert(decide(&decider, MIDNIGHT + 3 * HOUR) == 1);

  surge_Decider_run_failed(&decider, 1, failed);
  surge_Decision decision = surge_Decider_decide(&decider, failed);
  assert(decision.orders.size == 0 && decision.wake_at == last_chance);
  surge_drop_Decision(&decision);

  assert(decide(&decider, last_chance) == 2);
  surge_drop_Decider(&decider);
}

// Every gauge reports every ten minutes, and the wind always comes just too late. So each forecast
// should go out on time with one substitute, and then again with none.
static void a_year_of_late_wind(void) {
  surge_Decider decider = new_decider(MAX_GAUGES, 1);
  replace_file(&decider, file(100, surge_Source_wind, MIDNIGHT - 6 * HOUR), MIDNIGHT);

  uint64_t run = 0, publications = 0;
  for (surge_Moment now = MIDNIGHT; now < MIDNIGHT + 365 * 24 * HOUR; now += 10 * MINUTE) {
    surge_Moment start = now - now % (6 * HOUR);
    int64_t minute = (now - start) / MINUTE;
    if (minute == 0) replace_file(&decider, file(101, surge_Source_sea_state, now - 6 * HOUR), now);
    if (minute == 190) replace_file(&decider, file(100, surge_Source_wind, start), now);
    for (uint32_t i = 0; i < MAX_GAUGES; i++) {
      surge_Input readings = file(i, surge_Source_gauge, now);
      readings.source.gauge = i;
      replace_file(&decider, readings, now);
    }

    if (minute == 220 || minute == 260) {
      surge_PublicationOrNone publication = surge_Decider_run_finished(&decider, run);
      assert(publication.is_some && publication.value.plan.period.from == start);
      assert(publication.value.plan.picks.size == 1 + SPAN_HOURS + MAX_GAUGES);
      assert(publication.value.substitutes.size == (minute == 220 ? 1u : 0u));
      surge_drop_PublicationOrNone(&publication);
      publications++;
    }

    uint64_t ordered = decide(&decider, now);
    assert((ordered != 0) == (minute == 180 || minute == 220));
    if (ordered != 0) run = ordered;
  }

  assert(publications == 365 * 4 * 2);
  assert(live_blocks > 0);
  surge_drop_Decider(&decider);
}

// Forecasts overlap, and new wind comes from two to four hours after the starting hour. It's worth
// a rerun of the old period too, but that should never make the new one late.
static void a_year_on_one_computer(void) {
  surge_DeciderOrBadSettings made = try_new(18, 0, 1, 12 * HOUR);
  assert(made.kind == surge_DeciderOrBadSettings_ok);
  surge_Decider decider = made.ok;
  surge_Decider_set_computers(&decider, 1);
  replace_file(&decider, file(100, surge_Source_wind, MIDNIGHT - 6 * HOUR), MIDNIGHT);

  uint64_t run = 0, on_time = 0, displaced = 0, queued = 0;
  surge_Moment ends = 0, latest_published = 0;
  for (surge_Moment now = MIDNIGHT; now < MIDNIGHT + 365 * 24 * HOUR; now += 10 * MINUTE) {
    surge_Moment start = now - now % (6 * HOUR);
    int64_t minute = (now - start) / MINUTE, wind_minute = 120 + 10 * (start / (6 * HOUR) % 13);
    if (minute == 0) replace_file(&decider, file(101, surge_Source_sea_state, now - 6 * HOUR), now);
    if (minute == 150) replace_file(&decider, file(102, surge_Source_wind, start - 3 * HOUR), now);
    if (minute == wind_minute) replace_file(&decider, file(100, surge_Source_wind, start), now);

    if (run != 0 && now == ends) {
      surge_PublicationOrNone publication = surge_Decider_run_finished(&decider, run);
      assert(publication.is_some);
      if (publication.value.plan.period.from == start && latest_published != start) {
        latest_published = start;
        on_time += minute <= 4 * 60;
      }
      surge_drop_PublicationOrNone(&publication);
      run = 0;
    }

    surge_Decision decision = surge_Decider_decide(&decider, now);
    for (size_t i = 0; i < decision.orders.size; i++) {
      const surge_Order *order = &decision.orders.data[i];
      if (order->kind == surge_Order_start) {
        assert(run == 0);
        run = order->start.id;
        ends = now + 40 * MINUTE;
      } else {
        assert(order->cancel.run == run);
        run = 0;
        displaced += order->cancel.reason == surge_Reason_displaced;
      }
    }

    for (size_t i = 0; i < decision.outlooks.size; i++) {
      const surge_Activity *activity = &decision.outlooks.data[i].activity;
      if (activity->kind != surge_Activity_queued) continue;
      assert(run != 0 && activity->queued == 1);
      queued++;
    }
    surge_drop_Decision(&decision);
  }

  assert(on_time == 365 * 4 && displaced > 0 && queued > 0);
  surge_drop_Decider(&decider);
}

int main(void) {
  static const surge_Allocator counting = {count_allocation, count_zeros, realloc, count_release};
  surge_use_allocator(&counting);

  refusals_say_why();
  a_restored_forecast_only_gives_way_to_a_better_one();
  a_requested_rerun_publishes_a_correction();
  a_first_run_gets_past_bad_wind();
  runs_may_be_numbered_from_the_clock();
  a_pause_ends_at_the_last_chance();
  a_year_of_late_wind();
  a_year_on_one_computer();
  assert(live_blocks == 0);
  return 0;
}
