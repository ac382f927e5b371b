// A small daemon that lives through one stormy morning. Its clock, its files and its model are
// simulated, and it prints what arrives and what the library orders.
#include "surge.h"

#include <inttypes.h>
#include <stdio.h>
#include <stdlib.h>

// The library counts in microseconds.
#define MINUTE INT64_C(60000000)
#define HOUR (60 * MINUTE)
#define MIDNIGHT (INT64_C(1799366400) * 1000000)
#define AT(hour, minute) (MIDNIGHT + (hour) * HOUR + (minute) * MINUTE)
#define COUNT(array) (sizeof(array) / sizeof *(array))

#define SEA_STATE {.kind = surge_Source_sea_state}
#define WIND {.kind = surge_Source_wind}
#define VLISSINGEN {.kind = surge_Source_gauge, .gauge = 1}
#define RHINE {.kind = surge_Source_river, .river = 1}

static int64_t start_hours[] = {0, 6, 12, 18};

static const surge_Timetable timetable = {
    .start_hours = {start_hours, COUNT(start_hours), 0},
    .span_hours = 48,
    .due_after = 4 * HOUR,
    .open_for = 6 * HOUR,
    .run_time = 45 * MINUTE,
    .margin = 15 * MINUTE,
    .run_limit = 2 * HOUR,
    .retry_after = 5 * MINUTE,
};

static surge_Station stations[] = {
    {VLISSINGEN, {.normal_age = 0, .minutes_per_hour = 10}, .max_age = 6 * HOUR},
    {RHINE, {.normal_age = 12 * HOUR, .minutes_per_hour = 1}, .max_age = 48 * HOUR},
};

static const surge_Sources sources = {
    .sea_state = {.normal_age = 6 * HOUR, .minutes_per_hour = 10},
    .wind = {.normal_age = 0, .minutes_per_hour = 60},
    .stations = {stations, COUNT(stations), 0},
};

static const struct {
  surge_Moment time;
  surge_Source source;
  surge_Moment as_of;
  surge_Span covers;
} arrivals[] = {
    {AT(0, 0), SEA_STATE, AT(-6, 0), {AT(-5, 0), AT(6, 0)}},
    {AT(0, 0), WIND, AT(-6, 0), {AT(-6, 0), AT(54, 0)}},
    {AT(0, 10), VLISSINGEN, AT(0, 0), {AT(-24, 0), AT(0, 0)}},
    {AT(3, 20), WIND, AT(0, 0), {AT(0, 0), AT(60, 0)}},
    {AT(6, 10), VLISSINGEN, AT(6, 0), {AT(-18, 0), AT(6, 0)}},
    {AT(8, 30), WIND, AT(6, 0), {AT(6, 0), AT(66, 0)}},
    {AT(8, 40), RHINE, AT(6, 0), {AT(-18, 0), AT(6, 0)}},
};

static surge_Decider decider;
static surge_Moment now = MIDNIGHT;

// This daemon has one computer. With more, it would keep a table of child processes.
static struct {
  bool is_running;
  uint64_t run;
  surge_Moment start_hour, oldest_wind, ends;
} model;

static void print_time(const char *before, surge_Moment time, const char *after) {
  printf("%s%02d:%02d%s", before, (int)(time / HOUR % 24), (int)(time / MINUTE % 60), after);
}

static const char *name_of(surge_Source source) {
  switch (source.kind) {
    case surge_Source_sea_state: return "sea state";
    case surge_Source_wind: return "wind";
    case surge_Source_gauge: return "Vlissingen gauge";
    default: return "Rhine flow";
  }
}

static void report_file(surge_Source source, surge_Moment as_of, surge_Span covers) {
  static uint64_t next_id;
  surge_Input input = {.id = next_id++, .source = source, .as_of = as_of, .covers = covers};
  surge_NothingOrBadInput answer = surge_Decider_input_arrived(&decider, &input, now);
  print_time("", now, answer.kind == surge_NothingOrBadInput_ok ? " got " : " refused ");
  printf("%s", name_of(source));
  print_time(" of ", as_of, "\n");
}

static void start_model(const surge_Run *run) {
  if (model.is_running) abort();
  model.is_running = true;
  model.run = run->id;
  model.start_hour = run->plan.period.from;
  model.ends = now + timetable.run_time;
  model.oldest_wind = now;
  for (size_t i = 0; i < run->plan.picks.size; i++) {
    const surge_Pick *pick = &run->plan.picks.data[i];
    if (pick->need.source.kind != surge_Source_wind) continue;
    if (pick->input.value.as_of < model.oldest_wind) model.oldest_wind = pick->input.value.as_of;
  }

  print_time("", now, " ");
  printf("START run %" PRIu64, run->id);
  print_time(" for ", model.start_hour, "\n");
}

static const char *describe_reason(surge_Reason reason) {
  switch (reason) {
    case surge_Reason_overran: return "stuck";
    case surge_Reason_displaced: return "displaced";
    default: return "better inputs";
  }
}

static void cancel_model(const surge_Cancellation *cancellation) {
  model.is_running = false;
  print_time("", now, " ");
  printf("CANCEL run %" PRIu64 ": %s\n", cancellation->run, describe_reason(cancellation->reason));
}

static void publish(const surge_Publication *publication) {
  print_time("", now, " ");
  printf("PUBLISH run %" PRIu64, publication->run);
  print_time(" for ", publication->plan.period.from, "\n");
  for (size_t i = 0; i < publication->substitutes.size; i++) {
    const surge_Substitute *substitute = &publication->substitutes.data[i];
    printf("        substitute: %s", name_of(substitute->source));
    if (substitute->used.is_some) print_time(" of ", substitute->used.value.as_of, "\n");
    else puts(" left out");
  }
}

static void finish_model(void) {
  model.is_running = false;
  surge_PublicationOrNone publication = surge_Decider_run_finished(&decider, model.run);
  if (publication.is_some) {
    publish(&publication.value);
    surge_drop_Publication(&publication.value);
  }

  // The run has saved a sea state for later forecasts to start from.
  surge_Span saved = {model.start_hour + HOUR, model.start_hour + 12 * HOUR};
  report_file((surge_Source)SEA_STATE, model.oldest_wind, saved);
}

// Carries out the library's orders, and returns when it wants to be asked again.
static surge_Moment obey(void) {
  surge_Decision decision = surge_Decider_decide(&decider, now);
  for (size_t i = 0; i < decision.orders.size; i++) {
    const surge_Order *order = &decision.orders.data[i];
    if (order->kind == surge_Order_start) start_model(&order->start);
    else cancel_model(&order->cancel);
  }

  for (size_t i = 0; i < decision.outlooks.size; i++) {
    const surge_Outlook *outlook = &decision.outlooks.data[i];
    if (outlook->is_overdue) print_time("        overdue since ", outlook->due, "\n");
    if (outlook->activity.kind == surge_Activity_waiting) {
      print_time("        waiting until ", outlook->activity.waiting, "\n");
    } else if (outlook->activity.kind == surge_Activity_queued) {
      printf("        queued in place %" PRId64 "\n", outlook->activity.queued);
    }
  }

  surge_Moment wake_at = decision.wake_at;
  surge_drop_Decision(&decision);
  return wake_at;
}

int main(void) {
  surge_DeciderOrBadSettings made = surge_Decider_new(&timetable, &sources, 1);
  if (made.kind != surge_DeciderOrBadSettings_ok) {
    fputs("the settings were refused\n", stderr);
    return 1;
  }
  decider = made.ok;
  surge_Decider_set_computers(&decider, 1);

  size_t next = 0;
  while (now < AT(12, 0)) {
    for (; next < COUNT(arrivals) && arrivals[next].time <= now; next++) {
      report_file(arrivals[next].source, arrivals[next].as_of, arrivals[next].covers);
    }
    if (model.is_running && model.ends <= now) finish_model();

    // A real daemon would sleep here, until this time or until something happens.
    now = obey();
    if (next < COUNT(arrivals) && arrivals[next].time < now) now = arrivals[next].time;
    if (model.is_running && model.ends < now) now = model.ends;
  }

  surge_drop_Decider(&decider);
  return 0;
}
