#include "surge.h"

#include <stdio.h>

// Times are in microseconds, and moments count from 1970 in UTC.
#define MINUTE INT64_C(60000000)
#define HOUR (60 * MINUTE)
#define AT(hour) (INT64_C(1799366400) * 1000000 + (hour) * HOUR)  // On 8 January 2027.

int main(void) {
  int64_t start_hours[] = {0, 6, 12, 18};
  surge_Timetable timetable = {
      .start_hours = {start_hours, 4, 0}, .span_hours = 48,
      .due_after = 4 * HOUR, .open_for = 6 * HOUR,
      .run_time = 45 * MINUTE, .margin = 15 * MINUTE,
      .run_limit = 2 * HOUR, .retry_after = 5 * MINUTE,
  };
  surge_Sources sources = {
      .sea_state = {.normal_age = 6 * HOUR, .minutes_per_hour = 10},
      .wind = {.normal_age = 0, .minutes_per_hour = 60},
  };
  surge_DeciderOrBadSettings made = surge_Decider_new(&timetable, &sources, 1);
  if (made.kind != surge_DeciderOrBadSettings_ok) return 1;
  surge_Decider decider = made.ok;

  // Each file has an id, a source, the time of its data, and the hours that it covers.
  surge_Moment now = AT(0);
  surge_Input files[] = {
      {1, {.kind = surge_Source_sea_state}, AT(-6), {AT(-5), AT(6)}},
      {2, {.kind = surge_Source_wind}, AT(-6), {AT(-6), AT(54)}},
  };
  for (int i = 0; i < 2; i++) {
    surge_NothingOrBadInput answer = surge_Decider_input_arrived(&decider, &files[i], now);
    if (answer.kind != surge_NothingOrBadInput_ok) return 1;
  }

  int run = 0;  // The run that's under way, if there is one.
  surge_Moment run_ends = 0;
  while (now < AT(6)) {
    printf("%02d:%02d", (int)(now / HOUR % 24), (int)(now / MINUTE % 60));

    // 1. Report what has happened.
    if (run != 0 && now >= run_ends) {
      surge_PublicationOrNone publication = surge_Decider_run_finished(&decider, run);
      if (publication.is_some) {
        printf(" publish run %d with %zu substitute,", run, publication.value.substitutes.size);
      }
      surge_drop_PublicationOrNone(&publication);
      run = 0;
    }

    // 2. Ask what to do, and 3. carry out the orders.
    surge_Decision decision = surge_Decider_decide(&decider, now);
    for (size_t i = 0; i < decision.orders.size; i++) {
      const surge_Order *order = &decision.orders.data[i];
      if (order->kind == surge_Order_start) {
        run = (int)order->start.id;
        run_ends = now + 45 * MINUTE;
        printf(" start run %d,", run);
      } else {
        printf(" cancel run %d,", run);
        run = 0;
      }
    }

    // 4. Sleep until the library asks to be woken, or until something happens.
    puts(" sleep");
    now = run != 0 && run_ends < decision.wake_at ? run_ends : decision.wake_at;
    surge_drop_Decision(&decision);
  }

  surge_drop_Decider(&decider);
  return 0;
}
