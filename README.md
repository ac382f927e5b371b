# surge

This library decides when a storm surge forecast should be computed. Forecasts are due at fixed hours, but wind fields, tide gauge readings and river flows often arrive late. The library says whether to wait for them, to start with older files, or to run again when better ones come.

It's called by a daemon written in C, which keeps the files, the models and the clock. The daemon reports what has happened, and the library orders it to start, cancel or publish runs of the model.

## Words used here

- A forecast's **period** is the stretch of time that it predicts, such as 48 hours from 06:00. The period begins at the **starting hour**, by which the calls name the forecast.
- A **run** is one attempt to compute a forecast. It needs a **sea state** that an earlier run saved, and wind for the whole period. It can do without a **station**, which is a gauge or a river.
- An **edition** is a run's result that was published. A **rerun** makes a new edition for the same period.
- A **substitute** is an input that's missing, or older than is normal for its source.
- Inputs are **strictly older** than others if none is newer, and at least one is older or missing.
- A forecast's **last chance** is the time it's due, less a run. Its **last launch** is a margin before that.
- A forecast is **open** for a set time from its starting hour. Meanwhile each decision gives its **outlook**, which says whether it's waiting, running, queued, blocked, settled or out of time, and whether it's overdue.

## An example

This is [hosts/c/example.c](hosts/c/example.c), a tiny daemon with a simulated clock and model. The wind for its midnight forecast never comes, so it only has wind that's six hours old.

```c
#include "surge.h"

#include <stdio.h>

// Times are in microseconds, and moments count from 1970 in UTC.
#define MINUTE INT64_C(60000000)
#define HOUR (60 * MINUTE)
#define AT(hour) (INT64_C(1799366400) * 1000000 + (hour) * HOUR)  // On 8 January 2027.

int main(void) {
  int64_t start_hours[] = {0, 6, 12, 18};
  surge_Timetable timetable = {
      .start_hours = {start_hours, 4, 0}, .span_hours = 48,
      .due_after = 4 * HOUR, .open_for = 6 * HOUR,
      .run_time = 45 * MINUTE, .margin = 15 * MINUTE,
      .run_limit = 2 * HOUR, .retry_after = 5 * MINUTE,
  };
  surge_Sources sources = {
      .sea_state = {.normal_age = 6 * HOUR, .minutes_per_hour = 10},
      .wind = {.normal_age = 0, .minutes_per_hour = 60},
  };
  surge_DeciderOrBadSettings made = surge_Decider_new(&timetable, &sources, 1);
  if (made.kind != surge_DeciderOrBadSettings_ok) return 1;
  surge_Decider decider = made.ok;

  // Each file has an id, a source, the time of its data, and the hours that it covers.
  surge_Moment now = AT(0);
  surge_Input files[] = {
      {1, {.kind = surge_Source_sea_state}, AT(-6), {AT(-5), AT(6)}},
      {2, {.kind = surge_Source_wind}, AT(-6), {AT(-6), AT(54)}},
  };
  for (int i = 0; i < 2; i++) {
    surge_NothingOrBadInput answer = surge_Decider_input_arrived(&decider, &files[i], now);
    if (answer.kind != surge_NothingOrBadInput_ok) return 1;
  }

  int run = 0;  // The run that's under way, if there is one.
  surge_Moment run_ends = 0;
  while (now < AT(6)) {
    printf("%02d:%02d", (int)(now / HOUR % 24), (int)(now / MINUTE % 60));

    // 1. Report what has happened.
    if (run != 0 && now >= run_ends) {
      surge_PublicationOrNone publication = surge_Decider_run_finished(&decider, run);
      if (publication.is_some) {
        printf(" publish run %d with %zu substitute,", run, publication.value.substitutes.size);
      }
      surge_drop_PublicationOrNone(&publication);
      run = 0;
    }

    // 2. Ask what to do, and 3. carry out the orders.
    surge_Decision decision = surge_Decider_decide(&decider, now);
    for (size_t i = 0; i < decision.orders.size; i++) {
      const surge_Order *order = &decision.orders.data[i];
      if (order->kind == surge_Order_start) {
        run = (int)order->start.id;
        run_ends = now + 45 * MINUTE;
        printf(" start run %d,", run);
      } else {
        printf(" cancel run %d,", run);
        run = 0;
      }
    }

    // 4. Sleep until the library asks to be woken, or until something happens.
    puts(" sleep");
    now = run != 0 && run_ends < decision.wake_at ? run_ends : decision.wake_at;
    surge_drop_Decision(&decision);
  }

  surge_drop_Decider(&decider);
  return 0;
}
```

Build and run it from the top of the project. The first command also proves and tests the library, which takes a minute or two.

```sh
stet release surge.stet --lib c -o out
cc -O2 -iquote out hosts/c/example.c out/surge_rt.c out/libsurge.a -pthread -o out/example
out/example
```

The forecast waits until its last launch, and is then published on time, with the old wind listed as a substitute.

```text
00:00 sleep
03:00 start run 1, sleep
03:45 publish run 1 with 1 substitute, sleep
```

[hosts/c/demo.c](hosts/c/demo.c) is a fuller daemon to start from, and out/surge.h describes every type and call.

## Writing the daemon

Each call's name begins with `surge_Decider_`. Whenever the daemon starts, it does this:

1. It calls `new` with its settings, and a run number above any that it has used.
2. It calls `restore_published` for every edition of each forecast that may still be open, in the order that they were published.
3. It calls `input_arrived` for each file on disk, in the order that they came.
4. It calls `set_computers` if their number is limited, and `request_rerun` for any request that wasn't answered. A new decider remembers neither.

Then it repeats these four steps:

1. It reports what has happened, by `input_arrived`, `input_removed`, `run_finished` and `run_failed`. That includes the sea states that runs save, and runs that couldn't be started. `run_finished` returns the order to publish, if there is one. This is also the time to call `set_computers` or `request_rerun`.
2. It calls `decide`.
3. It carries out the starts and cancellations in turn, and warns someone of any forecast that's overdue.
4. It sleeps until the decision's `wake_at`, or until there's something to report.

The library relies on the daemon for these duties:

- **Save a publication's inputs before publishing it,** and keep trying if publishing fails, since each order is given only once. Stop trying once a later edition is ordered for that period.
- **Restore each record whole,** since one that's cut short may be accepted.
- **Stop any run that outlives the daemon,** since it won't be published.
- **Remove a bad run's sea states before requesting the next forecast,** or that will start from the bad state again.
- **Leave a run's own starting hour out of the sea state that it saves,** or the forecast can be rerun from its own output.
- **Join wind files that meet in mid-hour,** or that hold one time step each. Each hour has to lie within one file.
- **Have computers enough for every forecast to start at its last launch,** since waiting and starting over don't look ahead to a queue.
- **Remove files that are of no more use,** since each report searches them all. Reporting 50,000 takes a second or two, and 200,000 take about a minute. The library also keeps editions' inputs, which is about 15 MB a year for four 48-hour forecasts a day with 50 stations.

Use a decider from one thread at a time, and free what you're given with its `surge_drop_…` function. Bad settings and reports are refused with a reason. A value that's outside its type, such as an unknown `kind` or a time more than 18,000 years from 1970, aborts the process unless the call is inside `surge_TRY`.

## How it decides

Each source has a **weight**, which is how many minutes it's worth spending to get an input that's an hour newer. At a weight of 10, a gauge that's three hours behind is worth 30 minutes. Stations' weights add up, so fifty gauges at 2 outweigh wind at 60.

- **A forecast starts** as soon as it needs no substitutes. Otherwise it waits as long as the late inputs are worth, but not past its **cutoff**. That's its last launch, or sooner if the next forecast needs this run's sea state.
- **A run starts over** if newer inputs are worth more than the time it has run. An unpublished forecast's run stops doing so after its cutoff, and a rerun once a whole run's time has been thrown away.
- **A published forecast is rerun** if newer inputs are worth at least a whole run.
- **A failed run is tried again** after a pause, which ends early at the last launch or the last chance.
- **After every second failure,** an unpublished forecast sets its newest wind aside if it can, in case that crashes the model. This is only a guess, so remove a file if you know that it's to blame.
- **A request** reruns a published or running forecast whatever the gain, as after a correction. It's blocked while the files aren't enough, or are strictly older than an edition's. Give a correction the same `as_of` as the file that it corrects. Beware that one new gauge reading is enough for older wind to be run and published.

Each computer holds one run. If there aren't enough, forecasts rank in the four groups below, from first to last. Each that's ready to start, in order of rank, takes a free computer, or else **displaces** the last-ranked run if it may, or else is queued.

| Group | It's | First in the group | It may displace |
|-|-|-|-|
| urgent | unpublished, its last launch has come, and its run began, or would begin, before it's due | the earliest period | any run that isn't urgent |
| early | unpublished, and its last launch hasn't come | the earliest period | a rerun |
| behind | any other that's unpublished | the latest period | a rerun |
| rerun | published | the latest period | nothing |

[NOTES.md](NOTES.md) has the finer rules.

## What's proved

The proofs take the daemon's word for its files and its clock, and suppose that it carries out each order. They're about calls that return, and those that involve the timetable are for the years 1970 to 9999. Where a rule says "worth" or "better", it means by the library's own sums, which are only tested.

- **Every run has what it needs.** It gets a sea state that reaches its starting hour, and wind for its whole period, from files that were reported and not removed. Each is the newest that will do, unless that's wind that's set aside.
- **Nothing strictly older replaces an edition,** even on request. An edition may still have older wind than the last, if another input is newer.
- **A publication lists its substitutes,** and nothing else.
- **Runs are orderly.** They only start for open forecasts, and a period has one at a time. A run that was canceled, has failed or was already reported isn't published. Any other that finishes is published, unless it's strictly older than an edition, or it wasn't requested and is no better than the last.
- **Waiting stops in time.** An unpublished forecast with files enough starts by its cutoff, unless it's queued or pausing, and doesn't start over after that. Setting wind aside doesn't delay it.
- **An open forecast is rerun if that's worth it or requested,** unless it's queued or pausing, or its files aren't enough or are strictly older than an edition's.
- **A request is accepted** just if its forecast is open, and published or running. It stands until a run that was ordered after it finishes. Each edition that's no better than the last uses up a request.
- **Every failure gets a pause,** which lasts no longer than `retry_after` and never spans the last chance. Wind is only set aside from an unpublished forecast's even-numbered failure until its next failure or its publication.
- **Runs fit the computers.** A forecast is only queued if every computer has a run that it may not displace. A run is only displaced if every computer is left with a run that outranks it.
- **The daemon is woken in time** for each starting hour, each run's time limit and each open, unpublished forecast's due time. An outlook says that a forecast is overdue just when it is.
- **A restored edition is protected again.** With the same settings, any edition's whole record is accepted, and bears on reruns just as publishing it did.

The exact statements are the claims in [surge.stet](surge.stet), whose terms are defined in [rules.stet](rules.stet) and [terms.stet](terms.stet).

## What's only tested

- Gains and waits have exactly the right size.
- Nothing starts over, or is rerun without a request, for too small a gain, and a rerun is left to finish in the end. So it's partly by tests that a request leads to one extra edition at most.
- A request brings no orders until its forecast is published, and no run starts with files that are too old to be published.
- A run doesn't start over for wind that's set aside, and a forecast gets out despite wind that crashes the model.
- The next forecast is on time, if it only lacks this one's sea state.
- Editions are protected after a restart with other settings, apart from stations and hours that are no longer needed.
- The daemon is woken just when a pause ends, and having computers enough gives the same answers as having no limit.
- The details of each answer are right. Those include the sequence of the orders, places in the queue, most reasons for a refusal or a cancellation, which settings and records are refused, and that each substitute is listed once.
- The C interface works and doesn't leak, over a simulated year.

Besides examples, the tests have [a daemon](tests/daemon/daemon.tests) that meets random arrivals, losses, failures, restarts, clock changes, requests and shortages of computers. It compares every answer with a plain model, for one set of weights. Other tests in [tests/](tests) draw the settings at random.

To check everything, run `stet prove --thorough`, and then `stet test --thorough --scripts`.
