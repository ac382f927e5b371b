# surge

A library for a C daemon. It decides whether a storm surge forecast should wait for late inputs, start with older substitutes or be rerun when better data arrives. The daemon keeps the files, the models and the clock, and the library orders starts, cancellations and publications.

## Try it

    stet release surge.stet --lib c -o out
    cc -O2 -iquote out hosts/c/demo.c out/surge_rt.c out/libsurge.a -pthread -o out/demo
    out/demo

[hosts/c/demo.c](hosts/c/demo.c) is a small daemon to start from. Here's part of its simulated morning:

    03:00 START run 1 for 00:00
    03:20 got wind of 00:00
    03:45 PUBLISH run 1 for 00:00
            substitute: wind of 18:00
            substitute: Rhine flow left out
    03:45 got sea state of 18:00
    03:45 START run 2 for 00:00

## Calling it

out/surge.h describes every type and call. Times are in **microseconds**, and moments count from 1970 in UTC.

| `surge_Decider_…` | When to call it |
|-|-|
| `new` | At startup, with the timetable, the stations and the weights. |
| `restore_published` | Next, for each forecast that's already published and may still be open. |
| `input_arrived`, `input_removed` | For each sea state, wind field, gauge series or river series. Include those on disk at startup, and the sea states that runs save. |
| `run_finished` | When a run succeeds. It returns the order to publish, with the list of substitutes. |
| `run_failed` | When a run fails, or can't be started. |
| `decide` | After each batch of reports, and at the `wake_at` that it last gave. It returns the starts and cancellations, and says which forecasts are waiting, blocked or overdue. |

Each order is given once, and counts as carried out. So save a publication's inputs before you publish it, to restore them after a restart, and keep trying if publishing fails.

Free a decider, a decision and a publication with their `surge_drop_…` functions. Use a decider from one thread at a time. Bad settings and reports are refused with a reason. A value that's outside its type, such as an unknown `kind` or a time more than 18,000 years from 1970, aborts the process unless the call is inside `surge_TRY`.

The library remembers every publication's inputs. That's about 15 MB a year, for four 48-hour forecasts a day with 50 stations.

## How it decides

Each source has a normal age, and an input that's older than that at the starting hour is a *substitute*. Each also has a weight: the minutes of waiting or computing that it's worth to get an input that's an hour newer. So the ages of a run's inputs add up to an amount of time, which can be set against the time that's left. At a weight of 10, a gauge that's three hours behind is worth 30 minutes.

| A forecast that's | Is |
|-|-|
| not yet started | started as soon as it needs no substitutes. Otherwise it waits, from its starting hour, as long as the late inputs are worth, but not past its *last launch*: the time it's due, less a run and a margin. |
| running | restarted if newer inputs are worth more than the time it has run. If nothing is published yet, that stops after its last launch. |
| published | rerun if newer inputs are worth at least a whole run. |

## What's proved

The terms are defined in [rules.stet](rules.stet).

- Every run that's ordered has a sea state that reaches its starting hour, and wind for every moment of its span, from the decider's list of files. Keeping that list is only tested.
- A forecast that a decider has published is never replaced by one for the same period from strictly older inputs, whatever the weights. Carrying that across a restart is only tested.
- A publication lists every input in its plan that was missing or older than normal, and nothing else. That this is the plan which the start order gave is only tested, here and for the rule above.
- A run that was canceled, has failed or was already reported isn't published. One that finishes is only held back if its period already has a forecast.
- From its last launch on, the choice for an unpublished forecast whose plan has a sea state and wind is to start it, unless it's running or pausing after a failure. After its last launch, the choice is never to restart it for better inputs. That `decide` makes and carries out this choice for every open forecast, and asks to be woken in time, is only tested.

The timetable, the size of each gain, retries and time limits are only tested. Besides examples, the tests have a daemon that meets random arrivals, losses, failures, restarts and clock changes, and a C caller that runs a year of forecasts and checks for leaks. The library has to trust what the daemon says about its files.
