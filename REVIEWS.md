# Reviews

## 2027-01-08, of daba382

I tried the released C library from callers of my own, which aren't committed:

- Requests that meet bad wind, a broken gauge, closing time, and restarts with the same or other settings. Gains that tie with `run_time`, and the largest ages and weights.
- 15,000 random histories of 400 events, with random settings, arrivals, losses, failures, requests, restarts, clock changes and shortages of computers. In 10,000, the settings stayed the same, and a model in exact arithmetic judged the files, reruns and publications. It found only bug 2, since it follows NOTES.md on restarts.
- 10,000 histories without requests, against the library from before the ticket. The orders, activities and wake-up times were the same.
- 300 histories under the address sanitizer, which found nothing, and 45 forecasts of 240 hours with 500 stations, all requested at once, which took 0.4 s a round.

Unless they say otherwise, the cases below have the ticket's settings: 48-hour forecasts every 6 hours, open for 12, 45-minute runs, and wind of normal age 0 and weight 60. A sea state reaches 00:00. The gauge has normal age 0, weight 10 and `max_age` 6 h.

### Bugs

**1. After a restart, a forecast from old wind stays published as settled, though the right wind has come.**

| Time | Input, with one gauge |
|-|-|
| 00:00 | There's wind of 18:00 and of 00:00, and readings of 00:00. The run is published at 00:45. |
| 01:50 | Readings of 01:50 arrive. |
| 02:00 | The wind of 00:00 proves bad and is removed. A rerun is requested, starts with wind of 18:00, and is published at 02:45. |
| 02:50 | The daemon restarts with the same settings, restores both editions and reports its files. |
| 03:00 | Corrected wind of 00:00 arrives. |

- Right answer: a rerun starts at 03:00, as it does without the restart. The files gain 6 hours on the published forecast, and README.md has it "rerun if newer inputs are worth at least a whole run". No request stood at the restart, so the daemon had none to repeat.
- What it did: no orders, and `settled`, which means that "nothing is worth a rerun". The public keeps the forecast from wind of 18:00 unless someone thinks to ask again. NOTES.md describes this ("weighed against the best of them"), but README.md didn't, and the daemon gets no warning.

**2. For some spans, inputs that are worth exactly a run cause no rerun.**

- Input: an 84-hour span, runs of 60 minutes, wind of weight 10, and no stations. The 00:00 forecast is published from wind of 18:00. At 03:00, wind of 00:00 arrives for the whole span.
- Right answer: a rerun starts. Six hours at a weight of 10 are worth 60 minutes, which is "at least a whole run". It does start for spans of 48, 72 and 120 hours.
- What it did: no orders, and `settled`, for spans of 66, 78, 84 and 168 hours. With such settings, wind that's one 6-hour cycle newer is never enough by itself. The first run also waited until 00:59:59.999928, and not 01:00.

### For the owner to decide

README.md, NOTES.md or the ticket allows each of these. I saw them all, and each could hurt.

1. **One new gauge reading lets a request bring in older wind, and then it leads to two extra editions.** Take bug 1's input without the restart. The edition from wind of 18:00 is published at 02:45, and one from the correction at 03:45. Without the request there's neither, and the ticket allows one at most. NOTES.md puts the second down to the file. Without the reading of 01:50, which is worth nothing by the weights, the request is blocked until the correction, and there's one. Gauges report all the time, so two will be usual whenever older wind is on disk.
2. **A request can't get rid of bad data that has no replacement.** Remove a broken gauge's only file, and request a rerun. It's blocked for that gauge until closing, though a run may do without one, and the bad forecast stays published. The same goes for bad wind if nothing at all is newer.
3. **New settings can block a request, though every file of the edition is still there.** Publish from 48 hours of wind of 00:00, with 72 hours of wind of 18:00 on disk, and restart with a 60-hour span. A request is blocked for wind of 00:00 at hour 48, which the edition never had. It's also blocked if the edition's readings are of 22:00, and `max_age` is cut to 1 h. A repair to the model may well come with such a restart.
4. **Dropping a station lets strictly older inputs through.** Publish with the gauge, restart without it, and request a rerun. The new edition has the same wind and no readings, and lists no substitutes.
5. **A request can be accepted and lapse without a word.** A requested run starts at 11:30. At 11:40, corrected wind arrives and another request is accepted. The outlook says `running`, the run from the bad file is published at 12:15, and none follows. A restart also forgets a request, and the outlook goes back to `settled`.
6. **A correction during the first run is ignored, and can't be requested yet.** The run starts at 00:00. At 00:10 its wind is removed and corrected, and a request is refused as `unpublished`. At 00:45 the run from the removed file is published, with no substitutes, and is `settled`. The daemon has to report the run as failed, or ask again.
7. **Wind files that meet in mid-hour block the forecast,** though together they cover its span, as SPEC.md asks. One ended at hour 24.5 and the next began there, and the forecast was still blocked when it fell due.

## 2027-01-08, of 293a76f

The code is as it was for the review above, so its findings stand. I looked elsewhere, again from C callers that aren't committed:

- 5,000 random days and a half in which each run saves the sea state for later forecasts, with uneven starting hours among the settings. Each was played again with one thing changed. The orders stayed the same with extra decisions, a restart whenever nothing was running (without requests), dates in 1970 and past 3000, settings in reverse order, and every file reported again. Playing them with weights of 0, so that nothing waits, found the bug below. These days had no failures or lost files.
- 360,000 streams of wind, each with and without one request. With no file removed, the request never led to more than one extra edition.
- The C interface: settings freed after `new`, junk in unions and padding, a decider passed between threads and across `fork`, four deciders at once, huge durations, and a bad time inside `surge_TRY`. It behaved as README.md says, and the sanitizers found nothing.
- Ten years with 50 stations and a request for every forecast: 15 MB a year, and no slower at the end. With 50,000 files and 12 open forecasts, a decision took 0.2 s.

The cases have the settings given above, unless they say otherwise.

### Bugs

**1. Waiting for better wind makes the next forecast late, if that needs this run's sea state.** It takes runs that last longer than the gap between starting hours plus the margin, and no other sea state that reaches the next hour, as after an outage. The ticket's settings can't show it.

- Input: a forecast every hour, 90-minute runs, no stations and no limit on computers. At 00:00 there's wind of 18:00, and a sea state that reaches only 00:00. Each run saves a state for the next 12 hours, which is reported when it ends. Nothing else arrives, and nothing fails.
- Right answer: the 01:00 forecast is published by 05:00, when it's due. NOTES.md's rule 5 says that hoping for better data never makes a forecast late if there are computers enough. With wind of weight 0, the 00:00 run starts at once, and 01:00 is published at 03:00.
- What it did: 00:00 waited until 02:15, though 01:00 was already `blocked` for a sea state. Its run ended at 03:45, so 01:00 was overdue at 05:00, and its run ended at 05:15. Starting over does the same: when a 00:00 run from 01:00 was restarted at 02:10 for newer wind, 01:00 couldn't start until 03:40.

### For the owner to decide

I saw each of these. The documents allow them or say nothing, and each could hurt.

1. **Bad wind or a broken model lives on in the next forecast, even if that's requested too.** The 00:00 run saves a sea state, and 06:00 is published from it. The sea state has normal age 6 h and weight 10. At 10:00 the wind is corrected and both are requested. They start together, so 06:00 gets the bad run's sea state again. The good state comes at 10:45, but is no newer, so 06:00 stays `settled`. It works if the daemon first removes the bad run's state, and README.md doesn't say to.
2. **A new wind file that crashes the model can cost the whole forecast.** A run from wind of 23:00 starts at 01:00. At 01:40, five minutes from its end, it's canceled for wind of 00:00, on which the model fails after a minute. All 105 tries until closing got that file, and nothing was published, though the older wind was still there. Only a daemon that can tell which file is to blame, and removes it, gets out of this.
3. **A restart throws away the runs under way.** A run starts at its last launch, 03:00, and the daemon restarts at 03:40. A second run is ordered, even with one computer. The first finishes at 03:45 and isn't published, so the forecast is overdue at 04:00. There's no call to restore a run, and README.md doesn't say to stop those that outlive the daemon.
4. **A run that can't be on time makes the next one late too.** Take a forecast every hour, one computer, and wind of 18:00. The 00:00 run fails at 03:40, and its retry at 03:45 counts as urgent, though it can't end before 04:30. So 01:00, which has had its files for three hours, is queued at its last launch and overdue at 05:00.
5. **After a longer span is set, newer wind is weighed against wind that never existed.** Publish from 48 hours of wind of 00:00, with ten days of wind of 12:00 the day before on disk. Restart with a 72-hour span. Wind of 03:00 for 48 hours then leaves the forecast `settled`, though it's newer for 45 of the published hours and none gets older. With the span left at 48, it's rerun. The outlook also shows all 72 hours as published.
6. **A record that was cut short is restored without complaint.** Leave off its last input, the gauge's, and a request can publish the same wind with no readings, which is strictly older. Or publish from 6 hours of wind of 00:00 and the rest of 18:00, and cut the record after the first wind. The forecast then passes for having wind of 00:00 throughout, and isn't rerun when that arrives.
