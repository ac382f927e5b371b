# Reviews

## 2027-01-08, of daba382

I tried the released C library from callers of my own, which aren't committed:

- Requests that meet bad wind, a broken gauge, closing time, and restarts with the same or other settings. Gains that tie with `run_time`, and the largest ages and weights.
- 15,000 random histories of 400 events, with random settings, arrivals, losses, failures, requests, restarts, clock changes and shortages of computers. In 10,000, the settings stayed the same, and a model in exact arithmetic judged the files, reruns and publications. It found only bug 2, since it follows NOTES.md on restarts.
- 10,000 histories without requests, against the library from before the ticket. The orders, activities and wake-up times were the same.
- 300 histories under the address sanitizer, which found nothing, and 45 forecasts of 240 hours with 500 stations, all requested at once, which took 0.4 s a round.

Unless they say otherwise, the cases below have the ticket's settings: 48-hour forecasts every 6 hours, open for 12, 45-minute runs, and wind of normal age 0 and weight 60. A sea state reaches 00:00. The gauge has normal age 0, weight 10 and `max_age` 6 h.

### Bugs

**1. After a restart, a forecast from old wind stays published as settled, though the right wind has come.**

| Time | Input, with one gauge |
|-|-|
| 00:00 | There's wind of 18:00 and of 00:00, and readings of 00:00. The run is published at 00:45. |
| 01:50 | Readings of 01:50 arrive. |
| 02:00 | The wind of 00:00 proves bad and is removed. A rerun is requested, starts with wind of 18:00, and is published at 02:45. |
| 02:50 | The daemon restarts with the same settings, restores both editions and reports its files. |
| 03:00 | Corrected wind of 00:00 arrives. |

- Right answer: a rerun starts at 03:00, as it does without the restart. The files gain 6 hours on the published forecast, and README.md has it "rerun if newer inputs are worth at least a whole run". No request stood at the restart, so the daemon had none to repeat.
- What it did: no orders, and `settled`, which means that "nothing is worth a rerun". The public keeps the forecast from wind of 18:00 unless someone thinks to ask again. NOTES.md describes this ("weighed against the best of them"), but README.md didn't, and the daemon gets no warning.

**2. For some spans, inputs that are worth exactly a run cause no rerun.**

- Input: an 84-hour span, runs of 60 minutes, wind of weight 10, and no stations. The 00:00 forecast is published from wind of 18:00. At 03:00, wind of 00:00 arrives for the whole span.
- Right answer: a rerun starts. Six hours at a weight of 10 are worth 60 minutes, which is "at least a whole run". It does start for spans of 48, 72 and 120 hours.
- What it did: no orders, and `settled`, for spans of 66, 78, 84 and 168 hours. With such settings, wind that's one 6-hour cycle newer is never enough by itself. The first run also waited until 00:59:59.999928, and not 01:00.

### For the owner to decide

README.md, NOTES.md or the ticket allows each of these. I saw them all, and each could hurt.

1. **One new gauge reading lets a request bring in older wind, and then it leads to two extra editions.** Take bug 1's input without the restart. The edition from wind of 18:00 is published at 02:45, and one from the correction at 03:45. Without the request there's neither, and the ticket allows one at most. NOTES.md puts the second down to the file. Without the reading of 01:50, which is worth nothing by the weights, the request is blocked until the correction, and there's one. Gauges report all the time, so two will be usual whenever older wind is on disk.
2. **A request can't get rid of bad data that has no replacement.** Remove a broken gauge's only file, and request a rerun. It's blocked for that gauge until closing, though a run may do without one, and the bad forecast stays published. The same goes for bad wind if nothing at all is newer.
3. **New settings can block a request, though every file of the edition is still there.** Publish from 48 hours of wind of 00:00, with 72 hours of wind of 18:00 on disk, and restart with a 60-hour span. A request is blocked for wind of 00:00 at hour 48, which the edition never had. It's also blocked if the edition's readings are of 22:00, and `max_age` is cut to 1 h. A repair to the model may well come with such a restart.
4. **Dropping a station lets strictly older inputs through.** Publish with the gauge, restart without it, and request a rerun. The new edition has the same wind and no readings, and lists no substitutes.
5. **A request can be accepted and lapse without a word.** A requested run starts at 11:30. At 11:40, corrected wind arrives and another request is accepted. The outlook says `running`, the run from the bad file is published at 12:15, and none follows. A restart also forgets a request, and the outlook goes back to `settled`.
6. **A correction during the first run is ignored, and can't be requested yet.** The run starts at 00:00. At 00:10 its wind is removed and corrected, and a request is refused as `unpublished`. At 00:45 the run from the removed file is published, with no substitutes, and is `settled`. The daemon has to report the run as failed, or ask again.
7. **Wind files that meet in mid-hour block the forecast,** though together they cover its span, as SPEC.md asks. One ended at hour 24.5 and the next began there, and the forecast was still blocked when it fell due.
