# Notes

## Open questions about the spec
- While wind is set aside, a run may be under way without it when the other wind is removed. Should it start over with the wind that failed, since "nothing is left out" if the others aren't enough? It doesn't, since a run starts over only for the other files, and giving it up could lose the forecast. The next run gets the wind that failed, and starts over as usual.

## Rules that must always hold
1. No run starts without a saved sea state that reaches its starting hour. A state reaches an hour that's within its span, ends included.
2. No run starts without wind for every moment of its span. Wind may come from several files, but each hour has to lie within one.
3. A published forecast is never replaced by one for the same period built from strictly older inputs, whether directly or by way of other editions. That compares like with like: the sea state, the wind of each hour, and each station. Inputs are strictly older if none is newer and at least one is older, and a missing input is older than any. A request makes no exception.
4. Every forecast lists all the substitutes it used, and nothing else.
5. Hoping for better data never makes a forecast late, whether by waiting or by starting over, so long as there are computers enough for every forecast to start at its last launch. Nor does it make the next forecast late, if that's waiting for this one's sea state. That looks only one forecast ahead.
6. A run that was canceled or failed is never published, and no run is published twice.
7. If a run fails before its forecast's *last chance*, which is the time it's due less `run_time`, the pause is over by then, and the daemon is woken in time for the retry. The retry may then be queued like any other start.
8. Every failure gets some pause, so a model that fails at once never makes the daemon spin.
9. A daemon that carries out the orders in turn never starts a run without a free computer, and no decision leaves more runs than computers.
10. After a decision, nothing is queued while a computer is free, nothing unpublished while a rerun is under way, and nothing urgent while a run that isn't urgent is.
11. With no limit on computers, or with enough of them, nothing is queued or displaced, and the number changes no answer.
12. A request for a rerun leads to one extra edition at most.
13. Until a rerun is requested, the rules about requests change no answer. Nor does a request that's refused.
14. While an unpublished forecast has files enough, setting wind aside never blocks or delays its start.
15. After a restart with the same settings and the editions restored in order, files are worth a rerun just if they were before.

## Other rules that a user would notice
- A forecast is open from its starting hour until `open_for` has passed. After that nothing is started for it and it has no outlook, even if it was never published. A run that's under way may still finish and be published. It holds its computer and ranks like any other, and if it's displaced, it isn't started again.
- The cutoff goes by the sea states that there are at each decision, even if the next forecast hasn't opened, or is already running or published. If it's before the starting hour, the forecast never waits or starts over.
- An overdue forecast still starts as soon as it can, while it's open.
- A period has at most one run at a time. Runs for different periods go side by side, as far as the computers allow.
- When some inputs are older and some newer, the weights decide, so stations together may outweigh wind. A requested run is published whichever way they fall.
- Each hour gets the newest wind file that covers all of it and isn't set aside, even if its neighbors' are from other weather runs. Smoothing the seams is up to the model.
- A run may do without a gauge or a river. The gap is listed among the substitutes.
- Of two equally new inputs, the one reported last is used. Such a correction doesn't cause a rerun by itself, so a forecast from bad wind stays published until something newer arrives or a rerun is requested.
- A station's input is its whole series so far, since a run gets one file for each station. It isn't used if it's older than `max_age`, or only begins after the starting hour. Doing without it weighs the same as `max_age`.
- Wind from after the starting hour counts as better. For other sources, nothing is gained by being newer than the starting hour.
- Wind's weight is spread evenly over the hours of the span.
- Removing an input neither cancels a run nor withdraws a forecast. If its data was bad, the daemon stops the run and reports it as failed.
- A failed run is tried again after a pause, for as long as the forecast is open. If it will close first, its outlook says `out_of_time`.
- Only a reported failure of a run that's under way counts toward setting wind aside, or brings it back. A run that's stuck, displaced or starts over does neither.
- A file that's set aside stays so if it's removed and reported again, unchanged. A different file that's given its id isn't set aside.
- A pause ends at the earliest of `retry_after` after the failure, the last launch if the failure came before it, and the last chance if the failure came before it. So a failure at or after the last chance gets its whole pause. That goes for published and unpublished forecasts, and for a failure that counts as happening now because the clock was set back.
- A rerun stops starting over once that has cost a whole `run_time`. A retry after a failure, a stuck run or a displacement begins that count again.
- A run is canceled once it has taken `run_limit`, and the next needs no pause.
- A displaced forecast gets no pause, and is judged in the same decision like any without a run. So it's usually queued, but may be waiting, blocked or settled if its files have gone.
- A run that starts over for better inputs keeps its computer. If it's displaced too, it's only displaced.
- Orders come in this sequence: cancellations of stuck runs, then displacements, last-ranked first, then the rest by period.
- A run starts over even if that makes a queued forecast late, which can only happen if there aren't computers enough for rule 5.
- A queued forecast reserves no files, and gets the best there are when it starts. It can be overdue, and closes as usual. If it's early, the daemon is woken at its last launch.
- A forecast that's waiting, pausing or blocked holds no computer, and isn't queued.
- The clock may be set back. What's published is still remembered, and an input from after `now` is refused. A failure or a start from after `now` counts as happening at the next decision, so no more than a whole pause or `run_limit` is ever left to go.
- Setting the clock forward, even to undo setting it back, ages the runs that are under way. One that then seems past `run_limit` is canceled, though it may be healthy.
- A period stays the same when its span changes in a restart. Its forecast stays published and protected, and isn't rerun just for its new length. Added hours that its wind didn't cover count as having the wind that lasted longest.
- If no sea state reaches the starting hour, as after a long outage, the forecast stays blocked until the daemon supplies one. The library never orders a cold start.
- A request is refused if no forecast for that hour is open, or else if that forecast is unpublished and has no run under way. That's so in a pause or the queue too, even if an earlier request stands.
- While a request stands, a published forecast is worth a rerun whatever the gain, or is blocked if the files aren't enough. The rerun ranks, queues, pauses and starts over like any other.
- A request stands until a run that was ordered after it has finished, and that run answers all the requests made before it was ordered. A run that was already under way carries on, but if it starts over, the new run answers the request.
- A request isn't answered if its forecast closes first, unless the clock is set back to when it was open. A new decider knows of no requests.
- If the best files are strictly older than any edition of a forecast, it isn't rerun, and a run that would be published doesn't start over with them. With a request it's blocked, for the first need that has an older input than that edition had, and the need's `oldest_as_of` says how new that one was.
- New files are weighed against the edition that the public sees, even if that was requested and is worse by the weights than the one before. So a later file can cause a rerun that it wouldn't have otherwise. For rule 12, that edition is put down to the file, and not to the request.
- If the settings change in a restart, a station or an hour that's no longer needed isn't compared, so a requested edition may do without it. Readings that are only too old for a new `max_age` still count as newer than none.
