# Notes

## Rules that must always hold
1. No run starts without a saved sea state that reaches its starting hour, and wind for every moment of its span. A state reaches an hour that's within its span, ends included. Wind may come from several files, but each hour has to lie within one.
2. A published forecast is never replaced by one for the same period built from strictly older inputs, whether directly or by way of other editions. That compares like with like: the sea state, the wind of each hour, and each station. A missing input is older than any, and a request makes no exception.
3. Every forecast lists all the substitutes it used, and nothing else.
4. Hoping for better data never makes a forecast late, whether by waiting or by starting over, so long as there are computers enough for every forecast to start at its last launch. Nor does it make the next forecast late, if that's waiting for this one's sea state. That looks only one forecast ahead.
5. A run that was canceled or failed is never published, and no run is published twice.
6. Every failure gets some pause, so a model that fails at once never makes the daemon spin. If the failure comes before the forecast's last chance, the pause is over by then, and the daemon is woken in time for the retry, which may be queued like any other start.
7. While an unpublished forecast has files enough, setting wind aside never blocks or delays its start.
8. A daemon that carries out the orders in turn never starts a run without a free computer, and no decision leaves more runs than computers.
9. After a decision, nothing is queued while a computer is free, nothing unpublished while a rerun is under way, and nothing urgent while a run that isn't urgent is. With computers enough, nothing is displaced either, and their number changes no answer.
10. A request for a rerun leads to one extra edition at most, and one that's refused changes nothing.
11. After a restart with the same settings and the editions restored in order, files are worth a rerun just if they were before.

## Other rules that a user would notice

### Opening and closing
- A forecast is open from its starting hour until `open_for` has passed, even if it's overdue. After that nothing is started for it and it has no outlook, even if it was never published or a request stands. Its outlook says `out_of_time` if it will close during a pause.
- A run may still finish and be published after its forecast has closed. It holds its computer and ranks like any other, and if it's displaced, it isn't started again.
- If no sea state reaches the starting hour, as after a long outage, the forecast stays blocked until the daemon supplies one. The library never orders a cold start.
- While no sea state reaches the next starting hour, the cutoff is the next forecast's last launch less a run, if that's sooner than its own. Ranks and pauses still go by its own last launch. In a chain of forecasts that each need the last one's sea state, the third can still be late.
- The cutoff goes by the sea states that there are at each decision, even if the next forecast hasn't opened, or is already running or published. If it's before the starting hour, the forecast never waits or starts over.

### Choosing and weighing files
- Each hour gets the newest wind file that covers all of it, even if its neighbors' are from other weather runs. Smoothing the seams is up to the model.
- A station's input is its whole series so far, since a run gets one file for each station. It isn't used if it's older than `max_age`, or only begins after the starting hour. Doing without it weighs the same as `max_age`.
- Wind's weight is spread evenly over the hours of the span. Wind from after the starting hour counts as better, but other sources gain nothing by being newer than that hour.
- Gains are exact, for every span and weight. A wait counts from the starting hour, and is rounded just once, down to a whole microsecond.
- Of two equally new files, the one reported last is used. Such a correction causes no rerun by itself. So a forecast from bad wind stays published until something newer arrives or a rerun is requested.
- Removing an input neither cancels a run nor withdraws a forecast. If its data was bad, the daemon stops the run and reports it as failed.

### Runs that end early
- A run is canceled as stuck once it has taken `run_limit`.
- A failure pauses its own forecast, published or not, and no other. The pause only ends early at a last launch or last chance that comes after the failure, so a failure at or after the last chance gets its whole pause.
- Only a reported failure of a run that's under way brings a pause, or counts toward setting wind aside or bringing it back. A run that's stuck, displaced or starts over does neither.
- A rerun's count of the time that it has thrown away begins again after a failure, a stuck run or a displacement.
- What's set aside is the failed run's newest wind file, and any equally new that it used. That forecast's runs then get the best of the other files, and start over only for those. If the others aren't enough for a run, nothing is left out. Other forecasts are unaffected.
- Setting wind aside doesn't help with a run that hangs, a bad file of another kind, or bad wind that isn't the run's newest or whose stand-in is bad too.
- A file that's set aside stays so if it's removed and reported again, unchanged. A different file that's given its id isn't set aside.
- A run that does without the wind that's set aside carries on if its own wind is removed. The next run then gets the wind that failed, and starts over as usual.

### Reruns
- New files are weighed against the edition that the public sees, even if that was requested and is worse by the weights than the one before. So a later file can cause a rerun that it wouldn't have otherwise. For rule 10, that edition is put down to the file, and not to the request.
- A run that would be published doesn't start over with files that are strictly older than an edition's.
- A request that such files block names the first need that has an older input than that edition had, and the need's `oldest_as_of` says how new a file would do.
- A requested run ranks, queues, pauses and starts over like any rerun, and answers all the requests made before it was ordered. A run that's already under way carries on and is followed by another, but if it fails or starts over, the one that takes its place answers the request.
- A request is refused as `not_open` before it's refused as `unpublished`. An unpublished forecast that's pausing or queued refuses one, even if an earlier one stands.

### Computers
- There may be no computers, and a new number takes effect at the next decision.
- Each decision first cancels stuck runs, and then displaces the last-ranked until the rest fit. Its orders come in this sequence: stuck runs, then all displacements, last-ranked first, then the rest by period.
- A forecast that's waiting, pausing or blocked holds no computer, and isn't queued.
- A queued forecast reserves no files, and gets the best there are when it starts. It can be overdue, and closes as usual. If it's early, the daemon is woken at its last launch.
- A displaced forecast is judged in the same decision like any without a run. So it's usually queued, but may be waiting, blocked or settled if its files have gone.
- A run that starts over keeps its computer, even if that makes a queued forecast late. If it's displaced too, it's only displaced.

### Changes to the clock and the settings
- The clock may be set back. What's published is still remembered, a forecast that had closed may open again with its request, and an input from after `now` is refused. A failure or a start from after `now` counts as happening at the next decision, so no more than a whole pause or `run_limit` is ever left to go.
- Setting the clock forward, even to undo setting it back, ages the runs that are under way. One that then seems past `run_limit` is canceled, though it may be healthy.
- A new decider knows of no runs or pauses, and counts failures from zero. The edition that's restored last counts as what the public sees.
- A period stays the same when its span changes in a restart. Its forecast stays published and protected, and isn't rerun just for its new length. Added hours that its wind didn't cover count as having the wind that lasted longest.
- After a restart, a station or an hour that's no longer needed isn't compared, so a requested edition may do without it. Readings that are only too old for a new `max_age` still count as newer than none.
