# Notes

## Open questions about the spec
- **What are "strictly older inputs" when some are older and some newer?** We compare like with like: the sea state, the wind of each hour, and each station. Inputs are strictly older if none is newer and at least one is older, and a missing input is older than any. In a mixed case the weights decide, and stations add up. With 50 gauges at a weight of 2 and wind at 60, getting them all back after a 6-hour gap makes up for wind that's 9 hours older. That takes the newer wind having been removed. The alternative is never to let any input get older.
- **May a run's wind come from several files?** We say yes, even from different weather runs. Each hour gets the newest file that covers that whole hour. Smoothing the seams is up to the model. So files that only meet in mid-hour, or that hold one time step each, leave a forecast blocked unless the daemon reports them joined. The alternative is to allow several files in an hour.
- **When does a sea state "reach" an hour?** When the hour is within the span that it was saved for, ends included. A state that only begins later won't do.
- **May a run start with nothing from a gauge or a river?** We say yes, since the spec only demands a sea state and wind. The gap is listed among the substitutes.
- **Do forecasts compete for computers?** The spec gives no limit, so runs for different periods go side by side.
- **Should a corrected file cause a rerun?** We say no, since only age is weighed. So a forecast from bad wind stays published, even once that file is removed and its correction has come, until something newer arrives. The alternative is a call that marks a file as bad, and reruns what was built on it.
- **Should a retry be hurried to stay on time?** Only up to the last launch. After that a failure gets its whole pause, even if that uses up the margin: with a 15-minute margin and a 5-minute pause, a failure 12 minutes in makes the forecast 2 minutes late. The alternative is to end the pause when the margin does.
- **How often may a rerun start over?** We say until that has cost a whole `run_time`. With no limit, a steady stream of wind can keep it from ever finishing.
- **Is it "the same period" if the span was changed in a restart?** We say yes, which is the safer answer. The forecast stays published and protected, and isn't rerun just for its new length. Added hours that its wind didn't cover count as having the wind that lasted longest.

## Rules that must always hold
1. No run starts without a saved sea state that reaches its starting hour.
2. No run starts without wind for every moment of its span.
3. A published forecast is never replaced by one for the same period built from strictly older inputs, whether directly or by way of other editions.
4. Every forecast lists all the substitutes it used, and nothing else.
5. Hoping for better data never makes a forecast late, whether by waiting or by starting over.
6. A run that was canceled or failed is never published, and no run is published twice.

## Other rules that a user would notice
- A forecast is open from its starting hour until `open_for` has passed. After that nothing is started for it and it has no outlook, even if it was never published. A run that's under way may still finish and be published.
- An overdue forecast still starts as soon as it can, while it's open.
- A period has at most one run at a time.
- Of two equally new inputs, the one reported last is used. Such a correction doesn't cause a rerun by itself.
- A station's input is its whole series so far, since a run gets one file for each station. It isn't used if it's older than `max_age`, or only begins after the starting hour. Doing without it weighs the same as `max_age`.
- Wind from after the starting hour counts as better. For other sources, nothing is gained by being newer than the starting hour.
- Wind's weight is spread evenly over the hours of the span.
- Removing an input neither cancels a run nor withdraws a forecast. If its data was bad, the daemon stops the run and reports it as failed.
- A failed run is tried again after `retry_after`, or at its last launch if that falls within the pause, for as long as the forecast is open. If it will close first, its outlook says `out_of_time`.
- A run is canceled once it has taken `run_limit`, and the next needs no pause.
- The clock may be set back. What's published is still remembered, and an input from after `now` is refused. A failure or a start from after `now` counts as happening at the next decision, so no more than a whole pause or `run_limit` is ever left to go.
- Setting the clock forward, even to undo setting it back, ages the runs that are under way. One that then seems past `run_limit` is canceled, though it may be healthy.
- If no sea state reaches the starting hour, as after a long outage, the forecast stays blocked until the daemon supplies one. The library never orders a cold start.
