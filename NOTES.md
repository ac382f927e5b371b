# Notes

## Open questions about the spec
- **What are "strictly older inputs" when some are older and some newer?** We compare like with like: the sea state, the wind of each hour, and each station. Inputs are strictly older if none is newer and at least one is older, and a missing input is older than any. In a mixed case the weights decide, so much newer gauge readings can make up for slightly older wind.
- **May a run's wind come from several files?** We say yes, even from different weather runs. Each hour gets the newest file that covers that whole hour. Smoothing the seams is up to the model.
- **When does a sea state "reach" an hour?** When the hour is within the span that it was saved for, ends included. A state that only begins later won't do.
- **May a run start with nothing from a gauge or a river?** We say yes, since the spec only demands a sea state and wind. The gap is listed among the substitutes.
- **Do forecasts compete for computers?** The spec gives no limit, so runs for different periods go side by side.

## Rules that must always hold
1. No run starts without a saved sea state that reaches its starting hour.
2. No run starts without wind for every moment of its span.
3. A published forecast is never replaced by one for the same period built from strictly older inputs.
4. Every forecast lists all the substitutes it used, and nothing else.
5. Hoping for better data never makes a forecast late, whether by waiting or by starting over.
6. A run that was canceled or failed is never published, and no run is published twice.
