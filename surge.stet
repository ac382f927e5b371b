// Decides when storm surge forecasts are started, canceled and published.
