# emit

Runs build steps at the same time, and publishes their outputs in sorted order with clamped times.
