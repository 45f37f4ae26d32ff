# sleepers
Loads, runs, saves and unloads addressable entities as messages arrive.
