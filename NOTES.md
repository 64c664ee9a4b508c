# Notes

## Open questions
- **What if a sensor starts late, or stops early?** SPEC.md wants every pose to have a sample on either side, and a tick to wait for every sensor. So the stream covers only the time that all the sensors cover, and a tracker whose battery dies ends it for the whole rig. Nothing is extrapolated.
- **What if a late sample would have let the stream start earlier?** Ticks are emitted in event order, so those before the first emitted tick are never emitted.
- **What if a sensor sends two samples with one event time?** The one that arrives later is taken as a correction, and replaces the other.

## Rules that must always hold
1. I never get a tick while a sample that keeps its promise could still change it.
2. Ticks come in event order, and their microsecond times never skip, repeat or drift.
3. A revision names a tick that I already have, and carries that tick's next revision number.
4. A late sample revises every tick that it changes, and no other.
5. A pose lies between the nearest samples on either side, by the shorter way around.
6. A tick isn't held back once it's certain.
