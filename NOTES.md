# Notes

## Open questions
- **What if a sensor starts late, or stops early?** SPEC.md wants every pose to have a sample on either side, and a tick to wait for every sensor. So the stream covers only the time that all the sensors cover, and a tracker whose battery dies ends it for the whole rig. Nothing is extrapolated.
- **What if a late sample would have let the stream start earlier?** Ticks are emitted in event order, so those before the first emitted tick are never emitted.
- **What if a sensor sends two samples with one event time?** The one that arrives later is taken as a correction, and replaces the other.
- **Should a backlog be revised in one go?** SPEC.md has each late sample produce its own revisions, so it does. If a sensor comes back from a dropout and only later sends what it missed, oldest first, each sample revises the rest of the gap. A gap of 30 seconds at 100 Hz, with ticks at 60 Hz, gives 2.7 million revisions. The work grows with the square of the gap, even for a sensor at rest that revises nothing: 2 minutes take 7 seconds. The alternative is one revision for all that arrives within some window.
- **Should a wild event time be refused?** SPEC.md sets no limit on a gap, or on how early a sample may arrive, so any time is believed. If a lone sensor's first sample has an event time of 0 on a clock that counts from 1970, the stream has 10^11 ticks at 60 Hz, and fills the disk. The alternative is an option for the longest gap.

## Rules that must always hold
1. I never get a tick while a sample that keeps its promise could still change it.
2. Ticks come in event order, and their microsecond times never skip, repeat or drift.
3. A revision names a tick that I already have, and carries that tick's next revision number.
4. A late sample revises every tick that it changes, and no other.
5. A pose lies between the nearest samples on either side, by the shorter way around.
6. A tick isn't held back once it's certain.

## Other rules
- A sample that arrives exactly at its event time plus the lateness is on time. So is one that arrives before its event time.
- Rows are replayed in order of arrival time, and ties in the order of their lines. Everything that arrives in one microsecond is taken in before that microsecond's ticks are emitted.
- The clock runs on after the log ends, so the last ticks are emitted when their promises run out.
- Every sensor in the log needs a `--lateness`, so its name can't be empty or have an `=`. A sensor that has a lateness and no samples gives a stream with no ticks, and the exit code is still 0.
- A log needs its header, with each of the seven columns once, even if it has no rows. So an empty file is a bad log.
- One bad row refuses the whole log, and nothing is written. Other columns, blank lines and spaces around a cell are ignored.
- Times are within 10^18 microseconds of 0, and may be negative. The rate has at most 6 decimal places, and is at most 1,000,000.
- A quaternion may have any length and either sign, but can't be zero, infinite or NaN.
- A pose is rounded to 9 places, and its first nonzero part is positive. So its sign can flip from one tick to the next. It has changed only if it prints differently.
- Samples that are exactly half a turn apart have no shorter way. The way that's taken doesn't depend on their signs, but rounding can make it depend on their lengths.
- A tick waited for a sensor that wasn't certain until the tick came out, whether its promise was still running or its sample was late. If several weren't, the timeline names one of them.
- The timeline covers only the time of the emitted ticks. A sample outside that isn't drawn, even if it was late and revised them.
- Past 400 ticks, a bar of the timeline stands for several, and shows the slowest.
- The log, the stream and the timeline can't share a file, whether it's named or redirected with `<` or `>>`. That exits with 2. If `--out` and `--timeline` name the same new file, the stream is saved first, and only the timeline is refused.
- If the reader of a printed stream stops early, as `head` does, the program ends with 141, and saves no timeline.
