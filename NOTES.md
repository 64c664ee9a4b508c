# Notes

## Rules that must always hold
1. I never get a tick while a sample that keeps its promise could still change it, going by the samples that have arrived.
2. A tick isn't held back once it's certain. With `--max-gap`, it comes out within that gap plus the longest lateness, or else as soon as the rig has samples on both sides of it.
3. Ticks come in event order, and their microsecond times never skip, repeat or drift.
4. A revision names a tick that I already have, and carries that tick's next revision number.
5. A late sample revises every tick that it changes, and no other. With `--max-gap`, so does an on-time sample on the later side of a tick, after a late one on its earlier side. No other sample revises anything, so a sensor that keeps its promise is never revised.
6. A pose lies between the nearest samples on either side, by the shorter way around. With `--max-gap`, it's never made across a longer gap, and a tick's last row for a sensor is empty only if the whole log gives it no pose.
7. With `--continuous`, every pose is the same rotation as without it, and every tick comes out at the same moment.
8. With `--continuous`, a sensor's poses never jump, either as I get them or among its last rows. None has a negative dot product with the one that I then have for the tick before.
9. `--out` and `--timeline` never replace a readable log.
10. No stream crosses more than an hour in which no sensor has a sample, unless `--max-gap` is at least that long.

## Other rules
The log and the options:
- A log needs its header, with each of the seven columns once, even if it has no rows. So an empty file is a bad log. Other columns, blank lines and spaces around a cell are ignored.
- One bad row refuses the whole log, and nothing is written. A log that has a long silence as well is refused for the row.
- Times are within 10^18 microseconds of 0, and may be negative. The rate has at most 6 decimal places, and is at most 1,000,000.
- A quaternion may have any length, but can't be zero, infinite or NaN.
- Every sensor in the log needs a `--lateness`, so its name can't be empty or have an `=`. A sensor that has a lateness and no samples gives a stream with no ticks, and the exit code is still 0. With `--max-gap`, it's missing at every tick instead.
- A sensor's highest arrival time and highest event time, which a row is held against to find a restart, may be on different lines.
- Only a row gets the warning of a cut. A header with no rows doesn't, nor do spaces after the last line ending. A cut that leaves a bad row, or falls between a row's CR and LF, refuses the log.

The stream:
- A sample that arrives exactly at its event time plus the lateness is on time. So is one that arrives before its event time.
- Rows are replayed in order of arrival time, and ties in the order of their lines. Everything that arrives in one microsecond is taken in before that microsecond's ticks are emitted.
- If a sensor sends two samples with one event time, the one that arrives later is taken as a correction, and replaces the other.
- The clock runs on after the log ends, so the last ticks are emitted when their promises run out.
- A pose has changed only if it prints differently. A sample's revisions come in tick order, with one for each tick that it changes. One that changes only a sign takes a number like any other, and the summary and the timeline count it.
- Samples that are exactly half a turn apart have no shorter way. The way that's taken doesn't depend on their signs, but rounding can make it depend on their lengths.

The summary and the timeline:
- A tick waited for a sensor that wasn't certain until the tick came out, whether its promise was still running or its sample was late. With `--max-gap`, a tick that came out as soon as the rig had samples on both sides of it waited for the sensor whose sample gave it the side that it lacked. In either case, if there are several, the timeline names one of them.
- With `--max-gap`, the headline for a stream with no ticks says that no tick has a sample on both sides.
- The timeline covers only the time of the emitted ticks. A sample outside that isn't drawn, even if it was late and revised them.
- Past 400 ticks, a bar stands for several, and shows the slowest. A mark for missing ticks is never too narrow to see, and marks that would touch are drawn as one.

The files:
- The log, the stream and the timeline can't share a file, whether it's named or redirected with `<` or `>>`. That exits with 2. If `--out` and `--timeline` name the same new file, the stream is saved first, and only the timeline is refused.
- An output's header counts as a log's in any layout that a log may have, even if a column is there twice or the rest of the file is bad. A file that I'm not allowed to read is replaced. Any other failure to read it exits with 2.
- If the reader of a printed stream stops early, as `head` does, the program ends with 141, and saves no timeline.
