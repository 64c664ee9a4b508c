# Notes

## Open questions
None.

## Rules that must always hold
1. I never get a tick while a sample that keeps its promise could still change it, going by the samples that have arrived.
2. Ticks come in event order, and their microsecond times never skip, repeat or drift.
3. A revision names a tick that I already have, and carries that tick's next revision number.
4. A late sample revises every tick that it changes, and no other. With `--max-gap`, so does an on-time sample on the later side of a tick, after a late one on its earlier side. No other on-time sample revises anything.
5. A pose lies between the nearest samples on either side, by the shorter way around.
6. A tick isn't held back once it's certain. With `--max-gap`, that takes a sample at or after it, from any sensor.
7. With `--max-gap`, I never get a pose made across a longer gap, and a tick's last row for a sensor is empty only if the whole log gives it no pose.
8. With `--max-gap`, a tick comes out within that gap plus the longest lateness, or else as soon as the rig has samples on both sides of it.
9. A sensor that keeps its promise is never revised.
10. With `--continuous`, every pose is the same rotation as without it, and every tick comes out at the same moment.
11. When I get a pose with `--continuous`, it never has a negative dot product with the one that I then have for that sensor's tick before.
12. With `--continuous`, each sensor's last rows, read in tick order, make curves with no jump.
13. `--out` and `--timeline` never replace a readable log.
14. No stream crosses more than an hour in which no sensor has a sample, unless `--max-gap` is at least that long.

## Other rules
- A sample that arrives exactly at its event time plus the lateness is on time. So is one that arrives before its event time.
- Rows are replayed in order of arrival time, and ties in the order of their lines. Everything that arrives in one microsecond is taken in before that microsecond's ticks are emitted.
- Without `--max-gap`, the stream covers only the time that all the sensors cover. With it, the stream covers the time from the earliest event time that has arrived when it begins to the latest in the log. Nothing is extrapolated.
- Once the stream has begun, its start doesn't move, even if a late sample would have let it start earlier.
- If a sensor sends two samples with one event time, the one that arrives later is taken as a correction, and replaces the other.
- Each sample of a backlog produces its own revisions. If a turning sensor sends what it missed oldest first, each sample revises the rest of the gap, so the work grows with the square of the gap: 30 seconds at 100 Hz, with ticks at 60 Hz, give 2.7 million revisions. That doesn't happen across a gap that's longer than `--max-gap`, though with `--continuous` a sample can still flip the poses after the gap.
- A backlog from a sensor at rest takes about as long as on time, in any order. At rest means that it has the same reading as the samples on both sides of its gap, whatever the sign. Readings that differ at all count as turning, even if they print alike.
- Of several pairs of wild event times, the message gives the earliest in time, whatever their lines. A log with a bad row as well is refused for the row.
- A sensor's highest arrival time and highest event time, which a row is held against to find a restart, may be on different lines.
- The clock runs on after the log ends, so the last ticks are emitted when their promises run out.
- Every sensor in the log needs a `--lateness`, so its name can't be empty or have an `=`. A sensor that has a lateness and no samples gives a stream with no ticks, and the exit code is still 0. With `--max-gap`, it's missing at every tick instead.
- A log needs its header, with each of the seven columns once, even if it has no rows. So an empty file is a bad log.
- Only a row gets the warning of a cut. A header with no rows doesn't, nor do spaces after the last line ending. A cut that leaves a bad row, or falls between a row's CR and LF, refuses the log.
- One bad row refuses the whole log, and nothing is written. Other columns, blank lines and spaces around a cell are ignored.
- Times are within 10^18 microseconds of 0, and may be negative. The rate has at most 6 decimal places, and is at most 1,000,000.
- A quaternion may have any length and either sign, but can't be zero, infinite or NaN.
- A pose is rounded to 9 places. Without `--continuous`, its first nonzero part is positive, so its sign can flip from one tick to the next. It has changed only if it prints differently.
- With `--continuous`, a pose has the sign that gives a positive dot product, as printed, with the last row of the sensor's latest earlier tick that has a pose. If there's none, or the product is exactly zero, its first nonzero part is positive. Zero is never printed with a minus sign.
- With `--continuous`, a change of sign alone is a revision like any other. It takes the tick's next number, and the summary and the timeline count it. A sample's revisions come in tick order, with one for each tick that it changes. They're never saved up, however long a backlog is.
- Samples that are exactly half a turn apart have no shorter way. The way that's taken doesn't depend on their signs, but rounding can make it depend on their lengths.
- A tick waited for a sensor that wasn't certain until the tick came out, whether its promise was still running or its sample was late. If several weren't, the timeline names one of them.
- With `--max-gap`, a tick that came out as soon as the rig had samples on both sides of it waited for the sensor whose sample gave it the side that it lacked. If several did so in one microsecond, the timeline names one of them.
- With `--max-gap`, the headline for a stream with no ticks says that no tick has a sample on both sides.
- The summary counts, and the timeline marks, the ticks whose last row for a sensor is empty. A mark is never too narrow to see, and marks that would touch are drawn as one.
- The timeline covers only the time of the emitted ticks. A sample outside that isn't drawn, even if it was late and revised them.
- Past 400 ticks, a bar of the timeline stands for several, and shows the slowest.
- The log, the stream and the timeline can't share a file, whether it's named or redirected with `<` or `>>`. That exits with 2. If `--out` and `--timeline` name the same new file, the stream is saved first, and only the timeline is refused.
- An output is taken for a log if its header has the seven columns, in any layout that a log may have, even if one is there twice or the rest of the file is bad. A file that I'm not allowed to read is replaced. Any other failure to read it exits with 2.
- If the reader of a printed stream stops early, as `head` does, the program ends with 141, and saves no timeline.
