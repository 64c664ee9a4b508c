# Reviews

## 2027-01-07, after `--continuous` (90f2772)
No bug found. The cases under "For the owner to decide" can hurt a user, and the first matters most.

### What was tried
- 6,000 random logs, with ties, corrections, early and late samples, and clocks near both ends of the range, with and without `--max-gap` and `--continuous`. Negating samples changed no row, and every timeline was valid XML. About 70% also went through a separate model, written for this review, which agreed on every row and missing count, to one unit in a pose's last place. The rest had exact half turns, which have no one right way.
- 200,000 samples with tiny turns, near half turns, and lengths from 10^-200 to 10^300. Every part was within 5 * 10^-10 of a separate slerp, with no jump and no panic.
- Logs with a byte order mark, CRLF, quoted line breaks, look-alike columns, odd sensor names, the same rows twice, a second header, or a row cut short. The largest times, latenesses and gaps, and the lowest rate.
- Outputs through links, pipes and `..`, a full disk, closed streams, a log replaced during a run, an interrupted save, and the stream fed back in as a log.
- 2 million samples from 17 sensors took under 5 s and 313 MB, with or without `--continuous`. A million from 200 sensors took 3 s.

### For the owner to decide
The first two use this log, at 100 Hz. The hip is on time. The turning knee misses the samples from 10 s to `gap` seconds later, and sends them a second after the take ends, oldest first if `order` is 1, or newest first if it's -1.

    awk -v take=3600 -v gap=1200 -v order=1 'BEGIN {
      print "arrival_us,sensor,event_us,w,x,y,z"
      for (i = 0; i <= take * 100; i++) {
        t = i * 10000
        at = i > 1000 && i < 1000 + gap * 100 ? (take + 1) * 1000000 + order * i : t
        printf "%.0f,hip,%.0f,1,0,0,0\n%.0f,knee,%.0f,%f,%f,0,0\n", t, t, at, t, cos(i / 100), sin(i / 100)
      }
    }' > log.csv
    tmp/main log.csv -r 60 -l hip=20ms -l knee=20ms -g 100ms -c | wc

1. **With `--continuous`, a backlog can take minutes and write gigabytes, even if it's sent oldest first.** The ticket asks for about as long as without the flag. NOTES.md has this as an open question, but it and README.md blame newest-first backlogs, and README.md's oldest-first figure of 0.8 s holds only if little of the take comes after the gap. It isn't counted as a bug because rule 4 asks for every one of these rows.

   | Backlog | Without `-c` | With `-c` |
   |-|-|-|
   | 20 minutes of an hour's take, oldest first, as above | 1 s, 72,026 revisions, 38 MB | 32 s, 55 million, 4.8 GB |
   | An hour, newest first (`take=3620 gap=3600 order=-1`) | 2 s, 216,025 revisions, 44 MB | 110 s, 125 million, 11 GB |

2. **Without `--max-gap`, a five-minute backlog writes tens of gigabytes.** With `take=320 gap=300`, and neither `-g` nor `-c`, the run was stopped after 280 s, 225 million rows and 19 GB. With `-g 100ms` it takes 0.1 s. It's the same when the whole backlog arrives in one microsecond, so that nobody could use the revisions in between. NOTES.md names this, but README.md doesn't warn of it.
3. **Late samples from before the stream's first tick never give a pose.** In a 60 s take, let the knee's first 30 s arrive at 31 s, and the rest of both sensors on time. Without `--max-gap`, the stream has only the ticks from 30 s on, though both sensors cover all 60 s. The exit code is 0, and only the summary's times show the loss. NOTES.md names this.
4. **Without `--max-gap`, an unset clock can fill the disk.** One sensor with samples at 0 and at 1800000000000000 asks for 10^11 ticks at 60 Hz. It wrote 266 MB in the 3 s before it was stopped, with no warning. README.md says that any time is believed.
5. **A log that's cut inside its last number is believed.** If `10000,a,10000,0.8,0,0,0.6` is cut to `10000,a,10000,0.8,0,0,0.`, that tick's pose is `1,0,0,0`, which is 74 degrees out, with no warning. The only sign is that the last line has no newline, which CSV allows.
6. **Interrupting a run with `--out` leaves a hidden file.** After SIGINT, the old output was intact, but 370 MB stayed beside it as `.k.csv.5b9a3380a442c2b4.saving~`. Someone who stops one of the runs above won't see what's filling the disk.

## 2027-01-07, a second look (952652e)
One bug, of speed. No wrong row was found. The six cases above are still open.

### Bug
1. **A backlog from a sensor at rest takes minutes, though it revises nothing.** A robot arm's base stands still, so its encoder repeats one reading. Its link is down for ten minutes, and then it sends what it missed, oldest first. The log has 62,001 samples, in 2 MB.

       awk -v hz=100 -v gap=600 -v late=1 'BEGIN {
         print "arrival_us,sensor,event_us,w,x,y,z"
         for (i = 0; i <= (gap + 20) * hz; i++) {
           t = i * 1000000 / hz
           held = late && i > 10 * hz && i < (10 + gap) * hz
           printf "%.0f,base,%.0f,0.8,0,0,0.6\n", held ? (gap + 11) * 1000000 + i : t, t
         }
       }' > log.csv
       time tmp/main log.csv -r 60 -l base=20ms | wc

   - **The right answer** is 37,201 ticks and no revisions, in about a second or less. The same samples on time (`late=0`) give the same poses in 0.07 s, and README.md gives 5 s for 2 million samples.
   - **The program** printed the right rows, but took 196 s. A one-minute backlog at 1 kHz (`hz=1000 gap=60`, with `-r 1000`) took 327 s. Twice the gap takes four times as long. It's slow with `-c` or `-g 1h` too, but takes 0.1 s with `-g 100ms`.
   - **Why it counts:** NOTES.md says that a backlog's work grows with the square of the gap because each sample revises the rest of it, and in the first review's cases 1 and 2, rule 4 asks for all those rows. Here no sample changes any tick, so no rule asks for the work.

### What was tried
- The timeline and the summary, on 1,200 random logs from up to 11 sensors, 239 of them with merged bars. A separate script worked out every count, and each of 284,000 bars' tooltip, height, color and sensor waited for, from the log and the printed stream. It differed on 7 bars, all ties in one microsecond, where NOTES.md allows either sensor.
- The timeline in a browser, for one tick, for examples/arm.csv, and for ten minutes of 17 sensors with dropouts. Nothing was cut off or misplaced.
- About 45 spellings of a lateness or a rate, joined and repeated options, and 40 spellings of a number in the log. Lone CRs, UTF-16, Latin-1, semicolons, decimal commas, stray quotes, trailing NULs, and names such as `007` and `null`. Half turns with `-0` parts.
- Saving over a private file and a hard link, through a dangling link, and to standard output. A timeline that can't be written, and a log typed at a terminal.
- A log with 2,000 other columns took 2 s, and a quote left open above a million rows was refused in 0.2 s. A million samples from 2,000 sensors took 16 s.

### For the owner to decide
Each of these exits with 0.

1. **If the clock restarts or wraps, two parts of the log are mixed, with no warning.** NOTES.md says that rows are sorted by arrival, and that a repeated event time is a correction. The summary counts neither corrections nor rows that were out of order.
   - Two 60 s takes in one file, each timed from 0 at 100 Hz, give only the second take. The summary says 12,002 samples, 0 late.
   - A 32-bit microsecond counter wraps after 71.6 minutes. In an 80-minute take with both times wrapped, the last 8 minutes are lost, and the first 8 shake between the two parts' poses, with 20,201 wrong ticks. `--max-gap` doesn't catch it, and the summary says 0 late and 0 missing.
2. **Without `--max-gap`, one silent sensor drops the others' poses.** If the knee stops 5 s into a 60 s take, the hip's last 55 s are left out, and only the summary's times show it. A spare `-l toe=5ms`, for a sensor that isn't in the log, gives no ticks, and `--out` replaces an earlier good stream with a bare header. The summary does say `toe: no samples`. NOTES.md names both.
3. **A log that's piped in can be overwritten.** `cat log.csv | tmp/main - -r 100 -l hip=5ms -l knee=15ms -o log.csv` replaces the log with the stream. NOTES.md promises a refusal only for a file that's named or redirected.
