# Reviews

## 2027-01-07, after `--continuous` (90f2772)
No bug found. The cases under "For the owner to decide" can hurt a user, and the first matters most.

### What was tried
- 6,000 random logs, with ties, corrections, early and late samples, and clocks near both ends of the range, with and without `--max-gap` and `--continuous`. Negating samples changed no row, and every timeline was valid XML. About 70% also went through a separate model, written for this review, which agreed on every row and missing count, to one unit in a pose's last place. The rest had exact half turns, which have no one right way.
- 200,000 samples with tiny turns, near half turns, and lengths from 10^-200 to 10^300. Every part was within 5 * 10^-10 of a separate slerp, with no jump and no panic.
- Logs with a byte order mark, CRLF, quoted line breaks, look-alike columns, odd sensor names, the same rows twice, a second header, or a row cut short. The largest times, latenesses and gaps, and the lowest rate.
- Outputs through links, pipes and `..`, a full disk, closed streams, a log replaced during a run, an interrupted save, and the stream fed back in as a log.
- 2 million samples from 17 sensors took under 5 s and 313 MB, with or without `--continuous`. A million from 200 sensors took 3 s.

### For the owner to decide
The first two use this log, at 100 Hz. The hip is on time. The turning knee misses the samples from 10 s to `gap` seconds later, and sends them a second after the take ends, oldest first if `order` is 1, or newest first if it's -1.

    awk -v take=3600 -v gap=1200 -v order=1 'BEGIN {
      print "arrival_us,sensor,event_us,w,x,y,z"
      for (i = 0; i <= take * 100; i++) {
        t = i * 10000
        at = i > 1000 && i < 1000 + gap * 100 ? (take + 1) * 1000000 + order * i : t
        printf "%.0f,hip,%.0f,1,0,0,0\n%.0f,knee,%.0f,%f,%f,0,0\n", t, t, at, t, cos(i / 100), sin(i / 100)
      }
    }' > log.csv
    tmp/main log.csv -r 60 -l hip=20ms -l knee=20ms -g 100ms -c | wc

1. **With `--continuous`, a backlog can take minutes and write gigabytes, even if it's sent oldest first.** The ticket asks for about as long as without the flag. NOTES.md has this as an open question, but it and README.md blame newest-first backlogs, and README.md's oldest-first figure of 0.8 s holds only if little of the take comes after the gap. It isn't counted as a bug because rule 4 asks for every one of these rows.

   | Backlog | Without `-c` | With `-c` |
   |-|-|-|
   | 20 minutes of an hour's take, oldest first, as above | 1 s, 72,026 revisions, 38 MB | 32 s, 55 million, 4.8 GB |
   | An hour, newest first (`take=3620 gap=3600 order=-1`) | 2 s, 216,025 revisions, 44 MB | 110 s, 125 million, 11 GB |

2. **Without `--max-gap`, a five-minute backlog writes tens of gigabytes.** With `take=320 gap=300`, and neither `-g` nor `-c`, the run was stopped after 280 s, 225 million rows and 19 GB. With `-g 100ms` it takes 0.1 s. It's the same when the whole backlog arrives in one microsecond, so that nobody could use the revisions in between. NOTES.md names this, but README.md doesn't warn of it.
3. **Late samples from before the stream's first tick never give a pose.** In a 60 s take, let the knee's first 30 s arrive at 31 s, and the rest of both sensors on time. Without `--max-gap`, the stream has only the ticks from 30 s on, though both sensors cover all 60 s. The exit code is 0, and only the summary's times show the loss. NOTES.md names this.
4. **Without `--max-gap`, an unset clock can fill the disk.** One sensor with samples at 0 and at 1800000000000000 asks for 10^11 ticks at 60 Hz. It wrote 266 MB in the 3 s before it was stopped, with no warning. README.md says that any time is believed.
5. **A log that's cut inside its last number is believed.** If `10000,a,10000,0.8,0,0,0.6` is cut to `10000,a,10000,0.8,0,0,0.`, that tick's pose is `1,0,0,0`, which is 74 degrees out, with no warning. The only sign is that the last line has no newline, which CSV allows.
6. **Interrupting a run with `--out` leaves a hidden file.** After SIGINT, the old output was intact, but 370 MB stayed beside it as `.k.csv.5b9a3380a442c2b4.saving~`. Someone who stops one of the runs above won't see what's filling the disk.
