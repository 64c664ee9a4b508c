#!/bin/sh
# Runs the built program on long logs, and checks the stream's rules on every row.
set -eu

# Prints the numbers of ticks and revisions, or fails at the first row that breaks a rule.
check_stream() {
  awk -F, -v rate="$1" -v promise="$2" '
    function broken(rule) { print "line " NR ": " rule ": " $0 > "/dev/stderr"; exit 1 }
    NR == 1 { next }
    $1 < emitted { broken("time went back") }
    $1 < $3 + promise { broken("emitted too early") }
    $3 != int($2 * 1000000 / rate) { broken("wrong tick time") }
    { emitted = $1 }
    $4 > 0 {
      if (!($2 in latest) || $4 != ++latest[$2]) broken("wrong revision number")
      revisions++
    }
    $4 == 0 && (ticks == 0 || $2 != last) {
      if (ticks++ > 0 && $2 != last + 1) broken("a tick was skipped or repeated")
      last = $2
      latest[$2] = 0
    }
    END { print ticks + 0, revisions + 0 }' poses.csv
}

# Fails if a pose jumps from the tick before, either as it comes or among the last rows.
check_curves() {
  awk -F, '
    function check(tick, sensor,    now, before, part, product) {
      if (split(last[tick - 1, sensor], before, " ") < 4) return
      split(last[tick, sensor], now, " ")
      for (part = 1; part <= 4; part++) product += now[part] * before[part]
      if (product < 0) { print sensor " jumps at tick " tick > "/dev/stderr"; exit 1 }
    }
    NR > 1 && $6 != "" { last[$2, $5] = $6 " " $7 " " $8 " " $9; check($2, $5); rows[NR] = $2 "," $5 }
    END { for (row in rows) { split(rows[row], key, ","); check(key[1], key[2]) } }' poses.csv
}

# Seventeen trackers at 100 Hz for five minutes, with every thousandth sample late.
awk 'BEGIN {
  print "arrival_us,sensor,event_us,w,x,y,z"
  for (step = 0; step <= 30000; step++) for (sensor = 0; sensor < 17; sensor++) {
    delay = step % 1000 == 500 + sensor ? 300000 : (step * 7919 + sensor * 104729) % 20000
    angle = step * step / 10000 + sensor
    printf "%d,s%d,%d,%f,%f,0,0\n", step * 10000 + delay, sensor, step * 10000, cos(angle), sin(angle)
  }
}' > rig.csv

promises=$(awk 'BEGIN { for (sensor = 0; sensor < 17; sensor++) print "--lateness s" sensor "=20ms" }')
"$PROGRAM" rig.csv --rate 100 $promises --out poses.csv --timeline timeline.svg
counts=$(check_stream 100 20000)
[ "$counts" = "30001 510" ] || { echo "the rig gave $counts"; exit 1; }
[ "$(wc -c < timeline.svg)" -lt 1000000 ] || { echo "the timeline is too large"; exit 1; }

# Some of those late samples send their tracker the other way around, and flip its later poses.
"$PROGRAM" rig.csv --rate 100 $promises --continuous --out poses.csv
counts=$(check_stream 100 20000)
[ "${counts% *}" = 30001 ] && [ "${counts#* }" -gt 510 ] || { echo "the curves gave $counts"; exit 1; }
check_curves

# Half a million samples that arrive in reverse order, all within their promise.
awk 'BEGIN {
  print "arrival_us,sensor,event_us,w,x,y,z"
  for (step = 500000; step >= 0; step--) printf "%d,arm,%d,1,%d,0,0\n", 500000000 - step, step * 1000, step % 7
}' > reversed.csv

"$PROGRAM" reversed.csv --rate 60 --lateness arm=500s --out poses.csv
counts=$(check_stream 60 500000000)
[ "$counts" = "30001 0" ] || { echo "the reversed log gave $counts"; exit 1; }

# A knee drops out for twenty minutes, and then sends what it missed, oldest first. If each sample
# went over the rest of the gap, this would take many minutes.
awk 'BEGIN {
  print "arrival_us,sensor,event_us,w,x,y,z"
  for (step = 0; step <= 122000; step++) {
    time = step * 10000
    printf "%d,hip,%d,1,0,0,0\n", time, time
    is_missed = step > 1000 && step < 121000
    printf "%d,knee,%d,1,%d,0,0\n", is_missed ? 1215000000 + step : time, time, step % 7
  }
}' > backlog.csv

timeout 60 "$PROGRAM" backlog.csv --rate 60 -l hip=20ms -l knee=20ms --max-gap 100ms --out poses.csv
counts=$(check_stream 60 20000)

# Each of the 71,999 empty rows is filled. The last five are filled once 100 ms of the gap is left,
# and the samples after that revise them 2 + 4 + 5 + 7 + 9 more times.
[ "$counts" = "73201 72026" ] || { echo "the backlog gave $counts"; exit 1; }

# Nor does a sample with --continuous go over the gap, to find the pose that's after it.
timeout 60 "$PROGRAM" backlog.csv -r 60 -l hip=20ms -l knee=20ms -g 100ms --continuous --out poses.csv
counts=$(check_stream 60 20000)
[ "$counts" = "73201 72026" ] || { echo "the backlog's curves gave $counts"; exit 1; }
check_curves
