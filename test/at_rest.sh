#!/bin/sh
# An arm's base repeats one reading at 100 Hz, and sends ten missed minutes late. That revises no
# pose, so it has to be about as quick as on time, which takes a tenth of a second.
set -eu

# Takes the order of the backlog: 1 for oldest first, and 0 for on time.
write_log() {
  awk -v order="$1" 'BEGIN {
    print "arrival_us,sensor,event_us,w,x,y,z"
    for (step = 0; step <= 62000; step++) {
      time = step * 10000
      is_missed = order != 0 && step > 1000 && step < 61000
      printf "%d,base,%d,0.8,0,0,0.6\n", is_missed ? 611000000 + step : time, time
    }
  }'
}

# Prints each tick's last row, without its stamp or its revision number.
last_rows() {
  timeout 20 "$PROGRAM" "$@" --rate 60 --lateness base=20ms --out poses.csv 2> summary ||
    { echo "failed or stalled: $*" >&2; exit 1; }
  awk -F, 'NR > 1 { $1 = $4 = ""; last[$2] = $0 } END { for (tick = 0; tick in last; tick++) print last[tick] }' poses.csv
}

write_log 0 > on_time.csv
last_rows on_time.csv > expected

write_log 1 > late.csv
last_rows late.csv > rows
cmp expected rows
grep -q '^37,*201 ticks .* and 0 revisions$' summary
