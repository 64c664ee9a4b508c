#!/bin/sh
# An arm's base repeats one reading at 100 Hz, and sends ten missed minutes late. That revises no
# pose, so it has to be about as quick as on time, which takes a tenth of a second.
set -eu

# Takes the order in which the backlog is sent.
write_log() {
  awk -v order="$1" 'BEGIN {
    print "arrival_us,sensor,event_us,w,x,y,z"
    for (step = 0; step <= 62000; step++) {
      time = step * 10000
      is_missed = order != "on_time" && step > 1000 && step < 61000
      turn = step
      if (order == "newest_first") turn = 62000 - step
      if (order == "scattered") turn = step * 7919 % 62003
      if (order == "ends_first") turn = step < 31000 ? step : 62000 - step
      printf "%d,base,%d,0.8,0,0,0.6\n", is_missed ? 611000000 + turn : time, time
      if (order == "twice") printf "%d,base,%d,-0.8,0,0,-0.6\n", is_missed ? 611000000 + turn : time, time
    }
  }'
}

# Prints each tick's last row, without its stamp or its revision number.
last_rows() {
  timeout 20 "$PROGRAM" "$@" --rate 60 --lateness base=20ms --out poses.csv 2> summary ||
    { echo "failed or stalled: $*" >&2; exit 1; }
  awk -F, 'NR > 1 { $1 = $4 = ""; last[$2] = $0 } END { for (tick = 0; tick in last; tick++) print last[tick] }' poses.csv
}

write_log on_time > on_time.csv
last_rows on_time.csv > expected

# The backlog fills each of its 35,999 empty rows once, if the longest gap left them empty.
expect_quick() {
  revisions=$1
  shift
  for signs in '' --continuous; do
    last_rows "$@" $signs > rows
    cmp expected rows
    grep -q "^37,201 ticks .* and $revisions revisions$" summary || { echo "$* $signs"; cat summary; exit 1; }
  done
}

for order in oldest_first newest_first scattered ends_first twice; do
  write_log $order > $order.csv
  expect_quick 0 $order.csv
  expect_quick 0 $order.csv --max-gap 1h
  expect_quick 35,999 $order.csv --max-gap 5m
  expect_quick 35,999 $order.csv --max-gap 100ms
done
