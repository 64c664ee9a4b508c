#!/bin/sh
# Checks that no output is written over the log. A simulated machine can't redirect the standard
# streams to files, so this runs the built program.
set -eu

printf 'arrival_us,sensor,event_us,w,x,y,z\n1000,hip,0,1,0,0,0\n' > original
cp original log
"$PROGRAM" - --rate 100 --lateness hip=5ms --out log < log || true
cmp original log
