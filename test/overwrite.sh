#!/bin/sh
# Checks that no output is written over a log or the other output, however each is named. A
# simulated machine can't redirect the standard streams to files, so this runs the built program.
set -eu

printf 'arrival_us,sensor,event_us,w,x,y,z\n1000,hip,0,1,0,0,0\n' > original
posefuse() { "$PROGRAM" --rate 100 --lateness hip=5ms "$@" 2> errors; }

# Each of these has a @ in place of a file's name.
logs='@|- < @|- <> @|/dev/stdin < @'
streams='--out @|>> @|--out /dev/stdout >> @'
timelines='--timeline @'
IFS='|'

failures=0
check() {
  rm -f shared soft hard
  cp original shared
  ln -s shared soft
  ln shared hard
  code=0
  eval "posefuse $2" > /dev/null || code=$?
  if [ $code != "$1" ] || ! cmp -s original shared; then
    echo "exit code $code, and $(wc -c < shared) of $(wc -c < original) bytes: posefuse $2"
    failures=$((failures + 1))
  fi
}

with() { echo "${1%@*}$2${1#*@}"; }

for name in shared ./shared soft hard; do
  for log in $logs; do
    for output in $streams $timelines; do
      check 2 "$(with "$log" shared) $(with "$output" $name)"
    done
  done

  # A log is refused too if it isn't the one that's read.
  for output in '--out @' '--out /dev/stdout >> @' '--out /dev/fd/3 3>> @' $timelines; do
    check 2 "original $(with "$output" $name)"
  done

  for stream in $streams; do
    check 2 "original $(with "$stream" shared) $(with "$timelines" $name)"
  done
done

# Files that are all different are accepted, whether they're new or not.
for log in $logs; do
  for stream in $streams; do
    check 0 "$(with "$log" shared) $(with "$stream" poses) $(with "$timelines" timeline)"
  done
done

# So is a device that has two uses, since nothing is kept there.
check 0 "shared --timeline /dev/null > /dev/null"

# So are standard streams and descriptors that lead to other files.
check 0 "shared --out /dev/stdout > poses"
check 0 "shared --out /dev/stderr"
check 0 "shared --out /dev/fd/3 3> poses"

# Nothing is read from a named pipe, to see whether it's a log.
mkfifo pipe
timeout 20 cat pipe > piped &
check 0 "shared --out pipe"
wait
cmp poses piped

# A piped log may not be in its file until the pipe ends.
for output in --out --timeline; do
  rm -f recorded
  code=0
  (sleep 1; tee recorded < original) | posefuse - $output recorded > printed || code=$?
  [ $code = 2 ] && [ ! -s printed ] && cmp original recorded || { echo "$output took a recording"; exit 1; }
done

[ $failures = 0 ]
