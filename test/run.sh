#!/bin/sh
# Runs the built program, $PROGRAM, on real files and pipes. It starts in an empty folder.
set -eu

cat > log.csv <<END
arrival_us,sensor,event_us,w,x,y,z
1000,hip,0,1,0,0,0
21000,hip,20000,-0.8,0,0,-0.6
60000,hip,10000,1,0,0,0
END

cat > expected.csv <<END
emitted_us,tick,tick_us,revision,sensor,w,x,y,z
5000,0,0,0,hip,1.000000000,0.000000000,0.000000000,0.000000000
25000,1,10000,0,hip,0.948683298,0.000000000,0.000000000,0.316227766
25000,2,20000,0,hip,0.800000000,0.000000000,0.000000000,0.600000000
60000,1,10000,1,hip,1.000000000,0.000000000,0.000000000,0.000000000
END

"$PROGRAM" log.csv --rate 100 --lateness hip=5ms --out poses.csv
diff expected.csv poses.csv

cat log.csv | "$PROGRAM" - --rate 100 --lateness hip=5ms > piped.csv
diff expected.csv piped.csv

# A clock that counts from 1970, a video rate, and a third of a turn about a diagonal. The expected
# rows were worked out by other means, with exact fractions for the times.
cat > epoch.csv <<END
arrival_us,sensor,event_us,w,x,y,z
1800000000011000,hip,1800000000010000,1,0,0,0
1800000000091000,hip,1800000000090000,-0.5,-0.5,0.5,-0.5
END

cat > expected.csv <<END
emitted_us,tick,tick_us,revision,sensor,w,x,y,z
1800000000095000,53946000001,1800000000033366,0,hip,0.953588280,0.173848010,-0.173848010,0.173848010
1800000000095000,53946000002,1800000000066733,0,hip,0.736690443,0.390421649,-0.390421649,0.390421649
END

"$PROGRAM" epoch.csv --rate 29.97 --lateness hip=5ms --out poses.csv
diff expected.csv poses.csv
