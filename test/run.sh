#!/bin/sh
# Tries the built program, $PROGRAM, on real files. It runs in an empty folder.
set -eu

echo '{"time": "unix", "interval_seconds": 600, "sensors": [{"name": "air", "places": 2}]}' > air.json
printf '1800000000,1.25\n1800000600,1.31800001200,1.45\n' > log
"$PROGRAM" gaps air.json log > out
echo 'air: 1 missing between 2027-01-15T08:00:00 and 2027-01-15T08:20:00' | diff - out
