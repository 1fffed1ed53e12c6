#!/bin/sh
# Runs the built program, $PROGRAM, on the example and on a log that's missing.
set -eu

examples=$(dirname "$0")/../examples

"$PROGRAM" "$examples/policy.json" "$examples/log.csv" > out
diff "$examples/report.txt" out

"$PROGRAM" "$examples/policy.json" "$examples/log.csv" --load "$examples/load.csv" > out
{ cat "$examples/report.txt"; echo; cat "$examples/plan.txt"; } | diff - out

code=0
"$PROGRAM" "$examples/policy.json" missing > out 2> err || code=$?
test "$code" = 2
test ! -s out
grep -q 'no such file or folder' err

"$PROGRAM" --help > out
grep -q usage out
