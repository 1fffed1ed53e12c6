#!/bin/sh
# Runs the built program, $PROGRAM, on a very long log and on the longest entry that can be written.
set -eu

here=$(dirname "$0")
policy=$here/../examples/policy.json

# A century of split rests with no reset, so that every rest could pair with the one on either side.
awk -v first=2000 -v last=2099 -f "$here/split_rests.awk" > century.csv
"$PROGRAM" "$policy" century.csv --starts-rested > out
grep -qx 'May drive: 420 minutes (7h00m)' out
grep -qx 'Violations: none' out
test "$(grep -c ', with ' out)" = $((36525 * 2 - 1))

# Each day now has 12 hours of driving and a hole of an hour, so both lists are very long.
sed -e 's/T04:00Z,\(.*\)T12:00Z,sleeper/T05:00Z,\1T12:00Z,driving/' \
  -e 's/T16:00Z,driving/T13:00Z,driving/' -e 's/T16:00Z,/T13:00Z,/' century.csv > holes.csv
"$PROGRAM" "$policy" holes.csv --starts-rested > out
sed -n '/^Violations/,/^Possible/p' out > firm
sed -n '/^Possible/,/^Paired/p' out > possible
test "$(grep -c '(1h00m): over the driving limit' firm)" = 36525
test "$(grep -c '(1h00m): over the driving limit' possible)" = 36525
test "$(grep -c '(5h00m): over the break limit' possible)" = 36525
test "$(grep -c 'over the break limit' firm)" = 0

printf 'start,end,status\n0001-01-01T00:00Z,9998-01-01T00:00Z,driving\n' > forever.csv
sed 's/"days": 8/"days": 366/' "$policy" > yearly.json
"$PROGRAM" yearly.json forever.csv > out
grep -qx 'May drive: 0 minutes (0h00m)' out

# Each limit is broken throughout, and at first that depends on the time before the log.
test "$(sed -n '/^Violations/,/^Possible/p' out | grep -c ': over the ')" = 4
test "$(sed -n '/^Possible/,/^Paired/p' out | grep -c ': over the ')" = 4
