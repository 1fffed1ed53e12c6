#!/bin/sh
# Runs the built program, $PROGRAM, on the hardest loads that it has to plan, and on one that it
# has to refuse.
set -eu

here=$(dirname "$0")
policy=$here/../examples/policy.json

# Ten years of split rests with no reset, in which the week is always nearly full.
awk -v first=2017 -v last=2026 -f "$here/split_rests.awk" > log.csv

# Plans the steps on standard input.
plan() {
  { echo status,minutes,not_before,due; cat; } > load.csv
  "$PROGRAM" "$policy" log.csv --starts-rested --load load.csv > out
}

# There's time to spare before the long steps near the end, so nearly every plan has to be weighed.
plan << 'END'
on_duty,1,,
driving,699,,
off_duty,520,,
driving,2898,,
sleeper,7,,2027-01-14T00:00Z
driving,2,,
off_duty,4,,
on_duty,1439,,
on_duty,6052,2027-01-12T00:00Z,
driving,1,,
END
grep -qx 'Load: on time' out
grep -qx 'Done: 2027-01-17 08:53' out

# So it does here, and each one then waits for thousands of years.
plan << 'END'
driving,2900,,
driving,700,9997-01-01T00:00-06:00,9997-01-02T00:00-06:00
END
grep -qx 'Load: on time' out
grep -q '^Done: 9997-01-01 ' out

# This is the hardest log and load that a long search for one came up with.
cat > log.csv << 'END'
start,end,status
2027-01-01T00:00-06:00,2027-01-02T22:28-06:00,sleeper
2027-01-02T22:28-06:00,2027-01-02T23:21-06:00,driving
2027-01-02T23:21-06:00,2027-01-03T04:29-06:00,off_duty
2027-01-03T04:29-06:00,2027-01-03T04:30-06:00,off_duty
2027-01-03T04:30-06:00,2027-01-03T05:25-06:00,on_duty
2027-01-03T05:25-06:00,2027-01-03T07:59-06:00,off_duty
2027-01-03T07:59-06:00,2027-01-03T08:55-06:00,on_duty
2027-01-03T08:55-06:00,2027-01-03T16:14-06:00,driving
END
plan << 'END'
driving,793,2027-01-03T16:24-06:00,2027-01-11T12:07-06:00
sleeper,16,,2027-01-15T21:47-06:00
driving,12,,
off_duty,137,2027-01-04T23:25-06:00,2027-01-11T21:40-06:00
driving,1,,
off_duty,1,2027-01-03T16:25-06:00,2027-01-16T14:38-06:00
driving,2792,,
on_duty,5668,2027-01-14T07:35-06:00,
driving,1,,2027-01-11T00:34-06:00
off_duty,12894,2027-01-03T16:31-06:00,2027-01-03T16:42-06:00
END
grep -qx 'Done: 2027-01-28 14:58' out

# It's still planned with its rests rounded, whether or not the setting divides the policy's lengths.
for rounding in 7 15; do
  sed "s/\"week\"/\"rest_rounding_minutes\": $rounding, &/" "$policy" > rounded.json
  "$PROGRAM" rounded.json log.csv --starts-rested --load load.csv > out
  awk -F '[(hm]' -v rounding=$rounding '
    /, rest$/ { rests++; if (($2 * 60 + $3) % rounding) odd++ }
    END { exit odd || !rests }
  ' out
done

# Very many steps are no trouble if they leave no choice.
awk 'BEGIN { for (step = 0; step < 200000; step++) print "on_duty,10000,," }' | plan
test "$(grep -c ': on_duty, step ' out)" = 200000

code=0
echo driving,527040,, | plan 2> err || code=$?
test "$code" = 2
test ! -s out
grep -qx 'hours-left: load: it has too many plans to weigh' err
