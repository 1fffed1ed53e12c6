As of 2027-01-04 13:30 (all times are UTC-06:00)
May drive: 330 minutes (5h30m)
Binds first: driving
Best rest: 10h00m off duty, for 8h00m of driving (break limit)

Left under each limit:
  week: 63h30m
  workday: 6h30m
  driving: 5h30m
  break: 6h30m

Rests that would help, counted from now:
  10h00m off duty, for 8h00m of driving (break limit)

Hours that come back to the week:
  2027-01-12 00:00: 6h30m, making 70h00m

Violations: none

Possible violations, which depend on unlogged time: none

Paired rests: none

Gaps, counted as driving:
  2027-01-04 12:00 to 2027-01-04 13:30 (1h30m)

Load: late
Done: 2027-01-05 06:30
May then drive: 480 minutes (8h00m)
Note: resting at other times, or waiting in the berth, may do better

Due times:
  step 1: ends 2027-01-05 05:30, 9h30m late

Plan:
  2027-01-04 13:30 to 2027-01-04 19:00 (5h30m): driving, step 1
  2027-01-04 19:00 to 2027-01-05 05:00 (10h00m): off_duty, rest
  2027-01-05 05:00 to 2027-01-05 05:30 (0h30m): driving, step 1
  2027-01-05 05:30 to 2027-01-05 06:30 (1h00m): on_duty, step 2
