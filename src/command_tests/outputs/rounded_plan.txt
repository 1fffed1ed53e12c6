As of 2027-01-04 18:07 (all times are UTC-06:00)
May drive: 0 minutes (0h00m)
Binds first: driving
Best rest: 10h00m off duty, for 8h00m of driving (break limit)

Left under each limit:
  week: 58h30m
  workday: 1h53m
  driving: 0h00m
  break: 5h00m

Rests that would help, counted from now:
  10h00m off duty, for 8h00m of driving (break limit)

Hours that come back to the week:
  2027-01-12 00:00: 11h30m, making 70h00m

Violations: none

Possible violations, which depend on unlogged time: none

Paired rests: none

Gaps, counted as driving: none

Load: late
Done: 2027-01-05 09:40
May then drive: 413 minutes (6h53m)
Note: resting at other times, or waiting in the berth, may do better

Due times:
  step 1: ends 2027-01-05 08:14, 0h04m late

Plan:
  2027-01-04 18:07 to 2027-01-05 04:07 (10h00m): off_duty, rest
  2027-01-05 04:07 to 2027-01-05 08:14 (4h07m): driving, step 1
  2027-01-05 08:14 to 2027-01-05 08:50 (0h36m): off_duty, waiting
  2027-01-05 08:50 to 2027-01-05 09:40 (0h50m): on_duty, step 2
