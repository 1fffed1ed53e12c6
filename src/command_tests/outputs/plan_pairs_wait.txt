As of 2027-01-04 06:00 (all times are UTC-06:00)
May drive: 480 minutes (8h00m)
Binds first: break
Best rest: none needed

Left under each limit:
  week: 70h00m
  workday: 14h00m
  driving: 11h00m
  break: 8h00m

Rests that would help, counted from now: none

Hours that come back to the week: none

Violations: none

Possible violations, which depend on unlogged time: none

Paired rests: none

Gaps, counted as driving: none

Load: late
Done: 2027-01-05 05:00
May then drive: 180 minutes (3h00m)
Note: resting at other times, or waiting in the berth, may do better

Due times:
  step 1: ends 2027-01-04 08:00, 1h00m to spare
  step 3: ends 2027-01-05 04:00, 2h00m late

Plan:
  2027-01-04 06:00 to 2027-01-04 08:00 (2h00m): driving, step 1
  2027-01-04 08:00 to 2027-01-04 11:00 (3h00m): off_duty, waiting
  2027-01-04 11:00 to 2027-01-04 13:00 (2h00m): on_duty, step 2
  2027-01-04 13:00 to 2027-01-04 20:00 (7h00m): driving, step 3
  2027-01-04 20:00 to 2027-01-05 03:00 (7h00m): sleeper, rest
  2027-01-05 03:00 to 2027-01-05 04:00 (1h00m): driving, step 3
  2027-01-05 04:00 to 2027-01-05 05:00 (1h00m): on_duty, step 4
