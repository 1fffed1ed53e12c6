As of 2027-01-04 07:00 (all times are UTC-06:00)
May drive: 480 minutes (8h00m)
Binds first: break
Best rest: none needed

Left under each limit:
  week: 69h00m
  workday: 13h00m
  driving: 11h00m
  break: 8h00m

Rests that would help, counted from now: none

Hours that come back to the week:
  2027-01-12 00:00: 1h00m, making 70h00m

Violations: none

Possible violations, which depend on unlogged time: none

Paired rests: none

Gaps, counted as driving: none

Load: late
Done: 2027-01-04 16:50
May then drive: 120 minutes (2h00m)
Note: resting at other times, or waiting in the berth, may do better

Due times:
  step 3: ends 2027-01-04 16:50, 0h20m late

Plan:
  2027-01-04 07:00 to 2027-01-04 14:00 (7h00m): driving, step 1
  2027-01-04 14:00 to 2027-01-04 14:20 (0h20m): on_duty, step 2
  2027-01-04 14:20 to 2027-01-04 15:20 (1h00m): driving, step 3
  2027-01-04 15:20 to 2027-01-04 15:50 (0h30m): off_duty, rest
  2027-01-04 15:50 to 2027-01-04 16:50 (1h00m): driving, step 3
