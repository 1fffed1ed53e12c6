As of 2027-01-04 19:00 (all times are UTC-06:00)
May drive: 60 minutes (1h00m)
Binds first: workday
Best rest: 1h00m off duty, for 8h00m of driving (break limit)

Left under each limit:
  week: 66h00m
  workday: 1h00m
  driving: 8h00m
  break: 8h00m

Rests that would help, counted from now:
  1h00m off duty, for 8h00m of driving (break limit)

Hours that come back to the week:
  2027-01-12 00:00: 4h00m, making 70h00m

Violations: none

Possible violations, which depend on unlogged time: none

Paired rests: none

Gaps, counted as driving: none

Load: on time
Done: 2027-01-05 08:00
May then drive: 0 minutes (0h00m)

Due times:
  step 3: ends 2027-01-05 08:00, 0h00m to spare

Plan:
  2027-01-04 19:00 to 2027-01-04 20:00 (1h00m): off_duty, rest
  2027-01-04 20:00 to 2027-01-04 22:00 (2h00m): driving, step 1
  2027-01-04 22:00 to 2027-01-05 00:00 (2h00m): on_duty, step 2
  2027-01-05 00:00 to 2027-01-05 08:00 (8h00m): driving, step 3
