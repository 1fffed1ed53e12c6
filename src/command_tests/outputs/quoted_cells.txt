As of 2027-01-04 09:00 (all times are UTC-06:00)
May drive: 360 minutes (6h00m)
Binds first: break
Best rest: 0h30m off duty, for 8h00m of driving (break limit)

Left under each limit:
  week: 67h00m
  workday: 11h00m
  driving: 9h00m
  break: 6h00m

Rests that would help, counted from now:
  0h30m off duty, for 8h00m of driving (break limit)

Hours that come back to the week:
  2027-01-12 00:00: 3h00m, making 70h00m

Violations: none

Possible violations, which depend on unlogged time: none

Paired rests: none

Gaps, counted as driving: none

Load: on time
Done: 2027-01-04 16:30
May then drive: 60 minutes (1h00m)

Due times:
  step 2: ends 2027-01-04 16:30, 0h30m to spare

Plan:
  2027-01-04 09:00 to 2027-01-04 09:30 (0h30m): on_duty, step 1
  2027-01-04 09:30 to 2027-01-04 16:30 (7h00m): driving, step 2
