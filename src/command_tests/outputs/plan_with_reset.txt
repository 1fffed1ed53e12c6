As of 2027-01-04 06:00 (all times are UTC-06:00)
May drive: 480 minutes (8h00m)
Binds first: break
Best rest: none needed

Left under each limit:
  week: 70h00m
  workday: 14h00m
  driving: 11h00m
  break: 8h00m

Rests that would help, counted from now: none

Hours that come back to the week: none

Violations: none

Possible violations, which depend on unlogged time: none

Paired rests: none

Gaps, counted as driving: none

Load: on time
Done: 2027-01-05 09:00
May then drive: 360 minutes (6h00m)

Due times:
  step 3: ends 2027-01-05 08:00, 4h00m to spare

Plan:
  2027-01-04 06:00 to 2027-01-04 07:00 (1h00m): driving, step 1
  2027-01-04 07:00 to 2027-01-04 09:00 (2h00m): on_duty, step 2
  2027-01-04 09:00 to 2027-01-04 17:00 (8h00m): driving, step 3
  2027-01-04 17:00 to 2027-01-05 03:00 (10h00m): off_duty, rest
  2027-01-05 03:00 to 2027-01-05 08:00 (5h00m): driving, step 3
  2027-01-05 08:00 to 2027-01-05 09:00 (1h00m): on_duty, step 4
