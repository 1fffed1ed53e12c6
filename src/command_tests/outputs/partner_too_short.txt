As of 2027-01-05 16:00 (all times are UTC-06:00)
May drive: 240 minutes (4h00m)
Binds first: workday
Best rest: 8h00m off duty, for 8h00m of driving (break limit)

Left under each limit:
  week: 58h00m
  workday: 4h00m
  driving: 8h00m
  break: 8h00m

Rests that would help, counted from now:
  1h00m off duty, for 6h00m of driving (workday limit)
  8h00m off duty, for 8h00m of driving (break limit)

Hours that come back to the week:
  2027-01-12 00:00: 4h00m, making 62h00m
  2027-01-13 00:00: 8h00m, making 70h00m

Violations: none

Possible violations, which depend on unlogged time: none

Paired rests: none

Gaps, counted as driving: none
