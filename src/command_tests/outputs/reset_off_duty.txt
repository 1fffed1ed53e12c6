As of 2027-01-05 20:00 (all times are UTC-06:00)
May drive: 0 minutes (0h00m)
Binds first: workday
Best rest: 3h00m off duty, for 8h00m of driving (break limit)

Left under each limit:
  week: 59h00m
  workday: 0h00m
  driving: 6h00m
  break: 8h00m

Rests that would help, counted from now:
  3h00m off duty, for 8h00m of driving (break limit)

Hours that come back to the week:
  2027-01-12 00:00: 4h00m, making 63h00m
  2027-01-13 00:00: 7h00m, making 70h00m

Violations: none

Possible violations, which depend on unlogged time: none

Paired rests: none

Gaps, counted as driving: none
