As of 2027-01-10 00:17 (all times are UTC-06:00)
May drive: 0 minutes (0h00m)
Binds first: week
Best rest: 24h00m off duty, for 8h00m of driving (break limit)

Left under each limit:
  week: 0h00m
  workday: 14h00m
  driving: 11h00m
  break: 8h00m

Rests that would help, counted from now:
  24h00m off duty, for 8h00m of driving (break limit)

Hours that come back to the week:
  2027-01-12 00:00: 12h30m, making 12h30m
  2027-01-13 00:00: 12h30m, making 25h00m
  2027-01-14 00:00: 12h30m, making 37h30m
  2027-01-15 00:00: 12h30m, making 50h00m
  2027-01-16 00:00: 12h30m, making 62h30m
  2027-01-17 00:00: 7h30m, making 70h00m

Violations: none

Possible violations, which depend on unlogged time: none

Paired rests: none

Gaps, counted as driving: none
