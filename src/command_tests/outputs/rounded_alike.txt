As of 2027-01-11 22:40 (all times are UTC-06:00)
May drive: 0 minutes (0h00m)
Binds first: break
Best rest: 10h00m off duty, for 8h00m of driving (break limit)

Left under each limit:
  week: 0h40m
  workday: 6h00m
  driving: 3h00m
  break: 0h00m

Rests that would help, counted from now:
  1h00m off duty, for 3h00m of driving (driving limit)
  10h00m off duty, for 8h00m of driving (break limit)

Hours that come back to the week:
  2027-01-12 00:00: 8h45m, making 9h25m
  2027-01-13 00:00: 8h45m, making 18h10m
  2027-01-14 00:00: 8h45m, making 26h55m
  2027-01-15 00:00: 8h45m, making 35h40m
  2027-01-16 00:00: 8h45m, making 44h25m
  2027-01-17 00:00: 8h45m, making 53h10m
  2027-01-18 00:00: 8h50m, making 62h00m
  2027-01-19 00:00: 8h00m, making 70h00m

Violations: none

Possible violations, which depend on unlogged time: none

Paired rests: none

Gaps, counted as driving: none
