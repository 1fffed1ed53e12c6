As of 2027-01-04 11:37 (all times are UTC-06:00)
May drive: 180 minutes (3h00m)
Binds first: break
Best rest: 10h00m off duty, for 8h00m of driving (break limit)

Left under each limit:
  week: 64h30m
  workday: 8h23m
  driving: 6h00m
  break: 3h00m

Rests that would help, counted from now:
  0h30m off duty, for 6h00m of driving (driving limit)
  10h00m off duty, for 8h00m of driving (break limit)

Hours that come back to the week:
  2027-01-12 00:00: 5h30m, making 70h00m

Violations: none

Possible violations, which depend on unlogged time: none

Paired rests: none

Gaps, counted as driving: none
