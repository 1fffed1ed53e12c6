As of 2027-01-04 17:00 (all times are UTC-06:00)
May drive: 0 minutes (0h00m)
Binds first: break
Best rest: 10h00m off duty, for 8h00m of driving (break limit)

Left under each limit:
  week: 59h00m
  workday: 3h00m
  driving: 2h00m
  break: 0h00m

Rests that would help, counted from now:
  0h30m off duty, for 2h00m of driving (driving limit)
  10h00m off duty, for 8h00m of driving (break limit)

Hours that come back to the week:
  2027-01-12 00:00: 11h00m, making 70h00m

Violations:
  2027-01-04 16:00 to 2027-01-04 17:00 (1h00m): over the break limit

Possible violations, which depend on unlogged time: none

Paired rests: none

Gaps, counted as driving: none
