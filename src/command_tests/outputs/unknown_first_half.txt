As of 2027-01-04 21:00 (all times are UTC-06:00)
May drive: 0 minutes (0h00m)
Binds first: week
Best rest: 34h00m off duty, for 8h00m of driving (break limit)

Left under each limit:
  week: 0h00m
  workday: 0h00m
  driving: 0h00m
  break: 4h00m

Rests that would help, counted from now:
  34h00m off duty, for 8h00m of driving (break limit)

Hours that come back to the week:
  2027-01-05 00:00: 24h00m, making 0h00m
  2027-01-06 00:00: 24h00m, making 0h00m
  2027-01-07 00:00: 24h00m, making 0h00m
  2027-01-08 00:00: 24h00m, making 0h00m
  2027-01-09 00:00: 24h00m, making 4h00m
  2027-01-10 00:00: 24h00m, making 28h00m
  2027-01-11 00:00: 24h00m, making 52h00m
  2027-01-12 00:00: 18h00m, making 70h00m

Violations: none

Possible violations, which depend on unlogged time:
  2027-01-04 11:00 to 2027-01-04 14:00 (3h00m): over the week limit
  2027-01-04 11:00 to 2027-01-04 14:00 (3h00m): over the workday limit
  2027-01-04 11:00 to 2027-01-04 14:00 (3h00m): over the driving limit
  2027-01-04 17:00 to 2027-01-04 21:00 (4h00m): over the week limit
  2027-01-04 17:00 to 2027-01-04 21:00 (4h00m): over the workday limit
  2027-01-04 17:00 to 2027-01-04 21:00 (4h00m): over the driving limit

Paired rests: none

Gaps, counted as driving:
  all time before the log
