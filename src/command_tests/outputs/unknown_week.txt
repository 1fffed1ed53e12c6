As of 2027-01-04 19:00 (all times are UTC-06:00)
May drive: 0 minutes (0h00m)
Binds first: week
Best rest: 34h00m off duty, for 8h00m of driving (break limit)

Left under each limit:
  week: 0h00m
  workday: 5h00m
  driving: 2h00m
  break: 0h00m

Rests that would help, counted from now:
  34h00m off duty, for 8h00m of driving (break limit)

Hours that come back to the week:
  2027-01-05 00:00: 24h00m, making 0h00m
  2027-01-06 00:00: 24h00m, making 0h00m
  2027-01-07 00:00: 24h00m, making 0h00m
  2027-01-08 00:00: 24h00m, making 0h00m
  2027-01-09 00:00: 24h00m, making 13h00m
  2027-01-10 00:00: 24h00m, making 37h00m
  2027-01-11 00:00: 24h00m, making 61h00m
  2027-01-12 00:00: 9h00m, making 70h00m

Violations:
  2027-01-04 18:00 to 2027-01-04 19:00 (1h00m): over the break limit

Possible violations, which depend on unlogged time:
  2027-01-04 10:00 to 2027-01-04 19:00 (9h00m): over the week limit

Paired rests: none

Gaps, counted as driving:
  all time before the log
