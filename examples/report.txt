As of 2027-01-08 10:00 (all times are UTC-06:00)
May drive: 105 minutes (1h45m)
Binds first: break
Best rest: 10h00m off duty, for 8h00m of driving (break limit)

Left under each limit:
  week: 52h00m
  workday: 5h15m
  driving: 2h15m
  break: 1h45m

Rests that would help, counted from now:
  0h30m off duty, for 2h15m of driving (driving limit)
  3h00m off duty, for 4h45m of driving (driving limit)
  10h00m off duty, for 8h00m of driving (break limit)

Hours that come back to the week:
  2027-01-15 00:00: 11h45m, making 63h45m
  2027-01-16 00:00: 6h15m, making 70h00m

Violations:
  2027-01-07 15:00 to 2027-01-07 15:15 (0h15m): over the break limit

Possible violations, which depend on unlogged time: none

Paired rests:
  3h00m from 2027-01-07 15:15, with 7h00m from 2027-01-07 20:45

Gaps, counted as driving:
  all time before the log
  2027-01-08 03:45 to 2027-01-08 04:00 (0h15m)
