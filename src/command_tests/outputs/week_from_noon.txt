As of 2027-01-06 11:00 (all times are UTC-06:00)
May drive: 0 minutes (0h00m)
Binds first: week
Best rest: 20h00m off duty, for 11h00m of driving (driving limit)

Left under each limit:
  week: 0h00m
  workday: 9h00m
  driving: 7h00m

Rests that would help, counted from now:
  1h00m off duty, for 5h00m of driving (week limit)
  20h00m off duty, for 11h00m of driving (driving limit)

Hours that come back to the week:
  2027-01-06 12:00: 6h00m, making 5h00m
  2027-01-07 12:00: 13h00m, making 18h00m
  2027-01-08 12:00: 12h00m, making 30h00m

Violations:
  2027-01-06 10:00 to 2027-01-06 11:00 (1h00m): over the week limit

Possible violations, which depend on unlogged time: none

Paired rests: none

Gaps, counted as driving: none
