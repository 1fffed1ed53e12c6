As of 2027-01-06 01:00 (all times are UTC-06:00)
May drive: 480 minutes (8h00m)
Binds first: break
Best rest: none needed

Left under each limit:
  week: 57h00m
  workday: 14h00m
  driving: 11h00m
  break: 8h00m

Rests that would help, counted from now: none

Hours that come back to the week:
  2027-01-12 00:00: 4h00m, making 61h00m
  2027-01-13 00:00: 9h00m, making 70h00m

Violations: none

Possible violations, which depend on unlogged time: none

Paired rests: none

Gaps, counted as driving: none
