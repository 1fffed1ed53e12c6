As of 2027-01-05 21:00 (all times are UTC-06:00)
May drive: 360 minutes (6h00m)
Binds first: workday
Best rest: 8h00m off duty, for 8h00m of driving (break limit)

Left under each limit:
  week: 49h00m
  workday: 6h00m
  driving: 7h00m
  break: 8h00m

Rests that would help, counted from now:
  8h00m off duty, for 8h00m of driving (break limit)

Hours that come back to the week:
  2027-01-12 00:00: 12h00m, making 61h00m
  2027-01-13 00:00: 9h00m, making 70h00m

Violations: none

Possible violations, which depend on unlogged time: none

Paired rests:
  10h00m from 2027-01-04 00:00, with 2h00m from 2027-01-04 17:00
  2h00m from 2027-01-04 17:00, with 10h00m from 2027-01-05 01:00
  10h00m from 2027-01-05 01:00, with 2h00m from 2027-01-05 19:00

Gaps, counted as driving: none
