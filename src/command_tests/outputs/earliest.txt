As of 2027-01-05 00:00 (all times are UTC-06:00)
May drive: 420 minutes (7h00m)
Binds first: driving
Best rest: 2h00m off duty, for 8h00m of driving (break limit)

Left under each limit:
  week: 64h00m
  workday: 8h00m
  driving: 7h00m
  break: 8h00m

Rests that would help, counted from now:
  2h00m off duty, for 8h00m of driving (break limit)

Hours that come back to the week:
  2027-01-12 00:00: 6h00m, making 70h00m

Violations: none

Possible violations, which depend on unlogged time: none

Paired rests:
  2h00m from 2027-01-04 08:00, with 8h00m from 2027-01-04 16:00

Gaps, counted as driving: none
