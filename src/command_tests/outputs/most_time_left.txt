As of 2027-01-05 08:00 (all times are UTC-06:00)
May drive: 480 minutes (8h00m)
Binds first: break
Best rest: none needed

Left under each limit:
  week: 59h00m
  workday: 12h00m
  driving: 9h00m
  break: 8h00m

Rests that would help, counted from now: none

Hours that come back to the week:
  2027-01-12 00:00: 11h00m, making 70h00m

Violations:
  2027-01-04 22:00 to 2027-01-05 00:00 (2h00m): over the workday limit

Possible violations, which depend on unlogged time: none

Paired rests:
  2h00m from 2027-01-04 20:00, with 8h00m from 2027-01-05 00:00

Gaps, counted as driving: none
