As of 2027-01-05 13:00 (all times are UTC-06:00)
May drive: 0 minutes (0h00m)
Binds first: driving
Best rest: 10h00m off duty, for 8h00m of driving (break limit)

Left under each limit:
  week: 49h30m
  workday: 3h00m
  driving: 0h00m
  break: 2h00m

Rests that would help, counted from now:
  2h00m off duty, for 5h00m of driving (driving limit)
  10h00m off duty, for 8h00m of driving (break limit)

Hours that come back to the week:
  2027-01-12 00:00: 14h30m, making 64h00m
  2027-01-13 00:00: 6h00m, making 70h00m

Violations: none

Possible violations, which depend on unlogged time:
  2027-01-04 15:00 to 2027-01-04 15:30 (0h30m): over the break limit
  2027-01-04 20:00 to 2027-01-04 22:30 (2h30m): over the driving limit
  2027-01-04 22:00 to 2027-01-04 22:30 (0h30m): over the workday limit

Paired rests:
  2h00m from 2027-01-04 15:30, with 8h30m from 2027-01-04 22:30

Gaps, counted as driving:
  2027-01-04 12:00 to 2027-01-04 14:30 (2h30m)
