As of 2027-01-04 19:00 (all times are UTC-06:00)
May drive: 0 minutes (0h00m)
Binds first: driving
Best rest: 10h00m off duty, for 8h00m of driving (break limit)

Left under each limit:
  week: 57h00m
  workday: 1h00m
  driving: 0h00m
  break: 0h00m

Rests that would help, counted from now:
  10h00m off duty, for 8h00m of driving (break limit)

Hours that come back to the week:
  2027-01-12 00:00: 13h00m, making 70h00m

Violations:
  2027-01-04 18:00 to 2027-01-04 19:00 (1h00m): over the driving limit

Possible violations, which depend on unlogged time:
  2027-01-04 14:00 to 2027-01-04 19:00 (5h00m): over the break limit
  2027-01-04 17:00 to 2027-01-04 18:00 (1h00m): over the driving limit

Paired rests: none

Gaps, counted as driving:
  2027-01-04 11:00 to 2027-01-04 12:00 (1h00m)
