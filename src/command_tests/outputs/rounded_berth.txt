As of 2027-01-04 21:59 (all times are UTC-06:00)
May drive: 0 minutes (0h00m)
Binds first: workday
Best rest: 9h15m off duty, for 8h00m of driving (break limit)

Left under each limit:
  week: 58h00m
  workday: 0h00m
  driving: 0h00m
  break: 8h00m

Rests that would help, counted from now:
  6h15m in the sleeper berth, for 4h00m of driving (driving limit)
  9h15m off duty, for 8h00m of driving (break limit)

Hours that come back to the week:
  2027-01-12 00:00: 12h00m, making 70h00m

Violations:
  2027-01-04 20:00 to 2027-01-04 21:07 (1h07m): over the workday limit

Possible violations, which depend on unlogged time: none

Paired rests: none

Gaps, counted as driving: none
