As of 2027-01-04 19:00 (all times are UTC-06:00)
May drive: 60 minutes (1h00m)
Binds first: workday
Best rest: 10h00m off duty, for 8h00m of driving (break limit)

Left under each limit:
  week: 60h00m
  workday: 1h00m
  driving: 2h00m
  break: 4h00m

Rests that would help, counted from now:
  7h00m in the sleeper berth, for 7h00m of driving (driving limit)
  10h00m off duty, for 8h00m of driving (break limit)

Hours that come back to the week:
  2027-01-12 00:00: 10h00m, making 70h00m

Violations: none

Possible violations, which depend on unlogged time: none

Paired rests: none

Gaps, counted as driving:
  2027-01-04 11:00 to 2027-01-04 12:00 (1h00m)

Load: on time
Done: 2027-01-05 14:00
May then drive: 180 minutes (3h00m)

Due times:
  step 3: ends 2027-01-05 14:00, 6h00m to spare

Plan:
  2027-01-04 19:00 to 2027-01-04 20:00 (1h00m): driving, step 1
  2027-01-04 20:00 to 2027-01-05 03:00 (7h00m): sleeper, rest
  2027-01-05 03:00 to 2027-01-05 08:00 (5h00m): driving, step 1
  2027-01-05 08:00 to 2027-01-05 10:00 (2h00m): off_duty, step 2
  2027-01-05 10:00 to 2027-01-05 11:00 (1h00m): off_duty, rest
  2027-01-05 11:00 to 2027-01-05 14:00 (3h00m): driving, step 3
