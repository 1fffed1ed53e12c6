As of 2027-01-04 16:00 (all times are UTC-06:00)
May drive: 240 minutes (4h00m)
Binds first: workday
Best rest: 10h00m off duty, for 8h00m of driving (break limit)

Left under each limit:
  week: 63h00m
  workday: 4h00m
  driving: 4h00m
  break: 4h00m

Rests that would help, counted from now:
  7h00m in the sleeper berth, for 7h00m of driving (driving limit)
  10h00m off duty, for 8h00m of driving (break limit)

Hours that come back to the week:
  2027-01-12 00:00: 7h00m, making 70h00m

Violations: none

Possible violations, which depend on unlogged time: none

Paired rests: none

Gaps, counted as driving: none

Load: late
Done: 2027-01-05 07:00
May then drive: 180 minutes (3h00m)
Note: resting at other times, or waiting in the berth, may do better

Due times:
  step 1: ends 2027-01-05 07:00, 3h00m late

Plan:
  2027-01-04 16:00 to 2027-01-04 23:00 (7h00m): off_duty, waiting
  2027-01-04 23:00 to 2027-01-05 02:00 (3h00m): off_duty, rest
  2027-01-05 02:00 to 2027-01-05 07:00 (5h00m): driving, step 1
