As of 2027-01-08 06:00 (all times are UTC-06:00)
May drive: 480 minutes (8h00m)
Binds first: break
Best rest: none needed

Left under each limit:
  week: 20h00m
  workday: 14h00m
  driving: 11h00m
  break: 8h00m

Rests that would help, counted from now: none

Hours that come back to the week:
  2027-01-12 00:00: 12h30m, making 32h30m
  2027-01-13 00:00: 12h30m, making 45h00m
  2027-01-14 00:00: 12h30m, making 57h30m
  2027-01-15 00:00: 12h30m, making 70h00m

Violations: none

Possible violations, which depend on unlogged time: none

Paired rests: none

Gaps, counted as driving: none

Load: on time
Done: 2027-01-10 14:00
May then drive: 60 minutes (1h00m)

Due times: none

Plan:
  2027-01-08 06:00 to 2027-01-09 05:00 (23h00m): off_duty, rest
  2027-01-09 05:00 to 2027-01-09 06:00 (1h00m): on_duty, step 1
  2027-01-09 06:00 to 2027-01-09 14:00 (8h00m): driving, step 2
  2027-01-09 14:00 to 2027-01-09 14:30 (0h30m): off_duty, rest
  2027-01-09 14:30 to 2027-01-09 17:30 (3h00m): driving, step 2
  2027-01-09 17:30 to 2027-01-10 03:30 (10h00m): off_duty, rest
  2027-01-10 03:30 to 2027-01-10 11:30 (8h00m): driving, step 2
  2027-01-10 11:30 to 2027-01-10 12:00 (0h30m): off_duty, rest
  2027-01-10 12:00 to 2027-01-10 14:00 (2h00m): driving, step 2
