Load: on time
Done: 2027-01-09 16:00
May then drive: 105 minutes (1h45m)

Due times:
  step 3: ends 2027-01-09 15:00, 3h00m to spare

Plan:
  2027-01-08 10:00 to 2027-01-08 11:00 (1h00m): driving, step 1
  2027-01-08 11:00 to 2027-01-08 13:00 (2h00m): off_duty, waiting
  2027-01-08 13:00 to 2027-01-08 14:00 (1h00m): off_duty, rest
  2027-01-08 14:00 to 2027-01-08 16:00 (2h00m): on_duty, step 2
  2027-01-08 16:00 to 2027-01-08 19:45 (3h45m): driving, step 3
  2027-01-08 19:45 to 2027-01-09 02:45 (7h00m): sleeper, rest
  2027-01-09 02:45 to 2027-01-09 10:00 (7h15m): driving, step 3
  2027-01-09 10:00 to 2027-01-09 13:00 (3h00m): off_duty, rest
  2027-01-09 13:00 to 2027-01-09 15:00 (2h00m): driving, step 3
  2027-01-09 15:00 to 2027-01-09 16:00 (1h00m): on_duty, step 4
