start,end,status
2027-01-05T20:00-06:00,2027-01-07T06:00-06:00,off_duty
2027-01-07T06:00-06:00,2027-01-07T07:00-06:00,on_duty
2027-01-07T07:00-06:00,2027-01-07T15:15-06:00,driving
2027-01-07T15:15-06:00,2027-01-07T18:15-06:00,off_duty
2027-01-07T18:15-06:00,2027-01-07T20:45-06:00,driving
2027-01-07T20:45-06:00,2027-01-08T03:45-06:00,sleeper
2027-01-08T04:00-06:00,2027-01-08T10:00-06:00,driving
