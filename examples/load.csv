status,minutes,not_before,due
driving,60,,
on_duty,120,2027-01-08T13:00-06:00,
driving,780,,2027-01-09T18:00-06:00
on_duty,60,,
