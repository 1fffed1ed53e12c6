// The plan for a load, and the note on one that is late.
import server/scenarios
import ../main { Files, expect_output, hour_on_duty, plan_load, run_tool }

test "a load with 14 hours of driving takes a reset, and is on time" with scenarios {
  log = """
    start,end,status
    2027-01-04T00:00-06:00,2027-01-04T06:00-06:00,off_duty
    """
  load = """
    status,minutes,not_before,due
    driving,60,,
    on_duty,120,,
    driving,780,,2027-01-05T12:00-06:00
    on_duty,60,,
    """
  result = run_tool(plan_load, Files { log, load })
  point = """
    Load: on time
    Plan:
      2027-01-04 06:00 to 2027-01-04 07:00 (1h00m): driving, step 1
      2027-01-04 07:00 to 2027-01-04 09:00 (2h00m): on_duty, step 2
      2027-01-04 09:00 to 2027-01-04 17:00 (8h00m): driving, step 3
      2027-01-04 17:00 to 2027-01-05 03:00 (10h00m): off_duty, rest
      2027-01-05 03:00 to 2027-01-05 08:00 (5h00m): driving, step 3
      2027-01-05 08:00 to 2027-01-05 09:00 (1h00m): on_duty, step 4
    """
  expect_output(result, point, whole: "plan_with_reset.txt")
}

test "a rest that's under way is finished first, and the load is just on time" with scenarios {
  log = """
    start,end,status
    2027-01-04T06:00-06:00,2027-01-04T07:00-06:00,on_duty
    2027-01-04T07:00-06:00,2027-01-04T10:00-06:00,driving
    2027-01-04T10:00-06:00,2027-01-04T19:00-06:00,off_duty
    """
  load = """
    status,minutes,not_before,due
    driving,120,,
    on_duty,120,,
    driving,480,,2027-01-05T08:00-06:00
    """
  result = run_tool(plan_load, Files { log, load })
  point = """
    Load: on time
    Due times:
      step 3: ends 2027-01-05 08:00, 0h00m to spare
    Plan:
      2027-01-04 19:00 to 2027-01-04 20:00 (1h00m): off_duty, rest
      2027-01-04 20:00 to 2027-01-04 22:00 (2h00m): driving, step 1
      2027-01-04 22:00 to 2027-01-05 00:00 (2h00m): on_duty, step 2
      2027-01-05 00:00 to 2027-01-05 08:00 (8h00m): driving, step 3
    """
  expect_output(result, point, whole: "plan_finishes_rest.txt")
}

test "a restart comes before the load, where the week wouldn't last" with scenarios {
  log = """
    start,end,status
    2027-01-04T06:00-06:00,2027-01-04T07:00-06:00,on_duty
    2027-01-04T07:00-06:00,2027-01-04T13:00-06:00,driving
    2027-01-04T13:00-06:00,2027-01-04T13:30-06:00,off_duty
    2027-01-04T13:30-06:00,2027-01-04T18:00-06:00,driving
    2027-01-04T18:00-06:00,2027-01-04T19:00-06:00,on_duty
    2027-01-04T19:00-06:00,2027-01-05T06:00-06:00,off_duty
    2027-01-05T06:00-06:00,2027-01-05T07:00-06:00,on_duty
    2027-01-05T07:00-06:00,2027-01-05T13:00-06:00,driving
    2027-01-05T13:00-06:00,2027-01-05T13:30-06:00,off_duty
    2027-01-05T13:30-06:00,2027-01-05T18:00-06:00,driving
    2027-01-05T18:00-06:00,2027-01-05T19:00-06:00,on_duty
    2027-01-05T19:00-06:00,2027-01-06T06:00-06:00,off_duty
    2027-01-06T06:00-06:00,2027-01-06T07:00-06:00,on_duty
    2027-01-06T07:00-06:00,2027-01-06T13:00-06:00,driving
    2027-01-06T13:00-06:00,2027-01-06T13:30-06:00,off_duty
    2027-01-06T13:30-06:00,2027-01-06T18:00-06:00,driving
    2027-01-06T18:00-06:00,2027-01-06T19:00-06:00,on_duty
    2027-01-06T19:00-06:00,2027-01-07T06:00-06:00,off_duty
    2027-01-07T06:00-06:00,2027-01-07T07:00-06:00,on_duty
    2027-01-07T07:00-06:00,2027-01-07T13:00-06:00,driving
    2027-01-07T13:00-06:00,2027-01-07T13:30-06:00,off_duty
    2027-01-07T13:30-06:00,2027-01-07T18:00-06:00,driving
    2027-01-07T18:00-06:00,2027-01-07T19:00-06:00,on_duty
    2027-01-07T19:00-06:00,2027-01-08T06:00-06:00,off_duty
    """
  load = """
    status,minutes,not_before,due
    on_duty,60,,
    driving,1260,,
    """
  result = run_tool(plan_load, Files { log, load })
  point = """
    Left under each limit:
      week: 20h00m
      workday: 14h00m
      driving: 11h00m
      break: 8h00m
    Plan:
      2027-01-08 06:00 to 2027-01-09 05:00 (23h00m): off_duty, rest
      2027-01-09 05:00 to 2027-01-09 06:00 (1h00m): on_duty, step 1
      2027-01-09 06:00 to 2027-01-09 14:00 (8h00m): driving, step 2
      2027-01-09 14:00 to 2027-01-09 14:30 (0h30m): off_duty, rest
      2027-01-09 14:30 to 2027-01-09 17:30 (3h00m): driving, step 2
      2027-01-09 17:30 to 2027-01-10 03:30 (10h00m): off_duty, rest
      2027-01-10 03:30 to 2027-01-10 11:30 (8h00m): driving, step 2
      2027-01-10 11:30 to 2027-01-10 12:00 (0h30m): off_duty, rest
      2027-01-10 12:00 to 2027-01-10 14:00 (2h00m): driving, step 2
    """
  expect_output(result, point, whole: "plan_with_restart.txt")
}

test "a wait begins a pair, and a late load still exits with 0" with scenarios {
  log = """
    start,end,status
    2027-01-04T00:00-06:00,2027-01-04T06:00-06:00,off_duty
    """
  load = """
    status,minutes,not_before,due
    driving,120,,2027-01-04T09:00-06:00
    on_duty,120,2027-01-04T11:00-06:00,
    driving,480,,2027-01-05T02:00-06:00
    on_duty,60,2027-01-05T00:00-06:00,
    """
  result = run_tool(plan_load, Files { log, load })
  point = """
    Load: late
    Due times:
      step 1: ends 2027-01-04 08:00, 1h00m to spare
      step 3: ends 2027-01-05 04:00, 2h00m late
    Plan:
      2027-01-04 06:00 to 2027-01-04 08:00 (2h00m): driving, step 1
      2027-01-04 08:00 to 2027-01-04 11:00 (3h00m): off_duty, waiting
      2027-01-04 11:00 to 2027-01-04 13:00 (2h00m): on_duty, step 2
      2027-01-04 13:00 to 2027-01-04 20:00 (7h00m): driving, step 3
      2027-01-04 20:00 to 2027-01-05 03:00 (7h00m): sleeper, rest
      2027-01-05 03:00 to 2027-01-05 04:00 (1h00m): driving, step 3
      2027-01-05 04:00 to 2027-01-05 05:00 (1h00m): on_duty, step 4
    """
  expect_output(result, point, whole: "plan_pairs_wait.txt")
}

test "a step that's due comes before finishing a rest" with scenarios {
  log = """
    start,end,status
    2027-01-04T06:00-06:00,2027-01-04T07:00-06:00,on_duty
    2027-01-04T07:00-06:00,2027-01-04T10:00-06:00,driving
    2027-01-04T10:00-06:00,2027-01-04T19:00-06:00,off_duty
    """
  load = """
    status,minutes,not_before,due
    driving,60,,2027-01-04T20:00-06:00
    on_duty,120,,
    driving,480,,
    """
  result = run_tool(plan_load, Files { log, load })
  point = """
    Due times:
      step 1: ends 2027-01-04 20:00, 0h00m to spare
    Plan:
      2027-01-04 19:00 to 2027-01-04 20:00 (1h00m): driving, step 1
      2027-01-04 20:00 to 2027-01-04 22:00 (2h00m): on_duty, step 2
      2027-01-04 22:00 to 2027-01-05 05:00 (7h00m): sleeper, rest
      2027-01-05 05:00 to 2027-01-05 13:00 (8h00m): driving, step 3
    """
  expect_output(result, point, whole: "plan_due_step_first.txt")
}

test "a step of rest is lengthened to end a pair, on a line of its own" with scenarios {
  log = """
    start,end,status
    2027-01-04T06:00-06:00,2027-01-04T07:00-06:00,on_duty
    2027-01-04T07:00-06:00,2027-01-04T11:00-06:00,driving
    2027-01-04T12:00-06:00,2027-01-04T15:00-06:00,off_duty
    2027-01-04T15:00-06:00,2027-01-04T19:00-06:00,driving
    """
  load = """
    status,minutes,not_before,due
    driving,360,,
    off_duty,120,,
    driving,180,,2027-01-05T20:00-06:00
    """
  result = run_tool(plan_load, Files { log, load })
  point = """
    Plan:
      2027-01-04 19:00 to 2027-01-04 20:00 (1h00m): driving, step 1
      2027-01-04 20:00 to 2027-01-05 03:00 (7h00m): sleeper, rest
      2027-01-05 03:00 to 2027-01-05 08:00 (5h00m): driving, step 1
      2027-01-05 08:00 to 2027-01-05 10:00 (2h00m): off_duty, step 2
      2027-01-05 10:00 to 2027-01-05 11:00 (1h00m): off_duty, rest
      2027-01-05 11:00 to 2027-01-05 14:00 (3h00m): driving, step 3
    """
  expect_output(result, point, whole: "plan_lengthens_rest.txt")
}

test "a late plan with a rest after a wait says that another may do better" with scenarios {
  log = """
    start,end,status
    2027-01-04T06:00-06:00,2027-01-04T09:00-06:00,driving
    2027-01-04T09:00-06:00,2027-01-04T12:00-06:00,off_duty
    2027-01-04T12:00-06:00,2027-01-04T16:00-06:00,driving
    """
  load = """
    status,minutes,not_before,due
    driving,300,2027-01-04T23:00-06:00,2027-01-05T04:00-06:00
    """
  result = run_tool(plan_load, Files { log, load })
  point = """
    Load: late
    Note: resting at other times, or waiting in the berth, may do better
    Plan:
      2027-01-04 16:00 to 2027-01-04 23:00 (7h00m): off_duty, waiting
      2027-01-04 23:00 to 2027-01-05 02:00 (3h00m): off_duty, rest
      2027-01-05 02:00 to 2027-01-05 07:00 (5h00m): driving, step 1
    """
  expect_output(result, point, whole: "late_after_wait.txt")
}

test "a late plan with a break just after a stop says that another may do better" with scenarios {
  load = """
    status,minutes,not_before,due
    driving,420,,
    on_duty,20,,
    driving,120,,2027-01-04T16:30-06:00
    """
  result = run_tool(plan_load, Files { log: hour_on_duty, load })
  point = """
    Load: late
    Note: resting at other times, or waiting in the berth, may do better
    Plan:
      2027-01-04 07:00 to 2027-01-04 14:00 (7h00m): driving, step 1
      2027-01-04 14:00 to 2027-01-04 14:20 (0h20m): on_duty, step 2
      2027-01-04 14:20 to 2027-01-04 15:20 (1h00m): driving, step 3
      2027-01-04 15:20 to 2027-01-04 15:50 (0h30m): off_duty, rest
      2027-01-04 15:50 to 2027-01-04 16:50 (1h00m): driving, step 3
    """
  expect_output(result, point, whole: "late_after_stop.txt")
}

test "a late plan with no added rest doesn't say that another may do better" with scenarios {
  load = """
    status,minutes,not_before,due
    on_duty,30,,
    driving,60,,
    driving,300,,2027-01-04T11:00-06:00
    """
  result = run_tool(plan_load, Files { log: hour_on_duty, load })
  expect not result.stdout.contains("Note")
  point = """
    Load: late
    Plan:
      2027-01-04 07:00 to 2027-01-04 07:30 (0h30m): on_duty, step 1
      2027-01-04 07:30 to 2027-01-04 08:30 (1h00m): driving, step 2
      2027-01-04 08:30 to 2027-01-04 13:30 (5h00m): driving, step 3
    """
  expect_output(result, point, whole: "late_without_rest.txt")
}

test "a gap up to --now takes time from the plan, which is then late" with scenarios {
  log = """
    start,end,status
    2027-01-04T06:00-06:00,2027-01-04T07:00-06:00,on_duty
    2027-01-04T07:00-06:00,2027-01-04T11:00-06:00,driving
    2027-01-04T11:00-06:00,2027-01-04T12:00-06:00,off_duty
    """
  load = """
    status,minutes,not_before,due
    driving,360,,2027-01-04T20:00-06:00
    on_duty,60,,
    """
  arguments = "policy log --now 2027-01-04T13:30-06:00 --load - --starts-rested"
  result = run_tool(arguments, Files { log }, input: load)
  point = """
    Gaps, counted as driving:
      2027-01-04 12:00 to 2027-01-04 13:30 (1h30m)
    Load: late
    Plan:
      2027-01-04 13:30 to 2027-01-04 19:00 (5h30m): driving, step 1
      2027-01-04 19:00 to 2027-01-05 05:00 (10h00m): off_duty, rest
      2027-01-05 05:00 to 2027-01-05 05:30 (0h30m): driving, step 1
      2027-01-05 05:30 to 2027-01-05 06:30 (1h00m): on_duty, step 2
    """
  expect_output(result, point, whole: "late_after_gap.txt")
}
