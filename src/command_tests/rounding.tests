// The policy's `rest_rounding_minutes`, in reports and plans.
import server/scenarios
import ../main { Files, example_policy, expect_output, plan_load, refused, run_tool }

// The example policy, with `rounding` as the JSON for its setting.
fn policy_with_rounding(rounding: Str) -> Text {
  example_policy.replace(`"week"`, `"rest_rounding_minutes": ` + rounding + `, "week"`)
}

test "a rounding that isn't a whole number from 1 to 60 is refused by name" with scenarios {
  (rounding, reason) = each(
    ("0", "must be 1 to 60"),
    ("61", "must be 1 to 60"),
    ("-15", "must be 1 to 60"),
    ("7.5", "must be a whole number"),
    (`"15"`, "must be a whole number"),
    ("null", "is null"),
  )
  log = "start,end,status\n2027-01-04T06:00-06:00,2027-01-04T07:00-06:00,driving\n"
  files = Files { policy: policy_with_rounding(rounding), log }
  result = run_tool("policy log --starts-rested", files)
  expect result == refused("policy: \"rest_rounding_minutes\": {reason}")
}

test "a break and a reset are rounded up from now" with scenarios {
  log = """
    start,end,status
    2027-01-04T06:00-06:00,2027-01-04T06:30-06:00,on_duty
    2027-01-04T06:30-06:00,2027-01-04T11:30-06:00,driving
    2027-01-04T11:30-06:00,2027-01-04T11:37-06:00,off_duty
    """
  files = Files { policy: policy_with_rounding("15"), log }
  result = run_tool("policy log --starts-rested", files)
  point = """
    Rests that would help, counted from now:
      0h30m off duty, for 6h00m of driving (driving limit)
      10h00m off duty, for 8h00m of driving (break limit)
    """
  expect_output(result, point, whole: "rounded_break.txt")
}

test "a rounding of 1 leaves a break and a reset to the minute" with scenarios {
  log = """
    start,end,status
    2027-01-04T06:00-06:00,2027-01-04T06:30-06:00,on_duty
    2027-01-04T06:30-06:00,2027-01-04T11:30-06:00,driving
    2027-01-04T11:30-06:00,2027-01-04T11:37-06:00,off_duty
    """
  files = Files { policy: policy_with_rounding("1"), log }
  result = run_tool("policy log --starts-rested", files)
  point = """
    Rests that would help, counted from now:
      0h23m off duty, for 6h00m of driving (driving limit)
      9h53m off duty, for 8h00m of driving (break limit)
    """
  expect_output(result, point, whole: "rounding_of_one.txt")
}

test "a rest in the berth is rounded up from now" with scenarios {
  log = """
    start,end,status
    2027-01-04T06:00-06:00,2027-01-04T07:00-06:00,on_duty
    2027-01-04T07:00-06:00,2027-01-04T11:00-06:00,driving
    2027-01-04T11:00-06:00,2027-01-04T14:07-06:00,off_duty
    2027-01-04T14:07-06:00,2027-01-04T21:07-06:00,driving
    2027-01-04T21:07-06:00,2027-01-04T21:59-06:00,sleeper
    """
  files = Files { policy: policy_with_rounding("15"), log }
  result = run_tool("policy log --starts-rested", files)
  point = """
    Rests that would help, counted from now:
      6h15m in the sleeper berth, for 4h00m of driving (driving limit)
      9h15m off duty, for 8h00m of driving (break limit)
    """
  expect_output(result, point, whole: "rounded_berth.txt")
}

test "two rests that round to the same length are listed once" with scenarios {
  log = """
    start,end,status
    2027-01-04T06:00-06:00,2027-01-04T14:00-06:00,driving
    2027-01-04T14:00-06:00,2027-01-04T14:45-06:00,on_duty
    2027-01-04T14:45-06:00,2027-01-05T06:00-06:00,off_duty
    2027-01-05T06:00-06:00,2027-01-05T14:00-06:00,driving
    2027-01-05T14:00-06:00,2027-01-05T14:45-06:00,on_duty
    2027-01-05T14:45-06:00,2027-01-06T06:00-06:00,off_duty
    2027-01-06T06:00-06:00,2027-01-06T14:00-06:00,driving
    2027-01-06T14:00-06:00,2027-01-06T14:45-06:00,on_duty
    2027-01-06T14:45-06:00,2027-01-07T06:00-06:00,off_duty
    2027-01-07T06:00-06:00,2027-01-07T14:00-06:00,driving
    2027-01-07T14:00-06:00,2027-01-07T14:45-06:00,on_duty
    2027-01-07T14:45-06:00,2027-01-08T06:00-06:00,off_duty
    2027-01-08T06:00-06:00,2027-01-08T14:00-06:00,driving
    2027-01-08T14:00-06:00,2027-01-08T14:45-06:00,on_duty
    2027-01-08T14:45-06:00,2027-01-09T06:00-06:00,off_duty
    2027-01-09T06:00-06:00,2027-01-09T14:00-06:00,driving
    2027-01-09T14:00-06:00,2027-01-09T14:45-06:00,on_duty
    2027-01-09T14:45-06:00,2027-01-10T06:00-06:00,off_duty
    2027-01-10T06:00-06:00,2027-01-10T14:00-06:00,driving
    2027-01-10T14:00-06:00,2027-01-10T14:50-06:00,on_duty
    2027-01-10T14:50-06:00,2027-01-11T14:40-06:00,off_duty
    2027-01-11T14:40-06:00,2027-01-11T22:40-06:00,driving
    """
  files = Files { policy: policy_with_rounding("60"), log }
  result = run_tool("policy log --starts-rested", files)
  point = """
    Rests that would help, counted from now:
      1h00m off duty, for 3h00m of driving (driving limit)
      10h00m off duty, for 8h00m of driving (break limit)
    """
  expect_output(result, point, whole: "rounded_alike.txt")
}

test "the rest of a restart is rounded" with scenarios {
  log = """
    start,end,status
    2027-01-04T06:00-06:00,2027-01-04T07:00-06:00,on_duty
    2027-01-04T07:00-06:00,2027-01-04T13:00-06:00,driving
    2027-01-04T13:00-06:00,2027-01-04T13:30-06:00,off_duty
    2027-01-04T13:30-06:00,2027-01-04T18:00-06:00,driving
    2027-01-04T18:00-06:00,2027-01-04T19:00-06:00,on_duty
    2027-01-04T19:00-06:00,2027-01-05T06:00-06:00,off_duty
    2027-01-05T06:00-06:00,2027-01-05T07:00-06:00,on_duty
    2027-01-05T07:00-06:00,2027-01-05T13:00-06:00,driving
    2027-01-05T13:00-06:00,2027-01-05T13:30-06:00,off_duty
    2027-01-05T13:30-06:00,2027-01-05T18:00-06:00,driving
    2027-01-05T18:00-06:00,2027-01-05T19:00-06:00,on_duty
    2027-01-05T19:00-06:00,2027-01-06T06:00-06:00,off_duty
    2027-01-06T06:00-06:00,2027-01-06T07:00-06:00,on_duty
    2027-01-06T07:00-06:00,2027-01-06T13:00-06:00,driving
    2027-01-06T13:00-06:00,2027-01-06T13:30-06:00,off_duty
    2027-01-06T13:30-06:00,2027-01-06T18:00-06:00,driving
    2027-01-06T18:00-06:00,2027-01-06T19:00-06:00,on_duty
    2027-01-06T19:00-06:00,2027-01-07T06:00-06:00,off_duty
    2027-01-07T06:00-06:00,2027-01-07T07:00-06:00,on_duty
    2027-01-07T07:00-06:00,2027-01-07T13:00-06:00,driving
    2027-01-07T13:00-06:00,2027-01-07T13:30-06:00,off_duty
    2027-01-07T13:30-06:00,2027-01-07T18:00-06:00,driving
    2027-01-07T18:00-06:00,2027-01-07T19:00-06:00,on_duty
    2027-01-07T19:00-06:00,2027-01-08T06:00-06:00,off_duty
    2027-01-08T06:00-06:00,2027-01-08T07:00-06:00,on_duty
    2027-01-08T07:00-06:00,2027-01-08T13:00-06:00,driving
    2027-01-08T13:00-06:00,2027-01-08T13:30-06:00,off_duty
    2027-01-08T13:30-06:00,2027-01-08T18:00-06:00,driving
    2027-01-08T18:00-06:00,2027-01-08T19:00-06:00,on_duty
    2027-01-08T19:00-06:00,2027-01-09T06:00-06:00,off_duty
    2027-01-09T06:00-06:00,2027-01-09T07:00-06:00,on_duty
    2027-01-09T07:00-06:00,2027-01-09T13:00-06:00,driving
    2027-01-09T13:00-06:00,2027-01-09T13:30-06:00,off_duty
    2027-01-09T13:30-06:00,2027-01-09T14:00-06:00,driving
    2027-01-09T14:00-06:00,2027-01-10T00:17-06:00,off_duty
    """
  files = Files { policy: policy_with_rounding("30"), log }
  result = run_tool("policy log --starts-rested", files)
  point = """
    Rests that would help, counted from now:
      24h00m off duty, for 8h00m of driving (break limit)
    """
  expect_output(result, point, whole: "rounded_restart.txt")
}

test "a plan's rest is rounded though the load is then late, and its wait isn't" with scenarios {
  log = """
    start,end,status
    2027-01-04T06:00-06:00,2027-01-04T06:30-06:00,on_duty
    2027-01-04T06:30-06:00,2027-01-04T14:30-06:00,driving
    2027-01-04T14:30-06:00,2027-01-04T15:00-06:00,off_duty
    2027-01-04T15:00-06:00,2027-01-04T18:00-06:00,driving
    2027-01-04T18:00-06:00,2027-01-04T18:07-06:00,off_duty
    """
  load = """
    status,minutes,not_before,due
    driving,247,,2027-01-05T08:10-06:00
    on_duty,50,2027-01-05T08:50-06:00,
    """
  result = run_tool(plan_load, Files { policy: policy_with_rounding("15"), log, load })
  point = """
    Load: late
    Due times:
      step 1: ends 2027-01-05 08:14, 0h04m late
    Plan:
      2027-01-04 18:07 to 2027-01-05 04:07 (10h00m): off_duty, rest
      2027-01-05 04:07 to 2027-01-05 08:14 (4h07m): driving, step 1
      2027-01-05 08:14 to 2027-01-05 08:50 (0h36m): off_duty, waiting
      2027-01-05 08:50 to 2027-01-05 09:40 (0h50m): on_duty, step 2
    """
  expect_output(result, point, whole: "rounded_plan.txt")
}
