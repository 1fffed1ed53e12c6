// Which rests are paired, and what that leaves the driver.
import server/scenarios
import ../main { Files, example_policy, expect_output, run_tool }

test "a rest that has to be in the berth says so" with scenarios {
  input = """
    start,end,status
    2027-01-08T00:00Z,2027-01-08T08:00Z,driving
    2027-01-08T08:00Z,2027-01-08T10:00Z,off_duty
    2027-01-08T10:00Z,2027-01-08T12:00Z,driving
    """
  output = run_tool("policy - --starts-rested", input: input).stdout
  expect output.contains("Best rest: 8h00m in the sleeper berth, for 8h00m of driving")
}

test "a night in the berth begins a pair with a rest at the dock" with scenarios {
  log = """
    start,end,status
    2027-01-04T16:00-06:00,2027-01-04T20:00-06:00,driving
    2027-01-04T20:00-06:00,2027-01-05T06:00-06:00,sleeper
    2027-01-05T06:00-06:00,2027-01-05T11:00-06:00,on_duty
    2027-01-05T11:00-06:00,2027-01-05T14:00-06:00,driving
    2027-01-05T14:00-06:00,2027-01-05T17:00-06:00,off_duty
    """
  result = run_tool("policy - --starts-rested", input: log)
  point = """
    May drive: 360 minutes (6h00m)
    Paired rests:
      10h00m from 2027-01-04 20:00, with 3h00m from 2027-01-05 14:00
    """
  expect_output(result, point, whole: "night_begins_pair.txt")
}

test "a reset with seven hours in the berth needs a partner of three" with scenarios {
  log = """
    start,end,status
    2027-01-04T16:00-06:00,2027-01-04T20:00-06:00,driving
    2027-01-04T20:00-06:00,2027-01-05T03:00-06:00,sleeper
    2027-01-05T03:00-06:00,2027-01-05T06:00-06:00,off_duty
    2027-01-05T06:00-06:00,2027-01-05T11:00-06:00,on_duty
    2027-01-05T11:00-06:00,2027-01-05T14:00-06:00,driving
    2027-01-05T14:00-06:00,2027-01-05T16:00-06:00,off_duty
    """
  result = run_tool("policy - --starts-rested", input: log)
  point = """
    May drive: 240 minutes (4h00m)
    Rests that would help, counted from now:
      1h00m off duty, for 6h00m of driving (workday limit)
      8h00m off duty, for 8h00m of driving (break limit)
    Paired rests: none
    """
  expect_output(result, point, whole: "partner_too_short.txt")
}

test "a reset off duty begins no pair with a later sleep" with scenarios {
  log = """
    start,end,status
    2027-01-04T16:00-06:00,2027-01-04T20:00-06:00,driving
    2027-01-04T20:00-06:00,2027-01-05T06:00-06:00,off_duty
    2027-01-05T06:00-06:00,2027-01-05T08:00-06:00,on_duty
    2027-01-05T08:00-06:00,2027-01-05T13:00-06:00,driving
    2027-01-05T13:00-06:00,2027-01-05T20:00-06:00,sleeper
    """
  result = run_tool("policy - --starts-rested", input: log)
  point = """
    May drive: 0 minutes (0h00m)
    Paired rests: none
    """
  expect_output(result, point, whole: "reset_off_duty.txt")
}

test "a reset may open the log, or end one pair and begin the next" with scenarios {
  log = """
    start,end,status
    2027-01-04T00:00-06:00,2027-01-04T10:00-06:00,sleeper
    2027-01-04T10:00-06:00,2027-01-04T13:00-06:00,on_duty
    2027-01-04T13:00-06:00,2027-01-04T17:00-06:00,driving
    2027-01-04T17:00-06:00,2027-01-04T19:00-06:00,off_duty
    2027-01-04T19:00-06:00,2027-01-05T01:00-06:00,driving
    2027-01-05T01:00-06:00,2027-01-05T11:00-06:00,sleeper
    2027-01-05T11:00-06:00,2027-01-05T15:00-06:00,on_duty
    2027-01-05T15:00-06:00,2027-01-05T19:00-06:00,driving
    2027-01-05T19:00-06:00,2027-01-05T21:00-06:00,off_duty
    """
  result = run_tool("policy - --starts-rested", input: log)
  point = """
    Paired rests:
      10h00m from 2027-01-04 00:00, with 2h00m from 2027-01-04 17:00
      2h00m from 2027-01-04 17:00, with 10h00m from 2027-01-05 01:00
      10h00m from 2027-01-05 01:00, with 2h00m from 2027-01-05 19:00
    """
  expect_output(result, point, whole: "chained_pairs.txt")
}

test "two resets are no pair" with scenarios {
  log = """
    start,end,status
    2027-01-04T16:00-06:00,2027-01-04T20:00-06:00,driving
    2027-01-04T20:00-06:00,2027-01-05T06:00-06:00,sleeper
    2027-01-05T06:00-06:00,2027-01-05T08:00-06:00,on_duty
    2027-01-05T08:00-06:00,2027-01-05T15:00-06:00,driving
    2027-01-05T15:00-06:00,2027-01-06T01:00-06:00,sleeper
    """
  result = run_tool("policy - --starts-rested", input: log)
  point = """
    May drive: 480 minutes (8h00m)
    Paired rests: none
    """
  expect_output(result, point, whole: "two_resets.txt")
}

fn policy_preferring(preference: Str) -> Text {
  example_policy.replace("fewest_violations", preference)
}

test "`most_time_left` takes the later partner, though that leaves a violation" with scenarios {
  log = """
    start,end,status
    2027-01-04T06:00-06:00,2027-01-04T12:00-06:00,on_duty
    2027-01-04T12:00-06:00,2027-01-04T17:00-06:00,off_duty
    2027-01-04T17:00-06:00,2027-01-04T20:00-06:00,driving
    2027-01-04T20:00-06:00,2027-01-04T22:00-06:00,off_duty
    2027-01-04T22:00-06:00,2027-01-05T00:00-06:00,driving
    2027-01-05T00:00-06:00,2027-01-05T08:00-06:00,sleeper
    """
  files = Files { policy: policy_preferring("most_time_left"), log }
  result = run_tool("policy log --starts-rested", files)
  point = """
    May drive: 480 minutes (8h00m)
    Violations:
      2027-01-04 22:00 to 2027-01-05 00:00 (2h00m): over the workday limit
    Paired rests:
      2h00m from 2027-01-04 20:00, with 8h00m from 2027-01-05 00:00
    """
  expect_output(result, point, whole: "most_time_left.txt")
}

test "`earliest` takes the first partner, though the second would leave more time" with scenarios {
  log = """
    start,end,status
    2027-01-04T06:00-06:00,2027-01-04T08:00-06:00,driving
    2027-01-04T08:00-06:00,2027-01-04T10:00-06:00,off_duty
    2027-01-04T10:00-06:00,2027-01-04T13:00-06:00,driving
    2027-01-04T13:00-06:00,2027-01-04T15:00-06:00,off_duty
    2027-01-04T15:00-06:00,2027-01-04T16:00-06:00,driving
    2027-01-04T16:00-06:00,2027-01-05T00:00-06:00,sleeper
    """
  files = Files { policy: policy_preferring("earliest"), log }
  result = run_tool("policy log --starts-rested", files)
  point = """
    May drive: 420 minutes (7h00m)
    Paired rests:
      2h00m from 2027-01-04 08:00, with 8h00m from 2027-01-04 16:00
    """
  expect_output(result, point, whole: "earliest.txt")
}
