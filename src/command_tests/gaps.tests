// Unlogged time, and the two lists of violations.
import server/scenarios
import ../main { expect_output, run_tool }

test "the time from the end of the log until now is a gap" with scenarios {
  output = run_tool("policy log --now 2027-01-08T17:00Z").stdout
  expect output.contains("May drive: 45 minutes")
  expect output.ends_with("  2027-01-08 10:00 to 2027-01-08 11:00 (1h00m)\n")
}

test "a log that shows no rest gives hours only if the driver started rested" with scenarios {
  input = "start,end,status\n2027-01-08T12:00Z,2027-01-08T13:00Z,on_duty\n"
  expect run_tool("policy -", input: input).stdout.contains("May drive: 0 minutes")
  rested = run_tool("policy - --starts-rested", input: input).stdout
  expect rested.contains("May drive: 480 minutes") and rested.contains("Best rest: none needed")
  expect rested.ends_with("Gaps, counted as driving: none\n")
}

test "a week that's only full of the time before the log is a possible violation" with scenarios {
  log = """
    start,end,status
    2027-01-04T00:00-06:00,2027-01-04T10:00-06:00,off_duty
    2027-01-04T10:00-06:00,2027-01-04T19:00-06:00,driving
    """
  result = run_tool("policy -", input: log)
  point = """
    Violations:
      2027-01-04 18:00 to 2027-01-04 19:00 (1h00m): over the break limit
    Possible violations, which depend on unlogged time:
      2027-01-04 10:00 to 2027-01-04 19:00 (9h00m): over the week limit
    """
  expect_output(result, point, whole: "unknown_week.txt")
}

test "a stretch that depends partly on a gap is divided between the lists" with scenarios {
  log = """
    start,end,status
    2027-01-04T06:00-06:00,2027-01-04T11:00-06:00,driving
    2027-01-04T12:00-06:00,2027-01-04T19:00-06:00,driving
    """
  result = run_tool("policy - --starts-rested", input: log)
  point = """
    Violations:
      2027-01-04 18:00 to 2027-01-04 19:00 (1h00m): over the driving limit
    Possible violations, which depend on unlogged time:
      2027-01-04 14:00 to 2027-01-04 19:00 (5h00m): over the break limit
      2027-01-04 17:00 to 2027-01-04 18:00 (1h00m): over the driving limit
    Gaps, counted as driving:
      2027-01-04 11:00 to 2027-01-04 12:00 (1h00m)
    """
  expect_output(result, point, whole: "divided_stretch.txt")
}

test "the time before the log may have been the first half of a pair" with scenarios {
  log = """
    start,end,status
    2027-01-04T06:00-06:00,2027-01-04T11:00-06:00,on_duty
    2027-01-04T11:00-06:00,2027-01-04T14:00-06:00,driving
    2027-01-04T14:00-06:00,2027-01-04T17:00-06:00,off_duty
    2027-01-04T17:00-06:00,2027-01-04T21:00-06:00,driving
    """
  result = run_tool("policy -", input: log)
  point = """
    Violations: none
    Possible violations, which depend on unlogged time:
      2027-01-04 11:00 to 2027-01-04 14:00 (3h00m): over the week limit
      2027-01-04 11:00 to 2027-01-04 14:00 (3h00m): over the workday limit
      2027-01-04 11:00 to 2027-01-04 14:00 (3h00m): over the driving limit
      2027-01-04 17:00 to 2027-01-04 21:00 (4h00m): over the week limit
      2027-01-04 17:00 to 2027-01-04 21:00 (4h00m): over the workday limit
      2027-01-04 17:00 to 2027-01-04 21:00 (4h00m): over the driving limit
    """
  expect_output(result, point, whole: "unknown_first_half.txt")
}

test "driving the reported minutes turns no possible violation into a violation" with scenarios {
  log = """
    start,end,status
    2027-01-04T06:00-06:00,2027-01-04T07:00-06:00,on_duty
    2027-01-04T07:00-06:00,2027-01-04T12:00-06:00,driving
    2027-01-04T14:30-06:00,2027-01-04T15:30-06:00,driving
    2027-01-04T15:30-06:00,2027-01-04T17:30-06:00,off_duty
    2027-01-04T17:30-06:00,2027-01-04T22:30-06:00,driving
    2027-01-04T22:30-06:00,2027-01-05T07:00-06:00,sleeper
    2027-01-05T07:00-06:00,2027-01-05T13:00-06:00,driving
    """
  result = run_tool("policy - --starts-rested", input: log)
  point = """
    May drive: 0 minutes (0h00m)
    Violations: none
    Possible violations, which depend on unlogged time:
      2027-01-04 15:00 to 2027-01-04 15:30 (0h30m): over the break limit
      2027-01-04 20:00 to 2027-01-04 22:30 (2h30m): over the driving limit
      2027-01-04 22:00 to 2027-01-04 22:30 (0h30m): over the workday limit
    """
  expect_output(result, point, whole: "legal_drive_after_gap.txt")
}
