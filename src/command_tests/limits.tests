// Policies whose limits aren't the example's.
import server/scenarios
import ../main { Files, expect_output, run_tool }

test "a week of three days that begin at noon gives its hours back at noon" with scenarios {
  policy = """
    \{
      "driving_minutes": 660, "workday_minutes": 840, "reset_minutes": 600,
      "utc_offset_minutes": -360,
      "week": \{ "duty_minutes": 1800, "days": 3, "day_start_minutes": 720 }
    }
    """
  log = """
    start,end,status
    2027-01-04T06:00-06:00,2027-01-04T08:00-06:00,on_duty
    2027-01-04T08:00-06:00,2027-01-04T19:00-06:00,driving
    2027-01-04T19:00-06:00,2027-01-05T06:00-06:00,off_duty
    2027-01-05T06:00-06:00,2027-01-05T08:00-06:00,on_duty
    2027-01-05T08:00-06:00,2027-01-05T19:00-06:00,driving
    2027-01-05T19:00-06:00,2027-01-06T06:00-06:00,off_duty
    2027-01-06T06:00-06:00,2027-01-06T07:00-06:00,on_duty
    2027-01-06T07:00-06:00,2027-01-06T11:00-06:00,driving
    """
  result = run_tool("policy log --starts-rested", Files { policy, log })
  point = """
    Binds first: week
    Hours that come back to the week:
      2027-01-06 12:00: 6h00m, making 5h00m
      2027-01-07 12:00: 13h00m, making 18h00m
      2027-01-08 12:00: 12h00m, making 30h00m
    Violations:
      2027-01-06 10:00 to 2027-01-06 11:00 (1h00m): over the week limit
    """
  expect_output(result, point, whole: "week_from_noon.txt")
}
