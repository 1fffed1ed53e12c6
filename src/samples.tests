// What the tests of several modules share.
import ./duty_log { Status }
import ./policy { BreakRule, Policy, SplitRule, WeekRule }
import ./replay { Replay }
import ./violation { Limit, Violation }

pub const us_split = SplitRule {
  sleeper_minutes: 420,
  other_minutes: 120,
  total_minutes: 600,
  prefer: :fewest_violations,
}

// The US limits for carrying property, at a terminal that keeps UTC.
pub const us = Policy {
  driving_minutes: 660,
  workday_minutes: 840,
  reset_minutes: 600,
  utc_offset_minutes: 0,
  week: WeekRule { duty_minutes: 4200, days: 8, restart_minutes: 2040 },
  breaks: BreakRule { after_driving_minutes: 480, minutes: 30, other_work_counts: true },
  split: us_split,
}

pub const us_in_quarters = Policy { ..us, rest_rounding_minutes: 15 }

pub fn in_minutes(length: Duration) -> Int { length.seconds() / 60 }

// Replays the log for a driver who is rested at minute 0, which is a midnight.
pub fn replayed(rules: Policy, log: [(Status, Duration)]) -> Replay {
  var driver = Replay.rested(rules, 0)
  for (status, length) in log { driver.add(status, in_minutes(length)) }
  driver
}

pub fn left(driver: Replay) -> (Duration, Limit) {
  (1m * driver.minutes_left(), driver.binding_limit())
}

pub fn over(limit: Limit, start: Duration, end: Duration) -> Violation {
  Violation { limit, start: in_minutes(start), end: in_minutes(end) }
}
