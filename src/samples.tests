// What the tests of several modules share.
import ./policy { BreakRule, Policy, SplitRule, WeekRule }

pub const us_split = SplitRule {
  sleeper_minutes: 420,
  other_minutes: 120,
  total_minutes: 600,
  prefer: :fewest_violations,
}

// The US limits for carrying property, at a terminal that keeps UTC.
pub const us = Policy {
  driving_minutes: 660,
  workday_minutes: 840,
  reset_minutes: 600,
  utc_offset_minutes: 0,
  week: WeekRule { duty_minutes: 4200, days: 8, restart_minutes: 2040 },
  breaks: BreakRule { after_driving_minutes: 480, minutes: 30, other_work_counts: true },
  split: us_split,
}
