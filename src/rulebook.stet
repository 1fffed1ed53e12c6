// What each limit means, counted afresh from a driver's whole past. Only claims use this.
import ./duty_log { minutes_per_day }
import ./policy { BreakRule, Policy, WeekRule }
import ./timeline { Activity, Timeline }

pub spec fn left_until_break(rule: BreakRule, past: Timeline) -> Int {
  last_break = past.end_of_last(break_activity(rule), rule.minutes)
  rule.after_driving_minutes - past.total(:driving, last_break)
}

pub spec fn break_activity(rule: BreakRule) -> Activity {
  if rule.other_work_counts { :not_driving } else { :rest }
}

// What's left of the week that ends at `end`.
pub spec fn left_in_week(rule: WeekRule, past: Timeline, end: Int) -> Int {
  rule.duty_minutes - past.total(:work, week_began(rule, past, end))
}

pub spec fn week_began(rule: WeekRule, past: Timeline, end: Int) -> Int {
  first_day = end - rule.days * minutes_per_day
  restart = rule.restart_minutes else return first_day
  max(first_day, past.end_of_last(:rest, restart))
}

// When the home terminal's day ends, for the day that includes this minute.
pub spec fn end_of_day(rules: Policy, minute: Int) -> Int {
  day_zero = rules.week.day_start_minutes - rules.utc_offset_minutes
  day_zero + ((minute - day_zero).floor_div(minutes_per_day) + 1) * minutes_per_day
}
