// What each limit means, counted afresh from a driver's whole past. Only claims use this.
import ./policy { BreakRule }
import ./timeline { Activity, Timeline }

pub spec fn left_until_break(rule: BreakRule, past: Timeline) -> Int {
  last_break = past.end_of_last(break_activity(rule), rule.minutes)
  rule.after_driving_minutes - past.total(:driving, last_break)
}

pub spec fn break_activity(rule: BreakRule) -> Activity {
  if rule.other_work_counts { :not_driving } else { :rest }
}
