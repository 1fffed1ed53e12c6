// What each limit means, counted afresh from a driver's whole past. Only claims use this.
import ./duty_log { minutes_per_day }
import ./policy { BreakRule, Policy, WeekRule }
import ./rest { Pair, Rest }
import ./timeline { Activity, Timeline }
import ./violation { Limit }

// Whether driving the next minute would break the limit, when these rests are paired.
pub spec fn is_used_up(rules: Policy, past: Timeline, pairs: [Pair], limit: Limit) -> Bool {
  match limit {
    :week => left_in_week(rules.week, past, end_of_day(rules, past.end())) <= 0
    :workday => left_in_workday(rules, past, pairs.last()) <= 0
    :driving => left_to_drive(rules, past, pairs.last()) <= 0
    :break_due => rules.breaks is some(rule) and left_until_break(rule, past) <= 0
  }
}

// Whether the limit allows this much more driving, without a stop.
pub spec fn allows(
  rules: Policy,
  past: Timeline,
  pairs: [Pair],
  limit: Limit,
  minutes: Size,
) -> Bool {
  every driven in 0..minutes {
    not is_used_up(rules, past.then(:driving, driven), pairs, limit)
  }
}

pub spec fn allows_just(
  rules: Policy,
  past: Timeline,
  pairs: [Pair],
  limit: Limit,
  minutes: Size,
) -> Bool {
  allows(rules, past, pairs, limit, minutes)
    and is_used_up(rules, past.then(:driving, minutes), pairs, limit)
}

pub spec fn left_until_break(rule: BreakRule, past: Timeline) -> Int {
  last_break = past.end_of_last(break_activity(rule), rule.minutes)
  rule.after_driving_minutes - past.total(:driving, last_break)
}

pub spec fn break_activity(rule: BreakRule) -> Activity {
  if rule.other_work_counts { :not_driving } else { :rest }
}

// What's left of the week that ends at `end`.
pub spec fn left_in_week(rule: WeekRule, past: Timeline, end: Int) -> Int {
  rule.duty_minutes - past.total(:work, week_began(rule, past, end))
}

pub spec fn week_began(rule: WeekRule, past: Timeline, end: Int) -> Int {
  first_day = end - rule.days * minutes_per_day
  restart = rule.restart_minutes else return first_day
  max(first_day, past.end_of_last(:rest, restart))
}

// When the home terminal's day ends, for the day that includes this minute.
pub spec fn end_of_day(rules: Policy, minute: Int) -> Int {
  day_zero = rules.week.day_start_minutes - rules.utc_offset_minutes
  day_zero + ((minute - day_zero).floor_div(minutes_per_day) + 1) * minutes_per_day
}

pub spec fn left_to_drive(rules: Policy, past: Timeline, last_pair: Pair?) -> Int {
  rules.driving_minutes - past.total(:driving, workday_began(rules, past, last_pair))
}

// The workday runs through everything but the second rest of a pair.
pub spec fn left_in_workday(rules: Policy, past: Timeline, last_pair: Pair?) -> Int {
  began = workday_began(rules, past, last_pair)
  left_out = if last_pair is some(pair) and pair.second.start >= began {
    pair.second.minutes
  } else {
    0
  }

  rules.workday_minutes - (past.end() - began - left_out)
}

// A workday begins after a reset, or after the first rest of a pair.
pub spec fn workday_began(rules: Policy, past: Timeline, last_pair: Pair?) -> Int {
  after_reset = past.end_of_last(:rest, rules.reset_minutes)
  pair = last_pair else return after_reset
  max(after_reset, pair.first.start + pair.first.minutes)
}

// Whether these are pairs of rests that the driver took and the policy allows, none of which cross.
pub spec fn is_pairing(rules: Policy, past: Timeline, pairs: [Pair]) -> Bool {
  (every pair in pairs {
    past.has_rest(pair.first)
      and past.has_rest(pair.second)
      and rest.may_pair(rules, pair.first, pair.second)
      and has_no_reset(rules, past, pair.first.start, pair.second.start)
  }) and every at in 1..pairs.size { pairs[at - 1].second.start <= pairs[at].first.start }
}

pub spec fn has_no_reset(rules: Policy, past: Timeline, from: Int, until: Int) -> Bool {
  every taken: Rest {
    if past.has_rest(taken) and from <= taken.start < until { taken.minutes < rules.reset_minutes }
  }
}
