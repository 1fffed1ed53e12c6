// What each limit means, counted afresh from a driver's whole past. Only claims use this.
import ./duty_log { minutes_per_day }
import ./policy { BreakRule, Policy, WeekRule }
import ./rest { Pair, Rest }
import ./timeline { Activity, Timeline }
import ./violation { Limit, Violation, blames }
import ./week { HoursBack }

part proofs/rulebook

// How the split rests stand at some time: the last pair to have ended, and the first rest of the
// next, if that has been taken.
pub spec data Splits { last_pair: Pair?, first_half: Rest? = none }

// `first_half` is a rest that's waiting for its partner after all of these pairs.
pub spec fn splits_at(minute: Int, pairs: [Pair], first_half: Rest?) -> Splits {
  if pairs.last() is some(pair) and minute < pair.second.start + pair.second.minutes {
    return splits_at(minute, pairs[..pairs.size - 1], pair.first)
  }

  is_taken = first_half is some(half) and half.start + half.minutes <= minute
  Splits { last_pair: pairs.last(), first_half: if is_taken { first_half } else { none } }
}

// Whether driving the next minute would break the limit.
pub spec fn is_used_up(rules: Policy, past: Timeline, splits: Splits, limit: Limit) -> Bool {
  match limit {
    :week => left_in_week(rules.week, past, end_of_day(rules, past.end())) <= 0
    :workday => left_in_workday(rules, past, splits) <= 0
    :driving => left_to_drive(rules, past, splits) <= 0
    :break_due => rules.breaks is some(rule) and left_until_break(rule, past) <= 0
  }
}

// Whether these violations have every minute that was driven over a limit, and no other.
pub spec fn finds_just(
  rules: Policy,
  past: Timeline,
  pairs: [Pair],
  violations: [Violation],
) -> Bool {
  every limit: Limit {
    every minute: Int {
      blames(violations, limit, minute)
        == drove_over(rules, past, splits_at(minute, pairs, none), limit, minute)
    }
  }
}

// Whether each minute that was driven over a limit is in just one of the two lists, under that
// limit, and no other is in either.
pub spec fn lists_once(
  rules: Policy,
  past: Timeline,
  pairs: [Pair],
  firm: [Violation],
  possible: [Violation],
) -> Bool {
  every limit: Limit {
    every minute: Int {
      (is_firm, is_possible) = (blames(firm, limit, minute), blames(possible, limit, minute))
      not (is_firm and is_possible)
        and (is_firm or is_possible)
          == drove_over(rules, past, splits_at(minute, pairs, none), limit, minute)
    }
  }
}

// Whether every firm minute, and no possible one, would be over the same limit had all unlogged
// time been spent in the berth, and the rests then been paired like this.
pub spec fn tells_apart(
  rules: Policy,
  past: Timeline,
  pairs: [Pair],
  firm: [Violation],
  possible: [Violation],
) -> Bool {
  is_pairing(rules, past.in_berth(), pairs) and every limit: Limit {
    every minute: Int {
      if drove_over(rules, past.in_berth(), splits_at(minute, pairs, none), limit, minute) {
        not blames(possible, limit, minute)
      } else {
        not blames(firm, limit, minute)
      }
    }
  }
}

// Whether this minute was logged as driving, and the limit was used up as it began.
pub spec fn drove_over(
  rules: Policy,
  past: Timeline,
  splits: Splits,
  limit: Limit,
  minute: Int,
) -> Bool {
  claim if result { minute < past.end() }

  :goes_on(before, status, minutes) = past else return false
  into = minute - before.end()
  if into < 0 { return drove_over(rules, before, splits, limit, minute) }

  status == :driving
    and into < minutes
    and is_used_up(rules, before.then(:driving, into), splits, limit)
}

// Whether the limit allows this much more driving, without a stop.
pub spec fn allows(
  rules: Policy,
  past: Timeline,
  pairs: [Pair],
  limit: Limit,
  minutes: Size,
) -> Bool {
  splits = Splits { last_pair: pairs.last() }
  every driven in 0..minutes {
    not is_used_up(rules, past.then(:driving, driven), splits, limit)
  }
}

// Whether it allows that much, and not a minute more.
pub spec fn allows_just(
  rules: Policy,
  past: Timeline,
  pairs: [Pair],
  limit: Limit,
  minutes: Size,
) -> Bool {
  allows(rules, past, pairs, limit, minutes)
    and is_used_up(rules, past.then(:driving, minutes), Splits { last_pair: pairs.last() }, limit)
}

pub spec fn left_until_break(rule: BreakRule, past: Timeline) -> Int {
  last_break = past.end_of_last(break_activity(rule), rule.minutes)
  rule.after_driving_minutes - past.total(:driving, last_break)
}

pub spec fn break_activity(rule: BreakRule) -> Activity {
  if rule.other_work_counts { :not_driving } else { :rest }
}

// What's left of the week that ends at `end`.
pub spec fn left_in_week(rule: WeekRule, past: Timeline, end: Int) -> Int {
  rule.duty_minutes - past.total(:work, week_began(rule, past, end))
}

pub spec fn week_began(rule: WeekRule, past: Timeline, end: Int) -> Int {
  first_day = end - rule.days * minutes_per_day
  restart = rule.restart_minutes else return first_day
  max(first_day, past.end_of_last(:rest, restart))
}

// Whether `all` has each end of a day at which the week gains room, and how much.
pub spec fn gives_back_just(rules: Policy, past: Timeline, all: [HoursBack]) -> Bool {
  (every each in all {
    any day in 0..rules.week.days { comes_back(rules, past, day, each) }
  })
    and every day in 0..rules.week.days {
      if left_on(rules, past, day + 1) > left_on(rules, past, day) {
        any each in all { comes_back(rules, past, day, each) }
      }
    }
}

spec fn comes_back(rules: Policy, past: Timeline, day: Int, back: HoursBack) -> Bool {
  (before, after) = (left_on(rules, past, day), left_on(rules, past, day + 1))
  back.at == end_of_day(rules, past.end()) + day * minutes_per_day
    and 0 < back.minutes == after - before
    and back.room == max(after, 0)
}

// What's left of the week that ends on `day`, where today is day 0.
pub spec fn left_on(rules: Policy, past: Timeline, day: Int) -> Int {
  left_in_week(rules.week, past, end_of_day(rules, past.end()) + day * minutes_per_day)
}

// When the home terminal's day ends, for the day that includes this minute.
pub spec fn end_of_day(rules: Policy, minute: Int) -> Int {
  day_zero = rules.week.day_start_minutes - rules.utc_offset_minutes
  day_zero + ((minute - day_zero).floor_div(minutes_per_day) + 1) * minutes_per_day
}

pub spec fn left_to_drive(rules: Policy, past: Timeline, splits: Splits) -> Int {
  rules.driving_minutes - past.total(:driving, workday_began(rules, past, splits.last_pair))
}

// The workday runs through everything but paired rests.
pub spec fn left_in_workday(rules: Policy, past: Timeline, splits: Splits) -> Int {
  began = workday_began(rules, past, splits.last_pair)
  second_half = splits.last_pair?.second
  var used = past.end() - began
  if second_half is some(taken) and taken.start >= began { used -= taken.minutes }
  if splits.first_half is some(taken) and taken.start >= began and second_half != taken {
    used -= taken.minutes
  }

  rules.workday_minutes - used
}

// A workday begins after a reset, or after the first rest of a pair.
pub spec fn workday_began(rules: Policy, past: Timeline, last_pair: Pair?) -> Int {
  after_reset = past.end_of_last(:rest, rules.reset_minutes)
  pair = last_pair else return after_reset
  max(after_reset, pair.first.start + pair.first.minutes)
}

// Whether these are pairs of rests that the driver took and the policy allows, none of which cross.
pub spec fn is_pairing(rules: Policy, past: Timeline, pairs: [Pair]) -> Bool {
  (every pair in pairs {
    past.has_rest(pair.first)
      and past.has_rest(pair.second)
      and rest.may_pair(rules, pair.first, pair.second)
      and has_no_reset(rules, past, pair.first.start + pair.first.minutes, pair.second.start)
  }) and every at in 1..pairs.size { pairs[at - 1].second.start <= pairs[at].first.start }
}

pub spec fn has_no_reset(rules: Policy, past: Timeline, from: Int, until: Int) -> Bool {
  every taken: Rest {
    if past.has_rest(taken) and from <= taken.start < until { taken.minutes < rules.reset_minutes }
  }
}
