// The library's entry point: all that a dispatcher needs to know, from a policy and a log.
pub module

import ./src/clocks
import ./src/draft
import ./src/duty_log
import ./src/forecast
import ./src/load
import ./src/plan as planning
import ./src/policy
import ./src/replay
import ./src/rest
import ./src/rulebook
import ./src/schedule
import ./src/timeline
import ./src/violation { blames }
import ./src/week

part promises, harms, proofs/hours

// The company's limits.
pub type Policy = policy.Policy
pub type WeekRule = policy.WeekRule
pub type BreakRule = policy.BreakRule
pub type SplitRule = policy.SplitRule
pub type Preference = policy.Preference
pub type Length = policy.Length
pub type Days = policy.Days
pub type MinuteOfDay = policy.MinuteOfDay
pub type Rounding = policy.Rounding

// The driver's log.
pub type DutyLog = duty_log.DutyLog
pub type Entry = duty_log.Entry
pub type Status = duty_log.Status
pub type Minute = duty_log.Minute
pub type LogError = duty_log.LogError

// The parts of a report.
pub type Limit = violation.Limit
pub type Allowance = clocks.Allowance
pub type Violation = violation.Violation
pub type Pair = rest.Pair
pub type Rest = rest.Rest
pub type RestOption = forecast.RestOption
pub type HoursBack = week.HoursBack

// A load, and its plan.
pub type Step = load.Step
pub type Plan = planning.Plan
pub type DueTime = planning.DueTime
pub type Stretch = schedule.Stretch
pub type Purpose = schedule.Purpose
pub type PlanError = planning.PlanError

// For trying out a plan a step at a time. The last two are what its claims count from.
pub type Replay = replay.Replay
pub type Divided = violation.Divided
pub type Timeline = timeline.Timeline
pub type Activity = timeline.Activity

// What came before the log.
pub type Past =
  | unknown  // It's a gap like any other.
  | rested   // The driver had just had a full reset, and had no hours on the week.

// Times are in minutes since the start of 1970 in UTC.
pub data Report {
  now: Int,                              // The end of the log.
  minutes_left: Size,                    // How long the driver may drive from now without stopping.
  binding_limit: Limit,                  // The limit that stops them then.
  allowances: List<Allowance>,           // What each limit would allow by itself.
  violations: List<Violation>,           // They'd stand with all unlogged time in the berth.
  possible_violations: List<Violation>,  // They depend on unlogged time.
  pairs: List<Pair>,
  past: Past,
  gaps: List<Entry>,
  rest_options: List<RestOption>,
  best_rest: RestOption?,
  hours_back: List<HoursBack>,
}

// Whether either list has this minute over this limit.
spec fn Report.shows(self, limit: Limit, minute: Int) -> Bool {
  blames(@violations, limit, minute) or blames(@possible_violations, limit, minute)
}

// The log, after whatever came before it.
spec fn whole_past(rules: Policy, log: DutyLog, past: Past) -> Timeline {
  before_log(rules, log, past).then_all(log.entries)
}

spec fn before_log(rules: Policy, log: DutyLog, past: Past) -> Timeline {
  match past {
    :unknown => timeline.up_to(log.start(), :unlogged, policy.max_minutes)
    :rested => timeline.up_to(log.start(), :off_duty, rules.reset_minutes)
  }
}

pub fn report(rules: Policy, log: DutyLog, past: Past = :unknown) -> Report {
  spec whole = whole_past(rules, log, past)
  spec pairs = replay_log(rules, log, past).whole_pairs()

  claim result.now == log.end() == whole.end()

  // Every limit allows the minutes left, and the one that's named allows no more.
  claim every limit: Limit {
    rulebook.allows(rules, whole, pairs, limit, result.minutes_left)
  }

  claim rulebook.allows_just(rules, whole, pairs, result.binding_limit, result.minutes_left)
  claim every each in result.allowances {
    rulebook.allows_just(rules, whole, pairs, each.limit, each.minutes)
  }

  // Every minute that was driven over a limit is in just one of the lists, and no other is in
  // either.
  claim rulebook.lists_once(rules, whole, pairs, result.violations, result.possible_violations)

  // It's only a possible violation if it wouldn't be over that limit with the gaps in the berth.
  claim if not whole.has_gap() { result.possible_violations.is_empty() }
  claim if whole.has_gap() and result.violations.size + result.possible_violations.size > 0 {
    its_pairs = replay_log(rules, log, past).pairs_in_berth()
    rulebook.tells_apart(rules, whole, its_pairs, result.violations, result.possible_violations)
  }

  // The pairs are rests from the log, which the policy allows to be paired. They're listed without
  // any rest from before the log.
  claim rulebook.is_pairing(rules, whole, pairs)
  claim rest.are_listed(pairs, result.pairs, log.start())

  // Hours come back just when a day's work drops out of the week.
  claim rulebook.gives_back_just(rules, whole, result.hours_back)

  // Every rest that's suggested helps, and the best is one of them that gives the most.
  claim (result.best_rest is none) == result.rest_options.is_empty()
  claim if result.best_rest is some(best) {
    result.rest_options.has(best) and every option in result.rest_options {
      result.minutes_left < option.minutes_left <= best.minutes_left
    }
  }

  // Each is a multiple of the policy's rounding.
  claim every option in result.rest_options { option.minutes % rules.rest_rounding_minutes == 0 }

  driver = replay_log(rules, log, past)
  rest_options = forecast.rest_options(driver)
  violations = driver.divided_violations()
  Report {
    now: driver.now(),
    minutes_left: driver.minutes_left(),
    binding_limit: driver.binding_limit(),
    allowances: driver.allowances(),
    violations: violations.firm,
    possible_violations: violations.possible,
    pairs: driver.pairs(),
    past,
    gaps: log.gaps(),
    best_rest: forecast.most_helpful(rest_options),
    rest_options,
    hours_back: driver.hours_back(),
  }
}

// Plans a load from the end of the log, with as few late minutes as can be, and then done soonest.
pub fn plan(rules: Policy, log: DutyLog, steps: [Step], past: Past = :unknown) -> Plan
    fails PlanError {
  // From the end of the log, it has every step in full and in order, and none too early.
  claim if succeeds {
    schedule.run_between(result.stretches, log.end(), result.done)
  }

  claim if succeeds { draft.carry_out(result.stretches, steps) }

  // It's on time just when no step goes on after it's due.
  claim if succeeds {
    result.is_on_time == not any each in result.stretches { draft.is_late(each, steps) }
  }

  // Each rest that it adds is a multiple of the policy's rounding.
  claim if succeeds {
    draft.rests_are_round(result.stretches, rules.rest_rounding_minutes)
  }

  planning.best(replay_log(rules, log, past), steps)
}

fn replay_log(rules: Policy, log: DutyLog, past: Past) -> Replay {
  claim result.rules() == rules and result.past == whole_past(rules, log, past)
  claim result.start == log.start() and result.past.end() == log.end()

  first = at_start(rules, log.start(), past)
  proof ends_with_the_log(first.past, log, log.entries.size)
  replayed(first, log.entries)
}

fn replayed(first: Replay, entries: [Entry]) -> Replay {
  claim result.rules() == first.rules() and result.past == first.past.then_all(entries)
  claim result.start == first.start

  var driver = copy first
  for entry in entries { driver.add(entry.status, entry.minutes()) }
  driver
}

fn at_start(rules: Policy, start: Minute, past: Past) -> Replay {
  match past {
    :unknown => Replay.with_unknown_past(rules, start)
    :rested => Replay.rested(rules, start)
  }
}
