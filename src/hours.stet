// The library's entry point: all that a dispatcher needs to know, from a policy and a log.
import ./duty_log { DutyLog, Entry, Minute }
import ./forecast { RestOption }
import ./policy { Policy }
import ./replay { Allowance, Replay }
import ./rest { Pair }
import ./violation { Limit, Violation }
import ./week { HoursBack }

part promises, proofs/hours

// What came before the log.
pub type Past =
  | unknown  // It's a gap like any other.
  | rested   // The driver had just had a full reset, and had no hours on the week.

// Times are in minutes since the start of 1970 in UTC.
pub data Report {
  now: Int,                     // The end of the log.
  minutes_left: Size,           // How long the driver may drive from now without stopping.
  binding_limit: Limit,         // The limit that stops them then.
  allowances: List<Allowance>,  // What each limit would allow by itself.
  violations: List<Violation>,
  pairs: List<Pair>,
  past: Past,
  gaps: List<Entry>,
  rest_options: List<RestOption>,
  best_rest: RestOption?,
  hours_back: List<HoursBack>,
}

pub fn report(rules: Policy, log: DutyLog, past: Past = :unknown) -> Report {
  spec last = replayed(at_start(rules, log.start(), past), log.entries)

  claim result.minutes_left == last.minutes_left() and result.binding_limit == last.binding_limit()
  claim result.violations == last.violations() and result.pairs == last.pairs()
  claim result.rest_options == forecast.rest_options(last)

  // Every rest that's suggested helps, and the best is one of them that gives the most.
  claim (result.best_rest is none) == result.rest_options.is_empty()
  claim if result.best_rest is some(best) {
    result.rest_options.has(best) and every option in result.rest_options {
      result.minutes_left < option.minutes_left <= best.minutes_left
    }
  }

  driver = replayed(at_start(rules, log.start(), past), log.entries)
  rest_options = forecast.rest_options(driver)
  Report {
    now: driver.now(),
    minutes_left: driver.minutes_left(),
    binding_limit: driver.binding_limit(),
    allowances: driver.allowances(),
    violations: driver.violations(),
    pairs: driver.pairs(),
    past,
    gaps: log.gaps(),
    best_rest: forecast.most_helpful(rest_options),
    rest_options,
    hours_back: driver.hours_back(),
  }
}

fn replayed(first: Replay, entries: [Entry]) -> Replay {
  var driver = copy first
  for entry in entries { driver.add(entry.status, entry.minutes()) }
  driver
}

fn at_start(rules: Policy, start: Minute, past: Past) -> Replay {
  match past {
    :unknown => Replay.with_unknown_past(rules, start)
    :rested => Replay.rested(rules, start)
  }
}
