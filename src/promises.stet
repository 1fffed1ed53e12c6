// What a report promises about the next one. Each is proved for every policy and log.
part of hours

// Driving the reported minutes, or fewer, leaves the violations as they were.
pub proof fn minutes_left_are_legal(
  rules: Policy,
  past: Past,
  log: DutyLog,
  drive: Entry,
  longer: DutyLog,
) {
  require drive.status == :driving and longer.entries == log.entries + [drive]

  claim if report(rules, log, past) returns before
      and report(rules, longer, past) returns after
      and drive.end - drive.start <= before.minutes_left {
    after.violations == before.violations
  } by {
    one_more_entry(at_start(rules, log.start(), past), log.entries, drive, longer.entries)
    prove longer.start() == log.start()
    legal_for_a_replay(replayed(at_start(rules, log.start(), past), log.entries), drive.minutes())
  }
}

// Taking a rest that was suggested gives the minutes that it promised.
pub proof fn suggested_rest_delivers(
  rules: Policy,
  past: Past,
  log: DutyLog,
  taken: Entry,
  longer: DutyLog,
) {
  require longer.entries == log.entries + [taken]

  claim if report(rules, log, past) returns before and report(rules, longer, past) returns after {
    every option in before.rest_options {
      if option.status == taken.status and option.minutes == taken.end - taken.start {
        after.minutes_left == option.minutes_left and after.binding_limit == option.binding_limit
      }
    }
  } by {
    one_more_entry(at_start(rules, log.start(), past), log.entries, taken, longer.entries)
    first = at_start(rules, log.start(), past)
    driver = replayed(first, log.entries)
    prove longer.start() == log.start()
    prove report(rules, log, past).rest_options == forecast.rest_options(driver)
    prove report(rules, longer, past).minutes_left == replayed(first, longer.entries).minutes_left()
    prove identical(replayed(first, longer.entries), driver.after(taken.status, taken.minutes()))
  }
}
