// What a report promises about later ones. Each is proved for every policy and log.
part of hours

// Driving the reported minutes, or fewer, leaves both lists just as they were.
pub proof fn minutes_left_are_legal(
  rules: Policy,
  past: Past,
  log: DutyLog,
  drive: Entry,
  longer: DutyLog,
) {
  require drive.status == :driving and longer.entries == log.entries + [drive]

  claim if report(rules, log, past) returns before
      and report(rules, longer, past) returns after
      and drive.end - drive.start <= before.minutes_left {
    after.violations == before.violations
      and after.possible_violations == before.possible_violations
  } by {
    next_report(rules, past, log, drive, longer)
  }
}

// Those minutes are never in either list, even if the drive goes on, and whatever follows it.
pub proof fn minutes_left_stay_legal(
  rules: Policy,
  past: Past,
  log: DutyLog,
  drive: Entry,
  longer: DutyLog,
  minute: Minute,
) {
  require drive.status == :driving and (log.entries + [drive]).is_prefix_of(longer.entries)
  require drive.start <= minute < drive.end

  claim if report(rules, log, past) returns before
      and report(rules, longer, past) returns after
      and minute < drive.start + before.minutes_left {
    every limit: Limit { not after.shows(limit, minute) }
  } by {
    report_is_about_its_replay(rules, log, past)
    report_is_about_its_replay(rules, longer, past)
    log_stays_cleared(rules, past, log, drive, longer, minute)
    replay.cleared_is_not_blamed(replay_log(rules, longer, past), minute)
  }
}

// One minute more is never free, under any preference. The next report shows a minute over a limit
// that wasn't shown over it before, in one list or the other.
pub proof fn one_more_minute_is_never_free(
  rules: Policy,
  past: Past,
  log: DutyLog,
  drive: Entry,
  longer: DutyLog,
) {
  require drive.status == :driving and longer.entries == log.entries + [drive]

  claim if report(rules, log, past) returns before
      and report(rules, longer, past) returns after
      and drive.end - drive.start == before.minutes_left + 1 {
    after.shows_more_than(before)
  } by {
    next_report(rules, past, log, drive, longer)
  }
}

spec fn Report.shows_more_than(self, before: Report) -> Bool {
  any limit: Limit {
    any minute: Int { @shows(limit, minute) and not before.shows(limit, minute) }
  }
}

// That very minute is shown over the limit that was named, in one list or the other.
pub proof fn one_more_minute_is_a_violation(
  rules: Policy,
  past: Past,
  log: DutyLog,
  drive: Entry,
  longer: DutyLog,
) {
  require drive.status == :driving and longer.entries == log.entries + [drive]

  claim if report(rules, log, past) returns before
      and report(rules, longer, past) returns after
      and drive.end - drive.start == before.minutes_left + 1 {
    after.shows(before.binding_limit, drive.end - 1) or after.has_tipped_from(before, rules)
  } by {
    next_report(rules, past, log, drive, longer)
  }
}

// The one exception: that minute has changed the pairs. See "Choosing among pairings" in NOTES.md.
spec fn Report.has_tipped_from(self, before: Report, rules: Policy) -> Bool {
  rules.split?.prefer == :fewest_violations
    and before.binding_limit is :workday | :driving
    and @pairs != before.pairs
}

// Taking a rest that was suggested gives the minutes that it promised.
pub proof fn suggested_rest_delivers(
  rules: Policy,
  past: Past,
  log: DutyLog,
  taken: Entry,
  longer: DutyLog,
) {
  require longer.entries == log.entries + [taken]

  claim if report(rules, log, past) returns before and report(rules, longer, past) returns after {
    after.gives_what_was_promised(before, taken)
  } by {
    next_report(rules, past, log, taken, longer)
  }
}

spec fn Report.gives_what_was_promised(self, before: Report, taken: Entry) -> Bool {
  every option in before.rest_options {
    if option.status == taken.status and option.minutes == taken.end - taken.start {
      @minutes_left == option.minutes_left and @binding_limit == option.binding_limit
    }
  }
}

// The rounding of rests never changes the minutes left, the pairs, or which minutes are shown over
// which limit. With no unlogged time, both lists are just the same.
pub proof fn rounding_changes_only_rests(rules: Policy, rounded: Policy, past: Past, log: DutyLog) {
  require rounded.is_like(rules)

  claim if report(rules, log, past) returns one and report(rounded, log, past) returns other {
    one.minutes_left == other.minutes_left
      and one.pairs == other.pairs
      and not one.shows_more_than(other)
      and not other.shows_more_than(one)
      and if not whole_past(rules, log, past).has_gap() {
        one.violations == other.violations and one.possible_violations == other.possible_violations
      }
  } by {
    report_is_about_its_replay(rules, log, past)
    report_is_about_its_replay(rounded, log, past)
    logs_replay_alike(rules, rounded, past, log)
    replay.answer_alike(replay_log(rules, log, past), replay_log(rounded, log, past))
  }
}

// If a plan is logged as given, none of its driving is in either list, and the driver ends with the
// minutes that it promised.
pub proof fn logged_plan_delivers(
  rules: Policy,
  past: Past,
  log: DutyLog,
  steps: [Step],
  longer: DutyLog,
) {
  claim if plan(rules, log, steps, past) returns planned
      and is_logged(planned.stretches, log.entries, longer.entries)
      and report(rules, longer, past) returns after {
    after.minutes_left == planned.minutes_left and after.clears(planned.stretches)
  } by {
    planned = plan(rules, log, steps, past)
    report_is_about_its_replay(rules, longer, past)
    plan_is_replayed(rules, past, log, planned.stretches, longer)
    planned_driving_is_clear(
      replay_log(rules, log, past),
      planned.stretches,
      replay_log(rules, longer, past),
      report(rules, longer, past),
    )
  }
}

// Whether `longer` is these entries, and then one for each stretch.
spec fn is_logged(stretches: [Stretch], entries: [Entry], longer: [Entry]) -> Bool {
  entries.is_prefix_of(longer)
    and longer.size == entries.size + stretches.size
    and every at, each in stretches {
      entry = longer[entries.size + at]
      entry.start == each.start and entry.end == each.end and entry.status == each.status
    }
}

spec fn Report.clears(self, stretches: [Stretch]) -> Bool {
  every each in stretches {
    every limit: Limit {
      every minute in each.start..each.end { each.status != :driving or not @shows(limit, minute) }
    }
  }
}
