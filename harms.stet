// What must never happen to a driver. These are worded on the log's own entries, and not by
// rulebook.stet, so they'd expose a slip that the rulebook shared with the code.
part of hours

// Nobody is blamed for a minute that they didn't log as driving.
pub proof fn only_driving_is_blamed(
  rules: Policy,
  past: Past,
  log: DutyLog,
  limit: Limit,
  minute: Minute,
) {
  claim if report(rules, log, past) returns found and found.shows(limit, minute) {
    any entry in log.entries {
      entry.status == :driving and entry.start <= minute < entry.end
    }
  } by {
    splits = rulebook.splits_at(minute, replay_log(rules, log, past).whole_pairs(), none)
    drove_in_an_entry(rules, past, log, log.entries.size, splits, limit, minute)
  }
}

// No gap is long enough to renew a limit. It and the minutes left have to fit in each one together.
pub proof fn a_gap_is_never_rest(rules: Policy, past: Past, log: DutyLog, gap: Entry) {
  require log.entries.last() == gap and gap.status == :unlogged

  claim if report(rules, log, past) returns found and found.minutes_left > 0 {
    may_drive(rules, gap.end - gap.start + found.minutes_left, stop: 0)
  } by {
    minutes_left = report(rules, log, past).minutes_left
    pairs = replay_log(rules, log, past).whole_pairs()
    before = before_log(rules, log, past).then_all(log.entries[..log.entries.size - 1])
    last_drive_counts(
      rules,
      before,
      :unlogged,
      gap.minutes(),
      whole_past(rules, log, past),
      pairs,
      minutes_left,
    )
  }
}

// A rest doesn't renew a limit that needs a longer one.
pub proof fn a_short_rest_renews_nothing(
  rules: Policy,
  past: Past,
  log: DutyLog,
  drive: Entry,
  stop: Entry,
) {
  require log.entries.size >= 2
    and log.entries[log.entries.size - 2] == drive
    and log.entries.last() == stop
  require drive.status is :driving | :unlogged, stop.status is :off_duty | :sleeper

  claim if report(rules, log, past) returns found and found.minutes_left > 0 {
    may_drive(rules, drive.end - drive.start + found.minutes_left, stop.end - stop.start)
  } by {
    minutes_left = report(rules, log, past).minutes_left
    pairs = replay_log(rules, log, past).whole_pairs()
    before = before_log(rules, log, past).then_all(log.entries[..log.entries.size - 2])
    last_drive_counts(
      rules,
      before,
      drive.status,
      drive.minutes(),
      whole_past(rules, log, past),
      pairs,
      minutes_left,
    )
  }
}

// Whether this much driving, with one stop in it, fits each limit that the stop is too short to
// renew. The week's is left out if it's so high that a day's hours could come back on the way.
spec fn may_drive(rules: Policy, minutes: Int, stop: Int) -> Bool {
  is_restart = rules.week.restart_minutes is some(restart) and stop >= restart
  can_outlast_the_week = rules.week.duty_minutes + stop > (rules.week.days - 1) * 1440
  (stop >= rules.reset_minutes or minutes <= min(rules.driving_minutes, rules.workday_minutes))
    and (is_restart or can_outlast_the_week or minutes <= rules.week.duty_minutes)
    and if rules.breaks is some(rule) and stop < rule.minutes {
      minutes <= rule.after_driving_minutes
    }
}
