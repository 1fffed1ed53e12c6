// The lemmas behind the claims in hours.stet, promises.stet and harms.stet.
part of hours

// On its way to the end of a longer log, a replay is just what it would be after its beginning.
proof fn passes_through_its_beginning(first: Replay, entries: [Entry], longer: [Entry]) {
  require entries.is_prefix_of(longer)
  require replayed(first, entries) returns _, replayed(first, longer) returns _

  claim replayed.given(first, longer).passes() == longer.size
  claim identical(
    replayed.given(first, longer).after(entries.size).driver,
    replayed(first, entries),
  )
  claim identical(replayed.given(first, longer).after(longer.size).driver, replayed(first, longer))

  prove replayed.given(first, entries).passes() == entries.size
  prove replayed.given(first, longer).passes() == longer.size
  prove every i in 0..entries.size + 1 {
    identical(
      replayed.given(first, longer).after(i).driver,
      replayed.given(first, entries).after(i).driver,
    )
  }
}

proof fn one_more_entry(first: Replay, entries: [Entry], last: Entry, longer: [Entry]) {
  require longer == entries + [last]
  require replayed(first, entries) returns _, replayed(first, longer) returns _

  claim replayed(first, entries).after(last.status, last.minutes()) returns _
  claim identical(
    replayed(first, longer),
    replayed(first, entries).after(last.status, last.minutes()),
  )

  passes_through_its_beginning(first, entries, longer)
}

proof fn stays_cleared(
  first: Replay,
  entries: [Entry],
  drive: Entry,
  longer: [Entry],
  minute: Minute,
) {
  spec driver = replayed(first, entries)

  require drive.status == :driving, (entries + [drive]).is_prefix_of(longer)
  require replayed(first, entries) returns _, replayed(first, longer) returns _
  require driver.minutes_left() returns _
  require 0 <= minute - driver.past.end() < min(drive.minutes(), driver.minutes_left())

  claim replayed(first, longer).has_cleared(minute)

  passes_through_its_beginning(first, entries, longer)
  prove every i in entries.size + 1..longer.size + 1 {
    replayed.given(first, longer).after(i).driver.has_cleared(minute)
  }
}

proof fn log_stays_cleared(
  rules: Policy,
  past: Past,
  log: DutyLog,
  drive: Entry,
  longer: DutyLog,
  minute: Minute,
) {
  spec driver = replay_log(rules, log, past)

  require drive.status == :driving, (log.entries + [drive]).is_prefix_of(longer.entries)
  require replay_log(rules, log, past) returns _, replay_log(rules, longer, past) returns _
  require driver.minutes_left() returns _
  require drive.start <= minute < min(drive.end, drive.start + driver.minutes_left())

  claim replay_log(rules, longer, past).has_cleared(minute)

  prove longer.start() == log.start() and drive.start == log.end()
  first = at_start(rules, log.start(), past)
  prove identical(driver, replayed(first, log.entries))
  prove identical(replay_log(rules, longer, past), replayed(first, longer.entries))
  stays_cleared(first, log.entries, drive, longer.entries, minute)
}

spec fn Report.is_about(self, driver: Replay) -> Bool {
  driver.minutes_left() returns _
    and driver.binding_limit() returns _
    and driver.violations() returns _
    and driver.pairs() returns _
    and forecast.rest_options(driver) returns _
    and @now == driver.past.end()
    and @minutes_left == driver.minutes_left()
    and @binding_limit == driver.binding_limit()
    and driver.divided_violations() returns _
    and @violations == driver.divided_violations().firm
    and @possible_violations == driver.divided_violations().possible
    and @shows_just(driver.violations())
    and @pairs == driver.pairs()
    and @rest_options == forecast.rest_options(driver)
}

spec fn Report.shows_just(self, violations: [Violation]) -> Bool {
  opaque
  every limit: Limit {
    every minute: Int { @shows(limit, minute) == blames(violations, limit, minute) }
  }
}

// Whether these are the reports on the driver before and after the entry.
spec fn are_before_and_after(before: Report, driver: Replay, entry: Entry, after: Report) -> Bool {
  opaque
  before.is_about(driver)
    and driver.after(entry.status, entry.minutes()) returns _
    and after.is_about(driver.after(entry.status, entry.minutes()))
}

proof fn next_report(rules: Policy, past: Past, log: DutyLog, entry: Entry, longer: DutyLog) {
  require longer.entries == log.entries + [entry]
  require report(rules, log, past) returns _, report(rules, longer, past) returns _

  claim replay_log(rules, log, past) returns _
  claim are_before_and_after(
    report(rules, log, past),
    replay_log(rules, log, past),
    entry,
    report(rules, longer, past),
  )

  prove longer.start() == log.start()

  report_is_about_its_replay(rules, log, past)
  report_is_about_its_replay(rules, longer, past)
  one_more_entry(at_start(rules, log.start(), past), log.entries, entry, longer.entries)
  prove identical(
    replay_log(rules, longer, past),
    replay_log(rules, log, past).after(entry.status, entry.minutes()),
  )
}

proof fn report_is_about_its_replay(rules: Policy, log: DutyLog, past: Past) {
  require report(rules, log, past) returns _

  claim replay_log(rules, log, past) returns _
  claim report(rules, log, past).is_about(replay_log(rules, log, past))
}

// Nothing cites the next four by name. Their `about` applies them wherever `next_report` is cited.
proof fn legal_drive_changes_neither_list(
  before: Report,
  driver: Replay,
  drive: Entry,
  after: Report,
) {
  about are_before_and_after(before, driver, drive, after)

  require are_before_and_after(before, driver, drive, after)

  claim if drive.status == :driving and drive.end - drive.start <= before.minutes_left {
    after.violations == before.violations
      and after.possible_violations == before.possible_violations
  } by {
    replay.legal_drive_moves_nothing(driver, drive.minutes())
  }
}

// One minute too many is itself shown over the named limit, unless it tips the choice of pairs.
proof fn extra_minute_is_blamed_or_tips(
  before: Report,
  driver: Replay,
  drive: Entry,
  after: Report,
) {
  about are_before_and_after(before, driver, drive, after)

  require are_before_and_after(before, driver, drive, after)

  claim if drive.status == :driving and drive.end - drive.start == before.minutes_left + 1 {
    after.shows(before.binding_limit, after.now - 1)
      or after.has_tipped_from(before, driver.rules())
  }

  if drive.status == :driving { replay.one_more_minute_is_blamed(driver, drive.minutes()) }
}

// Even if it does tip the choice, some minute is shown over a limit that wasn't before.
proof fn extra_minute_shows_something_new(
  before: Report,
  driver: Replay,
  drive: Entry,
  after: Report,
) {
  about are_before_and_after(before, driver, drive, after)

  require are_before_and_after(before, driver, drive, after)

  claim if drive.status == :driving and drive.end - drive.start == before.minutes_left + 1 {
    after.shows_more_than(before)
  } by {
    replay.one_more_minute_is_not_free(driver, drive.minutes())
  }
}

proof fn rest_gives_what_was_promised(before: Report, driver: Replay, taken: Entry, after: Report) {
  about are_before_and_after(before, driver, taken, after)

  require are_before_and_after(before, driver, taken, after)

  claim after.gives_what_was_promised(before, taken)
}

proof fn ends_with_the_log(before: Timeline, log: DutyLog, count: Int) {
  require before.end() == log.start(), 1 <= count <= log.entries.size

  claim before.then_all(log.entries[..count]).end() == log.entries[count - 1].end

  if count > 1 { ends_with_the_log(before, log, count - 1) }
}

proof fn drove_in_an_entry(
  rules: Policy,
  past: Past,
  log: DutyLog,
  count: Int,
  splits: rulebook.Splits,
  limit: Limit,
  minute: Int,
) {
  spec before = before_log(rules, log, past)

  require 0 <= count <= log.entries.size

  claim if rulebook.drove_over(
    rules,
    before.then_all(log.entries[..count]),
    splits,
    limit,
    minute,
  ) {
    any entry in log.entries {
      entry.status == :driving and entry.start <= minute < entry.end
    }
  }

  if count > 0 {
    ends_with_the_log(before, log, count)
    drove_in_an_entry(rules, past, log, count - 1, splits, limit, minute)
  }
}

proof fn last_drive_counts(
  rules: Policy,
  before: Timeline,
  status: Status,
  driven: Size,
  whole: Timeline,
  pairs: [Pair],
  minutes_left: Size,
) {
  require status is :driving | :unlogged, whole.before_rest() == before.then(status, driven)
  require rulebook.is_pairing(rules, whole, pairs), minutes_left > 0
  require every limit: Limit { rulebook.allows(rules, whole, pairs, limit, minutes_left) }

  claim may_drive(rules, driven + minutes_left, whole.current_run(:rest))

  ahead = whole.then(:driving, minutes_left - 1)
  splits = rulebook.Splits { last_pair: pairs.last() }
  prove not rulebook.is_used_up(rules, ahead, splits, :week)
  prove not rulebook.is_used_up(rules, ahead, splits, :workday)
  prove not rulebook.is_used_up(rules, ahead, splits, :driving)

  if pairs.last() is some(pair) { timeline.rest_ends_no_other(whole, pair.first) }

  timeline.short_rest_renews_nothing(whole, :rest, rules.reset_minutes)
  timeline.rest_adds_no_work(whole, :driving, rulebook.workday_began(rules, ahead, pairs.last()))
  if pairs.last() is some(pair) { timeline.rest_ends_no_other(whole, pair.second) }

  if rules.week.restart_minutes is some(restart) {
    timeline.short_rest_renews_nothing(whole, :rest, restart)
  }

  timeline.rest_adds_no_work(
    whole,
    :work,
    rulebook.week_began(rules.week, ahead, rulebook.end_of_day(rules, ahead.end())),
  )
  if rules.breaks is some(rule) {
    timeline.short_rest_renews_nothing(whole, rulebook.break_activity(rule), rule.minutes)
    timeline.rest_adds_no_work(
      whole,
      :driving,
      ahead.end_of_last(rulebook.break_activity(rule), rule.minutes),
    )
  }
}

proof fn stretches_are_replayed(
  first: Replay,
  entries: [Entry],
  stretches: [Stretch],
  longer: [Entry],
) {
  spec driver = replayed(first, entries)

  require is_logged(stretches, entries, longer)
  require replayed(first, entries) returns _, replayed(first, longer) returns _
  require schedule.after_legal(driver, stretches) is not none

  claim schedule.after_legal(driver, stretches) is some(last)
    and identical(last, replayed(first, longer))

  passes_through_its_beginning(first, entries, longer)
  prove every i in 0..stretches.size + 1 {
    if schedule.after_legal(driver, stretches[..i]) is some(last) {
      identical(last, replayed.given(first, longer).after(entries.size + i).driver)
    }
  }
}

proof fn plan_is_replayed(
  rules: Policy,
  past: Past,
  log: DutyLog,
  stretches: [Stretch],
  longer: DutyLog,
) {
  spec driver = replay_log(rules, log, past)

  require is_logged(stretches, log.entries, longer.entries)
  require replay_log(rules, log, past) returns _, replay_log(rules, longer, past) returns _
  require schedule.after_legal(driver, stretches) is not none

  claim schedule.after_legal(driver, stretches) is some(last)
    and identical(last, replay_log(rules, longer, past))

  prove longer.start() == log.start()
  stretches_are_replayed(at_start(rules, log.start(), past), log.entries, stretches, longer.entries)
}

proof fn planned_driving_is_clear(
  first: Replay,
  stretches: [Stretch],
  driver: Replay,
  after: Report,
) {
  require schedule.after_legal(first, stretches) is some(last) and identical(last, driver)
  require after.is_about(driver)

  claim after.clears(stretches)

  prove every at, each in stretches {
    every limit: Limit {
      every minute in each.start..each.end {
        if each.status == :driving { not after.shows(limit, minute) }
      }
    }
  } by {
    schedule.legal_driving_is_cleared(first, stretches, at, minute)
    replay.cleared_is_not_blamed(driver, minute)
  }
}

proof fn entries_replay_alike(one: Replay, other: Replay, entries: [Entry]) {
  require one.is_like(other), replayed(one, entries) returns _, replayed(other, entries) returns _

  claim replayed(one, entries).is_like(replayed(other, entries))

  prove replayed.given(one, entries).passes() == entries.size
  prove replayed.given(other, entries).passes() == entries.size
  prove every i in 0..entries.size + 1 {
    replayed.given(one, entries)
      .after(i).driver
      .is_like(replayed.given(other, entries).after(i).driver)
  } by {
    if i > 0 {
      replay.go_on_alike(
        replayed.given(one, entries).after(i - 1).driver,
        replayed.given(other, entries).after(i - 1).driver,
        entries[i - 1].status,
        entries[i - 1].minutes(),
      )
    }
  }
}

proof fn logs_replay_alike(rules: Policy, rounded: Policy, past: Past, log: DutyLog) {
  require rounded.is_like(rules)
  require replay_log(rules, log, past) returns _, replay_log(rounded, log, past) returns _

  claim replay_log(rules, log, past).is_like(replay_log(rounded, log, past))

  (one, other) = (at_start(rules, log.start(), past), at_start(rounded, log.start(), past))
  prove one.is_like(other)
  entries_replay_alike(one, other, log.entries)
}
