// Proves that the clocks keep to the rulebook, as work and rests are added to them.
part of clocks

pub spec fn Clocks.pairs(self) -> [Pair] { @day.chosen().pairs.items() }

// Whether the minute is among the next `minutes`, and the week would allow driving it.
pub spec fn Clocks.fits_week_within(self, minutes: Int, minute: Int) -> Bool {
  0 <= minute - @now < minutes and not @week.is_full_after(minute - @now)
}

proof fn chosen_follows(clocks: Clocks) {
  spec left = clocks.day.chosen().left

  claim left.driving
    == rulebook.left_to_drive(clocks.rules, clocks.past, clocks.day.chosen().splits())
  claim left.workday
    == rulebook.left_in_workday(clocks.rules, clocks.past, clocks.day.chosen().splits())
}

proof fn all_run_out_by_the_rulebook(clocks: Clocks) {
  claim every limit: Limit {
    every minutes: Size {
      clocks.is_used_up_by(limit, minutes) == rulebook.is_used_up(
        clocks.rules,
        clocks.past.then(:driving, minutes),
        clocks.day.chosen().splits(),
        limit,
      )
    }
  }
}

// Whether these are just the minutes that the rulebook finds over the week or the break limit.
spec fn is_right_record(others: [Violation], rules: Policy, past: Timeline) -> Bool {
  opaque
  every limit: Limit {
    every minute: Int {
      blames(others, limit, minute) == is_other_violation(rules, past, limit, minute)
    }
  }
}

spec fn is_other_violation(rules: Policy, past: Timeline, limit: Limit, minute: Int) -> Bool {
  limit is :week | :break_due
    and rulebook.drove_over(rules, past, Splits { last_pair: none }, limit, minute)
}

proof fn record_follows_work(before: Clocks, status: Status, minutes: Size, others: [Violation]) {
  spec later = before.past.then(status, minutes)

  require every limit: Limit {
    every minute: Int {
      into = minute - before.now
      is_over =
        limit is :week | :break_due and 0 <= into < minutes and before.is_used_up_by(limit, into)
      blames(others, limit, minute)
        == (blames(before.other_violations.items(), limit, minute)
          or (status == :driving and is_over))
    }
  }

  claim is_right_record(others, before.rules, later)

  prove every limit: Limit {
    every minute: Int {
      blames(others, limit, minute) == is_other_violation(before.rules, later, limit, minute)
    }
  }
}

proof fn ways_follow_work(
  before: Clocks,
  status: Status,
  minutes: Size,
  judged: [Workday],
  ways: [Workday],
) {
  spec drive = Drive { start: before.now, minutes }
  spec later = before.past.then(status, minutes)

  require not status.is_rest, ways.size == judged.size, later.end() <= Int.max_value()
  require every way in judged {
    any earlier in before.day.ways { way.is_ready_for(earlier, status, drive) }
  }

  require every at, way in ways {
    way.is_after_spending(judged[at], minutes, status != :on_duty)
  }

  claim every way in ways { way.follows(before.rules, later) }

  prove every at in 0..ways.size {
    every earlier in before.day.ways {
      if judged[at].is_ready_for(earlier, status, drive) { ways[at].follows(before.rules, later) }
    }
  } by {
    workday.work_is_counted(before.rules, before.past, status, drive, earlier, judged[at], ways[at])
  }
}

proof fn ways_follow_rest(before: Clocks, past: Timeline, taken: Rest, ways: [Workday]) {
  require past.before_rest() == before.past, past.ends_with(taken)
  require every way in ways {
    any earlier in before.day.ways { way.is_after_rest(earlier, before.rules, taken) }
  }

  claim every way in ways { way.follows(before.rules, past) }

  prove every way in ways {
    every earlier in before.day.ways {
      if way.is_after_rest(earlier, before.rules, taken) { way.follows(before.rules, past) }
    }
  } by {
    workday.rest_is_counted(before.rules, past, taken, earlier, way)
  }
}

proof fn blames_by_the_rulebook(clocks: Clocks) {
  claim every limit: Limit {
    every minute: Int {
      splits = rulebook.splits_at(minute, clocks.pairs(), none)
      clocks.blames(limit, minute)
        == rulebook.drove_over(clocks.rules, clocks.past, splits, limit, minute)
    }
  } by {
    splits = rulebook.splits_at(minute, clocks.pairs(), none)
    rulebook.pairs_affect_only_the_day(clocks.rules, clocks.past, splits, limit, minute)
  }
}

// The clocks blame a new minute, whether or not that one has tipped the choice.
pub proof fn one_more_minute_is_new(before: Clocks, after: Clocks, named: Limit) {
  require after.now > before.now
  require after.blames(named, after.now - 1) or after.has_tipped_from(before, named)

  claim any limit: Limit {
    any minute: Int {
      after.blames(limit, minute) and not before.blames(limit, minute)
    }
  }

  (was, is_now) = (before.day.chosen(), after.day.chosen())

  // The pairing that took over has been over for one more minute, so one of its minutes is new.
  if not after.blames(named, after.now - 1) {
    violation.higher_count_has_a_new_minute(
      was.violations.items(),
      is_now.violations.items(),
      Int.max_value(),
    )
  }
}

// Whether the two differ in nothing but how their policies round rests.
pub spec fn Clocks.is_like(self, other: Clocks) -> Bool {
  @rules.is_like(other.rules)
    and @now == other.now
    and identical(@day, other.day)
    and identical(@week, other.week)
    and identical(@breaks, other.breaks)
    and identical(@other_violations, other.other_violations)
    and @past == other.past
}
