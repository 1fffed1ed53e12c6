// Proves that a way of pairing keeps to the rulebook, as work and rests are added to it.
part of workday

pub spec fn Workday.follows(self, rules: Policy, past: Timeline) -> Bool {
  @has_right_time(rules, past) and @has_right_record(rules, past) and @has_right_count()
}

// Whether `minutes_over`, which the preferences go by, counts the minutes in this way's record.
pub spec fn Workday.has_right_count(self) -> Bool {
  opaque
  @minutes_over == violation.count_over(@violations.items(), Int.max_value())
}

// Whether this way of pairing is allowed, and has the time left that the rulebook counts.
pub spec fn Workday.has_right_time(self, rules: Policy, past: Timeline) -> Bool {
  opaque
  pairs = @pairs.items()
  rulebook.is_pairing(rules, past, pairs)
    and @left.driving == rulebook.left_to_drive(rules, past, @splits())
    and @left.workday == rulebook.left_in_workday(rules, past, @splits())
    and if @first_half is some(half) {
      half.follows(rules, past) and every pair in pairs { pair.second.start <= half.taken.start }
    }
}

spec fn FirstHalf.follows(self, rules: Policy, past: Timeline) -> Bool {
  end = @taken.start + @taken.minutes
  past.has_rest(@taken)
    and rulebook.has_no_reset(rules, past, end, past.end())
    and past.end_of_last(:rest, rules.reset_minutes) <= end
    and @left.driving == rules.driving_minutes - past.total(:driving, end)
    and @left.workday == rules.workday_minutes - (past.end() - end)
}

// Whether this way has recorded just the minutes that the rulebook finds over a daily limit.
pub spec fn Workday.has_right_record(self, rules: Policy, past: Timeline) -> Bool {
  opaque
  every limit: Limit {
    every minute: Int { @is_right_about(rules, past, limit, minute) }
  }
}

pub spec fn Workday.is_right_about(
  self,
  rules: Policy,
  past: Timeline,
  limit: Limit,
  minute: Int,
) -> Bool {
  splits = rulebook.splits_at(minute, @pairs.items(), @first_half?.taken)
  blames(@violations.items(), limit, minute)
    == (limit is :workday | :driving and rulebook.drove_over(rules, past, splits, limit, minute))
}

pub spec fn Workday.splits(self) -> Splits {
  Splits { last_pair: @pairs.items().last(), first_half: @first_half?.taken }
}

// Whether this is `before`, with its next minutes judged if they're to be driven.
pub spec fn Workday.is_ready_for(self, before: Workday, status: Status, drive: Drive) -> Bool {
  if status == :driving { @is_after_judging(before, drive) } else { identical(self, before) }
}

pub proof fn work_is_counted(
  rules: Policy,
  past: Timeline,
  status: Status,
  drive: Drive,
  before: Workday,
  judged: Workday,
  after: Workday,
) {
  spec later = past.then(status, drive.minutes)

  require before.follows(rules, past), Activity.work.includes(status), drive.start == past.end()
  require judged.is_ready_for(before, status, drive)
  require after.is_after_spending(judged, drive.minutes, Activity.driving.includes(status))
  require later.end() <= Int.max_value()

  claim after.follows(rules, later)

  prove after.has_right_time(rules, later) by {
    prove every taken: Rest { later.has_rest(taken) == past.has_rest(taken) }
  }

  prove every limit: Limit {
    every minute: Int { after.is_right_about(rules, later, limit, minute) }
  }

  prove after.has_right_count() by {
    if status == :driving {
      violation.new_stretch_is_counted(
        before.violations.items(),
        after.violations.items(),
        drive.start + min(drive.minutes, max(before.left.least(), 0)),
        later.end(),
        Int.max_value(),
      )
    }
  }
}

pub proof fn rest_is_counted(
  rules: Policy,
  past: Timeline,
  taken: Rest,
  before: Workday,
  after: Workday,
) {
  require before.follows(rules, past.before_rest()), past.ends_with(taken)
  require after.is_after_rest(before, rules, taken)

  claim after.follows(rules, past)

  prove after.has_right_record(rules, past) by {
    unfold before.has_right_record(rules, past.before_rest())
    prove every limit: Limit {
      every minute: Int { after.is_right_about(rules, past, limit, minute) }
    } by {
      splits = rulebook.splits_at(minute, after.pairs.items(), after.first_half?.taken)
      rulebook.rest_is_no_violation(rules, past, splits, limit, minute)
    }
  }

  unfold before.has_right_time(rules, past.before_rest())
  timeline.short_rest_renews_nothing(past, :rest, rules.reset_minutes)
  timeline.rest_adds_no_work(
    past,
    :driving,
    rulebook.workday_began(rules, past, after.pairs.items().last()),
  )
  if before.first_half is some(half) {
    timeline.rest_adds_no_work(past, :driving, half.taken.start + half.taken.minutes)
  }

  prove every other: Rest {
    past.has_rest(other) == (other == taken or past.before_rest().has_rest(other))
  } by {
    timeline.rest_ends_no_other(past, other)
  }

  prove rulebook.is_pairing(rules, past, before.pairs.items())
  prove rulebook.is_pairing(rules, past, after.pairs.items())
}
