part of workday

// Whether this way of pairing is allowed, and shows what the rulebook counts from this past.
pub spec fn Workday.follows(self, rules: Policy, past: Timeline) -> Bool {
  opaque
  pairs = @pairs.items()
  rulebook.is_pairing(rules, past, pairs)
    and if @first_half is some(half) {
      half.follows(rules, past) and every pair in pairs { pair.second.start <= half.taken.start }
    } else {
      @left.driving == rulebook.left_to_drive(rules, past, pairs.last())
        and @left.workday == rulebook.left_in_workday(rules, past, pairs.last())
    }
}

spec fn FirstHalf.follows(self, rules: Policy, past: Timeline) -> Bool {
  end = @taken.start + @taken.minutes
  past.has_rest(@taken)
    and rulebook.has_no_reset(rules, past, @taken.start, past.end())
    and past.end_of_last(:rest, rules.reset_minutes) <= end
    and @left.driving == rules.driving_minutes - past.total(:driving, end)
    and @left.workday == rules.workday_minutes - (past.end() - end)
}

pub proof fn work_is_counted(
  rules: Policy,
  before: Workday,
  after: Workday,
  past: Timeline,
  status: Status,
  minutes: Size,
) {
  require before.follows(rules, past), Activity.work.includes(status)
  require after.is_after_spending(before, minutes, Activity.driving.includes(status))

  claim after.follows(rules, past.then(status, minutes))

  unfold before.follows(rules, past)
  unfold after.follows(rules, past.then(status, minutes))
  prove every taken: Rest {
    past.then(status, minutes).has_rest(taken) == past.has_rest(taken)
  }
}

pub proof fn rest_is_counted(
  rules: Policy,
  before: Workday,
  after: Workday,
  past: Timeline,
  taken: Rest,
) {
  require before.follows(rules, past.before_rest()), past.ends_with(taken)
  require after.is_after_rest(before, rules, taken)

  claim after.follows(rules, past)

  unfold before.follows(rules, past.before_rest())
  unfold after.follows(rules, past)
  timeline.short_rest_renews_nothing(past, :rest, rules.reset_minutes)
  timeline.rest_adds_no_work(
    past,
    :driving,
    rulebook.workday_began(rules, past, after.pairs.items().last()),
  )
  if before.first_half is some(half) {
    timeline.rest_adds_no_work(past, :driving, half.taken.start + half.taken.minutes)
  }

  prove every other: Rest {
    past.has_rest(other) == (other == taken or past.before_rest().has_rest(other))
  } by {
    timeline.rest_ends_no_other(past, other)
  }

  prove rulebook.is_pairing(rules, past, before.pairs.items())
  prove rulebook.is_pairing(rules, past, after.pairs.items())
}
