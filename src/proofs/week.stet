part of week

// Whether each day's room is what the rulebook counts from this past.
pub spec fn Week.follows(self, rules: Policy, past: Timeline) -> Bool {
  @rule == rules.week
    and past.end() + @until_tomorrow == rulebook.end_of_day(rules, past.end())
    and every day, room in @room {
      room
        == rulebook.left_in_week(@rule, past, past.end() + @until_tomorrow + day * minutes_per_day)
    }
}

pub proof fn work_is_counted(
  rules: Policy,
  before: Week,
  after: Week,
  past: Timeline,
  status: Status,
  minutes: Size,
) {
  require before.follows(rules, past), Activity.work.includes(status)
  require after.is_after(before, minutes, is_work: true)

  claim after.follows(rules, past.then(status, minutes))
}

pub proof fn rest_is_counted(rules: Policy, before: Week, after: Week, past: Timeline) {
  require before.follows(rules, past.before_rest()), past.current_run(:rest) > 0
  require after.is_after_rest(before, past.current_run(:rest))

  claim after.follows(rules, past)

  if rules.week.restart_minutes is some(restart) {
    timeline.short_rest_renews_nothing(past, :rest, restart)
  }

  prove every day in 0..rules.week.days {
    since = rulebook.week_began(
      rules.week,
      past,
      past.end() + after.until_tomorrow + day * minutes_per_day,
    )
    past.total(:work, since) == past.before_rest().total(:work, since)
  } by {
    timeline.rest_adds_no_work(
      past,
      :work,
      rulebook.week_began(
        rules.week,
        past,
        past.end() + after.until_tomorrow + day * minutes_per_day,
      ),
    )
  }
}

pub proof fn fills_by_the_rulebook(rules: Policy, week: Week, past: Timeline, minutes: Size) {
  require week.follows(rules, past)

  claim week.is_full_after(minutes)
    == (rulebook.left_in_week(
      rules.week,
      past.then(:driving, minutes),
      rulebook.end_of_day(rules, past.end() + minutes),
    ) <= 0)
}
