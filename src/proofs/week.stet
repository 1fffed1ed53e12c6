// Proves that the week keeps to the rulebook, as work and rests are added to it.
part of week

// Whether each day's room is what the rulebook counts from this past.
pub spec fn Week.follows(self, rules: Policy, past: Timeline) -> Bool {
  @rule == rules.week
    and past.end() + @until_tomorrow == rulebook.end_of_day(rules, past.end())
    and every day, room in @room {
      room
        == rulebook.left_in_week(@rule, past, past.end() + @until_tomorrow + day * minutes_per_day)
    }
}

pub proof fn work_is_counted(
  rules: Policy,
  before: Week,
  after: Week,
  past: Timeline,
  status: Status,
  minutes: Size,
) {
  require before.follows(rules, past), Activity.work.includes(status)
  require after.is_after(before, minutes, is_work: true)

  claim after.follows(rules, past.then(status, minutes))
}

pub proof fn rest_is_counted(rules: Policy, before: Week, after: Week, past: Timeline) {
  require before.follows(rules, past.before_rest()), past.current_run(:rest) > 0
  require after.is_after_rest(before, past.current_run(:rest))

  claim after.follows(rules, past)

  if rules.week.restart_minutes is some(restart) {
    timeline.short_rest_renews_nothing(past, :rest, restart)
  }

  prove every day in 0..rules.week.days {
    since = rulebook.week_began(
      rules.week,
      past,
      past.end() + after.until_tomorrow + day * minutes_per_day,
    )
    past.total(:work, since) == past.before_rest().total(:work, since)
  } by {
    timeline.rest_adds_no_work(
      past,
      :work,
      rulebook.week_began(
        rules.week,
        past,
        past.end() + after.until_tomorrow + day * minutes_per_day,
      ),
    )
  }
}

pub proof fn fills_by_the_rulebook(rules: Policy, week: Week, past: Timeline, minutes: Size) {
  require week.follows(rules, past)

  claim week.is_full_after(minutes)
    == (rulebook.left_in_week(
      rules.week,
      past.then(:driving, minutes),
      rulebook.end_of_day(rules, past.end() + minutes),
    ) <= 0)
}

// Whether this is what comes back at the end of `day`, where today is day 0.
spec fn HoursBack.is_for(self, week: Week, now: Int, day: Int) -> Bool {
  @at == now + week.until_tomorrow + day * minutes_per_day
    and @minutes == week.room_on(day + 1, 0) - week.room_on(day, 0)
    and @room == max(week.room_on(day + 1, 0), 0)
}

// Whether `all` has just the hours that come back in the first `days` days.
pub spec fn Week.lists(self, now: Int, days: Int, all: [HoursBack]) -> Bool {
  (every each in all {
    each.minutes > 0 and any day in 0..days { each.is_for(self, now, day) }
  })
    and every day in 0..days {
      if @room_on(day + 1, 0) > @room_on(day, 0) {
        any each in all { each.is_for(self, now, day) }
      }
    }
}

pub proof fn hours_come_back_by_the_rulebook(
  rules: Policy,
  week: Week,
  past: Timeline,
  all: [HoursBack],
) {
  require week.follows(rules, past), week.lists(past.end(), rules.week.days, all)

  claim rulebook.gives_back_just(rules, past, all)

  prove every day in 0..=rules.week.days {
    week.room_on(day, 0) == rulebook.left_on(rules, past, day)
  }
}

pub proof fn fills_as_it_would_have(before: Week, after: Week, done: Size, work: Size) {
  require after.is_after(before, done, is_work: true), done <= work

  claim after.is_full_after(work - done) == before.is_full_after(work)
}
