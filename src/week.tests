import ./duty_log { Status }
import ./policy { Policy }
import ./replay { Replay }
import ./samples { left, over, replayed, us }

// 20 hours in 2 days.
const short_week = Policy { ..us, breaks: none, week: WeekRule { duty_minutes: 1200, days: 2 } }

test "all work counts toward the week, but only driving violates it" {
  expect left(replayed(us, [(:on_duty, 68h), (:off_duty, 10h)])) == (2h, :week)
  expect left(replayed(us, [(:unlogged, 68h), (:off_duty, 10h)])) == (2h, :week)
  driver = replayed(us, [(:on_duty, 68h), (:off_duty, 10h), (:driving, 3h), (:on_duty, 1h)])
  expect driver.violations() == [over(:week, 80h, 81h)]
}

test "a restart empties the week, where the policy has one" {
  expect left(replayed(us, [(:on_duty, 70h), (:off_duty, 34h - 1m)])) == (0m, :week)
  expect left(replayed(us, [(:on_duty, 70h), (:off_duty, 34h)])) == (8h, :break_due)
  no_restart = Policy { ..us, week: WeekRule { ..us.week, restart_minutes: none } }
  expect left(replayed(no_restart, [(:on_duty, 70h), (:off_duty, 34h)])) == (0m, :week)
}

test "a gap is no restart, and interrupts one" {
  expect replayed(us, [(:on_duty, 30h), (:unlogged, 34h), (:off_duty, 10h)]).minutes_left() == 360
  driver = replayed(us, [(:on_duty, 70h), (:off_duty, 33h), (:unlogged, 1m), (:sleeper, 33h)])
  expect left(driver) == (0m, :week)
}

test "hours that come back at midnight count only if the driver can drive until then" {
  expect left(replayed(short_week, [(:on_duty, 18h), (:off_duty, 28h - 1m)])) == (2h, :week)
  expect left(replayed(short_week, [(:on_duty, 18h), (:off_duty, 28h)])) == (11h, :driving)
}

test "a violation ends when hours come back" {
  driver = replayed(short_week, [(:on_duty, 18h), (:off_duty, 27h), (:driving, 5h)])
  expect driver.violations() == [over(:week, 47h, 48h)]
}

test "the day starts when the home terminal says" {
  // Noon at six hours behind UTC is 18:00 in UTC, so the first 18 hours drop out at hour 42.
  week = WeekRule { ..short_week.week, day_start_minutes: 720 }
  rules = Policy { ..short_week, week, utc_offset_minutes: -360 }
  expect left(replayed(rules, [(:on_duty, 20h), (:off_duty, 22h - 1m)])) == (0m, :week)
  expect left(replayed(rules, [(:on_duty, 20h), (:off_duty, 22h)])) == (11h, :driving)
}

test "a daily reset doesn't make up for an unknown week" {
  var driver = Replay.with_unknown_past(us, 0)
  driver.add(each(Status.off_duty, Status.sleeper), 600)
  expect left(driver) == (0m, :week)
}

test "each day's work comes back when the day drops out, and first pays off what's overdrawn" {
  driver = replayed(short_week, [(:on_duty, 3h), (:off_duty, 21h), (:on_duty, 21h)])
  expect driver.hours_back() == [
    HoursBack { at: 2 * 1440, minutes: 180, room: 0 },
    HoursBack { at: 3 * 1440, minutes: 1260, room: 1200 },
  ]
}

test "a single minute comes back, and a rest that's under way doesn't change when" {
  expect replayed(us, [(:driving, 1m), (:off_duty, 30h)]).hours_back()
    == [HoursBack { at: 8 * 1440, minutes: 1, room: 4200 }]
}

test "a day off brings nothing back, and nor does a day before a restart" {
  expect replayed(us, [(:driving, 5h)]).hours_back()
    == [HoursBack { at: 8 * 1440, minutes: 300, room: 4200 }]
  expect replayed(us, [(:driving, 5h), (:off_duty, 34h)]).hours_back() == []
}

test "a rest of centuries keeps to the terminal's days" {
  rules = Policy { ..short_week, week: WeekRule { ..short_week.week, restart_minutes: none } }
  rest = 24h * each(2, 3, 1_000_000) + 5h
  driver = replayed(rules, [(:on_duty, 18h), (:off_duty, rest), (:on_duty, 2h)])
  expect driver.hours_back().map(back => (back.at - driver.now(), back.minutes))
    == [(23 * 60, 60), (47 * 60, 60)]
}
