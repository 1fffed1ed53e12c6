import ./policy { Policy, WeekRule }
import ./random_logs { Scene, contested_scene, overnight_scene, overworked_scene, scene }
import ./samples { replayed, us, us_in_quarters }

fn advice(driver: Replay) -> List<(Status, Duration, Duration)> {
  rest_options(driver).map(option => (option.status, 1m * option.minutes, 1m * option.minutes_left))
}

expect advice(replayed(us, [])) == []

test "a break, the other half of a split and a reset each give more" {
  driver = replayed(us, [(:driving, 1h), (:off_duty, 2h), (:driving, 8h)])
  expect advice(driver) == [(:off_duty, 30m, 2h), (:sleeper, 8h, 3h), (:off_duty, 10h, 8h)]
  expect most_helpful(rest_options(driver))?.minutes == 600
}

test "the list of rests goes on to a rest off duty, though the berth already gives as much" {
  expect advice(replayed(us, [(:driving, 3h), (:off_duty, 3h), (:driving, 2h)]))
    == [(:sleeper, 7h, 8h), (:off_duty, 10h, 8h)]
}

test "a rest that's under way only has to be finished" {
  expect advice(replayed(us, [(:driving, 11h), (:off_duty, 9h)])) == [(:off_duty, 1h, 8h)]
}

test "a full week takes a restart, or else a wait for its first day to drop out" {
  no_restart = Policy { ..us, week: WeekRule { ..us.week, restart_minutes: none } }
  expect advice(replayed(us, [(:on_duty, 70h)])) == [(:off_duty, 34h, 8h)]
  expect advice(replayed(no_restart, [(:on_duty, 70h)])) == [(:off_duty, 24h * 8 - 70h, 8h)]
}

test "after a night in the berth, a short rest is suggested as its partner" {
  driver = replayed(us, [(:driving, 4h), (:sleeper, 10h), (:on_duty, 8h), (:driving, 3h)])
  expect advice(driver.after(:off_duty, 60)) == [(:off_duty, 1h, 3h), (:off_duty, 9h, 8h)]
}

test "a rest that's already round stays as it is" {
  driver = replayed(us_in_quarters, [(:driving, 1h), (:off_duty, 2h), (:driving, 8h)])
  expect advice(driver) == [(:off_duty, 30m, 2h), (:sleeper, 8h, 3h), (:off_duty, 10h, 8h)]
}

test "a rounded rest promises less if the workday runs on, and a longer one may then be best" {
  log: List<(Status, Duration)> = [(:on_duty, 4h + 30m), (:driving, 1h), (:off_duty, 7m)]
  expect advice(replayed(us, log)) == [(:off_duty, 23m, 8h)]
  expect advice(replayed(us_in_quarters, log)) == [(:off_duty, 30m, 7h + 53m), (:off_duty, 10h, 8h)]
}

test "a rest that no longer helps once it's rounded isn't listed" {
  log: List<(Status, Duration)> = [(:on_duty, 5h + 25m), (:driving, 8h), (:off_duty, 7m)]
  expect advice(replayed(us, log)) == [(:off_duty, 23m, 5m), (:off_duty, 9h + 53m, 8h)]
  expect advice(replayed(us_in_quarters, log)) == [(:off_duty, 10h, 8h)]
}

test "the berth isn't listed once it rounds to the length of a reset" {
  log: List<(Status, Duration)> = [
    (:driving, 3h),
    (:off_duty, 2h),
    (:driving, 8h),
    (:off_duty, 110m),
  ]
  expect advice(replayed(us, log)) == [(:sleeper, 8h, 3h), (:off_duty, 8h + 10m, 8h)]
  expect advice(replayed(Policy { ..us, rest_rounding_minutes: 45 }, log))
    == [(:off_duty, 8h + 15m, 8h)]
}

test "the suggested rests are those found by resting one tick at a time" {
  expect_the_options_found_by_resting(scene(each(0..2000)))
}

test "the suggested rests are those found by resting, where a reset may begin a pair" {
  expect_the_options_found_by_resting(overnight_scene(each(0..2000)))
}

test "rounded rests are those found by resting one multiple at a time" {
  set_time_limit(120s)
  seed = each(0..2000)
  given = each(scene(seed), contested_scene(seed), overnight_scene(seed), overworked_scene(seed))
  expect_the_options_found_by_resting(given.rounded(seed))
}

fn expect_the_options_found_by_resting(given: Scene) {
  (driver, rules) = (given.replay(), given.rules)
  var limits: List<Int> = [rules.driving_minutes, rules.workday_minutes, rules.week.duty_minutes]
  if rules.breaks is some(rule) { limits.push(rule.after_driving_minutes) }

  stride = if rules.rest_rounding_minutes > 1 {
    Int(rules.rest_rounding_minutes)
  } else {
    given.tick
  }

  var expected = List<RestOption>(), best = driver.minutes_left(), best_off_duty = best
  var drivers = [driver, driver], minutes = 0
  while limits.all(limit => best_off_duty < limit) {
    minutes += stride
    for at, status in [Status.off_duty, Status.sleeper] {
      drivers[at].add(status, stride)
      (minutes_left, binding_limit) = (drivers[at].minutes_left(), drivers[at].binding_limit())
      to_beat = if status == :off_duty { best_off_duty } else { best }
      if minutes_left > to_beat and limits.all(limit => to_beat < limit) {
        expected.push(RestOption { status, minutes, minutes_left, binding_limit })
        best = max(best, minutes_left)
        if status == :off_duty { best_off_duty = minutes_left }
      }
    }
  }

  expect rest_options(driver) == expected
}
