import ./duty_log { Status }
import ./policy { Policy }
import ./samples { left, over, replayed, us }

test "a break renews its own limit and no other" {
  expect left(replayed(us, [(:driving, 8h), (:off_duty, 29m)])) == (0m, :break_due)
  expect left(replayed(us, [(:driving, 8h), (:off_duty, 30m)])) == (3h, :driving)
}

test "driving on without a break is a violation" {
  expect replayed(us, [(:driving, 9h)]).violations() == [over(:break_due, 8h, 9h)]
}

test "other work counts toward a break only where the policy says so" {
  log = [(Status.driving, 8h), (Status.sleeper, 15m), (Status.on_duty, 1m), (Status.sleeper, 15m)]
  strict = Policy { ..us, breaks: BreakRule { after_driving_minutes: 480, minutes: 30 } }
  expect left(replayed(us, log)) == (3h, :driving)
  expect left(replayed(strict, log)) == (0m, :break_due)
}

test "a gap is no break, and interrupts one" {
  expect left(replayed(us, [(:driving, 8h), (:unlogged, 1h)])) == (0m, :break_due)
  driver = replayed(us, [(:driving, 8h), (:off_duty, 20m), (:unlogged, 1m), (:off_duty, 20m)])
  expect left(driver) == (0m, :break_due)
}
