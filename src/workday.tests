import ./duty_log { Status }
import ./replay { Replay }
import ./samples { left, over, replayed, us }

const daily = Policy { ..us, breaks: none, split: none }

test "the tighter of the two daily limits binds, and the workday wins a tie" {
  expect left(replayed(daily, [])) == (11h, :driving)
  expect left(replayed(daily, [(:driving, 4h)])) == (7h, :driving)
  expect left(replayed(daily, [(:on_duty, 5h)])) == (9h, :workday)
  expect left(replayed(daily, [(:on_duty, 3h)])) == (11h, :workday)
}

test "the workday starts with the first work, and runs through a short rest" {
  expect left(replayed(daily, [(:off_duty, 6h), (:on_duty, 1h), (:off_duty, 5h)])) == (8h, :workday)
}

test "a reset may mix both kinds of rest, but has to be whole and unbroken" {
  expect replayed(daily, [(:driving, 11h), (:off_duty, 4h), (:sleeper, 6h)]).minutes_left() == 660
  expect replayed(daily, [(:driving, 11h), (:off_duty, 599m)]).minutes_left() == 0
  interruption = each(Status.on_duty, Status.unlogged)
  broken = replayed(daily, [(:driving, 11h), (:sleeper, 9h), (interruption, 1m), (:sleeper, 9h)])
  expect broken.minutes_left() == 0
}

test "only driving past a limit is a violation, and one that goes on is reported once" {
  expect replayed(daily, [(:driving, 11h), (:on_duty, 9h)]).violations() == []
  driver = replayed(daily, [(:on_duty, 2h), (:driving, 12h), (:driving, 1h)])
  expect driver.violations() == [over(:driving, 13h, 15h), over(:workday, 14h, 15h)]
}

test "a gap uses up driving time, but isn't a violation itself" {
  expect left(replayed(daily, [(:unlogged, 2h)])) == (9h, :driving)
  expect replayed(daily, [(:unlogged, 20h)]).violations() == []
}

test "with an unknown past, there are no hours until the log shows rest" {
  var driver = Replay.with_unknown_past(daily, 0)
  expect driver.now() == 0 and driver.allowances().all(each => each.minutes == 0)
  driver.add(:off_duty, 2040)
  expect left(driver) == (11h, :driving)
}
