import ./duty_log { Status }
import ./samples { replayed, us, us_in_quarters }

fn outline(plan: Plan) -> List<(Status, Duration)> {
  plan.stretches.map(each => (each.status, 1m * (each.end - each.start)))
}

const long_drive = [
  Step { status: :on_duty, minutes: 120 },
  Step { status: :driving, minutes: 480 },
]

test "a rest is finished first where that's sooner, unless it makes a step late" {
  driver = replayed(us, [(:on_duty, 1h), (:driving, 3h), (:off_duty, 9h)])
  unhurried = best(driver, [Step { status: :driving, minutes: 60 }] + long_drive)
  expect outline(unhurried) == [(:off_duty, 1h), (:driving, 1h), (:on_duty, 2h), (:driving, 8h)]

  hurried = best(driver, [Step { status: :driving, minutes: 60, due: 14 * 60 }] + long_drive)
  expect outline(hurried) == [(:driving, 1h), (:on_duty, 2h), (:sleeper, 7h), (:driving, 8h)]
  expect hurried.is_on_time and hurried.due_times == [DueTime { step: 1, end: 840, to_spare: 0 }]
}

test "a step that's cut by a rest is due at the end of its last part" {
  plan = best(replayed(us, []), [Step { status: :driving, minutes: 500, due: 529 }])
  expect not plan.is_on_time and plan.due_times == [DueTime { step: 1, end: 530, to_spare: -1 }]
  expect plan.done == 530 and plan.minutes_left == 160
}

test "a tie goes to no rest, and then to the shorter one" {
  later = Step { status: :on_duty, minutes: 1, not_before: 100 * 60 }
  driver = replayed(us, [(:on_duty, 1h), (:off_duty, 1h)])
  expect outline(best(driver, [Step { status: :driving, minutes: 540 }, later]))
    == [(:driving, 8h), (:off_duty, 30m), (:driving, 1h), (:off_duty, 88h + 30m), (:on_duty, 1m)]
}

test "a reset that no report suggests is rounded, and a wait or a step of rest isn't" {
  steps = [
    Step { status: :sleeper, minutes: 7 },
    Step { status: :on_duty, minutes: 361, not_before: 10 * 60 + 1 },
    Step { status: :driving, minutes: 475 },
  ]
  log: List<(Status, Duration)> = [(:on_duty, 10m)]
  expect outline(best(replayed(us_in_quarters, log), steps))
    == [(:sleeper, 7m), (:off_duty, 9h + 44m), (:off_duty, 15m), (:on_duty, 361m), (:driving, 475m)]
}

test "the rest of a restart is rounded, even if that makes the load late" {
  log: List<(Status, Duration)> = [(:on_duty, 61h), (:off_duty, 33h + 59m)]
  steps = [Step { status: :driving, minutes: 600, due: 105 * 60 + 30 }]
  expect best(replayed(us, log), steps).is_on_time

  rounded = best(replayed(us_in_quarters, log), steps)
  expect outline(rounded) == [(:off_duty, 15m), (:driving, 8h), (:off_duty, 30m), (:driving, 2h)]
  expect not rounded.is_on_time and rounded.due_times[0].to_spare == -14
}

expect best(replayed(us, []), []) fails :no_steps

test "a plan may end with the year 9997, and no later" {
  step = Step { status: :driving, minutes: 60, not_before: 4_222_320_480 - 60 }
  driver = Replay.rested(us, 4_222_000_000)
  expect best(driver, [step]).done == 4_222_320_480
  expect best(driver, [Step { ..step, minutes: 61 }]) fails :ends_too_late
}

test "a load of more than a calendar's worth of steps is refused, however late they'd be" {
  steps = List.filled(600_000, Step { status: :on_duty, minutes: 527_040, due: 0 })
  expect best(replayed(us, []), steps) fails :ends_too_late
}
