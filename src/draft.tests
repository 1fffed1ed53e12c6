import ./samples { replayed, us }
import ./schedule { Stretch }

fn off_duty(minutes: Size) -> Pause? { Pause { status: :off_duty, minutes } }

fn choices_before(status: Status, log: [(Status, Duration)]) -> List<Pause?> {
  draft = Draft.new(replayed(us, log), [Step { status, minutes: 60 }])
  if draft.is_finished() { [none] } else { draft.choices() }
}

test "a driver who is out of time has to rest, as a report suggests or for a reset or a restart" {
  expect choices_before(:driving, [(:driving, 1h), (:off_duty, 2h), (:driving, 8h)])
    == [off_duty(30), Pause { status: :sleeper, minutes: 480 }, off_duty(600), off_duty(2040)]
}

test "a driver who is resting may go on, but not before a step of rest" {
  log: List<(Status, Duration)> = [(:driving, 1h), (:off_duty, 4h)]
  expect choices_before(each(Status.driving, :on_duty), log)
    == [none, off_duty(360), off_duty(1800)]
  expect choices_before(each(Status.off_duty, :sleeper), log) == [none]
}

test "a driver who isn't resting carries on while they can" {
  expect choices_before(:driving, [(each(Status.on_duty, :unlogged), 1h)]) == [none]
  expect choices_before(:on_duty, [(:driving, 11h)]) == [none]
}

test "a reset that leaves no minutes will do before other work, but not before driving" {
  log: List<(Status, Duration)> = [(:on_duty, 70h), (:off_duty, 1h)]
  expect choices_before(:on_duty, log) == [none, off_duty(540), off_duty(1980)]
  expect choices_before(:driving, log) == [off_duty(1980)]
}

test "a step is waited for, and driving stops when no minutes are left" {
  var draft = Draft.new(replayed(us, []), [
    Step { status: :driving, minutes: 500, not_before: 60, due: 580 },
    Step { status: :on_duty, minutes: 900, not_before: 0, due: 1500 },
  ])
  for choice in [none, off_duty(30)] { draft.advance(choice) }

  expect draft.is_finished() and draft.minutes_late == 10
  expect draft.planned.stretches.oldest_first() == [
    Stretch { start: 0, end: 60, status: :off_duty, purpose: :waiting },
    Stretch { start: 60, end: 540, status: :driving, purpose: :step(1) },
    Stretch { start: 540, end: 570, status: :off_duty, purpose: :rest },
    Stretch { start: 570, end: 590, status: :driving, purpose: :step(1) },
    Stretch { start: 590, end: 1490, status: :on_duty, purpose: :step(2) },
  ]
}
