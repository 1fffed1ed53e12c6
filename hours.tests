import ./src/random_logs { Scene, scene }
import ./src/samples { us }

test "a night that's missing from the log is no reset" {
  (first, second) = (
    Entry { start: 0, end: 240, status: :driving },
    Entry { start: 900, end: 930, status: :on_duty },
  )
  with_gap = report(us, DutyLog.of([first, second]), :rested)
  expect with_gap.minutes_left == 0
  expect with_gap.gaps == [Entry { start: 240, end: 900, status: :unlogged }]

  night = Entry { start: 240, end: 900, status: :off_duty }
  expect report(us, DutyLog.of([first, second, night]), :rested).minutes_left == 480
}

test "the past isn't taken for rest unless the caller says so" {
  log = DutyLog.of([Entry { start: 0, end: 30, status: :on_duty }])
  expect report(us, log).minutes_left == 0 and report(us, log).best_rest?.minutes == 2040
  expect report(us, log, :rested).minutes_left == 480
}

fn entries_of(given: Scene) -> List<Entry> {
  var entries = List<Entry>(), start = 0
  for (status, minutes) in given.steps {
    if status != :unlogged { entries.push(Entry { start, end: start + minutes, status }) }
    start += minutes
  }

  entries
}

test "logging the reported minutes as driving leaves the violations as they were" {
  given = scene(each(0..3000))
  past = if given.starts_rested { Past.rested } else { Past.unknown }
  entries = entries_of(given)
  if entries.is_empty() { return }

  before = report(given.rules, DutyLog.of(entries), past)
  expect before.now == entries.last()?.end
  if before.minutes_left == 0 { return }

  drive = Entry { start: before.now, end: before.now + before.minutes_left, status: :driving }
  after = report(given.rules, DutyLog.of([drive] + entries), past)
  expect after.violations == before.violations and after.pairs == before.pairs
  expect after.minutes_left == 0 and after.binding_limit == before.binding_limit
}
