import ./src/random_logs { Scene, patchy_scene, scene }
import ./src/samples { over, us }

test "a night that's missing from the log is no reset" {
  (first, second) = (
    Entry { start: 0, end: 240, status: :driving },
    Entry { start: 900, end: 930, status: :on_duty },
  )
  with_gap = report(us, DutyLog.of([first, second]), :rested)
  expect with_gap.minutes_left == 0
  expect with_gap.gaps == [Entry { start: 240, end: 900, status: :unlogged }]

  night = Entry { start: 240, end: 900, status: :off_duty }
  expect report(us, DutyLog.of([first, second, night]), :rested).minutes_left == 480
}

test "the past isn't taken for rest unless the caller says so" {
  log = DutyLog.of([Entry { start: 0, end: 30, status: :on_duty }])
  expect report(us, log).minutes_left == 0 and report(us, log).best_rest?.minutes == 2040
  expect report(us, log, :rested).minutes_left == 480
}

test "a gap up to now may have been the rest that would clear a violation" {
  var log = DutyLog.of([
    Entry { start: 0, end: 300, status: :on_duty },
    Entry { start: 300, end: 720, status: :sleeper },
    Entry { start: 720, end: 900, status: :driving },
  ])
  log.extend_to(900 + 179)
  expect lists(report(us, log, :rested)) == ([over(:workday, 14h, 15h)], [])
  log.extend_to(900 + 180)
  later = report(us, log, :rested)
  expect lists(later) == ([], [over(:workday, 14h, 15h)])
  expect later.minutes_left == 0 and later.pairs == []
}

test "legal driving moves no earlier minute to the other list, then or once it stops" {
  rules = Policy {
    ..us,
    driving_minutes: 240,
    workday_minutes: 360,
    reset_minutes: 300,
    split: SplitRule {
      sleeper_minutes: 120,
      other_minutes: 60,
      total_minutes: 180,
      prefer: :fewest_violations,
    },
  }

  entries: List<Entry> = [
    Entry { start: 0, end: 180, status: :on_duty },
    Entry { start: 240, end: 360, status: :off_duty },
    Entry { start: 420, end: 540, status: :driving },
    Entry { start: 540, end: 660, status: :off_duty },
    Entry { start: 660, end: 780, status: :driving },
    Entry { start: 780, end: 900, status: :sleeper },
  ]
  (first, second) = (over(:workday, 7h, 9h), over(:workday, 11h, 13h))
  before = report(rules, DutyLog.of(entries), :rested)
  expect before.minutes_left == 120
  expect lists(before) == ([second], [first, over(:driving, 11h, 13h)])

  // With the gaps in the berth, other rests are paired. This drive is over a limit then, and would
  // tip the choice if it were counted.
  drive = Entry { start: 900, end: 1020, status: :driving }
  after = report(rules, DutyLog.of(entries + [drive]), :rested)
  expect lists(after) == lists(before)

  stop = Entry { start: 1020, end: 1021, status: each(Status.on_duty, :off_duty, :unlogged) }
  expect lists(report(rules, DutyLog.of(entries + [drive, stop]), :rested)) == lists(before)
}

fn lists(found: Report) -> (List<Violation>, List<Violation>) {
  (found.violations, found.possible_violations)
}

// A scene as a caller would give it to the library, with its gaps left out of the entries.
data Inputs { rules: Policy, entries: List<Entry>, past: Past }

// Returns none if the scene has nothing logged.
fn Inputs.of(given: Scene) -> Inputs? {
  var entries = List<Entry>(), start = 0
  for (status, minutes) in given.log {
    if status != :unlogged { entries.push(Entry { start, end: start + minutes, status }) }
    start += minutes
  }

  if entries.is_empty() { return none }
  Inputs { rules: given.rules, entries, past: if given.starts_rested { :rested } else { :unknown } }
}

fn Inputs.report(self, adding: [Entry] = []) -> Report {
  report(@rules, DutyLog.of(adding + @entries), @past)
}

test "logging the reported minutes as driving leaves the violations as they were" {
  inputs = Inputs.of(scene(each(0..3000))) else return
  before = inputs.report()
  expect before.now == inputs.entries.last()?.end
  if before.minutes_left == 0 { return }

  drive = Entry { start: before.now, end: before.now + before.minutes_left, status: :driving }
  after = inputs.report(adding: [drive])
  expect lists(after) == lists(before) and after.pairs == before.pairs
  expect after.minutes_left == 0 and after.binding_limit == before.binding_limit
}

test "rounding changes nothing in a report but its rests, which give what they promise" {
  seed = each(0..2000)
  given = each(scene(seed), patchy_scene(seed))
  to_the_minute = Inputs.of(given) else return
  inputs = Inputs { ..to_the_minute, rules: given.rounded(seed).rules }
  (exact, rounded) = (to_the_minute.report(), inputs.report())
  expect Report { ..rounded, rest_options: exact.rest_options, best_rest: exact.best_rest } == exact
  expect rounded.rest_options.is_empty() == exact.rest_options.is_empty()
  for option in rounded.rest_options {
    taken = Entry { start: exact.now, end: exact.now + option.minutes, status: option.status }
    expect option.minutes % inputs.rules.rest_rounding_minutes == 0
    expect inputs.report(adding: [taken]).minutes_left == option.minutes_left
  }
}

test "a plan that's logged as given adds no violation, and leaves the minutes that it promised" {
  seed = each(0..2000)
  exact = if each(true, false) { scene(seed) } else { patchy_scene(seed) }
  given = each(exact, exact.rounded(seed))
  inputs = Inputs.of(given) else return
  (log, steps) = (DutyLog.of(inputs.entries), given.load(seed, stints: 6))
  planned = plan(inputs.rules, log, steps, inputs.past)
  logged =
    planned.stretches.map(each => Entry { start: each.start, end: each.end, status: each.status })
  after = inputs.report(adding: logged)
  expect after.now == planned.done and after.minutes_left == planned.minutes_left
  expect (after.violations + after.possible_violations).all(each => each.end <= log.end())
  for rest in planned.stretches.filter(each => each.purpose == :rest) {
    expect (rest.end - rest.start) % given.rules.rest_rounding_minutes == 0
  }

  var due_times = List<DueTime>()
  for at, step in steps {
    due = step.due else continue
    end = planned.stretches.last_where(each => each.purpose == :step(at + 1))?.end
      else panic("no step")
    due_times.push(DueTime { step: at + 1, end, to_spare: due - end })
  }

  expect planned.due_times == due_times
}
