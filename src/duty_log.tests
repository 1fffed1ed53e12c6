fn entry(start: Minute, end: Minute, status: Status) -> Entry { Entry { start, end, status } }

expect DutyLog.of([]) fails :empty

test "entries are put in order, and the gap between them is marked" {
  log = DutyLog.of([entry(50, 60, :sleeper), entry(0, 20, :off_duty)])
  expect log.entries == [entry(0, 20, :off_duty), entry(20, 50, :unlogged), entry(50, 60, :sleeper)]
  expect log.gaps() == [entry(20, 50, :unlogged)]
}

test "an entry that's given twice is an overlap" {
  twice = entry(0, 20, :driving)
  expect DutyLog.of([twice, twice]) fails :overlap(_, _)
}

test "the time since the last entry is a gap, and not more of the same rest" {
  var log = DutyLog.of([entry(0, 20, :sleeper)])
  log.extend_to(20)
  log.extend_to(30)
  expect log.entries == [entry(0, 20, :sleeper), entry(20, 30, :unlogged)]
  expect log.extend_to(29) fails :ends_later(30)
}

type Start = Int where 0 <= it <= 40
type Span = Int where 1 <= it <= 5

test "a log is refused just when a minute is logged twice" (drawn: List<(Start, Span, Status)>) {
  given = drawn.map(((start, span, status)) => entry(start, start + span, status))
  if given.is_empty() { return }

  for minute in 0..45 {
    if given.count(each => each.start <= minute < each.end) > 1 {
      expect DutyLog.of(given) fails :overlap(_, _)
      return
    }
  }

  log = DutyLog.of(given)
  for minute in log.start()..log.end() {
    logged = given.first_where(each => each.start <= minute < each.end)?.status else Status.unlogged
    found = log.entries.filter(each => each.start <= minute < each.end)
    expect found.map(each => each.status) == [logged]
  }
}
